// How the simulated staff see one deal's edits and quotes through: which node they try, when they
// try again, and when they give up. It says what they do, and the simulation plans it.
import ./quorum { NodeId }
import ./reminders { retry_delay }
import ./requests { Request, Work }
import ./simulation { Setup }
import ./steward { Sending }
import ./terms { Quote }

pub type Staff {
  pub readonly work: Work,

  // How long each request's answer took to reach its office. An edit's counts even if staff had
  // given up, so it isn't always how long they waited.
  pub readonly answered_after: List<Duration?>,
  pub readonly held_quotes: Map<Int, List<Quote>> = Map(),  // By the unconfirmed edit before them.
  last_retry_at: Duration = 0s,
}

pub fn Staff.new(work: Work) -> Staff {
  Staff { work, answered_after: List.filled(work.requests.size, none) }
}

// One try at a request. It has no node if all those of its region are cut off.
pub data Submission { node: NodeId?, sending: Sending, retry_at: Duration, next_turn: Int }

// Staff try their region's nodes in turn until they have an answer, skipping any that's cut off.
// They've tried or skipped `turn` of them so far. Returns none once there's nothing more to send.
pub inline fn Staff.submit(
  edit self,
  setup: Setup,
  id: Int,
  turn: Int,
  now: Duration,
) -> Submission? {
  sending = try @reason_to_send(setup, id, turn, now)
  request = @work.requests[id]
  if turn == 0 and request.errand is :ask(quote) { @hold_if_behind_edit(quote) }

  retry_at = now + retry_delay(now - request.made_at)
  @last_retry_at = max(@last_retry_at, retry_at)
  count = setup.layout.nodes_per_region
  for next in turn..turn + count {
    node = NodeId { region: request.errand.region(), index: (@work.founder.index + next) % count }
    if setup.network.serves_staff(node, now) {
      return Submission { node, sending, retry_at, next_turn: next + 1 }
    }
  }

  Submission { node: none, sending, retry_at, next_turn: turn + 1 }
}

// When staff give up, a quote is dropped. But their office goes on resending an edit, since none of
// its later edits or quotes may go ahead without it.
fn Staff.reason_to_send(self, setup: Setup, id: Int, turn: Int, now: Duration) -> Sending? {
  if @are_waiting_for(setup, id, now) {
    return if turn > 0 { :retry } else { :first }
  }

  if @lack_answer(id) and @work.requests[id].errand is :save(_) { :resend } else { none }
}

// Whether every retry is in the past, so that nothing is outstanding.
pub fn Staff.are_idle(self, now: Duration) -> Bool { now > @last_retry_at }

pub fn Staff.lack_answer(self, id: Int) -> Bool { @answered_after[id] is none }

// Whether they have neither had an answer nor given up.
pub fn Staff.are_waiting_for(self, setup: Setup, id: Int, now: Duration) -> Bool {
  @lack_answer(id) and is_within_patience(setup, now - @work.requests[id].made_at)
}

pub fn Staff.note_answer(edit self, id: Int, now: Duration) {
  @answered_after[id] = now - @work.requests[id].made_at
}

// A quote may be stuck at a failed node, or have reached none. So when the edit that it follows is
// confirmed, staff ask the node that confirmed it, and don't wait for their next retry.
fn Staff.hold_if_behind_edit(edit self, quote: Quote) {
  if quote.previous is some(edit_id) and @lack_answer(edit_id) {
    @held_quotes.get_or_insert(edit_id, []).push(quote)
  }
}

pub fn Staff.release_quotes(edit self, edit_id: Int) -> List<Quote> {
  @held_quotes.swap_remove(edit_id) else []
}

// How staff's wait for an edit or a quote ended.
pub type Wait = answered(Duration) | gave_up | unanswered

pub fn Wait.time(self) -> Duration? {
  if self is :answered(took) { took } else { none }
}

// No wait is longer than staff's patience. Those with no answer have given up just if it ran out.
pub spec fn keeps_to_patience(setup: Setup, request: Request, wait: Wait) -> Bool {
  patience = setup.patience else return wait is not :gave_up
  match wait {
    :answered(took) => took <= patience
    :gave_up => setup.ends_at - request.made_at >= patience
    :unanswered => setup.ends_at - request.made_at < patience
  }
}

// An answer at the last moment counts. So does giving up at the run's last moment.
pub fn wait_of(setup: Setup, request: Request, answered_after: Duration?) -> Wait {
  claim keeps_to_patience(setup, request, result)
  claim if answered_after is some(took)
      and (setup.patience is not some(patience) or took <= patience) {
    result == :answered(took)
  } else {
    result is not :answered(_)
  }

  if answered_after is some(took) and is_within_patience(setup, took) { return :answered(took) }
  if setup.patience is some(patience) and patience <= setup.ends_at - request.made_at {
    return :gave_up
  }

  :unanswered
}

fn is_within_patience(setup: Setup, waited: Duration) -> Bool {
  setup.patience is not some(patience) or waited <= patience
}
