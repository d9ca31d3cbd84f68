// The rules by which one node looks after one deal: where edits go, when to ask again, and when to
// take the deal over. A steward reads its node's replica and returns what should be done, so no
// mistake here can make two histories differ. Times are measured from the start of the run.
import sorted { SortedMap }
import ./clerk { Clerk, Memo, is_about_quotes }
import ./cluster { Input }
import ./edits { Edit, has_id }
import ./freshness { Facts }
import ./margin { Grounds, Policy, Standing }
import ./messages { Ballot, Mark }
import ./quorum { NodeId, is_majority }
import ./reminders { Reminders, timeout }
import ./replica { Replica }
import ./requests { Errand }
import ./terms { Quotation }

// What stewards say to each other.
pub type Note =
  | forward(List<Edit>)
  | overdue(retry: Retry, promised: Ballot)  // to a neighbor of that ballot's leader
  | roll_call(Question)
  | present(Answer)
  | memo(Memo)

// The id of an edit or a quote that has had to be sent again, and the node that it was sent to.
pub data Retry { id: Int, node: NodeId, is_quote: Bool = false }

// Any node can see that an edit is committed, but only a quote's own node hears its answer.
fn Retry.is_settled(self, replica: Replica, clerk: Clerk) -> Bool {
  if @is_quote {
    @node == replica.id and not clerk.owed.has(@id)
  } else {
    replica.has_committed(@id)
  }
}

pub data Question {
  started: Duration,
  committed: Size,  // The length of the caller's history.
  retry: Retry?,
}

// The caller may have been cut off for hours, so an answer says what has happened without it.
pub data Answer {
  started: Duration,
  promised: Ballot,
  missed: List<Edit>,      // The sender's history, from where the caller's ended.
  is_retry_settled: Bool,  // Whether the sender has the retried edit, or the quote's answer.
}

// Why an office sends an edit or a quote. After the first time, it's overdue.
pub type Sending =
  | first
  | retry   // staff are still waiting
  | resend  // staff have given up, but the edit still has to get in

pub type Stimulus =
  | requested(errand: Errand, sending: Sending)  // by this region's office
  | heard(from: NodeId, note: Note)
  | replica_stepped
  | woken

pub type Action =
  | step(Input)
  | send(to: NodeId, note: Note)
  | confirm(Edit)      // tell the staff that it's committed
  | answer(Quotation)  // give it to the staff
  | wake_at(Duration)
  | take_over(Grounds)                          // have the replica campaign
  | report_blocked(silent_regions: List<Size>)  // too few answered for a takeover

// Votes depose the leader even if there are too few of them to elect another. So before a node asks
// for any, it checks that enough nodes answer. A blocked takeover then leaves the leader working.
data RollCall {
  started: Duration,
  had_lead: Bool,  // Whether this region's staff started it, and the region seemed to lead.
  retry: Retry?,   // The retry that started it, until that retry's node says that it's settled.

  // Whether that retry is from abroad, of an edit that was in this node's history already. A leader
  // can fail after it has told its neighbors of a commit, and before other regions hear.
  is_unannounced: Bool,
  present: Set<NodeId> = Set(),
  promised: Ballot,         // The highest that this node began with, or any answer has had.
  missed: List<Edit> = [],  // The longest that any answer has had.
}

// The deal may have moved unnoticed, so the answers count too.
fn RollCall.latest(self, replica: Replica) -> Ballot { max(replica.promised, @promised) }

// A commit that only other answers have doesn't count, since a failed leader will never send it.
fn RollCall.is_overdue(self, replica: Replica, clerk: Clerk) -> Bool {
  @retry is some(retry) and (@is_unannounced or not retry.is_settled(replica, clerk))
}

// A leader in this region is as close as one can be, so it's only replaced if it seems to be gone.
fn RollCall.has_cause(self, replica: Replica, clerk: Clerk) -> Bool {
  leader = @latest(replica).leader
  if leader.region != replica.id.region { return @had_lead }
  @is_overdue(replica, clerk) and not @present.has(leader)
}

// Where a node sends edits: to the owner of the highest ballot that it knows, who may be itself.
data Route { ballot: Ballot, is_leading: Bool }

// While this stays the same, a replica is making no progress.
data Position { route: Route, mark: Mark, committed: Size }

pub type Steward {
  policy: Policy,
  pub readonly clerk: Clerk = Clerk(),
  waiting: SortedMap<Int, Edit> = SortedMap(),  // Seen here, and not yet known to be committed.
  owed: Set<Int> = Set(),                       // Those of them that its office sent to this node.
  seen: Position,
  reminders: Reminders = Reminders(),
  roll_call: RollCall? = none,
  reports_sent: Size = 0,
  route_changed_at: Duration? = none,
  truce_until: Duration = 0s,  // Before this, the node starts no takeover from another region.
}
  // Waiting edits are kept by id, which is the order that they were made in.
  claim @waiting.is_valid()
  claim every item in @waiting.entries() { item.key == item.value.id }

pub fn Steward.new(replica: Replica, policy: Policy) -> Steward {
  Steward { policy, seen: position_of(replica) }
}

spec fn Steward.waiting_edits(self) -> [Edit] { @waiting.entries().map(item => item.value) }

// The last edits that the node knows of: its history, the commits that it has missed, and then the
// others that it's waiting on.
spec fn Steward.recent(self, replica: Replica, missed: [Edit]) -> [Edit] {
  unseen = missed.filter(entry => not has_id(replica.history(), entry.id))
  open = @waiting_edits().filter(entry => not has_id(unseen, entry.id))
  known = replica.history() + (unseen + open)
  known[max(known.size - @policy.window, 0)..]
}

spec fn Steward.has_lead(self, replica: Replica, missed: [Edit], standing: Standing) -> Bool {
  @policy.is_lead(replica.layout, replica.id.region, @recent(replica, missed), standing)
}

spec fn longer(a: [Edit], b: [Edit]) -> [Edit] {
  if b.size > a.size { b } else { a }
}

spec fn starts_no_takeover(actions: [Action]) -> Bool {
  every action in actions {
    action is not :take_over(_) and action is not :step(:campaign)
  }
}

pub spec fn confirms_only(actions: [Action], history: [Edit]) -> Bool {
  every action in actions {
    if action is :confirm(entry) { has_id(history, entry.id) }
  }
}

spec fn brings(stimulus: Stimulus, id: Int) -> Bool {
  (stimulus is :requested(:save(entry), _) and entry.id == id)
    or (stimulus is :heard(_, :forward(edits)) and has_id(edits, id))
}

spec fn latest_leader(replica: Replica, call: RollCall, answer: Answer) -> NodeId {
  max(replica.promised, max(call.promised, answer.promised)).leader
}

// With this answer, a majority in every region is present.
spec fn completes(replica: Replica, call: RollCall, from: NodeId, answer: Answer) -> Bool {
  answer.started == call.started and every region in 0..replica.layout.regions {
    is_majority(replica.layout, region, node => node == from or call.present.has(node))
  }
}

// The node where staff retried says that it has their edit or answer now.
spec fn settles(call: RollCall, from: NodeId, answer: Answer) -> Bool {
  call.retry is some(retry) and retry.node == from and answer.is_retry_settled
}

spec fn knows_settled(replica: Replica, clerk: Clerk, retry: Retry) -> Bool {
  if not retry.is_quote { return has_id(replica.history(), retry.id) }
  retry.node == replica.id and not clerk.owed.has(retry.id)
}

// The leader is in this region and hasn't answered. The node where staff retried has answered that
// it lacks their edit or answer, and this node hasn't seen it arrive during the roll call.
spec fn is_neighbor_gone(
  replica: Replica,
  clerk: Clerk,
  call: RollCall,
  from: NodeId,
  answer: Answer,
) -> Bool {
  leader = latest_leader(replica, call, answer)
  retry = call.retry else return false
  leader.region == replica.id.region
    and not (from == leader or call.present.has(leader))
    and (from == retry.node or call.present.has(retry.node))
    and not settles(call, from, answer)
    and (call.is_unannounced or not knows_settled(replica, clerk, retry))
}

spec fn begins(replica: Replica, stimulus: Stimulus, call: RollCall) -> Bool {
  call.missed.is_empty() and match stimulus {
    :requested(:save(entry), sending) => {
      call.promised == replica.promised
        and not (call.had_lead and sending is :resend)
        and not call.is_unannounced
        and if sending is :first {
          call.retry is none
        } else {
          call.retry == Retry { id: entry.id, node: replica.id }
        }
    }
    :requested(:ask(quote), :retry | :resend) => {
      call.promised == replica.promised
        and not call.had_lead
        and call.retry == Retry { id: quote.id, node: replica.id, is_quote: true }
    }
    :heard(_, :overdue(retry, promised)) => {
      call.promised == max(replica.promised, promised)
        and not call.had_lead
        and call.is_unannounced
          == (retry.node.region != replica.id.region and has_id(replica.history(), retry.id))
        and call.retry == retry
    }
    else => false
  }
}

spec fn remembers(earlier: RollCall, stimulus: Stimulus, call: RollCall) -> Bool {
  call.started == earlier.started
    and call.had_lead == earlier.had_lead
    and call.is_unannounced == earlier.is_unannounced
    and call.present.has_all(earlier.present)
    and if stimulus is :heard(from, :present(answer)) and answer.started == call.started {
      call.present.has(from)
        and call.missed == longer(earlier.missed, answer.missed)
        and call.promised == max(earlier.promised, answer.promised)
        and if settles(earlier, from, answer) {
          call.retry is none
        } else {
          call.retry == earlier.retry
        }
    } else {
      call.missed == earlier.missed
        and call.promised == earlier.promised
        and call.retry == earlier.retry
    }
}

pub fn Steward.react(
  edit self,
  replica: Replica,
  stimulus: Stimulus,
  now: Duration,
) -> List<Action> {
  proved require replica.committed <= replica.log.edits.size

  // A node tries to take a deal from another region only while its own leads the recent edits by
  // the margin, and never for a quote or a resend. It replaces a leader in its own region only for
  // an overdue edit or quote, and if that leader is silent. The leader is the latest that this node
  // or any answer knows of.
  claim starts_no_takeover(result)
    or (result is [:take_over(grounds)]
      and old @roll_call is some(call)
      and stimulus is :heard(from, :present(answer))
      and match grounds {
        :lead(standing) => {
          latest_leader(replica, call, answer).region != replica.id.region
            and call.had_lead
            and (old self).has_lead(replica, longer(call.missed, answer.missed), standing)
        }
        :silent_leader(leader) => {
          leader == latest_leader(replica, call, answer)
            and is_neighbor_gone(replica, @clerk, call, from, answer)
        }
      })

  // It tries only once a majority in every region has answered this very roll call.
  claim if result is [:take_over(_)]
      and old @roll_call is some(call)
      and stimulus is :heard(from, :present(answer)) {
    completes(replica, call, from, answer)
  }

  // A silent neighbor is then always replaced, whatever the margin and the recent edits.
  claim if old @roll_call is some(call)
      and stimulus is :heard(from, :present(answer))
      and completes(replica, call, from, answer)
      and is_neighbor_gone(replica, @clerk, call, from, answer) {
    result is [:take_over(:silent_leader(_))]
  }

  // A roll call remembers the retry that started it, who has answered it and what they said.
  claim if @roll_call is some(call) {
    if old @roll_call is some(earlier) {
      remembers(earlier, stimulus, call)
    } else {
      begins(replica, stimulus, call)
    }
  }

  // No node reports a retry that it has made up.
  claim every action in result {
    if action is :send(_, :overdue(retry, _)) {
      (stimulus is :requested(:save(entry), :retry | :resend)
          and retry == Retry { id: entry.id, node: replica.id })
        or (stimulus is :requested(:ask(quote), :retry | :resend)
          and retry == Retry { id: quote.id, node: replica.id, is_quote: true })
        or (stimulus is :heard(_, :overdue(reported, _)) and retry == reported)
        or (old @roll_call is some(call) and call.retry == retry)
    }
  }

  // Nobody counts as present without answering.
  claim if @roll_call is some(call) {
    every node in call.present {
      (old @roll_call is some(earlier) and earlier.present.has(node))
        or (stimulus is :heard(from, :present(answer))
          and from == node
          and answer.started == call.started)
    }
  }

  // A roll call asks for all the commits that this node lacks, and about its own retry.
  claim every action in result {
    if action is :send(_, :roll_call(question)) {
      question.committed == replica.committed
        and @roll_call is some(call)
        and question.retry == call.retry
    }
  }

  // A node answers a roll call with its promise, all the commits that the caller lacks, and whether
  // it has the retried edit, or the answer to its own retried quote.
  claim if stimulus is :heard(from, :roll_call(question)) {
    result is [:send(to, :present(answer))]
      and to == from
      and answer.started == question.started
      and answer.promised == replica.promised
      and answer.missed == replica.history()[min(question.committed, replica.committed)..]
      and answer.is_retry_settled
        == (question.retry is some(retry) and knows_settled(replica, @clerk, retry))
  }

  claim @policy == old @policy

  // Staff are told only of edits that are in this node's history.
  claim confirms_only(result, replica.history())

  // A node that has heard only the truth about quotes says only the truth, to nodes and to staff.
  claim every facts: Facts {
    if facts.fit_node(replica, old @clerk) and facts.fit_stimulus(stimulus) {
      facts.fit_result(replica, @clerk, result)
    }
  }

  // An edit waits from when it reaches this node until the node sees it committed.
  claim @seen.committed
    == if stimulus is :replica_stepped { replica.committed } else { old @seen.committed }
  claim every id: Int {
    @waiting.has(id)
      == if stimulus is :replica_stepped {
        (old @waiting).has(id) and not has_id(replica.history()[old @seen.committed..], id)
      } else {
        (old @waiting).has(id) or (brings(stimulus, id) and not has_id(replica.history(), id))
      }
  }

  match stimulus {
    :requested(errand, sending) => @on_requested(replica, errand, sending, now)
    :heard(from, :memo(memo)) => {
      actions = @clerk.on_memo(replica, from, memo)
      if memo is :inquire(_) { actions + @reminders.hurry_for_quote(replica, now) } else { actions }
    }
    :heard(_, :forward(edits)) => @take_on(replica, edits) + @reminders.hurry_vote(replica, now)
    :heard(_, :overdue(retry, promised)) =>
      @consider_takeover(replica, retry, promised, may_use_lead: false, now: now)
    :heard(from, :roll_call(question)) => {
      if question.retry is not none { @call_truce_if_contested(now) }
      [:send(from, :present(answer_to(question, replica, @clerk)))]
    }
    :heard(from, :present(answer)) => @on_present(replica, from, answer)
    :replica_stepped => @on_replica_stepped(replica, now)
    :woken => @end_roll_call_if_due(replica, now) + @reminders.send_if_due(replica, now)
  }
}

fn Steward.on_requested(
  edit self,
  replica: Replica,
  errand: Errand,
  sending: Sending,
  now: Duration,
) -> List<Action> {
  proved require replica.committed <= replica.log.edits.size
  claim confirms_only(result, replica.history())

  actions = match errand {
    :save(entry) => {
      if replica.has_committed(entry.id) { return [:confirm(entry)] }
      @owed.add(entry.id)
      @take_on(replica, [entry]) + @reminders.hurry_vote(replica, now)
    }
    :ask(quote) => @clerk.on_asked(replica, quote) + @reminders.hurry_for_quote(replica, now)
  }

  retry: Retry? = match sending {
    :first => none
    :retry | :resend => Retry { id: errand.id(), node: replica.id, is_quote: errand is :ask(_) }
  }

  // A deal is only worth taking from another region for an edit that staff are waiting on.
  may_use_lead = errand is :save(_) and sending is not :resend
  actions + @consider_takeover(replica, retry, replica.promised, may_use_lead, now)
}

// Every takeover starts here, with a roll call. If the leader is in this region, that takes a
// retry, and if it's in another, a lead.
fn Steward.consider_takeover(
  edit self,
  replica: Replica,
  retry: Retry?,
  promised: Ballot,
  may_use_lead: Bool,
  now: Duration,
) -> List<Action> {
  latest = max(replica.promised, promised)
  is_nearby = latest.leader.region == replica.id.region
  if is_nearby and retry is none { return [] }

  report = @report_abroad(replica, retry, latest)
  if replica.role is not :follower or @roll_call is not none { return report }

  had_lead = may_use_lead and now >= @truce_until and @seems_ahead(replica)
  if not is_nearby and not had_lead { return report }
  report + @call_roll(replica, retry, latest, had_lead, now)
}

// Only a leader's own region may replace it without a lead, so an overdue edit or quote is reported
// there. Each report goes to just one of its neighbors, so that they don't compete, and to the next
// one each time, since they can fail too.
fn Steward.report_abroad(
  edit self,
  replica: Replica,
  retry: Retry?,
  latest: Ballot,
) -> List<Action> {
  overdue = retry else return []
  (leader, count) = (latest.leader, replica.layout.nodes_per_region)
  if leader.region == replica.id.region or count == 1 { return [] }

  turn = (replica.id.index + @reports_sent) % (count - 1)
  neighbor = NodeId { ..leader, index: (leader.index + 1 + turn) % count }
  @reports_sent += 1
  [:send(neighbor, :overdue(overdue, latest))]
}

// Busy regions can take a deal from each other so fast that a third never catches up with a leader,
// and can't confirm its edits. So they pause when they hear that an edit or a quote is overdue.
fn Steward.call_truce_if_contested(edit self, now: Duration) {
  if @route_changed_at is some(changed) and now < changed + timeout { @truce_until = now + timeout }
}

// Passes the edits on, and keeps them in case the leader changes before they're committed.
fn Steward.take_on(edit self, replica: Replica, edits: [Edit]) -> List<Action> {
  proved require replica.committed <= replica.log.edits.size
  claim every action in result { action is :step(:append(_)) | :send(_, :forward(_)) }
  claim identical(self, Steward { ..old self, waiting: @waiting })
  claim every id: Int {
    @waiting.has(id)
      == ((old @waiting).has(id) or (has_id(edits, id) and not has_id(replica.history(), id)))
  }

  open = edits.filter(entry => not replica.has_committed(entry.id))
  for at, entry in open {
    invariant every id: Int {
      @waiting.has(id) == ((old @waiting).has(id) or has_id(open[..at], id))
    }

    _ = @waiting.put(entry.id, entry)
  }

  released = @held_behind(replica, open)
  pass_on(replica, open + released)
}

// An edit that reaches the leader ahead of its office's previous one stays waiting. When the log is
// about to grow, these are the edits whose turn may come.
fn Steward.held_behind(self, replica: Replica, arrived: [Edit]) -> List<Edit> {
  if replica.role is not :leader(_) { return [] }
  first = arrived.first_where(entry => replica.log.is_ready_for(entry)) else return []
  @waiting.iter().greater_than(first.id).map((_, entry) => entry)
}

fn Steward.on_replica_stepped(edit self, replica: Replica, now: Duration) -> List<Action> {
  proved require replica.committed <= replica.log.edits.size
  claim starts_no_takeover(result) and confirms_only(result, replica.history())
  claim every action in result { action is not :send(_, :roll_call(_)) }
  claim every facts: Facts {
    if facts.fit_node(replica, old @clerk) { facts.fit_result(replica, @clerk, result) }
  }

  claim every id: Int {
    @waiting.has(id)
      == ((old @waiting).has(id) and not has_id(replica.history()[old @seen.committed..], id))
  }

  var actions = List<Action>()
  position = position_of(replica)
  if position == @seen { return actions }

  for entry in replica.history()[@seen.committed..] {
    _ = @waiting.remove(entry.id)
    if @owed.has(entry.id) {
      _ = @owed.swap_remove(entry.id)
      actions.push(:confirm(entry))
    }
  }

  if position.route != @seen.route {
    @route_changed_at = now
    actions.append(pass_on(replica, @waiting.values()))
  }

  actions.append(@resume_quotes(replica, position))
  @seen = position
  actions + @reminders.restart(replica, now)
}

// Quotes go on when the edit that they wait for commits, when the leader changes, and when a new
// leader has committed what it recovered.
fn Steward.resume_quotes(edit self, replica: Replica, position: Position) -> List<Action> {
  claim is_about_quotes(result)

  actions = @clerk.on_commits(replica, @seen.committed)
  has_caught_up =
    replica.role is :leader(term) and @seen.committed < term.recovered.length <= replica.committed
  if position.route == @seen.route and not has_caught_up { return actions }
  actions + @clerk.pursue_all(replica)
}

// This is no rule of a node's, since only the simulator can know that reminders would be lost.
pub fn Steward.skip_reminders(edit self, until: Duration) -> Duration? { @reminders.skip(until) }

// This region's standing, if it leads the recent edits by the margin.
fn Steward.lead(self, replica: Replica, missed: [Edit]) -> Standing? {
  proved require replica.committed <= replica.log.edits.size
  claim if result is some(standing) { @has_lead(replica, missed, standing) }

  unseen = missed.filter(entry => not replica.has_committed(entry.id))
  prove unseen == missed.filter(entry => not has_id(replica.history(), entry.id))
  unseen_ids = Set.of(unseen.map(entry => entry.id))
  open = @waiting.values().filter(entry => not unseen_ids.has(entry.id))
  prove every id: Int { unseen_ids.has(id) == has_id(unseen, id) }
  prove @waiting.values() == @waiting_edits()
  prove open == @waiting_edits().filter(entry => not has_id(unseen, entry.id))
  recent = @policy.recent(replica.history(), unseen + open)
  prove recent == @recent(replica, missed)
  @policy.lead(replica.layout, replica.id.region, recent)
}

// Whether the region leads as far as this node knows, so that a roll call is worth making.
fn Steward.seems_ahead(self, replica: Replica) -> Bool {
  recent = @policy.recent(replica.history(), @newest_waiting())
  @policy.lead(replica.layout, replica.id.region, recent) is not none
}

// An outage can leave very many edits waiting, so this reads only those that fit in the window.
fn Steward.newest_waiting(self) -> List<Edit> {
  spec all = @waiting_edits()
  claim result == all[max(all.size - @policy.window, 0)..]

  var newest = List<Edit>()
  for (_, entry) in @waiting.iter().descending().pairs() {
    invariant every at, kept in newest { kept == all[all.size - 1 - at] }

    if newest.size == @policy.window { break }
    newest.push(entry)
  }

  newest.reversed()
}

fn Steward.call_roll(
  edit self,
  replica: Replica,
  retry: Retry?,
  promised: Ballot,
  had_lead: Bool,
  now: Duration,
) -> List<Action> {
  claim every action in result {
    action is :wake_at(_)
      or (action is :send(_, :roll_call(asked))
        and asked.committed == replica.committed
        and asked.retry == retry)
  }

  is_unannounced = retry is some(overdue)
    and overdue.node.region != replica.id.region
    and replica.has_committed(overdue.id)
  @roll_call = RollCall { started: now, had_lead, retry, is_unannounced, promised }
  question = Question { started: now, committed: replica.committed, retry }
  var actions: List<Action> = [:wake_at(now + timeout)]
  for to in replica.layout.nodes() { actions.push(:send(to, :roll_call(question))) }
  actions
}

fn answer_to(question: Question, replica: Replica, clerk: Clerk) -> Answer {
  Answer {
    started: question.started,
    promised: replica.promised,
    missed: replica.history()[min(question.committed, replica.committed)..],
    is_retry_settled: question.retry is some(retry) and retry.is_settled(replica, clerk),
  }
}

fn Steward.on_present(edit self, replica: Replica, from: NodeId, answer: Answer) -> List<Action> {
  proved require replica.committed <= replica.log.edits.size

  edit call = @roll_call else return []
  if call.started != answer.started { return [] }
  call.present.add(from)
  call.promised = max(call.promised, answer.promised)
  if answer.missed.size > call.missed.size { call.missed = answer.missed }
  if call.retry?.node == from and answer.is_retry_settled { call.retry = none }

  (retry, latest) = (call.retry, call.latest(replica))
  if not call.has_cause(replica, @clerk) {
    @roll_call = none
    return @report_abroad(replica, retry, latest)
  }

  if not replica.layout.has_wide_quorum(call.present) { return [] }
  if latest.leader.region == replica.id.region {
    // A report can be out of date, so its node has to say that the edit or quote is still overdue.
    if retry is some(overdue) and not call.present.has(overdue.node) { return [] }
    @roll_call = none
    return [:take_over(:silent_leader(latest.leader))]
  }

  missed = call.missed
  @roll_call = none

  // Other regions may have made edits in the meantime, or while this node was out of touch.
  standing = @lead(replica, missed) else return @report_abroad(replica, retry, latest)
  [:take_over(:lead(standing))]
}

fn Steward.end_roll_call_if_due(edit self, replica: Replica, now: Duration) -> List<Action> {
  call = @roll_call else return []
  if now < call.started + timeout { return [] }
  regions = List.filled_by(replica.layout.regions, region => Size(region))
  silent = regions.filter(region => {
    not replica.layout.has_majority(region, node => call.present.has(node))
  })

  is_blocked = call.has_cause(replica, @clerk) and not silent.is_empty()
  @roll_call = none
  if is_blocked { [:report_blocked(silent)] } else { [] }
}

// A candidate holds its edits until it has won or lost.
fn pass_on(replica: Replica, take edits: List<Edit>) -> List<Action> {
  if edits.is_empty() { return [] }
  match replica.role {
    :leader(_) => [:step(:append(edits))]
    :candidate(_) => []
    :follower => [:send(replica.promised.leader, :forward(edits))]
  }
}

fn position_of(replica: Replica) -> Position {
  route = Route { ballot: replica.promised, is_leading: replica.role is :leader(_) }
  Position { route, mark: replica.mark(), committed: replica.committed }
}
