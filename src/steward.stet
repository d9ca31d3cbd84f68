// The rules by which one node looks after one deal: where edits go, when to ask again, and when to
// take the deal over. A steward reads its node's replica and returns what should be done, so no
// mistake here can make two histories differ. Times are measured from the start of the run.
import sorted { SortedMap }
import ./cluster { Input }
import ./edits { Edit, has_id }
import ./margin { Policy, Standing }
import ./messages { Ballot, Mark }
import ./quorum { NodeId, is_majority }
import ./replica { Replica }

// Well above the slowest round trip between two regions.
pub const timeout = 1s

// What stewards say to each other.
pub type Note =
  | forward(List<Edit>)
  | roll_call(started: Duration, committed: Size)  // with the length of the caller's history
  | present(Answer)

// The caller may have been cut off for hours, so an answer says what has happened without it.
pub data Answer {
  started: Duration,
  promised: Ballot,
  missed: List<Edit>,  // The sender's history, from where the caller's ended.
}

pub type Stimulus =
  | submitted(entry: Edit, is_retry: Bool)  // by this region's staff
  | heard(from: NodeId, note: Note)
  | replica_stepped
  | woken

pub type Action =
  | step(Input)
  | send(to: NodeId, note: Note)
  | confirm(Edit)  // tell the staff that it's committed
  | wake_at(Duration)
  | take_over(Standing)                  // have the replica campaign
  | give_up(silent_regions: List<Size>)  // a takeover is blocked

// Votes depose the leader even if there are too few of them to elect another. So before a node asks
// for any, it checks that enough nodes answer. A blocked takeover then leaves the leader working.
data RollCall {
  started: Duration,
  retried: Edit?,  // The edit whose retry started it, if one did.
  present: Set<NodeId> = Set(),
  promised: Ballot,         // The highest that this node began with, or any answer has had.
  missed: List<Edit> = [],  // The longest that any answer has had.
}

// Where a node sends edits: to the owner of the highest ballot that it knows, who may be itself.
data Route { ballot: Ballot, is_leading: Bool }

// While this stays the same, a replica is making no progress.
data Position { route: Route, mark: Mark, committed: Size }

pub type Steward {
  policy: Policy,
  waiting: SortedMap<Int, Edit> = SortedMap(),  // Seen here, and not yet known to be committed.
  owed: Set<Int> = Set(),                       // Those of them that staff submitted to this node.
  seen: Position,
  stalled_since: Duration = 0s,
  next_reminder: Duration? = none,
  roll_call: RollCall? = none,
}
  // Waiting edits are kept by id, which is the order that they were made in.
  claim @waiting.is_valid()
  claim every item in @waiting.entries() { item.key == item.value.id }

pub fn Steward.new(replica: Replica, policy: Policy) -> Steward {
  Steward { policy, seen: position_of(replica) }
}

// Retries slow down during a long outage, but add at most a tenth to a wait of over ten seconds.
pub fn retry_delay(waited: Duration) -> Duration { (waited / 10).clamp(timeout, 1m) }

spec fn Steward.waiting_edits(self) -> [Edit] { @waiting.entries().map(item => item.value) }

// The last edits that the node knows of: its history, the commits that it has missed, and then the
// others that it's waiting on.
spec fn Steward.recent(self, replica: Replica, missed: [Edit]) -> [Edit] {
  unseen = missed.filter(entry => not has_id(replica.history(), entry.id))
  open = @waiting_edits().filter(entry => not has_id(unseen, entry.id))
  known = replica.history() + (unseen + open)
  known[max(known.size - @policy.window, 0)..]
}

spec fn Steward.has_lead(self, replica: Replica, missed: [Edit], standing: Standing) -> Bool {
  @policy.is_lead(replica.layout, replica.id.region, @recent(replica, missed), standing)
}

spec fn longer(a: [Edit], b: [Edit]) -> [Edit] {
  if b.size > a.size { b } else { a }
}

spec fn starts_no_takeover(actions: [Action]) -> Bool {
  every action in actions {
    action is not :take_over(_) and action is not :step(:campaign)
  }
}

pub spec fn confirms_only(actions: [Action], history: [Edit]) -> Bool {
  every action in actions {
    if action is :confirm(entry) { has_id(history, entry.id) }
  }
}

spec fn brings(stimulus: Stimulus, id: Int) -> Bool {
  (stimulus is :submitted(entry, _) and entry.id == id)
    or (stimulus is :heard(_, :forward(edits)) and has_id(edits, id))
}

pub fn Steward.react(
  edit self,
  replica: Replica,
  stimulus: Stimulus,
  now: Duration,
) -> List<Action> {
  proved require replica.committed <= replica.log.edits.size

  // A node tries a takeover only while its own region leads the recent edits by the margin.
  claim starts_no_takeover(result)
    or (result is [:take_over(standing)]
      and old @roll_call is some(call)
      and stimulus is :heard(_, :present(answer))
      and (old self).has_lead(replica, longer(call.missed, answer.missed), standing))

  // It tries only once a majority in every region has answered this very roll call.
  claim if result is [:take_over(_)]
      and old @roll_call is some(call)
      and stimulus is :heard(from, :present(answer)) {
    answer.started == call.started and every region in 0..replica.layout.regions {
      is_majority(replica.layout, region, node => node == from or call.present.has(node))
    }
  }

  // It replaces a leader in its own region only for an overdue edit, and if that leader is silent.
  // The leader is the latest that this node or any answer knows of.
  claim if result is [:take_over(_)]
      and old @roll_call is some(call)
      and stimulus is :heard(from, :present(answer)) {
    leader = max(replica.promised, max(call.promised, answer.promised)).leader
    leader.region != replica.id.region
      or (call.retried is some(entry)
        and not has_id(replica.history(), entry.id)
        and not call.present.has(leader)
        and from != leader)
  }

  // A roll call remembers the retry that started it, who has answered it and what they said.
  claim if @roll_call is some(call) {
    if old @roll_call is some(earlier) {
      call.retried == earlier.retried
        and call.started == earlier.started
        and call.present.has_all(earlier.present)
        and if stimulus is :heard(from, :present(answer)) and answer.started == call.started {
          call.present.has(from)
            and call.missed == longer(earlier.missed, answer.missed)
            and call.promised == max(earlier.promised, answer.promised)
        } else {
          call.missed == earlier.missed and call.promised == earlier.promised
        }
    } else {
      stimulus is :submitted(entry, is_retry)
        and call.missed.is_empty()
        and call.promised == replica.promised
        and if is_retry { call.retried == entry } else { call.retried is none }
    }
  }

  // Nobody counts as present without answering.
  claim if @roll_call is some(call) {
    every node in call.present {
      (old @roll_call is some(earlier) and earlier.present.has(node))
        or (stimulus is :heard(from, :present(answer))
          and from == node
          and answer.started == call.started)
    }
  }

  // A roll call asks for all the commits that this node lacks.
  claim every action in result {
    if action is :send(_, :roll_call(_, committed)) { committed == replica.committed }
  }

  // A node answers a roll call with its promise, and all the commits that the caller lacks.
  claim if stimulus is :heard(from, :roll_call(started, committed)) {
    result is [:send(to, :present(answer))]
      and to == from
      and answer.started == started
      and answer.promised == replica.promised
      and answer.missed == replica.history()[min(committed, replica.committed)..]
  }

  claim @policy == old @policy

  // Staff are told only of edits that are in this node's history.
  claim confirms_only(result, replica.history())

  // An edit waits from when it reaches this node until the node sees it committed.
  claim @seen.committed
    == if stimulus is :replica_stepped { replica.committed } else { old @seen.committed }
  claim every id: Int {
    @waiting.has(id)
      == if stimulus is :replica_stepped {
        (old @waiting).has(id) and not has_id(replica.history()[old @seen.committed..], id)
      } else {
        (old @waiting).has(id) or (brings(stimulus, id) and not has_id(replica.history(), id))
      }
  }

  match stimulus {
    :submitted(entry, is_retry) => @on_submitted(replica, entry, is_retry, now)
    :heard(_, :forward(edits)) => @take_on(replica, edits)
    :heard(from, :roll_call(started, committed)) => {
      missed = replica.history()[min(committed, replica.committed)..]
      [:send(from, :present(Answer { started, promised: replica.promised, missed }))]
    }
    :heard(from, :present(answer)) => @on_present(replica, from, answer)
    :replica_stepped => @on_replica_stepped(replica, now)
    :woken => @end_roll_call_if_due(replica, now) + @remind_if_due(replica, now)
  }
}

fn Steward.on_submitted(
  edit self,
  replica: Replica,
  entry: Edit,
  is_retry: Bool,
  now: Duration,
) -> List<Action> {
  proved require replica.committed <= replica.log.edits.size
  claim confirms_only(result, replica.history())

  if is_committed(replica, entry) { return [:confirm(entry)] }
  @owed.add(entry.id)
  actions = @take_on(replica, [entry])

  // A leader in this region is as close as one can be, so it's only replaced if it seems to be
  // gone.
  if is_leader_nearby(replica) and not is_retry { return actions }
  actions + @call_roll_if_ahead(replica, if is_retry { entry } else { none }, now)
}

// Passes the edits on, and keeps them in case the leader changes before they're committed.
fn Steward.take_on(edit self, replica: Replica, edits: [Edit]) -> List<Action> {
  proved require replica.committed <= replica.log.edits.size
  claim every action in result { action is :step(:append(_)) | :send(_, :forward(_)) }
  claim identical(self, Steward { ..old self, waiting: @waiting })
  claim every id: Int {
    @waiting.has(id)
      == ((old @waiting).has(id) or (has_id(edits, id) and not has_id(replica.history(), id)))
  }

  open = edits.filter(entry => not is_committed(replica, entry))
  for at, entry in open {
    invariant every id: Int {
      @waiting.has(id) == ((old @waiting).has(id) or has_id(open[..at], id))
    }

    _ = @waiting.put(entry.id, entry)
  }

  released = @held_behind(replica, open)
  pass_on(replica, open + released)
}

// An edit that reaches the leader ahead of its office's previous one stays waiting. When the log is
// about to grow, these are the edits whose turn may come.
fn Steward.held_behind(self, replica: Replica, arrived: [Edit]) -> List<Edit> {
  if replica.role is not :leader(_) { return [] }
  first = arrived.first_where(entry => replica.log.is_ready_for(entry)) else return []
  @waiting.iter().greater_than(first.id).map((_, entry) => entry)
}

fn Steward.on_replica_stepped(edit self, replica: Replica, now: Duration) -> List<Action> {
  proved require replica.committed <= replica.log.edits.size
  claim starts_no_takeover(result) and confirms_only(result, replica.history())
  claim every action in result { action is not :send(_, :roll_call(_, _)) }
  claim every id: Int {
    @waiting.has(id)
      == ((old @waiting).has(id) and not has_id(replica.history()[old @seen.committed..], id))
  }

  var actions = List<Action>()
  position = position_of(replica)
  if position == @seen { return actions }

  for entry in replica.history()[@seen.committed..] {
    _ = @waiting.remove(entry.id)
    if @owed.has(entry.id) {
      _ = @owed.swap_remove(entry.id)
      actions.push(:confirm(entry))
    }
  }

  if position.route != @seen.route { actions.append(pass_on(replica, @waiting.values())) }
  @seen = position
  @stalled_since = now
  actions + @plan_reminder(replica, now)
}

fn Steward.remind_if_due(edit self, replica: Replica, now: Duration) -> List<Action> {
  if @next_reminder != now or replica.reminder() is none { return [] }
  var actions = @plan_reminder(replica, now)
  actions.push(:step(:remind))
  actions
}

fn Steward.plan_reminder(edit self, replica: Replica, now: Duration) -> List<Action> {
  if replica.role is :follower { return [] }
  due = now + retry_delay(now - @stalled_since)
  @next_reminder = due
  [:wake_at(due)]
}

// This region's standing, if it leads the recent edits by the margin.
fn Steward.lead(self, replica: Replica, missed: [Edit]) -> Standing? {
  proved require replica.committed <= replica.log.edits.size
  claim if result is some(standing) { @has_lead(replica, missed, standing) }

  unseen = missed.filter(entry => not is_committed(replica, entry))
  prove unseen == missed.filter(entry => not has_id(replica.history(), entry.id))
  unseen_ids = Set.of(unseen.map(entry => entry.id))
  open = @waiting.values().filter(entry => not unseen_ids.has(entry.id))
  prove every id: Int { unseen_ids.has(id) == has_id(unseen, id) }
  prove @waiting.values() == @waiting_edits()
  prove open == @waiting_edits().filter(entry => not has_id(unseen, entry.id))
  recent = @policy.recent(replica.history(), unseen + open)
  prove recent == @recent(replica, missed)
  @policy.lead(replica.layout, replica.id.region, recent)
}

// Whether the region leads as far as this node knows, so that a roll call is worth making.
fn Steward.seems_ahead(self, replica: Replica) -> Bool {
  recent = @policy.recent(replica.history(), @newest_waiting())
  @policy.lead(replica.layout, replica.id.region, recent) is not none
}

// An outage can leave very many edits waiting, so this reads only those that fit in the window.
fn Steward.newest_waiting(self) -> List<Edit> {
  spec all = @waiting_edits()
  claim result == all[max(all.size - @policy.window, 0)..]

  var newest = List<Edit>()
  for (_, entry) in @waiting.iter().descending().pairs() {
    invariant every at, kept in newest { kept == all[all.size - 1 - at] }

    if newest.size == @policy.window { break }
    newest.push(entry)
  }

  newest.reversed()
}

fn Steward.call_roll_if_ahead(
  edit self,
  replica: Replica,
  retried: Edit?,
  now: Duration,
) -> List<Action> {
  claim every action in result {
    action is :wake_at(_)
      or (action is :send(_, note) and note == :roll_call(now, replica.committed))
  }

  if replica.role is not :follower or @roll_call is not none or not @seems_ahead(replica) {
    return []
  }

  @roll_call = RollCall { started: now, retried, promised: replica.promised }
  var actions: List<Action> = [:wake_at(now + timeout)]
  for to in replica.layout.nodes() { actions.push(:send(to, :roll_call(now, replica.committed))) }
  actions
}

fn Steward.on_present(edit self, replica: Replica, from: NodeId, answer: Answer) -> List<Action> {
  proved require replica.committed <= replica.log.edits.size

  edit call = @roll_call else return []
  if call.started != answer.started { return [] }
  call.present.add(from)
  call.promised = max(call.promised, answer.promised)
  if answer.missed.size > call.missed.size { call.missed = answer.missed }

  // The deal may have come to this region unnoticed.
  leader = max(replica.promised, call.promised).leader

  // A commit that only the answers have doesn't count, since a failed leader will never send it.
  is_overdue = call.retried is some(entry) and not is_committed(replica, entry)
  seems_gone = is_overdue and not call.present.has(leader)
  if leader.region == replica.id.region and not seems_gone {
    @roll_call = none
    return []
  }

  if not replica.layout.has_wide_quorum(call.present) { return [] }
  missed = call.missed
  @roll_call = none

  // Other regions may have made edits in the meantime, or while this node was out of touch.
  standing = @lead(replica, missed) else return []
  [:take_over(standing)]
}

fn Steward.end_roll_call_if_due(edit self, replica: Replica, now: Duration) -> List<Action> {
  call = @roll_call else return []
  if now < call.started + timeout { return [] }
  regions = List.filled_by(replica.layout.regions, region => Size(region))
  silent = regions.filter(region => {
    not replica.layout.has_majority(region, node => call.present.has(node))
  })

  @roll_call = none
  [:give_up(silent)]
}

// A candidate holds its edits until it has won or lost.
fn pass_on(replica: Replica, take edits: List<Edit>) -> List<Action> {
  if edits.is_empty() { return [] }
  match replica.role {
    :leader(_) => [:step(:append(edits))]
    :candidate(_) => []
    :follower => [:send(replica.promised.leader, :forward(edits))]
  }
}

fn is_leader_nearby(replica: Replica) -> Bool {
  replica.promised.leader.region == replica.id.region
}

fn is_committed(replica: Replica, entry: Edit) -> Bool {
  replica.log.find(entry.id) is some(position) and position < replica.committed
}

fn position_of(replica: Replica) -> Position {
  route = Route { ballot: replica.promised, is_leading: replica.role is :leader(_) }
  Position { route, mark: replica.mark(), committed: replica.committed }
}
