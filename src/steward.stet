// The rules by which one node looks after one deal: where edits go, and when to ask again. A
// steward reads its node's replica and returns what should be done, so no mistake here can corrupt
// a log. Times are measured from the start of the run.
import sorted { SortedMap }
import ./cluster { Input }
import ./edits { Edit }
import ./messages { Ballot, Mark }
import ./quorum { NodeId }
import ./replica { Replica }

// Well above the slowest round trip between two regions.
pub const timeout = 1s

// What stewards say to each other.
pub type Note = forward(List<Edit>)

pub type Stimulus =
  | submitted(Edit)  // by this region's staff
  | heard(from: NodeId, note: Note)
  | replica_stepped
  | woken

pub type Action =
  | step(Input)
  | send(to: NodeId, note: Note)
  | confirm(Edit)  // tell the staff that it's committed
  | wake_at(Duration)

// Where a node sends edits: to the owner of the highest ballot that it knows, who may be itself.
data Route { ballot: Ballot, is_leading: Bool }

// While this stays the same, a replica is making no progress.
data Position { route: Route, mark: Mark, committed: Size }

pub type Steward {
  waiting: SortedMap<Int, Edit> = SortedMap(),  // Seen here, and not yet known to be committed.
  owed: Set<Int> = Set(),                       // Those of them that staff submitted to this node.
  seen: Position,
  stalled_since: Duration = 0s,
  next_reminder: Duration? = none,
}

pub fn Steward.new(replica: Replica) -> Steward { Steward { seen: position_of(replica) } }

// Retries slow down during a long outage, but add at most a tenth to a wait of over ten seconds.
pub fn retry_delay(waited: Duration) -> Duration { (waited / 10).clamp(timeout, 1m) }

pub fn Steward.react(
  edit self,
  replica: Replica,
  stimulus: Stimulus,
  now: Duration,
) -> List<Action> {
  match stimulus {
    :submitted(entry) => @on_submitted(replica, entry)
    :heard(_, :forward(edits)) => @take_on(replica, edits)
    :replica_stepped => @on_replica_stepped(replica, now)
    :woken => @remind_if_due(replica, now)
  }
}

fn Steward.on_submitted(edit self, replica: Replica, entry: Edit) -> List<Action> {
  if is_committed(replica, entry) { return [:confirm(entry)] }
  @owed.add(entry.id)
  @take_on(replica, [entry])
}

// Passes the edits on, and keeps them in case the leader changes before they're committed.
fn Steward.take_on(edit self, replica: Replica, edits: [Edit]) -> List<Action> {
  open = edits.filter(entry => not is_committed(replica, entry))
  for entry in open { _ = @waiting.put(entry.id, entry) }
  pass_on(replica, open)
}

fn Steward.on_replica_stepped(edit self, replica: Replica, now: Duration) -> List<Action> {
  var actions = List<Action>()
  position = position_of(replica)
  if position == @seen { return actions }

  for entry in replica.history()[@seen.committed..] {
    _ = @waiting.remove(entry.id)
    if @owed.has(entry.id) {
      _ = @owed.swap_remove(entry.id)
      actions.push(:confirm(entry))
    }
  }

  if position.route != @seen.route { actions.append(pass_on(replica, @waiting.values())) }
  @seen = position
  @stalled_since = now
  actions + @plan_reminder(replica, now)
}

fn Steward.remind_if_due(edit self, replica: Replica, now: Duration) -> List<Action> {
  if @next_reminder != now or replica.reminder() is none { return [] }
  var actions = @plan_reminder(replica, now)
  actions.push(:step(:remind))
  actions
}

fn Steward.plan_reminder(edit self, replica: Replica, now: Duration) -> List<Action> {
  if replica.role is :follower { return [] }
  due = now + retry_delay(now - @stalled_since)
  @next_reminder = due
  [:wake_at(due)]
}

// A candidate holds its edits until it has won or lost.
fn pass_on(replica: Replica, take edits: List<Edit>) -> List<Action> {
  if edits.is_empty() { return [] }
  match replica.role {
    :leader(_) => [:step(:append(edits))]
    :candidate(_) => []
    :follower => [:send(replica.promised.leader, :forward(edits))]
  }
}

fn is_committed(replica: Replica, entry: Edit) -> Bool {
  replica.log.find(entry.id) is some(position) and position < replica.committed
}

fn position_of(replica: Replica) -> Position {
  route = Route { ballot: replica.promised, is_leading: replica.role is :leader(_) }
  Position { route, mark: replica.mark(), committed: replica.committed }
}
