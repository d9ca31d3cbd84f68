// How edits get to the leader, and what a node does with them as its replica moves on.
part of steward

// Where a node sends edits: to the owner of the highest ballot that it knows, who may be itself.
data Route { ballot: Ballot, is_leading: Bool }

// While this stays the same, a replica is making no progress.
data Position { route: Route, mark: Mark, committed: Size }

fn position_of(replica: Replica) -> Position {
  route = Route { ballot: replica.promised, is_leading: replica.role is :leader(_) }
  Position { route, mark: replica.mark(), committed: replica.committed }
}

// Passes the edits on, and keeps them in case the leader changes before they're committed.
fn Steward.take_on(edit self, replica: Replica, edits: [Edit]) -> List<Action> {
  proved require replica.committed <= replica.log.edits.size
  claim every action in result { action is :step(:append(_)) | :send(_, :forward(_)) }
  claim identical(self, Steward { ..old self, waiting: @waiting })
  claim every id: Int {
    @waiting.has(id)
      == ((old @waiting).has(id) or (has_id(edits, id) and not has_id(replica.history(), id)))
  }

  open = edits.filter(entry => not replica.has_committed(entry.id))
  for at, entry in open {
    invariant every id: Int {
      @waiting.has(id) == ((old @waiting).has(id) or has_id(open[..at], id))
    }

    _ = @waiting.put(entry.id, entry)
  }

  released = @held_behind(replica, open)
  pass_on(replica, open + released)
}

// An edit that reaches the leader ahead of its office's previous one stays waiting. When the log is
// about to grow, these are the edits whose turn may come.
fn Steward.held_behind(self, replica: Replica, arrived: [Edit]) -> List<Edit> {
  if replica.role is not :leader(_) { return [] }
  first = arrived.first_where(entry => replica.log.is_ready_for(entry)) else return []
  @waiting.iter().greater_than(first.id).map((_, entry) => entry)
}

// A candidate holds its edits until it has won or lost.
fn pass_on(replica: Replica, take edits: List<Edit>) -> List<Action> {
  if edits.is_empty() { return [] }
  match replica.role {
    :leader(_) => [:step(:append(edits))]
    :candidate(_) => []
    :follower => [:send(replica.promised.leader, :forward(edits))]
  }
}

fn Steward.on_replica_stepped(edit self, replica: Replica, now: Duration) -> List<Action> {
  proved require replica.committed <= replica.log.edits.size
  claim starts_no_takeover(result) and confirms_only(result, replica.history())
  claim every action in result { action is not :send(_, :roll_call(_)) }
  claim every facts: Facts {
    if facts.fit_node(replica, old @clerk) { facts.fit_result(replica, @clerk, result) }
  }

  claim every id: Int {
    @waiting.has(id)
      == ((old @waiting).has(id) and not has_id(replica.history()[old @seen.committed..], id))
  }

  var actions = List<Action>()
  position = position_of(replica)
  if position == @seen { return actions }

  for entry in replica.history()[@seen.committed..] {
    _ = @waiting.remove(entry.id)
    if @owed.has(entry.id) {
      _ = @owed.swap_remove(entry.id)
      actions.push(:confirm(entry))
    }
  }

  if position.route != @seen.route {
    @route_changed_at = now
    actions.append(pass_on(replica, @waiting.values()))
  }

  actions.append(@resume_quotes(replica, position))
  @seen = position
  actions + @reminders.restart(replica, now)
}

// Quotes go on when the edit that they wait for commits, when the leader changes, and when a new
// leader has committed what it recovered.
fn Steward.resume_quotes(edit self, replica: Replica, position: Position) -> List<Action> {
  claim is_about_quotes(result)

  actions = @clerk.on_commits(replica, @seen.committed)
  has_caught_up =
    replica.role is :leader(term) and @seen.committed < term.recovered.length <= replica.committed
  if position.route == @seen.route and not has_caught_up { return actions }
  actions + @clerk.pursue_all(replica)
}
