// When a node calls the roll, and whether it then tries for the deal.
part of steward

// Every takeover starts here, with a roll call. If the leader is in this region, that takes a
// retry, and if it's in another, a lead.
inline fn Steward.consider_takeover(
  edit self,
  replica: Replica,
  retry: Retry?,
  promised: Ballot,
  may_use_lead: Bool,
  now: Duration,
) -> List<Action> {
  latest = max(replica.promised, promised)
  is_nearby = latest.leader.region == replica.id.region
  if is_nearby and retry is none { return [] }

  report = @report_abroad(replica, retry, latest)
  if replica.role is not :follower or @roll_call is not none { return report }

  had_lead = may_use_lead and now >= @truce_until and @seems_ahead(replica)
  if not is_nearby and not had_lead { return report }
  report + @call_roll(replica, retry, latest, had_lead, now)
}

// Only a leader's own region may replace it without a lead, so an overdue edit or quote is reported
// there. Each report goes to just one of its neighbors, so that they don't compete, and to the next
// one each time, since they can fail too.
fn Steward.report_abroad(
  edit self,
  replica: Replica,
  retry: Retry?,
  latest: Ballot,
) -> List<Action> {
  overdue = retry else return []
  (leader, count) = (latest.leader, replica.layout.nodes_per_region)
  if leader.region == replica.id.region or count == 1 { return [] }

  turn = (replica.id.index + @reports_sent) % (count - 1)
  neighbor = NodeId { ..leader, index: (leader.index + 1 + turn) % count }
  @reports_sent += 1
  [:send(neighbor, :overdue(overdue, latest))]
}

fn Steward.call_roll(
  edit self,
  replica: Replica,
  retry: Retry?,
  promised: Ballot,
  had_lead: Bool,
  now: Duration,
) -> List<Action> {
  claim every action in result {
    action is :wake_at(_)
      or (action is :send(_, :roll_call(asked))
        and asked.committed == replica.committed
        and asked.retry == retry)
  }

  is_unannounced = retry is some(overdue)
    and overdue.node.region != replica.id.region
    and replica.has_committed(overdue.id)
  @roll_call = RollCall { started: now, had_lead, retry, is_unannounced, promised }
  question = Question { started: now, committed: replica.committed, retry }
  var actions: List<Action> = [:wake_at(now + timeout)]
  for to in replica.layout.nodes() { actions.push(:send(to, :roll_call(question))) }
  actions
}

fn Steward.on_present(edit self, replica: Replica, from: NodeId, answer: Answer) -> List<Action> {
  proved require replica.committed <= replica.log.edits.size

  edit call = @roll_call else return []
  if call.started != answer.started { return [] }
  call.present.add(from)
  call.promised = max(call.promised, answer.promised)
  if answer.missed.size > call.missed.size { call.missed = answer.missed }
  if call.retry?.node == from and answer.is_retry_settled { call.retry = none }

  (retry, latest) = (call.retry, call.latest(replica))
  if not call.has_cause(replica, @clerk) {
    @roll_call = none
    return @report_abroad(replica, retry, latest)
  }

  if not replica.layout.has_wide_quorum(call.present) { return [] }
  if latest.leader.region == replica.id.region {
    // A report can be out of date, so its node has to say that the edit or quote is still overdue.
    if retry is some(overdue) and not call.present.has(overdue.node) { return [] }
    @roll_call = none
    return [:take_over(:silent_leader(latest.leader))]
  }

  missed = call.missed
  @roll_call = none

  // Other regions may have made edits in the meantime, or while this node was out of touch.
  standing = @lead(replica, missed) else return @report_abroad(replica, retry, latest)
  [:take_over(:lead(standing))]
}

fn Steward.end_roll_call_if_due(edit self, replica: Replica, now: Duration) -> List<Action> {
  call = @roll_call else return []
  if now < call.started + timeout { return [] }
  regions = List.filled_by(replica.layout.regions, region => Size(region))
  silent = regions.filter(region => {
    not replica.layout.has_majority(region, node => call.present.has(node))
  })

  is_blocked = call.has_cause(replica, @clerk) and not silent.is_empty()
  @roll_call = none
  if is_blocked { [:report_blocked(silent)] } else { [] }
}

// Busy regions can take a deal from each other so fast that a third never catches up with a leader,
// and can't confirm its edits. So they pause when they hear that an edit or a quote is overdue.
fn Steward.call_truce_if_contested(edit self, now: Duration) {
  if @route_changed_at is some(changed) and now < changed + timeout { @truce_until = now + timeout }
}

spec fn Steward.waiting_edits(self) -> [Edit] { @waiting.entries().map(item => item.value) }

// The last edits that the node knows of: its history, the commits that it has missed, and then the
// others that it's waiting on.
spec fn Steward.recent(self, replica: Replica, missed: [Edit]) -> [Edit] {
  unseen = missed.filter(entry => not has_id(replica.history(), entry.id))
  open = @waiting_edits().filter(entry => not has_id(unseen, entry.id))
  known = replica.history() + (unseen + open)
  known[max(known.size - @policy.window, 0)..]
}

spec fn Steward.has_lead(self, replica: Replica, missed: [Edit], standing: Standing) -> Bool {
  @policy.is_lead(replica.layout, replica.id.region, @recent(replica, missed), standing)
}

// This region's standing, if it leads the recent edits by the margin.
fn Steward.lead(self, replica: Replica, missed: [Edit]) -> Standing? {
  proved require replica.committed <= replica.log.edits.size
  claim if result is some(standing) { @has_lead(replica, missed, standing) }

  unseen = missed.filter(entry => not replica.has_committed(entry.id))
  prove unseen == missed.filter(entry => not has_id(replica.history(), entry.id))
  unseen_ids = Set.of(unseen.map(entry => entry.id))
  open = @waiting.values().filter(entry => not unseen_ids.has(entry.id))
  prove every id: Int { unseen_ids.has(id) == has_id(unseen, id) }
  prove @waiting.values() == @waiting_edits()
  prove open == @waiting_edits().filter(entry => not has_id(unseen, entry.id))
  recent = @policy.recent(replica.history(), unseen + open)
  prove recent == @recent(replica, missed)
  @policy.lead(replica.layout, replica.id.region, recent)
}

// Whether the region leads as far as this node knows, so that a roll call is worth making.
fn Steward.seems_ahead(self, replica: Replica) -> Bool {
  recent = @policy.recent(replica.history(), @newest_waiting())
  @policy.lead(replica.layout, replica.id.region, recent) is not none
}

// An outage can leave very many edits waiting, so this reads only those that fit in the window.
fn Steward.newest_waiting(self) -> List<Edit> {
  spec all = @waiting_edits()
  claim result == all[max(all.size - @policy.window, 0)..]

  var newest = List<Edit>()
  for (_, entry) in @waiting.iter().descending().pairs() {
    invariant every at, kept in newest { kept == all[all.size - 1 - at] }

    if newest.size == @policy.window { break }
    newest.push(entry)
  }

  newest.reversed()
}
