import ../excerpt { Excerpt }
import ../messages { Tail }
import ../samples { edit_from, node }
import ../terms { Quote, Terms }

// Submits edits with these ids, and returns whether the last one started a roll call.
fn Desk.submit(edit self, ids: [Int], sending: Sending = :first) -> Bool {
  var actions = List<Action>()
  for id in ids {
    actions = @react(:requested(:save(edit_from(@replica.id.region, id)), sending))
  }

  actions.any(action => action is :send(_, :roll_call(_)))
}

fn Desk.hear_present(
  edit self,
  nodes: [NodeId],
  started: Duration = 0s,
  missed: [Edit] = [],
  promised: Ballot = first_ballot,
  is_retry_settled: Bool = false,
) -> List<Action> {
  var actions = List<Action>()
  answer = Answer { started, promised, missed, is_retry_settled }
  for from in nodes { actions.append(@react(:heard(from, :present(answer)))) }
  actions
}

test "a node calls the roll once it leads by the margin, and takes over when enough answer" {
  var desk = Desk(node(1, 0))
  expect not desk.submit([1, 2]) and desk.submit([3])
  expect desk.hear_present(everyone, started: 5s) == []
  expect desk.hear_present(everyone) == [:take_over(:lead(Standing { own: 3, rival: 0 }))]
}

test "a silent region blocks a takeover before any vote is asked for" {
  var desk = Desk(node(1, 0))
  expect desk.submit([1, 2, 3])
  expect desk.hear_present(everyone.filter(id => id.region != 2)) == []
  expect desk.react(:woken, 1s) == [:report_blocked([2])]
  expect desk.hear_present(everyone) == []
}

test "a roll call lasts a second, and a region with only a minority present counts as silent" {
  var desk = Desk(node(1, 0))
  _ = desk.submit([1, 2])
  expect desk.react(:requested(:save(edit_from(1, 3)), :first)).has(:wake_at(1s))
  expect desk.hear_present(everyone.filter(id => id.region == 1 or id.index == 0)) == []
  expect desk.react(:woken, 999ms) == []
  expect desk.react(:woken, 1s) == [:report_blocked([0, 2])]
}

test "a node calls no roll during another, or while it campaigns or leads" {
  var caller = Desk(node(1, 0)), candidate = Desk(node(1, 0)), leader = Desk(founder)
  _ = candidate.replica.campaign()
  expect caller.submit([1, 2, 3]) and not caller.submit([4])
  expect not candidate.submit([1, 2, 3], :retry)
  expect not leader.submit([1, 2, 3], :retry)
}

test "a node that loses its lead during the roll call doesn't take over" {
  var desk = Desk(node(1, 0))
  expect desk.submit([1, 2, 3])
  _ = desk.learn_committed([edit_from(2, 4)])
  expect desk.hear_present(everyone) == []
}

test "a node replaces a leader in its own region only if that leader is silent" {
  var desk = Desk(node(0, 1))
  made: List<Int> = if each(false, true) { [3] } else { [1, 2, 3] }
  expect not desk.submit(made) and desk.submit([3], :retry)
  expect desk.hear_present(everyone) == []

  expect desk.submit([3], :retry)
  expect desk.hear_present(everyone.filter(id => id != founder))
    == [:take_over(:silent_leader(founder))]
}

test "of more waiting edits than the window holds, the newest count, whenever they arrived" {
  older = List.filled_by(6, id => edit_from(2, id))
  var ahead = Desk(node(1, 0))
  _ = ahead.react(:heard(node(2, 0), :forward(older)))
  expect not ahead.submit([11, 12, 13, 14]) and ahead.submit([15])
  expect ahead.hear_present(everyone) == [:take_over(:lead(Standing { own: 5, rival: 1 }))]

  newer = List.filled_by(2, id => edit_from(2, 20 + id))
  var overtaken = Desk(node(1, 0))
  _ = overtaken.react(:heard(node(2, 0), :forward(newer)))
  for id in 0..10 { expect not overtaken.submit([id]) }
}

test "an edit counts once, however often it arrives before and after it's committed" {
  var desk = Desk(node(1, 0))
  edits: List<Edit> = [edit_from(1, 1), edit_from(1, 2)]
  expect not desk.submit([1, 2, 2, 1])
  _ = desk.learn_committed(edits)
  expect desk.react(:heard(node(1, 1), :forward(edits))) == []
  expect desk.submit([1, 2, 3])
  expect desk.hear_present(everyone) == [:take_over(:lead(Standing { own: 3, rival: 0 }))]
}

fn Desk.learn_leader(edit self, leader: NodeId) {
  end = Mark { ballot: Ballot { round: 1, leader }, length: 0 }
  _ = @receive(leader, :accept(Tail { excerpt: Excerpt(), end }, 0))
}

test "a neighbor that answers the roll call and then wins the deal isn't replaced" {
  var desk = Desk(node(1, 0))
  neighbor = node(1, 1)
  expect desk.submit([1, 2, 3], :retry)
  expect desk.hear_present([neighbor]) == []
  desk.learn_leader(neighbor)
  expect desk.hear_present(everyone.filter(id => id != neighbor)) == []
}

test "a silent neighbor that wins during the roll call is replaced only for an overdue edit" {
  var desk = Desk(node(1, 0))
  (neighbor, sending) = (node(1, 1), each(Sending.first, :retry))
  expect desk.submit([1, 2, 3], sending)
  desk.learn_leader(neighbor)
  expect desk.hear_present(everyone.filter(id => id != neighbor)).is_empty() == (sending is :first)
}

test "a neighbor that commits the overdue edit during the roll call isn't replaced" {
  var desk = Desk(node(0, 1))
  expect not desk.submit([1, 2, 3]) and desk.submit([3], :retry)
  _ = desk.learn_committed(List.filled_by(3, index => edit_from(0, index + 1)))
  expect desk.hear_present(everyone.filter(id => id != founder)) == []
}

test "commits that only an answer to the roll call has count against a lead" {
  var desk = Desk(node(1, 0))
  expect desk.submit([1, 2, 3])
  expect desk.hear_present([founder], missed: [edit_from(2, 4)]) == []
  expect desk.hear_present(everyone) == []
}

test "a missed commit counts once, even if the node is waiting on it or has learned it since" {
  var desk = Desk(node(1, 0))
  expect desk.submit([1, 2, 3])
  _ = desk.learn_committed([edit_from(1, 1)])
  expect desk.hear_present(everyone, missed: [1, 2, 4].map(id => edit_from(1, id)))
    == [:take_over(:lead(Standing { own: 4, rival: 0 }))]
}

test "a silent neighbor is replaced if it told only other nodes of the overdue edit's commit" {
  var desk = Desk(node(0, 1))
  expect not desk.submit([1, 2, 3]) and desk.submit([3], :retry)
  missed = [1, 2, 3].map(id => edit_from(0, id))
  expect desk.hear_present(everyone.filter(id => id != founder), missed: missed)
    == [:take_over(:silent_leader(founder))]
}

const retry_in_europe = Retry { id: 1, node: node(1, 0) }

test "retries abroad are reported to each of the leader's neighbors in turn" {
  var desk = Desk(retry_in_europe.node)
  for index in [1, 2, 1] {
    expect desk.react(:requested(:save(edit_from(1, 1)), :retry)) == [
      :send(founder, :forward([edit_from(1, 1)])),
      :send(node(0, index), :overdue(retry_in_europe, first_ballot)),
    ]
  }
}

fn Desk.hear_overdue(edit self) -> List<Action> {
  @react(:heard(retry_in_europe.node, :overdue(retry_in_europe, first_ballot)))
}

test "a report replaces a silent leader only once its node answers that it still lacks the edit" {
  var desk = Desk(node(0, 1))
  if each(false, true) { _ = desk.learn_committed([edit_from(1, 1)]) }
  _ = desk.hear_overdue()
  expect desk.hear_present(everyone.filter(id => id != founder and id != retry_in_europe.node))
    == []

  var lacking = copy desk, settled = copy desk
  expect lacking.hear_present([retry_in_europe.node]) == [:take_over(:silent_leader(founder))]
  expect settled.hear_present([retry_in_europe.node], is_retry_settled: true) == []
  expect desk.react(:woken, 1s) == []
}

test "a region that has lost the deal passes a report on, and neither tries nor is blocked" {
  var informed = Desk(node(0, 1)), unaware = Desk(node(0, 1))
  latest = Ballot { round: 1, leader: node(2, 0) }
  passed_on = Action.send(node(2, 2), :overdue(retry_in_europe, latest))
  informed.learn_leader(latest.leader)
  expect informed.hear_overdue() == [passed_on]

  _ = unaware.hear_overdue()
  expect unaware.hear_present([node(0, 2)], promised: latest) == [passed_on]
  expect unaware.react(:woken, 1s) == []
}

test "an overdue quote has a silent neighbor replaced, unless it's answered during the roll call" {
  var desk = Desk(node(0, 1))
  (quote, others) =
    (Quote { id: 1, region: 0, previous: none }, everyone.filter(id => id != founder))
  expect desk.react(:requested(:ask(quote), :first)) is [:send(_, :memo(:inquire(_)))]
  _ = desk.react(:requested(:ask(quote), :retry))
  var answered = copy desk
  expect desk.hear_present(others) == [:take_over(:silent_leader(founder))]

  quotation = Quotation { quote, position: 0, terms: Terms {} }
  _ = answered.react(:heard(founder, :memo(:answer(quotation))))
  expect answered.hear_present(others) == []
}

test "a quote starts no takeover from another region, even one that has the lead" {
  var desk = Desk(node(1, 0))
  _ = desk.learn_committed([1, 2, 3].map(id => edit_from(1, id)))
  quote = Quote { id: 4, region: 1, previous: 3 }
  actions = desk.react(:requested(:ask(quote), each(Sending.first, :retry)))
  expect actions.all(action => action is :send(_, :memo(_) | :overdue(_, _)))
}

test "a resent edit is passed on and confirmed, but starts no takeover from another region" {
  var desk = Desk(node(1, 0))
  (earlier, entry) = ([1, 2, 3].map(id => edit_from(1, id)), edit_from(1, 4))
  _ = desk.learn_committed(earlier)
  expect desk.react(:requested(:save(entry), :resend)) is [forward, :send(_, :overdue(_, _))]
    and forward == :send(founder, :forward([entry]))
  expect desk.learn_committed(earlier + [entry]) == [:confirm(entry)]
  expect desk.react(:requested(:save(entry), :resend)) == [:confirm(entry)]
}

test "a resent edit has a silent neighbor replaced" {
  var desk = Desk(node(0, 1))
  entry = edit_from(0, 1)
  expect desk.react(:requested(:save(entry), :resend)).has(:send(founder, :forward([entry])))
  expect desk.hear_present(everyone.filter(id => id != founder))
    == [:take_over(:silent_leader(founder))]
}
