import ./edits { Edit }
import ./excerpt { Excerpt }
import ./messages { Tail }
import ./samples { edit_from, node, three_by_three }

const founder = node(0, 0)

// One node's clerk, by itself.
type Desk { replica: Replica, clerk: Clerk = Clerk() }

fn Desk.new(id: NodeId) -> Desk { Desk { replica: Replica(id, three_by_three, founder) } }

fn from_europe(previous: Int? = none) -> Inquiry {
  Inquiry { quote: Quote { id: 99, region: 1, previous }, node: node(1, 0) }
}

fn Desk.inquire(edit self, inquiry: Inquiry) -> List<Action> {
  @clerk.on_memo(@replica, inquiry.node, :inquire(inquiry))
}

fn Desk.hear_backing(edit self, inquiry: Inquiry, backers: [NodeId]) -> List<Action> {
  var actions = List<Action>()
  for from in backers {
    actions.append(@clerk.on_memo(@replica, from, :checked(inquiry, @replica.promised)))
  }

  actions
}

// Has a leader in Asia commit its log, with these edits added.
fn Desk.commit(edit self, edits: [Edit]) {
  _ = @replica.append(edits)
  for index in 0..2 {
    _ = @replica.receive(node(0, index), :accepted(@replica.mark(), 0))
  }
}

fn answer(inquiry: Inquiry, position: Size, price: Int) -> List<Action> {
  [
    send(inquiry.node, :answer(Quotation {
      quote: inquiry.quote,
      position,
      terms: Terms { price },
    })),
  ]
}

test "a leader answers with what's committed, once a majority of its own region has backed it" {
  var desk = Desk(founder)
  desk.commit([edit_from(0, 1), edit_from(0, 2)])
  _ = desk.replica.append([edit_from(0, 3)])
  inquiry = from_europe()
  expect desk.inquire(inquiry) == List.filled_by(3, index => send(node(0, index), :check(inquiry)))
  expect desk.hear_backing(inquiry, [founder, founder, node(1, 0), node(1, 1)]) == []
  expect desk.hear_backing(inquiry, [node(0, 2), node(0, 1)]) == answer(inquiry, 2, price: 2)
}

test "backing for one quote doesn't count for a later one" {
  var desk = Desk(founder)
  earlier = from_europe()
  later = Inquiry { ..earlier, quote: Quote { ..earlier.quote, id: 100 } }
  _ = desk.inquire(later)
  expect desk.hear_backing(earlier, three_by_three.nodes()) == []
}

test "a leader that hears of a higher ballot gives way, and passes its quotes on" {
  var desk = Desk(founder)
  (inquiry, higher) = (from_europe(), Ballot { round: 1, leader: node(2, 1) })
  _ = desk.inquire(inquiry)
  expect desk.clerk.on_memo(desk.replica, node(0, 1), :checked(inquiry, higher))
    == [:step(:follow(higher))]

  desk.replica.follow(higher)
  expect desk.clerk.pursue_all(desk.replica) == [send(higher.leader, :inquire(inquiry))]
  expect desk.clerk.open.is_empty()
}

test "a quote waits for its office's last edit, and for no other" {
  var desk = Desk(founder)
  inquiry = from_europe(previous: 1)
  _ = desk.inquire(inquiry)
  expect desk.hear_backing(inquiry, three_by_three.nodes()) == []
  desk.commit([edit_from(2, 2)])
  expect desk.clerk.on_commits(desk.replica, 0) == []
  desk.commit([edit_from(1, 1)])
  expect desk.clerk.on_commits(desk.replica, 1) == answer(inquiry, 2, price: 1)
}

test "a new leader answers nothing until it has committed what it recovered" {
  var desk = Desk(node(0, 1)), predecessor = Desk(founder)
  predecessor.commit([edit_from(0, 7)])
  inquiry = from_europe()
  _ = desk.replica.campaign()
  expect desk.inquire(inquiry) == []

  tail = Tail { excerpt: Excerpt(predecessor.replica.log.edits), end: predecessor.replica.mark() }
  for from in three_by_three.nodes() {
    _ = desk.replica.receive(from, :promise(desk.replica.promised, tail))
  }

  expect desk.hear_backing(inquiry, three_by_three.nodes()) == []
  desk.commit([])
  expect desk.clerk.pursue_all(desk.replica) == answer(inquiry, 1, price: 7)
}

test "a follower keeps its own staff's quote until it has the answer" {
  inquiry = from_europe()
  var desk = Desk(inquiry.node)
  expect desk.clerk.on_asked(desk.replica, inquiry.quote) == [send(founder, :inquire(inquiry))]
  expect desk.clerk.pursue_all(desk.replica) == [send(founder, :inquire(inquiry))]

  quotation = Quotation { quote: inquiry.quote, position: 0, terms: Terms {} }
  expect desk.clerk.on_memo(desk.replica, founder, :answer(quotation)) == [:answer(quotation)]
  expect desk.clerk.pursue_all(desk.replica) == [] and desk.clerk.owed.is_empty()
}
