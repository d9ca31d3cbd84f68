import ./excerpt { Excerpt }
import ./messages { Message, Tail }
import ./samples { edit_from, node, three_by_three }

const founder = node(0, 0)
const first_ballot = Ballot { round: 0, leader: founder }
const everyone = three_by_three.nodes()

// One node of a deal, by itself.
type Desk { replica: Replica, steward: Steward }

fn Desk.new(id: NodeId) -> Desk {
  member = Replica(id, three_by_three, founder)
  Desk { steward: Steward(member, Policy { window: 6, margin: 3 }), replica: member }
}

fn Desk.react(edit self, stimulus: Stimulus, now: Duration = 0s) -> List<Action> {
  @steward.react(@replica, stimulus, now)
}

fn Desk.receive(edit self, from: NodeId, message: Message) -> List<Action> {
  _ = @replica.receive(from, message)
  @react(:replica_stepped)
}

fn Desk.learn_committed(edit self, edits: List<Edit>) -> List<Action> {
  end = Mark { ballot: first_ballot, length: edits.size }
  tail = Tail { excerpt: Excerpt(edits), end }
  @receive(founder, :accept(tail, edits.size))
}

test "a follower forwards an edit, and confirms it to its own staff once it's committed" {
  var desk = Desk(node(1, 0))
  (ours, theirs) = (edit_from(1, 1), edit_from(2, 2))
  expect desk.react(:requested(:save(ours), :first)) == [:send(founder, :forward([ours]))]
  expect desk.react(:heard(node(2, 0), :forward([theirs]))) == [:send(founder, :forward([theirs]))]
  expect desk.learn_committed([theirs, ours]) == [:confirm(ours)]
  expect desk.react(:requested(:save(ours), :first)) == [:confirm(ours)]
}

test "an edit that's in the log isn't confirmed until it's committed, even on a retry" {
  var desk = Desk(founder)
  entry = edit_from(0, 1)
  _ = desk.replica.append([entry])
  expect desk.react(:requested(:save(entry), :retry)) == [:step(:append([entry]))]

  answer = Message.accepted(desk.replica.mark(), 0)
  expect desk.receive(founder, answer) == [:wake_at(1s)]
  expect desk.receive(node(0, 1), answer) == [:confirm(entry), :wake_at(1s)]
}

test "waiting edits follow the deal to its next leader" {
  var desk = Desk(node(1, 0))
  for id in [1, 2] { _ = desk.react(:requested(:save(edit_from(1, id)), :first)) }
  _ = desk.learn_committed([edit_from(1, 1)])
  expect desk.receive(node(2, 1), :prepare(Ballot { round: 1, leader: node(2, 1) }, 0))
    == [:send(node(2, 1), :forward([edit_from(1, 2)]))]
}

test "a candidate holds its edits, and appends them as soon as it wins" {
  var desk = Desk(node(1, 0))
  _ = desk.replica.campaign()
  _ = desk.react(:replica_stepped)
  entry = edit_from(1, 1)
  expect desk.react(:requested(:save(entry), :first)) == []

  vote =
    Message.promise(desk.replica.promised, Tail { excerpt: Excerpt(), end: desk.replica.mark() })

  var actions = List<Action>()
  for from in everyone { actions.append(desk.receive(from, vote)) }
  expect actions == [:step(:append([entry])), :wake_at(1s)]
}

test "a leader appends an edit, and sends reminders while nobody answers" {
  var desk = Desk(founder)
  entry = edit_from(0, 1)
  expect desk.react(:requested(:save(entry), :first)) == [:step(:append([entry]))]
  _ = desk.replica.append([entry])
  expect desk.react(:replica_stepped) == [:wake_at(1s)]
  expect desk.react(:woken, 500ms) == []
  expect desk.react(:woken, 1s) == [:wake_at(2s), :step(:remind)]
}

test "reminders slow down with the time since the last progress, and stop once all have answered" {
  var desk = Desk(founder)
  _ = desk.replica.append([edit_from(0, 1)])
  expect desk.react(:replica_stepped, 1h) == [:wake_at(1h + 1s)]
  for second in 1..=10 {
    now = 1h + second * 1s
    expect desk.react(:woken, now) == [:wake_at(now + 1s), :step(:remind)]
  }

  expect desk.react(:woken, 1h + 11s) == [:wake_at(1h + 12100ms), :step(:remind)]
  for from in everyone {
    _ = desk.replica.receive(from, :accepted(desk.replica.mark(), 1))
  }

  expect desk.react(:woken, 1h + 12100ms) == []
}

test "skipping reminders leads to the same one as sending them would" (ms: u32) {
  var desk = Desk(founder)
  _ = desk.replica.append([edit_from(0, 1)])
  _ = desk.react(:replica_stepped, 1h)
  var skipping = copy desk, due = 1h + 1s
  until = 1h + Int(ms) % each(20_000, 2_000_000) * 1ms
  while due < until {
    [:wake_at(next), :step(:remind)] = desk.react(:woken, due) else panic("no reminder was sent")
    due = next
  }

  expect (skipping.steward.skip_reminders(until) else (1h + 1s)) == due
  expect skipping.react(:woken, due) == desk.react(:woken, due)
}
