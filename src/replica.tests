import ./samples { edit_from, ids, node, three_by_three }

// Nine replicas of a deal that node (0, 0) founded.
type Bench { replicas: Map<NodeId, Replica> }

fn Bench.new() -> Bench {
  nodes = three_by_three.nodes()
  Bench { replicas: Map.of(nodes, id => (id, Replica(id, three_by_three, node(0, 0)))) }
}

// Delivers a message and all that follows from it, but only to the nodes in `reached`.
fn Bench.spread(edit self, origin: NodeId, first: Outgoing?, reached: [NodeId]) {
  var queue = Deque<(NodeId, NodeId, Message)>()
  if first is some(sent) {
    for to in reached { queue.push_back((origin, to, sent.message)) }
  }

  while queue.pop_front() is some((from, to, message)) {
    sent = @replicas[to].receive(from, message) else continue
    for next in reached {
      if sent.to == :everyone or next == from { queue.push_back((to, next, sent.message)) }
    }
  }
}

fn Bench.append(edit self, at: NodeId, id: Int, reached: [NodeId]) {
  sent = @replicas[at].append([edit_from(at.region, id)])
  @spread(at, sent, reached)
}

fn Bench.campaign(edit self, at: NodeId, reached: [NodeId]) {
  sent = @replicas[at].campaign()
  @spread(at, sent, reached)
}

fn Bench.leaders(self) -> List<NodeId> {
  @replicas.keys().filter(id => @replicas[id].role is :leader(_))
}

fn Bench.remind(edit self, at: NodeId, reached: [NodeId]) {
  @spread(at, @replicas[at].reminder(), reached)
}

fn Bench.history(self, at: NodeId) -> List<Int> { ids(@replicas[at].history()) }

const everyone = three_by_three.nodes()

test "two of the leader's three nodes commit an edit, with no other region" {
  var bench = Bench()
  bench.append(node(0, 0), 1, [node(0, 0), node(0, 2)])
  expect bench.history(node(0, 0)) == [1] and bench.history(node(0, 2)) == [1]
}

test "all the other regions together can't commit an edit" {
  var bench = Bench()
  bench.append(node(0, 0), 1, everyone.filter(id => id.region != 0 or id.index == 0))
  expect everyone.all(id => bench.history(id).is_empty())
}

test "a follower appends nothing, and a leader appends an edit only once" {
  var bench = Bench()
  bench.append(node(0, 1), 9, everyone)
  for id in [1, 2, 1] { bench.append(node(0, 0), id, everyone) }
  expect everyone.all(id => bench.history(id) == [1, 2])
}

test "reminders go out until the nodes that missed edits have caught up" {
  var bench = Bench()
  expect bench.replicas[node(0, 0)].reminder() is none
  for id in [1, 2] { bench.append(node(0, 0), id, [node(0, 0), node(0, 1)]) }
  bench.remind(node(0, 0), everyone)
  expect everyone.all(id => bench.history(id) == [1, 2])
  expect bench.replicas[node(0, 0)].reminder() is none
}

test "the commit point is what a majority holds, when the nodes hold different amounts" {
  held = Map.of_pairs([(node(0, 0), Size(5)), (node(0, 1), Size(3)), (node(1, 0), Size(4))])
  expect commit_point(three_by_three, 0, held, 0) == 3
}

test "a takeover recovers an edit that only one of its voters holds, and adds its own after it" {
  var bench = Bench()
  bench.append(node(0, 0), 1, [node(0, 0), node(0, 1)])
  others = everyone.filter(id => id != node(0, 0))
  bench.campaign(node(1, 0), others)
  bench.append(node(1, 0), 2, others)
  expect others.all(id => bench.history(id) == [1, 2])
}

test "a region without a majority blocks a takeover, until a reminder reaches it" {
  var bench = Bench()
  (region, left) = (each(0, 2), each(0, 1))
  reached = everyone.filter(id => id.region != region or id.index < left)
  bench.campaign(node(1, 0), reached)
  bench.append(node(1, 0), 1, reached)
  expect not bench.leaders().has(node(1, 0)) and bench.replicas[node(1, 0)].log.edits.is_empty()

  bench.remind(node(1, 0), everyone)
  expect bench.leaders() == [node(1, 0)]
}

test "a leader that missed a takeover can't commit, and its longer log is replaced" {
  var bench = Bench()
  others = everyone.filter(id => id != node(0, 0))
  bench.campaign(node(1, 0), others)
  bench.append(node(1, 0), 1, others)
  for id in [7, 8] { bench.append(node(0, 0), id, [node(0, 0)]) }
  bench.append(node(0, 0), 9, everyone)
  expect bench.history(node(0, 0)) == [] and bench.leaders() == [node(1, 0)]

  bench.campaign(node(0, 0), everyone)
  expect everyone.all(id => ids(bench.replicas[id].log.edits) == [1] and bench.history(id) == [1])
}

test "of two takeovers at once, the higher ballot wins, whichever is heard first" {
  var bench = Bench()
  var requests = List<(NodeId, Outgoing)>()
  for id in [node(1, 0), node(2, 0)] { requests.push((id, bench.replicas[id].campaign())) }
  if each(false, true) { requests.reverse() }
  for (id, request) in requests { bench.spread(id, request, everyone) }
  expect bench.leaders() == [node(2, 0)]
}

test "a tie goes to the later region, whatever the nodes' numbers" {
  var bench = Bench()
  (earlier, later) = (node(each(0, 1), 2), node(2, 0))
  request = bench.replicas[later].campaign()
  bench.campaign(earlier, everyone)
  bench.spread(later, request, everyone)
  expect bench.leaders() == [later]
}

test "a leader appends no edit ahead of its office's previous one, and holds up no other office" {
  var leader = Replica(node(0, 0), three_by_three, node(0, 0))
  (first, second) = (edit_from(1, 1), edit_from(1, 2, previous: 1))
  expect leader.append([second]) is none
  _ = leader.append([second, edit_from(2, 3)])
  _ = leader.append([first, second])
  expect ids(leader.log.edits) == [3, 1, 2]
}
