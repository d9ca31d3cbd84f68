import random
import ./samples { edit_from, ids, node }

type Small = Size where 1 <= it <= 4

// Drives a cluster with no care for order or timing, and checks its histories after each step.
type Chaos {
  cluster: Cluster,
  rng: random.Rng,
  in_flight: List<(NodeId, Ticket)> = [],
  agreed: List<Edit> = [],  // The longest history that any node has had.
}

// A leader goes on until every node has said that all of the log is committed.
fn is_done_reminding(member: Replica) -> Bool {
  :leader(term) = member.role else return member.role is :follower
  member.layout.nodes().all(id => (term.informed.get(id) else 0) == member.log.edits.size)
}

fn Chaos.step(edit self, at: NodeId, input: Input) {
  before = @cluster.replicas[at].committed
  if @cluster.step(at, input) is some(post) {
    for to in @cluster.layout.nodes() {
      if post.to is none or post.to == to { @in_flight.push((to, post.ticket)) }
    }
  }

  history = @cluster.replicas[at].history()
  expect history.size >= before
  shared = min(history.size, @agreed.size)
  expect history[..shared] == @agreed[..shared]
  @agreed.extend(history[shared..])
  expect Set.of(ids(@agreed)).size == @agreed.size
  expect (@cluster.replicas[at].reminder() is none) == is_done_reminding(@cluster.replicas[at])
}

fn Chaos.misbehave(edit self, next_id: Int) {
  nodes = @cluster.layout.nodes()
  at = nodes[@rng.below(nodes.size)]
  roll = @rng.below(20 * nodes.size)
  if roll == 0 {
    @step(at, :campaign)
  } else if roll < 2 * nodes.size or @in_flight.is_empty() {
    @step(at, if @rng.chance(0.3) { :remind } else { :append([edit_from(at.region, next_id)]) })
  } else {
    index = @rng.below(@in_flight.size)
    (to, ticket) = if @rng.chance(0.1) { @in_flight[index] } else { @in_flight.swap_remove(index) }
    if @rng.chance(0.9) { @step(to, :deliver(ticket)) }
  }
}

fn Chaos.deliver_all(edit self) {
  while @in_flight.pop() is some((to, ticket)) { @step(to, :deliver(ticket)) }
}

test "histories agree whatever the network does, and all nodes catch up afterward" (
  seed: Int,
  regions: Small,
  nodes_per_region: Small,
) {
  layout = Layout { regions, nodes_per_region }
  var chaos = Chaos { cluster: Cluster(layout, node(0, 0)), rng: random.new(seed) }
  for turn in 0..1500 { chaos.misbehave(turn / 40) }

  chaos.deliver_all()
  for input in [Input.remind, :append([edit_from(0, 1000)])] {
    for at in layout.nodes() { chaos.step(at, input) }
    chaos.deliver_all()
  }

  expect chaos.agreed.last()?.id == 1000
  expect chaos.cluster.replicas.all((_, member) => member.history() == chaos.agreed)
}

test "a request goes to everyone, and an answer only to the node that asked" {
  var cluster = Cluster(Layout { regions: 2, nodes_per_region: 1 }, node(0, 0))
  request = cluster.step(node(1, 0), :campaign) else panic("no votes were asked for")
  expect request.to is none
  expect cluster.step(node(0, 0), :deliver(request.ticket)) is some(vote) and vote.to == node(1, 0)
}
