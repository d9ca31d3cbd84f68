// The nodes, and the two kinds of quorum among them. A majority of one region commits an edit, and
// a majority in every region approves a takeover. So each takeover meets each commit at some node.

pub data NodeId { region: Size, index: Size }

NodeId is Ordered

pub type Count = Int where 1 <= it <= 1 << 56  // a Size other than 0

// Regions, and the nodes in each, are numbered from 0.
pub data Layout { regions: Count, nodes_per_region: Count }

pub fn Layout.has(self, node: NodeId) -> Bool {
  node.region < @regions and node.index < @nodes_per_region
}

pub fn Layout.nodes(self) -> List<NodeId> {
  claim every node in result { @has(node) }
  claim every node: NodeId {
    if @has(node) { result.has(node) }
  }

  var nodes = List<NodeId>()
  for region in 0..@regions {
    for index in 0..@nodes_per_region { nodes.push(NodeId { region, index }) }
  }

  nodes
}

// More than half of the region's nodes agree.
pub spec fn is_majority(layout: Layout, region: Size, agrees: fn(NodeId) -> Bool) -> Bool {
  indexes = range_list(0, layout.nodes_per_region)
  2 * indexes.count(index => agrees(NodeId { region, index })) > layout.nodes_per_region
}

pub spec fn is_wide_quorum(layout: Layout, voters: Set<NodeId>) -> Bool {
  every region in 0..layout.regions { is_majority(layout, region, node => voters.has(node)) }
}

pub fn Layout.has_majority(self, region: Size, agrees: fn(NodeId) -> Bool) -> Bool {
  claim result == is_majority(self, region, agrees)

  var count = 0
  for index in 0..@nodes_per_region {
    if agrees(NodeId { region, index }) { count += 1 }
  }

  2 * count > @nodes_per_region
}

pub fn Layout.has_wide_quorum(self, voters: Set<NodeId>) -> Bool {
  claim result == is_wide_quorum(self, voters)

  for region in 0..@regions {
    if not @has_majority(region, node => voters.has(node)) { return false }
  }

  true
}

// A wide quorum has a node of every region, so one that's wholly unreachable blocks it.
pub proof fn needs_every_region(layout: Layout, voters: Set<NodeId>, region: Size) {
  require is_wide_quorum(layout, voters), region < layout.regions
  claim any node in voters { node.region == region }

  quorums_meet(layout, voters, region, node => voters.has(node))
}

pub proof fn quorums_meet(
  layout: Layout,
  voters: Set<NodeId>,
  region: Size,
  agrees: fn(NodeId) -> Bool,
) {
  require is_wide_quorum(layout, voters), region < layout.regions
  require is_majority(layout, region, agrees)
  claim any node in voters { node.region == region and agrees(node) }

  prove is_majority(layout, region, node => voters.has(node))

  counts_overlap(
    range_list(0, layout.nodes_per_region),
    index => voters.has(NodeId { region, index }),
    index => agrees(NodeId { region, index }),
  )
}
