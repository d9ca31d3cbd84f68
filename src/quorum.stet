// The nodes, and the two kinds of quorum among them. A majority of one region commits an edit, and
// a majority in every region approves a takeover. So each takeover meets each commit at some node.

pub data NodeId { region: Size, index: Size }

NodeId is Ordered

pub type Count = Int where 1 <= it <= 1 << 56  // a Size other than 0

// Regions, and the nodes in each, are numbered from 0.
pub data Layout { regions: Count, nodes_per_region: Count }

pub fn Layout.has(self, node: NodeId) -> Bool {
  node.region < @regions and node.index < @nodes_per_region
}

pub fn Layout.nodes(self) -> List<NodeId> {
  var nodes = List<NodeId>()
  for region in 0..@regions {
    for index in 0..@nodes_per_region { nodes.push(NodeId { region, index }) }
  }

  nodes
}

pub fn Layout.has_majority(self, voters: Set<NodeId>, region: Size) -> Bool {
  var count = 0
  for index in 0..@nodes_per_region {
    if voters.has(NodeId { region, index }) { count += 1 }
  }

  2 * count > @nodes_per_region
}

pub fn Layout.has_wide_quorum(self, voters: Set<NodeId>) -> Bool {
  for region in 0..@regions {
    if not @has_majority(voters, region) { return false }
  }

  true
}
