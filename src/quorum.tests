// The nodes whose bits are set in `mask`.
fn chosen(layout: Layout, mask: Int) -> Set<NodeId> {
  var voters = Set<NodeId>()
  for bit, node in layout.nodes() {
    if (mask >> bit) % 2 == 1 { voters.add(node) }
  }

  voters
}

fn is_majority_of(layout: Layout, voters: Set<NodeId>, region: Size) -> Bool {
  layout.has_majority(region, node => voters.has(node))
}

test "half of a region isn't a majority, and other regions' nodes don't count" {
  layout = Layout { regions: 2, nodes_per_region: 4 }
  expect not is_majority_of(layout, chosen(layout, 0b1111_0011), 0)
  expect is_majority_of(layout, chosen(layout, 0b0000_1011), 0)
}

test "a wide quorum needs a majority in each region, and not just most of the nodes" {
  layout = Layout { regions: 3, nodes_per_region: 3 }
  expect layout.has_wide_quorum(chosen(layout, 0b011_101_110))
  expect not layout.has_wide_quorum(chosen(layout, 0b111_111_100))
  expect not layout.has_wide_quorum(chosen(layout, 0b000_111_111))
}

test "a wide quorum shares a node with any region's majority" {
  layout = Layout { regions: 2, nodes_per_region: each(1, 2, 3) }
  sets = List.filled_by(1 << layout.nodes().size, mask => chosen(layout, mask))
  for wide in sets.filter(voters => layout.has_wide_quorum(voters)) {
    for local in sets {
      if is_majority_of(layout, local, 0) or is_majority_of(layout, local, 1) {
        expect wide.has_any(local)
      }
    }
  }
}
