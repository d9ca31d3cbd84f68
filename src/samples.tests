// Values that several modules' tests share.
import ./edits { Edit }
import ./quorum { Layout, NodeId }

pub const three_by_three = Layout { regions: 3, nodes_per_region: 3 }

pub fn node(region: Size, index: Size) -> NodeId { NodeId { region, index } }

pub fn edit_from(region: Size, id: Int, previous: Int? = none) -> Edit {
  Edit { id, region, previous, change: :price(id) }
}

pub fn ids(edits: [Edit]) -> List<Int> { edits.map(entry => entry.id) }
