// Values that several modules' tests share.
import ./activity { Activity }
import ./edits { Edit }
import ./quorum { Layout, NodeId }
import ./simulation { Request, Work }

pub const three_by_three = Layout { regions: 3, nodes_per_region: 3 }

pub fn node(region: Size, index: Size) -> NodeId { NodeId { region, index } }

pub fn edit_from(region: Size, id: Int, previous: Int? = none) -> Edit {
  Edit { id, region, previous, change: :price(id) }
}

pub fn ids(edits: [Edit]) -> List<Int> { edits.map(entry => entry.id) }

// The edits among the requests.
pub fn edits_of(requests: [Request]) -> List<Edit> {
  requests.filter_map(request => if request.errand is :save(entry) { entry } else { none })
}

// One deal's work, from lines such as "1s asia quote".
pub fn replayed(lines: [Text]) -> Work {
  var recorded = Activity()
  for line in lines {
    (time, some(rest)) = line.cut(' ') else panic("a line has only a time")
    recorded.add_line("{time} tea {rest}")
  }

  activity.plan(recorded.deals["tea"])
}
