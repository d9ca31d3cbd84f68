// When a takeover is worth its delay: a region has to lead the deal's recent edits by a margin.
import ./edits { Edit }
import ./quorum { Count, Layout, NodeId }

pub data Policy { window: Count, margin: Count }

// How many of the recent edits came from one region, and from the busiest of the others.
pub data Standing { own: Size, rival: Size }

// Why a node tries for a deal. The region that has it needs no lead to replace a silent leader.
pub type Grounds = lead(Standing) | silent_leader(NodeId)

// The last `window` edits of the history followed by those that are waiting to join it.
pub fn Policy.recent(self, history: [Edit], waiting: [Edit]) -> List<Edit> {
  spec known = history + waiting
  claim result == known[max(known.size - @window, 0)..]

  newest = waiting.last_items(@window)
  history.last_items(@window - newest.size) + newest
}

// The standing is the region's true one among these edits, and puts it ahead by the margin.
pub spec fn Policy.is_lead(
  self,
  layout: Layout,
  region: Size,
  recent: [Edit],
  standing: Standing,
) -> Bool {
  standing.own >= standing.rival + @margin
    and standing.own == recent.count(entry => entry.region == region)
    and (every other in 0..layout.regions {
      other == region or recent.count(entry => entry.region == other) <= standing.rival
    })
    and (standing.rival == 0 or any other in 0..layout.regions {
      other != region and recent.count(entry => entry.region == other) == standing.rival
    })
}

// Returns the region's standing if it may try a takeover, and otherwise none.
pub fn Policy.lead(self, layout: Layout, region: Size, recent: [Edit]) -> Standing? {
  spec ours = recent.count(entry => entry.region == region)
  claim (result is not none)
    == (ours >= @margin and every other in 0..layout.regions {
      other == region or ours >= recent.count(entry => entry.region == other) + @margin
    })

  claim if result is some(standing) { @is_lead(layout, region, recent, standing) }

  own = count_from(recent, region)
  var rival: Size = 0
  for other in 0..layout.regions {
    if other != region { rival = max(rival, count_from(recent, other)) }
  }

  if own >= rival + @margin { Standing { own, rival } } else { none }
}

fn count_from(edits: [Edit], region: Size) -> Size { edits.count(entry => entry.region == region) }

// Nodes that see the same recent edits never fight over a deal: at most one region may try.
pub proof fn one_region_leads(policy: Policy, layout: Layout, recent: [Edit], a: Size, b: Size) {
  require a < layout.regions, b < layout.regions, a != b
  claim policy.lead(layout, a, recent) is none or policy.lead(layout, b, recent) is none
}
