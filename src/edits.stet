// The edits that staff make to a deal, and a node's log of them.

pub type Change =
  | price(dollars_per_tonne: Int)
  | quantity(tonnes: Int)
  | payment(days: Int)
  | shipping(week: Int)

// A deal's edits are numbered in the order that they were made. One that's sent again keeps its id.
pub data Edit { id: Int, region: Size, change: Change }

pub type Log {
  pub readonly edits: List<Edit> = [],

  // Where each id first appears. Truncating leaves stale entries, so a lookup checks its answer.
  positions: Map<Int, Size> = Map(),
}
  claim every at, entry in @edits {
    @positions.get(entry.id) is some(first) and first <= at and @edits[first].id == entry.id
  }

pub spec fn has_no_repeats(edits: [Edit]) -> Bool {
  every later in 0..edits.size {
    every earlier in 0..later { edits[earlier].id != edits[later].id }
  }
}

pub spec fn has_id(edits: [Edit], id: Int) -> Bool {
  any entry in edits { entry.id == id }
}

pub fn Log.new() -> Log { Log {} }

pub fn Log.find(self, id: Int) -> Size? {
  claim (result is none) == every entry in @edits { entry.id != id }
  claim if result is some(at) { at < @edits.size and @edits[at].id == id }

  position = try @positions.get(id)
  if position < @edits.size and @edits[position].id == id { position } else { none }
}

pub fn Log.push(edit self, entry: Edit) {
  claim @edits == old @edits + [entry]

  if @find(entry.id) is none { @positions[entry.id] = @edits.size }
  @edits.push(entry)
}

// Keeps the first `kept` edits, and puts `edits` after them.
pub fn Log.replace_from(edit self, kept: Size, edits: [Edit]) {
  require kept <= @edits.size
  claim @edits == (old @edits)[..kept] + edits

  @edits.truncate(kept)
  for entry in edits { @push(entry) }
}
