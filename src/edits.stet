// The edits that staff make to a deal, and a node's log of them.

pub type Change =
  | price(dollars_per_tonne: Int)
  | quantity(tonnes: Int)
  | payment(days: Int)
  | shipping(week: Int)

// A deal's edits are numbered in the order that they were made. One that's sent again keeps its id.
pub data Edit {
  id: Int,
  region: Size,
  previous: Int?,  // The id of the last edit that its office made to the deal before it.
  change: Change,
}

pub type Log {
  pub readonly edits: List<Edit> = [],

  // Where each id first appears. Truncating leaves stale entries, so a lookup checks its answer.
  positions: Map<Int, Size> = Map(),
  shared_ends: Map<Size, Frozen<List<Edit>>> = Map(),  // By where each starts.
}
  claim every from, end in @shared_ends { from <= @edits.size and end[..] == @edits[from..] }
  claim every at, entry in @edits {
    @positions.get(entry.id) is some(first) and first <= at and @edits[first].id == entry.id
  }

pub spec fn has_no_repeats(edits: [Edit]) -> Bool {
  every later in 0..edits.size {
    every earlier in 0..later { edits[earlier].id != edits[later].id }
  }
}

pub spec fn has_id(edits: [Edit], id: Int) -> Bool {
  any entry in edits { entry.id == id }
}

pub spec fn may_follow(edits: [Edit], entry: Edit) -> Bool {
  entry.previous is not some(id) or has_id(edits, id)
}

// Each edit comes after the one that its office made before it.
pub spec fn is_in_order(edits: [Edit]) -> Bool {
  every at, entry in edits { may_follow(edits[..at], entry) }
}

pub fn Log.new() -> Log { Log {} }

pub fn Log.find(self, id: Int) -> Size? {
  claim (result is none) == every entry in @edits { entry.id != id }
  claim if result is some(at) { at < @edits.size and @edits[at].id == id }

  position = try @positions.get(id)
  if position < @edits.size and @edits[position].id == id { position } else { none }
}

// Whether the log lacks this edit, but has the one that its office made before it.
pub fn Log.is_ready_for(self, entry: Edit) -> Bool {
  claim result == (not has_id(@edits, entry.id) and may_follow(@edits, entry))

  @find(entry.id) is none and (entry.previous is not some(id) or @find(id) is not none)
}

// The edits from a position on. They're copied only once, however often they're asked for.
pub fn Log.share_from(edit self, from: Size) -> Frozen<List<Edit>> {
  require from <= @edits.size
  claim result[..] == @edits[from..] and @edits == old @edits

  if not @shared_ends.has(from) { @shared_ends[from] = Frozen.of(copy @edits[from..]) }
  @shared_ends[from]
}

pub fn Log.push(edit self, entry: Edit) {
  claim @edits == old @edits + [entry]

  if @find(entry.id) is none { @positions[entry.id] = @edits.size }
  @edits.push(entry)
  @shared_ends.clear()
}

// Keeps the first `kept` edits, and puts `edits` after them.
pub fn Log.replace_from(edit self, kept: Size, edits: [Edit]) {
  require kept <= @edits.size
  claim @edits == (old @edits)[..kept] + edits

  @edits.truncate(kept)
  @shared_ends.clear()
  for entry in edits { @push(entry) }
}
