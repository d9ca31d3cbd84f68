// The edits that staff make to a deal, and a node's log of them.
import ./excerpt { Excerpt }

pub type Change =
  | price(dollars_per_tonne: Int)
  | quantity(tonnes: Int)
  | payment(days: Int)
  | shipping(week: Int)

// A deal's edits are numbered in the order that they were made. One that's sent again keeps its id.
pub data Edit {
  id: Int,
  region: Size,
  previous: Int?,  // The id of the last edit that its office made to the deal before it.
  change: Change,
}

pub type Log {
  pub readonly edits: List<Edit> = [],

  // Where each id first appears. Truncating leaves stale entries, so a lookup checks its answer.
  positions: Map<Int, Size> = Map(),

  // A copy of the edits from `shared_from` on, as far as the log went when it was last shared.
  shared: Excerpt = Excerpt(),
  shared_from: Size = 0,
}
  claim @shared_from + @shared.size <= @edits.size
    and @shared.edits() == @edits[@shared_from..@shared_from + @shared.size]
  claim every at, entry in @edits {
    @positions.get(entry.id) is some(first) and first <= at and @edits[first].id == entry.id
  }

pub spec fn has_no_repeats(edits: [Edit]) -> Bool {
  every later in 0..edits.size {
    every earlier in 0..later { edits[earlier].id != edits[later].id }
  }
}

pub spec fn has_id(edits: [Edit], id: Int) -> Bool {
  any entry in edits { entry.id == id }
}

pub spec fn may_follow(edits: [Edit], entry: Edit) -> Bool {
  entry.previous is not some(id) or has_id(edits, id)
}

// Each edit comes after the one that its office made before it.
pub spec fn is_in_order(edits: [Edit]) -> Bool {
  every at, entry in edits { may_follow(edits[..at], entry) }
}

pub fn Log.new() -> Log { Log {} }

pub fn Log.find(self, id: Int) -> Size? {
  claim (result is none) == every entry in @edits { entry.id != id }
  claim if result is some(at) { at < @edits.size and @edits[at].id == id }

  position = try @positions.get(id)
  if position < @edits.size and @edits[position].id == id { position } else { none }
}

// Whether the log lacks this edit, but has the one that its office made before it.
pub fn Log.is_ready_for(self, entry: Edit) -> Bool {
  claim result == (not has_id(@edits, entry.id) and may_follow(@edits, entry))

  @find(entry.id) is none and (entry.previous is not some(id) or @find(id) is not none)
}

// The edits from a position on. While they're often asked for, only those that are new since the
// last time get copied.
pub fn Log.share_from(edit self, from: Size) -> Excerpt {
  require from <= @edits.size
  claim result.edits() == @edits[from..] and @edits == old @edits

  // Bridging a gap is only worthwhile if it's no longer than the copy that would be thrown away.
  if from < @shared_from or from > @shared_from + 2 * @shared.size { @restart_sharing(from) }
  @shared.extend(@edits[@shared_from + @shared.size..])
  @shared.share_from(from - @shared_from)
}

fn Log.restart_sharing(edit self, from: Size) {
  require from <= @edits.size

  @shared = Excerpt()
  @shared_from = from
}

pub fn Log.push(edit self, entry: Edit) {
  claim @edits == old @edits + [entry]

  if @find(entry.id) is none { @positions[entry.id] = @edits.size }
  @edits.push(entry)
}

// Keeps the first `kept` edits, and puts `edits` after them.
pub fn Log.replace_from(edit self, kept: Size, edits: [Edit]) {
  require kept <= @edits.size
  claim @edits == (old @edits)[..kept] + edits

  if kept < @shared_from + @shared.size { @restart_sharing(kept) }
  @edits.truncate(kept)
  for entry in edits { @push(entry) }
}
