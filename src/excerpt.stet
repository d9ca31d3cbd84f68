// A run of edits that many messages can carry at once. It's kept in pieces that never change, so a
// copy, a longer run and a shorter one all share them.
import ./edits { Edit }

data Piece { earlier: Frozen<Piece>?, edits: List<Edit> }

spec fn joined(piece: Piece) -> [Edit] {
  earlier = piece.earlier else return piece.edits
  joined(earlier.value) + piece.edits
}

// The last `size` edits of its pieces.
pub type Excerpt { newest: Frozen<Piece>, pub readonly size: Size }
  claim @size <= joined(@newest.value).size

pub spec fn Excerpt.edits(self) -> [Edit] {
  claim result.size == @size

  all = joined(@newest.value)
  all[all.size - @size..]
}

pub fn Excerpt.new(edits: [Edit] = []) -> Excerpt {
  claim result.edits() == edits

  Excerpt { newest: Frozen.of(Piece { earlier: none, edits }), size: edits.size }
}

pub fn Excerpt.extend(edit self, edits: [Edit]) {
  claim @edits() == (old self).edits() + edits

  if edits.is_empty() { return }
  @newest = Frozen.of(Piece { earlier: @newest, edits })
  @size += edits.size
}

pub fn Excerpt.share_from(self, from: Size) -> Excerpt {
  require from <= @size
  claim result.edits() == @edits()[from..]

  Excerpt { newest: @newest, size: @size - from }
}

// This reads only the pieces that hold those edits.
pub fn Excerpt.list_from(self, from: Size) -> List<Edit> {
  require from <= @size
  claim result == @edits()[from..]

  spec all = joined(@newest.value)
  count = @size - from
  var backward = List<Edit>(), piece = @newest
  loop {
    invariant backward.size <= count and joined(piece.value) == all[..all.size - backward.size]
    invariant every at, entry in backward { entry == all[all.size - 1 - at] }

    backward.append(piece.edits.last_items(count - backward.size).reversed())
    if backward.size == count { break }
    piece = piece.earlier else panic("an excerpt is longer than its pieces")
  }

  backward.reverse()
  backward
}
