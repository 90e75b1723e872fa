// What changed, and the two versions of the font that follow from it.
import ../setting/font { Font, Heights, Offset, Pair, Width }

pub type Change =
  | width(char: Char, before: Width, after: Width)
  | spacing(pair: Pair, before: Offset, after: Offset)
  | heights(before: Heights, after: Heights)
  | removal(char: Char, before: Width)
  // Something that takes up room, and that the page can't set, such as a ligature.
  | unmeasured

// A measurement that's the same in both versions only says what the font is like.
pub fn Change.is_real(self) -> Bool {
  match self {
    :width(_, before, after) => before != after
    :spacing(_, before, after) => before != after
    :heights(before, after) => before != after
    :removal(_, _) | :unmeasured => true
  }
}

// The character or the pair that it's about.
pub fn Change.chars(self) -> List<Char> {
  match self {
    :width(char, _, _) | :removal(char, _) => [char]
    :spacing(pair, _, _) => [pair.left, pair.right]
    :heights(_, _) | :unmeasured => []
  }
}

pub type Release {
  pub readonly changes: List<Change>,
  pub readonly before: Font,
  pub readonly after: Font,
}
  claim if @changes.is_empty() { identical(@before, @after) }

// `base` gives every measurement that the entries don't.
pub fn Release.new(base: Font, entries: [Change]) -> Release {
  claim result.changes == entries.filter(entry => entry.is_real())

  var before = base
  for entry in entries { set_before(edit before, entry) }

  changes = entries.filter(entry => entry.is_real())
  var after = before
  for change in changes { set_after(edit after, change) }
  if not changes.is_empty() { drop_lost_pairs(edit after, before) }

  Release { changes, before, after }
}

fn set_before(edit font: Font, change: Change) {
  match change {
    :width(char, before, _) | :removal(char, before) => font.widths[char] = before
    :spacing(pair, before, _) => font.kerning[pair] = before
    :heights(before, _) => font.heights = before
    :unmeasured => {}
  }
}

fn set_after(edit font: Font, change: Change) {
  match change {
    :width(char, _, after) => font.widths[char] = after
    :spacing(pair, _, after) => font.kerning[pair] = after
    :heights(_, after) => font.heights = after
    :removal(char, _) => font.widths.swap_remove(char)
    :unmeasured => {}
  }
}

// A removed character takes its pairs with it, even one that's listed as changed.
fn drop_lost_pairs(edit after: Font, before: Font) {
  lost = Set.of(before.widths.keys().filter(char => not after.has(char)))
  after.kerning.retain((pair, _) => not lost.has(pair.left) and not lost.has(pair.right))
}

pub fn Release.removed(self) -> List<Char> {
  @changes.filter_map(change => if change is :removal(char, _) { some(char) } else { none })
}
