// What changed, and the two versions of the font that follow from it.
import ../setting/font { Font, Heights, Offset, Pair, Width }

pub type Change =
  | width(char: Char, before: Width, after: Width)
  | spacing(pair: Pair, before: Offset, after: Offset)
  | heights(before: Heights, after: Heights)
  | removal(char: Char, before: Width)
  // Something that takes up room, and that the page can't set, such as a ligature.
  | unmeasured

// A measurement that's the same in both versions only says what the font is like.
pub fn Change.is_real(self) -> Bool {
  match self {
    :width(_, before, after) => before != after
    :spacing(_, before, after) => before != after
    :heights(before, after) => before != after
    :removal(_, _) | :unmeasured => true
  }
}

// The character or the pair that it's about.
pub fn Change.chars(self) -> List<Char> {
  match self {
    :width(char, _, _) | :removal(char, _) => [char]
    :spacing(pair, _, _) => [pair.left, pair.right]
    :heights(_, _) | :unmeasured => []
  }
}

pub spec fn Change.is_about_char(self, char: Char) -> Bool {
  match self {
    :width(listed, _, _) | :removal(listed, _) => listed == char
    else => false
  }
}

pub spec fn Change.is_about_pair(self, pair: Pair) -> Bool {
  self is :spacing(listed, _, _) and listed == pair
}

// They say different things about one character, one pair or the heights.
pub spec fn Change.contradicts(self, other: Change) -> Bool {
  self != other and match self {
    :width(char, _, _) | :removal(char, _) => other.is_about_char(char)
    :spacing(pair, _, _) => other.is_about_pair(pair)
    :heights(_, _) => other is :heights(_, _)
    :unmeasured => false
  }
}

pub spec fn Change.is_disputed(self, entries: [Change]) -> Bool {
  any other in entries { @contradicts(other) }
}

spec fn Change.is_old_in(self, font: Font) -> Bool {
  match self {
    :width(char, before, _) | :removal(char, before) => font.widths.get(char) == before
    :spacing(pair, before, _) => font.kerning.get(pair) == before
    :heights(before, _) => font.heights == before
    :unmeasured => true
  }
}

spec fn Change.is_new_in(self, font: Font) -> Bool {
  match self {
    :width(char, _, after) => font.widths.get(char) == after
    :removal(char, _) => not font.widths.has(char)
    :spacing(pair, _, after) => font.kerning.get(pair) == after
    :heights(_, after) => font.heights == after
    :unmeasured => true
  }
}

spec fn is_lost(pair: Pair, before: Font, after: Font) -> Bool {
  (before.widths.has(pair.left) and not after.widths.has(pair.left))
    or (before.widths.has(pair.right) and not after.widths.has(pair.right))
}

pub type Release {
  pub readonly changes: List<Change>,
  pub readonly before: Font,
  pub readonly after: Font,
}
  claim if @changes.is_empty() { identical(@before, @after) }

// The old version has the entry's old measurement, and the new version its new one. Only a pair of
// a removed character needn't be in the new version.
pub spec fn Release.holds(self, entry: Change) -> Bool {
  entry.is_old_in(@before)
    and (entry.is_new_in(@after)
      or (entry is :spacing(pair, _, _) and is_lost(pair, @before, @after)))
}

pub spec fn Release.is_otherwise(self, base: Font, entries: [Change]) -> Bool {
  keeps_all_but_pairs(@before, base, entries)
    and keeps_all_but_pairs(@after, base, entries)
    and (every pair: Pair { keeps_pair(@before, base, entries, pair) })
    and (every pair: Pair {
      if is_lost(pair, @before, @after) {
        not @after.kerning.has(pair)
      } else {
        keeps_pair(@after, base, entries, pair)
      }
    })
}

spec fn keeps_all_but_pairs(font: Font, base: Font, entries: [Change]) -> Bool {
  font.em == base.em
    and font.missing_width == base.missing_width
    and (font.heights == base.heights or (any entry in entries { entry is :heights(_, _) }))
    and (every char: Char {
      font.widths.get(char) == base.widths.get(char)
        or (any entry in entries { entry.is_about_char(char) })
    })
}

spec fn keeps_pair(font: Font, base: Font, entries: [Change], pair: Pair) -> Bool {
  font.kerning.get(pair) == base.kerning.get(pair)
    or (any entry in entries { entry.is_about_pair(pair) })
}

// `base` gives every measurement that the entries don't.
pub fn Release.new(base: Font, entries: [Change]) -> Release {
  claim result.changes == entries.filter(entry => entry.is_real())
  claim every entry in entries { result.holds(entry) or entry.is_disputed(entries) }

  // Nothing else differs from the base, except that a removed character's pairs are gone.
  claim result.is_otherwise(base, entries)

  var before = base
  for at, entry in entries {
    invariant every done in entries[..at] { done.is_old_in(before) or done.is_disputed(entries) }

    invariant keeps_all_but_pairs(before, base, entries)
    invariant every pair: Pair { keeps_pair(before, base, entries, pair) }

    set_before(edit before, entry)
  }

  changes = entries.filter(entry => entry.is_real())
  var after = before
  for at, change in changes {
    invariant every done in changes[..at] { done.is_new_in(after) or done.is_disputed(entries) }
    invariant every entry in entries {
      entry.is_real() or entry.is_new_in(after) or entry.is_disputed(entries)
    }

    invariant keeps_all_but_pairs(after, base, entries)
    invariant every pair: Pair { keeps_pair(after, base, entries, pair) }

    prove entries.has(change)
    set_after(edit after, change)
  }

  prove every entry in entries { entry.is_new_in(after) or entry.is_disputed(entries) }
  if not changes.is_empty() { drop_lost_pairs(edit after, before) }

  Release { changes, before, after }
}

fn set_before(edit font: Font, change: Change) {
  claim change.is_old_in(font)
  claim every other: Change {
    if other.is_old_in(old font) and not other.contradicts(change) { other.is_old_in(font) }
  }

  match change {
    :width(char, before, _) | :removal(char, before) => font.widths[char] = before
    :spacing(pair, before, _) => font.kerning[pair] = before
    :heights(before, _) => font.heights = before
    :unmeasured => {}
  }
}

fn set_after(edit font: Font, change: Change) {
  claim change.is_new_in(font)
  claim every other: Change {
    if other.is_new_in(old font) and not other.contradicts(change) { other.is_new_in(font) }
  }

  match change {
    :width(char, _, after) => font.widths[char] = after
    :spacing(pair, _, after) => font.kerning[pair] = after
    :heights(_, after) => font.heights = after
    :removal(char, _) => font.widths.swap_remove(char)
    :unmeasured => {}
  }
}

// A removed character takes its pairs with it, even one that's listed as changed.
fn drop_lost_pairs(edit after: Font, before: Font) {
  claim identical(after, Font { ..old after, kerning: after.kerning })
  claim every pair: Pair {
    after.kerning.get(pair)
      == if is_lost(pair, before, after) { none } else { (old after).kerning.get(pair) }
  }

  lost = Set.of(before.widths.keys().filter(char => not after.has(char)))
  prove every char: Char {
    lost.has(char) == (before.widths.has(char) and not after.widths.has(char))
  }

  after.kerning.retain((pair, _) => not lost.has(pair.left) and not lost.has(pair.right))
}

pub fn Release.removed(self) -> List<Char> {
  claim every char: Char {
    result.has(char) == (any change in @changes { change is :removal(gone, _) and gone == char })
  }

  @changes.filter_map(change => if change is :removal(char, _) { some(char) } else { none })
}
