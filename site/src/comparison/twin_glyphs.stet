// Finds each of the old file's glyphs in the new file, where it may have another number.
import ../opentype/glyphs { GlyphSet }
import ../opentype/named_glyphs { NamedGlyphs }

// `is_unlisted` says that a glyph may take other room than it did, in a way that no row can show.
pub data GlyphChanges { is_redrawn: Bool, is_unlisted: Bool }

// One glyph's number in each file.
data Twins { before: Int, after: Int }

pub spec fn keeps_vertical_advances(before: GlyphSet, after: GlyphSet) -> Bool {
  every char, number in before.numbers {
    if after.numbers.get(char) is some(other) {
      before.heights.get(number) == after.heights.get(other)
    }
  }
}

// The numbers of the glyphs that no character maps to, in order.
spec fn bare(glyphs: GlyphSet) -> [Int] {
  range_list(0, glyphs.drawings.size).filter(number => not has_char(glyphs, number))
}

spec fn has_char(glyphs: GlyphSet, number: Int) -> Bool {
  any _, mapped in glyphs.numbers { mapped == number }
}

spec fn are_as_wide(before: GlyphSet, after: GlyphSet, found: [Int]) -> Bool {
  found.size == bare(before).size
    and (every at in 0..found.size {
      before.widths.get(bare(before)[at]) == after.widths.get(found[at])
    })
}

spec fn rises(numbers: [Int]) -> Bool {
  every later in 0..numbers.size {
    every earlier in 0..later { numbers[earlier] < numbers[later] }
  }
}

// Each old glyph with no character has its own glyph in the new file, in order, that's just as
// wide. If both files have such glyphs at the same numbers, it's the one with its number.
pub spec fn keeps_bare_widths(before: GlyphSet, after: GlyphSet) -> Bool {
  any found: List<Int> {
    may_be_twins(before, after, found) and are_as_wide(before, after, found)
  }
}

spec fn may_be_twins(before: GlyphSet, after: GlyphSet, found: [Int]) -> Bool {
  rises(found)
    and (if bare(before).size == bare(after).size {
      found == bare(after) or (found == bare(before) and not is_renumbered(before, after))
    })
}

spec fn is_renumbered(before: GlyphSet, after: GlyphSet) -> Bool {
  any char, number in before.numbers { after.numbers.get(char) is some(other) and other != number }
}

// A glyph that only a rule can lead to, in either file, is as wide as the other file's glyph with
// its number.
pub spec fn keeps_numbered_widths(before: GlyphSet, after: GlyphSet, named: NamedGlyphs) -> Bool {
  every number in 0..min(before.drawings.size, after.drawings.size) {
    (has_char(before, number) and has_char(after, number))
      or before.widths.get(number) == after.widths.get(number)
      or is_vacant(number, before, after, named)
  }
}

// A character was added, and the rules are known not to name this number.
spec fn is_vacant(number: Int, before: GlyphSet, after: GlyphSet, named: NamedGlyphs) -> Bool {
  (any char, _ in after.numbers { not before.numbers.has(char) })
    and named.is_complete
    and not named.has(number)
}

// They may differ in their drawings, and in nothing else.
pub spec fn take_the_same_room(before: GlyphSet, after: GlyphSet) -> Bool {
  before.drawings.size == after.drawings.size
    and identical(after, GlyphSet { ..before, drawings: after.drawings })
}

pub fn compare_glyphs(before: GlyphSet, after: GlyphSet) -> GlyphChanges {
  claim result.is_unlisted or keeps_bare_widths(before, after)
  claim result.is_unlisted or keeps_vertical_advances(before, after)
  claim if take_the_same_room(before, after) { not result.is_unlisted }

  mapped = twins_by_char(before, after)
  var unmapped = twins_without_char(before, after, mapped)
    else return GlyphChanges { is_redrawn: before.drawings != after.drawings, is_unlisted: true }
  spec matched = unmapped
  spec found = matched.map(it => it.after)
  unmapped += left_behind(before, after, unmapped)
  prove every at in 0..found.size {
    unmapped[at].before == bare(before)[at] and unmapped[at].after == found[at]
  }

  prove if (every it in unmapped { before.widths.get(it.before) == after.widths.get(it.after) }) {
    are_as_wide(before, after, found)
  }

  GlyphChanges {
    is_redrawn: differences(before.drawings, after.drawings, mapped + unmapped) > 0,
    is_unlisted: differences(before.widths, after.widths, unmapped) > 0
      or differences(before.heights, after.heights, mapped + unmapped) > 0,
  }
}

// Substitution and positioning rules name glyphs by number, so a glyph that only a rule can lead to
// is compared with the one at its number, whichever looks like it. Characters may move up to make
// room for new ones, but one that leaves its place among the others leaves its rules behind.
pub fn upsets_rules(before: GlyphSet, after: GlyphSet, named: NamedGlyphs) -> Bool {
  claim result or keeps_numbered_widths(before, after, named)
  claim if take_the_same_room(before, after) { not result }

  excused = free_to_move(before, after, named) else return true
  shared = min(before.drawings.size, after.drawings.size)
  numbers = (without_char(before) + without_char(after)).filter(
    number => number < shared and not excused.has(number)
  )
  pinned = paired(numbers, numbers)
  mapped = twins_by_char(before, after).filter(it => not excused.has(it.before))
  differences(before.widths, after.widths, pinned) > 0
    or differences(before.heights, after.heights, pinned) > 0
    or not keep_their_order(mapped + pinned)
}

// If a character was added, and the rules are known to name none of the glyphs that moved, these
// are their old numbers. It's none if a new character has pushed one that the rules do name.
fn free_to_move(before: GlyphSet, after: GlyphSet, named: NamedGlyphs) -> Set<Int>? {
  claim if result is some(numbers) {
    every number in numbers { is_vacant(number, before, after, named) }
  }

  claim if take_the_same_room(before, after) { result is not none }

  added = after.numbers.keys().filter(char => not before.numbers.has(char))
  first_added = added.map(char => after.numbers[char]).min() else return Set<Int>()
  mapped = twins_by_char(before, after)
  moved = (mapped + (twins_without_char(before, after, mapped) else [])).filter(
    it => it.before != it.after
  )
  missed = moved.filter(it => named.has(it.before) or named.has(it.after))

  // One that's ahead of every new character wasn't pushed there, and its twin may be just a copy.
  if missed.any(it => it.after > first_added) { return none }
  if named.is_complete and missed.is_empty() {
    Set.of(moved.map(it => it.before))
  } else {
    Set<Int>()
  }
}

// No glyph is split in two, merged with another or moved past one.
fn keep_their_order(twins: [Twins]) -> Bool {
  if twins.all(it => it.before == it.after) { return true }

  in_order = twins.sorted_by(it => (it.before, it.after))
  for at in 1..in_order.size {
    (earlier, later) = (in_order[at - 1], in_order[at])
    if earlier != later and (earlier.before == later.before or earlier.after >= later.after) {
      return false
    }
  }

  true
}

fn differences<T: Equal + Copy>(before: [T], after: [T], twins: [Twins]) -> Int {
  claim result >= 0
    and (result == 0) == (every it in twins { before.get(it.before) == after.get(it.after) })

  twins.count(it => before.get(it.before) != after.get(it.after))
}

fn twins_by_char(before: GlyphSet, after: GlyphSet) -> List<Twins> {
  claim every char, number in before.numbers {
    if after.numbers.get(char) is some(other) { result.has(Twins { before: number, after: other }) }
  }

  claim if take_the_same_room(before, after) {
    every it in result { it.before == it.after }
  }

  var twins = List<Twins>()
  for char, number in before.numbers {
    twins.push(Twins { before: number, after: after.numbers.get(char) else continue })
  }

  twins
}

// A glyph with no character is known by its order or by its number. If both ways find them all, the
// one under which fewer were redrawn is taken. Widths have no say, or a changed one could be
// explained away.
fn twins_without_char(before: GlyphSet, after: GlyphSet, mapped: [Twins]) -> List<Twins>? {
  proved require if is_renumbered(before, after) {
    any it in mapped { it.before != it.after }
  }

  claim if result is some(twins) {
    twins.size == bare(before).size
      and (every at in 0..twins.size { twins[at].before == bare(before)[at] })
  }

  claim if result is some(twins) { may_be_twins(before, after, twins.map(it => it.after)) }
  claim if take_the_same_room(before, after) {
    result is some(twins) and (every it in twins { it.before == it.after })
  }

  wanted = without_char(before)

  // If there are more or fewer than there were, only their drawings tell which are the old ones.
  var in_order = without_char(after)
  if in_order.size != wanted.size {
    old_drawings = wanted.map(number => before.drawings[number])
    drawings = Set.of(old_drawings)
    unclaimed = all_but(after, mapped.map(it => it.after))
    in_order = unclaimed.filter(number => drawings.has(after.drawings[number]))
    if in_order.map(number => after.drawings[number]) != old_drawings { in_order.clear() }
  }

  prove rises(in_order)
  var ways: List<List<Int>> = [in_order]
  if mapped.all(it => it.before == it.after) {
    ways.push(wanted.filter(number => number < after.drawings.size))
  }

  ways
    .filter(found => found.size == wanted.size)
    .map(found => paired(wanted, found))
    .min_by(twins => differences(before.drawings, after.drawings, twins))
}

fn paired(wanted: [Int], found: [Int]) -> List<Twins> {
  require wanted.size == found.size
  claim result.map(it => it.before) == wanted and result.map(it => it.after) == found

  List.filled_by(found.size, at => Twins { before: wanted[at], after: found[at] })
}

// The glyphs that have lost their characters, but are still in their places.
fn left_behind(before: GlyphSet, after: GlyphSet, unmapped: [Twins]) -> List<Twins> {
  claimed = Set.of(unmapped.map(it => it.after))
  without_char(after)
    .filter(number => not claimed.has(number))
    .filter(number => before.drawings.get(number) == after.drawings[number])
    .map(number => Twins { before: number, after: number })
}

fn without_char(glyphs: GlyphSet) -> List<Int> {
  claim result == bare(glyphs) and rises(result)

  all_but(glyphs, glyphs.numbers.values().map(number => Int(number)))
}

fn all_but(glyphs: GlyphSet, numbers: [Int]) -> List<Int> {
  claim result == range_list(0, glyphs.drawings.size).filter(number => not numbers.has(number))
  claim rises(result)

  left_out = Set.of(numbers)
  List.filled_by(glyphs.drawings.size, number => number).filter(number => not left_out.has(number))
}
