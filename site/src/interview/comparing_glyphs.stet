// Finds each of the old file's glyphs in the new file, where it may have another number.
import ../opentype/glyphs { GlyphSet }

// `is_unlisted` says that a glyph may take other room than it did, in a way that no row can show.
pub data GlyphChanges { is_redrawn: Bool, is_unlisted: Bool }

// One glyph's number in each file.
data Twins { before: Int, after: Int }

pub fn compare_glyphs(before: GlyphSet, after: GlyphSet) -> GlyphChanges {
  mapped = twins_by_char(before, after)
  var unmapped = twins_without_char(before, after, mapped)
    else return GlyphChanges { is_redrawn: before.drawings != after.drawings, is_unlisted: true }
  unmapped += left_behind(before, after, unmapped)

  GlyphChanges {
    is_redrawn: differences(before.drawings, after.drawings, mapped + unmapped) > 0,
    is_unlisted: differences(before.widths, after.widths, unmapped) > 0
      or differences(before.heights, after.heights, mapped + unmapped) > 0,
  }
}

fn differences<T: Equal + Copy>(before: [T], after: [T], twins: [Twins]) -> Int {
  twins.count(it => before.get(it.before) != after.get(it.after))
}

fn twins_by_char(before: GlyphSet, after: GlyphSet) -> List<Twins> {
  var twins = List<Twins>()
  for char, number in before.numbers {
    twins.push(Twins { before: number, after: after.numbers.get(char) else continue })
  }

  twins
}

// A glyph with no character is known by its order or by its number. If both ways find them all, the
// one under which fewer were redrawn is taken. Widths have no say, or a changed one could be
// explained away.
fn twins_without_char(before: GlyphSet, after: GlyphSet, mapped: [Twins]) -> List<Twins>? {
  wanted = without_char(before)

  // If there are more or fewer than there were, only their drawings tell which are the old ones.
  var in_order = without_char(after)
  if in_order.size != wanted.size {
    drawings = Set.of(wanted.map(number => before.drawings[number]))
    unclaimed = all_but(after, mapped.map(it => it.after))
    in_order = unclaimed.filter(number => drawings.has(after.drawings[number]))
  }

  var ways: List<List<Int>> = [in_order]
  if mapped.all(it => it.before == it.after) {
    ways.push(wanted.filter(number => number < after.drawings.size))
  }

  ways
    .filter(found => found.size == wanted.size)
    .map(found => List.filled_by(found.size, at => Twins { before: wanted[at], after: found[at] }))
    .min_by(twins => differences(before.drawings, after.drawings, twins))
}

// The glyphs that have lost their characters, but are still in their places.
fn left_behind(before: GlyphSet, after: GlyphSet, unmapped: [Twins]) -> List<Twins> {
  claimed = Set.of(unmapped.map(it => it.after))
  without_char(after)
    .filter(number => not claimed.has(number))
    .filter(number => before.drawings.get(number) == after.drawings[number])
    .map(number => Twins { before: number, after: number })
}

fn without_char(glyphs: GlyphSet) -> List<Int> {
  all_but(glyphs, glyphs.numbers.values().map(number => Int(number)))
}

fn all_but(glyphs: GlyphSet, numbers: [Int]) -> List<Int> {
  left_out = Set.of(numbers)
  List.filled_by(glyphs.drawings.size, number => number).filter(number => not left_out.has(number))
}
