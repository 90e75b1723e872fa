import ./font_file { read_font_file }
import ./made_fonts { quay_with, words }
import ./made_rules { kern_table, ligature_table, lookup_table }
import ./real_fonts { by_harfbuzz, real_font, tables_of }

fn numbers(named: NamedGlyphs) -> List<Int> {
  List.filled_by(named.marks.size, at => at).filter(at => named.has(at))
}

fn span(first: Int, last: Int) -> List<Int> { List.filled_by(last + 1 - first, at => first + at) }

// Each has its lookup's type, its numbers, and the last glyph that it names. It names all those
// from 101 to that one, each in its own way, and its other numbers are smaller.
type Subtable = (Int, List<Int>, Int)

const substitutions: List<Subtable> = [
  (1, [1, 6, 2, 2, 1, 101, 102, 0], 104),
  (1, [1, 6, -1, 1, 1, 102], 102),
  (1, [2, 8, 1, 102, 1, 1, 101], 102),
  (2, [1, 8, 1, 14, 1, 1, 101, 2, 102, 103], 103),
  (3, [1, 8, 1, 14, 1, 1, 101, 2, 102, 103], 103),
  (4, [1, 8, 1, 14, 1, 1, 101, 1, 4, 102, 3, 103, 104], 104),
  (8, [1, 16, 1, 22, 1, 28, 1, 104, 1, 1, 101, 1, 1, 102, 1, 1, 103], 104),
]

const adjustments: List<Subtable> = [
  (1, [1, 8, 4, 20, 1, 1, 101], 101),
  (1, [2, 10, 4, 1, 20, 1, 1, 101], 101),
  (2, [1, 12, 5, 4, 1, 18, 1, 1, 101, 2, 102, 7, 8, 9, 103, 7, 8, 9], 103),
  (
    2,
    [2, 16, 0, 0, 22, 34, 2, 2, 1, 1, 101, 1, 100, 3, 0, 0, 1, 2, 2, 50, 60, 0, 103, 104, 1],
    104,
  ),
  (3, [1, 6, 0, 1, 1, 101], 101),
  (4, [1, 12, 18, 1, 0, 0, 1, 1, 101, 1, 1, 102], 102),
  (5, [1, 12, 18, 1, 0, 0, 1, 1, 101, 1, 1, 102], 102),
  (6, [1, 12, 18, 1, 0, 0, 1, 1, 101, 1, 1, 102], 102),
]

// GPOS's types for these are 2 higher.
const contexts: List<Subtable> = [
  (5, [1, 10, 2, 0, 16, 1, 1, 101, 1, 4, 3, 1, 102, 103, 0, 0], 103),
  (5, [2, 8, 14, 0, 1, 1, 101, 1, 102, 1, 1], 102),
  (5, [3, 2, 0, 10, 16, 1, 1, 101, 1, 1, 102], 102),
  (6, [1, 8, 1, 14, 1, 1, 101, 1, 4, 1, 102, 2, 103, 2, 104, 105, 0], 105),
  (6, [2, 12, 18, 26, 34, 0, 1, 1, 101, 1, 102, 1, 1, 1, 103, 1, 1, 1, 104, 1, 1], 104),
  (6, [3, 1, 16, 1, 22, 1, 28, 0, 1, 1, 101, 1, 1, 102, 1, 1, 103], 103),
]

fn table_of(kind: Int, subtable: [Int], extension: Int) -> List<u8> {
  if each(false, true) { return lookup_table(extension, [1, kind, 0, 8] + subtable) }
  lookup_table(kind, subtable)
}

test "each kind of substitution names its glyphs, and no others" {
  (kind, subtable, last) = each(substitutions + contexts)
  expect numbers(named_in_layout([], table_of(kind, subtable, 7))) == span(101, last)
}

test "each kind of positioning names its glyphs, and no others" {
  (kind, subtable, last) = each(adjustments + contexts.map(it => (it.0 + 2, it.1, it.2)))
  expect numbers(named_in_positioning([], table_of(kind, subtable, 9))) == span(101, last)
}

test "each part of GDEF names its glyphs" {
  gdef = words([1, 2, 14, 22, 32, 42, 50])
    + words([1, 101, 1, 1] + [4, 0, 1, 1, 102] + [4, 0, 1, 1, 103] + [1, 104, 1, 1])
    + words([1, 1, 0, 8, 1, 1, 105])
  expect numbers(named_in_layout(gdef, [])) == span(101, 105)
}

test "kern names both glyphs of a pair, even after a subtable whose length overflows" {
  long = [0, 14 + 6 * 11_000, 1, 11_000, 0, 0, 0] + List.filled(3 * 11_000, 101)
  kern = words([0, 2] + long) + kern_table(102, 103)[4..]
  expect numbers(named_in_positioning(kern, [])) == span(101, 103)
}

test "a real font's rules name the glyphs that HarfBuzz finds in them" {
  tables = tables_of("harbor.ttf")
  expect numbers(named_in_layout([], tables["GSUB"])) == [71, 74, 77] + span(136, 140)
  expect numbers(named_in_layout(tables["GDEF"], []))
    == span(1, 98) + span(102, 116) + span(136, 140)

  name = each("harbor.ttf", "wharf.otf")
  file = read_font_file(real_font(name))
  expect file.positioned.is_complete
  for pair, _ in by_harfbuzz(name).kerning {
    expect [pair.left, pair.right].all(char => file.positioned.has(file.glyphs.numbers[char]))
  }
}

test "a file is still read if its rules can't be, but they may then name any glyph" {
  (tag, bytes) = each(
    ("GSUB", ligature_table(96)[..40]),
    ("GSUB", lookup_table(9, [1, 0])),
    ("GSUB", lookup_table(1, [3, 0])),
    ("GDEF", words([2, 0, 0, 0, 0, 0])),
    ("MATH", words([1])),
    ("kerx", words([1])),
    ("kern", words([0, 1, 0, 14, 0x201, 0, 0, 0, 0])),
    ("GPOS", lookup_table(2, [3, 0])),
  )

  file = read_font_file(quay_with(tag, bytes))
  is_positioning = tag is "kerx" | "kern" | "GPOS"
  expect (file.laid_out.is_complete, file.positioned.is_complete)
    == (is_positioning, not is_positioning)
}

test "offsets that all lead to the same bytes don't keep the page busy" {
  set_time_limit(120s)
  count = 5000
  lookups = [count] + List.filled(count, 2 + 2 * count)
  lookup = [1, 0, count] + List.filled(count, 6 + 2 * count)
  gsub = words([1, 0, 0, 0, 10] + lookups + lookup + [1, 6, 0, 2, 1, 0, 0xffff, 0])
  expect named_in_layout([], gsub) fails Unreadable { .. }
}

test "damaged rules never cause a panic" (choice: u8, damage: List<(u8, u8)>) {
  all = substitutions + adjustments + contexts
  (kind, subtable, _) = all[choice % all.size]
  var bytes = lookup_table(kind, subtable)
  for (at, byte) in damage { bytes[at % bytes.size] = byte }
  for tag in ["GSUB", "GPOS", "GDEF", "kern"] {
    _ = read_font_file(quay_with(tag, bytes)) catch _ { continue }
  }
}
