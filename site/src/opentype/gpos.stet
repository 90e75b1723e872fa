// Reads the pair adjustments of GPOS's "kern" feature. Kerning that depends on context is left out.
import ./tables { Unreadable, damaged, follow, from, int16, uint16, uint32 }

// The units that are added between two glyphs.
pub type Kerns = Map<(u16, u16), Int>

const pair_lookup = 2
const extension_lookup = 9
const x_advance_flag = 4

// The lookups that kern Latin text in the default language.
pub fn kerning_lookups(gpos: [u8]) -> Set<u16> fails Unreadable {
  var lookups = Set<u16>()
  if gpos.is_empty() { return lookups }

  (scripts, features) = (follow(gpos, 4), follow(gpos, 6))
  script = find_script(scripts, "latn") else find_script(scripts, "DFLT") else return lookups
  if uint16(script, 0) == 0 { return lookups }

  for index in counted(follow(script, 0), 4) {
    record = 2 + 6 * Int(index)
    if from(features, record).starts_with("kern") {
      lookups.extend(counted(follow(features, record + 4), 2))
    }
  }

  lookups
}

fn find_script(scripts: [u8], tag: Literal) -> [u8]? fails Unreadable {
  for number in 0..Int(uint16(scripts, 0)) {
    record = 2 + 6 * number
    if from(scripts, record).starts_with(tag) { return follow(scripts, record + 4) }
  }

  none
}

// Reads a count, and then that many numbers.
fn counted(bytes: [u8], at: Int) -> List<u16> fails Unreadable {
  List.filled_by(uint16(bytes, at), number => uint16(bytes, at + 2 + 2 * number))
}

// The first subtable that has a pair decides it, which is how an exception overrides a class.
pub fn read_lookup(gpos: [u8], index: u16, wanted: [u16]) -> Kerns fails Unreadable {
  lookup = follow(follow(gpos, 8), 2 + 2 * Int(index))
  is_extension = uint16(lookup, 0) == extension_lookup

  var kerns = Kerns()
  for offset in counted(lookup, 4) {
    outer = from(lookup, offset)
    kind = if is_extension { uint16(outer, 2) } else { uint16(lookup, 0) }
    if kind != pair_lookup { continue }

    subtable = if is_extension { from(outer, uint32(outer, 4)) } else { outer }
    match uint16(subtable, 0) {
      1 => add_listed_pairs(edit kerns, subtable, wanted)
      2 => add_class_pairs(edit kerns, subtable, wanted)
      else => fail damaged()
    }
  }

  kerns
}

fn add_listed_pairs(edit kerns: Kerns, subtable: [u8], wanted: [u16]) fails Unreadable {
  for left in wanted {
    place = coverage_index(follow(subtable, 2), left) else continue
    pairs = follow(subtable, 10 + 2 * place)
    for number in 0..Int(uint16(pairs, 0)) {
      record = from(pairs, 2 + number * (2 + values_size(subtable)))
      pair = (left, uint16(record, 0))
      if not kerns.has(pair) { kerns[pair] = adjustment(subtable, from(record, 2)) }
    }
  }
}

fn add_class_pairs(edit kerns: Kerns, subtable: [u8], wanted: [u16]) fails Unreadable {
  columns = wanted.map(right => class_of(subtable, 10, right))
  for left in wanted {
    if coverage_index(follow(subtable, 2), left) is none { continue }

    row = class_of(subtable, 8, left) * uint16(subtable, 14)
    for at, right in wanted {
      values = from(subtable, 16 + (row + columns[at]) * values_size(subtable))
      if not kerns.has((left, right)) { kerns[(left, right)] = adjustment(subtable, values) }
    }
  }
}

// A pair has a record of values for each glyph, with a number for each flag in that one's format.
pub fn values_size(subtable: [u8]) -> Int fails Unreadable {
  record_size(uint16(subtable, 4)) + record_size(uint16(subtable, 6))
}

fn record_size(format: u16) -> Int { 2 * format.count_ones() }

fn adjustment(subtable: [u8], values: [u8]) -> Int fails Unreadable {
  (first, second) = (uint16(subtable, 4), uint16(subtable, 6))
  x_advance(values, first) + x_advance(from(values, record_size(first)), second)
}

fn x_advance(record: [u8], format: u16) -> Int fails Unreadable {
  if (format & x_advance_flag) == 0 { return 0 }
  int16(record, record_size(format & (x_advance_flag - 1)))
}

fn coverage_index(coverage: [u8], glyph: u16) -> Int? fails Unreadable {
  if uint16(coverage, 0) == 1 { return counted(coverage, 2).find(glyph) }

  range = try find_range(coverage, glyph)
  Int(uint16(range, 4)) + glyph - uint16(range, 0)
}

// A glyph's class, by the definition whose offset is at `at`. A glyph that isn't listed is in 0.
fn class_of(subtable: [u8], at: Int, glyph: u16) -> Int fails Unreadable {
  if uint16(subtable, at) == 0 { return 0 }

  classes = follow(subtable, at)
  if uint16(classes, 0) == 1 {
    return counted(classes, 4).get(Int(glyph) - uint16(classes, 2)) else 0
  }

  uint16(find_range(classes, glyph) else return 0, 4)
}

// Each range has its first glyph, its last and a value.
fn find_range(ranges: [u8], glyph: u16) -> [u8]? fails Unreadable {
  for number in 0..Int(uint16(ranges, 2)) {
    range = from(ranges, 4 + 6 * number)
    if uint16(range, 0) <= glyph and glyph <= uint16(range, 2) { return range }
  }

  none
}
