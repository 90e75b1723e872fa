// Reads the cmap table, which says which glyph draws each character.
must only panic explicitly

import ./tables { Unreadable, damaged, from, part, uint16, uint32 }

pub type Glyphs = Map<Char, u16>

const last_code = 0x10_ffff

pub fn read_cmap(cmap: [u8]) -> Glyphs fails Unreadable {
  if unicode_subtable(cmap, 12) is some(subtable) { return read_groups(subtable) }
  if unicode_subtable(cmap, 4) is some(subtable) { return read_segments(subtable) }
  fail Unreadable { reason: "It has no Unicode characters." }
}

// The subtable that gives a character another glyph when a selector follows it, if there is one.
pub fn variation_sequences(cmap: [u8]) -> [u8] fails Unreadable {
  subtable = unicode_subtable(cmap, 14) else return cmap[..0]
  part(subtable, 0, uint32(subtable, 2))
}

fn unicode_subtable(cmap: [u8], format: Int) -> [u8]? fails Unreadable {
  for number in 0..Int(uint16(cmap, 2)) {
    record = from(cmap, 4 + 8 * number)
    is_unicode = (uint16(record, 0), uint16(record, 2)) is (0, _) | (3, 1) | (3, 10)
    subtable = from(cmap, uint32(record, 4))
    if is_unicode and uint16(subtable, 0) == format { return subtable }
  }

  none
}

// In both formats, no code is read twice, so a damaged file can't keep the page busy.
fn read_segments(subtable: [u8]) -> Glyphs fails Unreadable {
  array_size = Int(uint16(subtable, 6))
  var glyphs = Glyphs(), next_code = 0
  for at in 0..array_size by 2 {
    last = Int(uint16(subtable, 14 + at))
    first = Int(uint16(subtable, 16 + array_size + at))
    delta = uint16(subtable, 16 + 2 * array_size + at)
    pointer = from(subtable, 16 + 3 * array_size + at)
    offset = Int(uint16(pointer, 0))
    for code in max(first, next_code)..=last {
      listed = if offset == 0 { u16(code) } else { uint16(pointer, offset + 2 * (code - first)) }
      if offset == 0 or listed != 0 { add(edit glyphs, code, listed +% delta) }
    }

    next_code = max(next_code, last + 1)
  }

  glyphs
}

fn read_groups(subtable: [u8]) -> Glyphs fails Unreadable {
  var glyphs = Glyphs(), next_code = 0
  for number in 0..Int(uint32(subtable, 12)) {
    group = from(subtable, 16 + 12 * number)
    (first, last) = (Int(uint32(group, 0)), min(Int(uint32(group, 4)), last_code))
    for code in max(first, next_code)..=last {
      add(edit glyphs, code, u16.of(code - first + uint32(group, 8)) else fail damaged())
    }

    next_code = max(next_code, last + 1)
  }

  glyphs
}

// Glyph 0 is .notdef, which means that the font lacks the character.
fn add(edit glyphs: Glyphs, code: Int, glyph: u16) {
  if glyph != 0 and Char.of(u32.wrap(code)) is some(char) { glyphs[char] = glyph }
}
