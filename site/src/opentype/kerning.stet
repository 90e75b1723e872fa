// Reads a font's pair spacing, from GPOS or else from the older kern table.
import ../setting/font { Offset, Pair }
import ./cmap { CharMap }
import ./gpos { Kerns, kerning_lookups, read_lookup }
import ./tables { Unreadable, damaged, find_table, from, int16, uint16 }

// Kerning classes can stand for millions of pairs, so only those of Western Europe are listed.
pub fn is_kerning_read(char: Char) -> Bool {
  char is ' '..='ÿ' | 'Œ' | 'œ' | '–' | '—' | '‘'..='…' | '€'
}

pub fn read_kerning(file: [u8], map: CharMap) -> Map<Pair, Offset> fails Unreadable {
  // Several characters may share a glyph, as the space and the no-break space often do.
  var chars = Map<u16, List<Char>>()
  for char, glyph in map {
    if is_kerning_read(char) { chars.get_or_insert(glyph, []).push(char) }
  }

  var kerning = Map<Pair, Offset>()
  for pair, units in glyph_kerns(file, chars.keys()) {
    if units == 0 or not chars.has(pair.0) or not chars.has(pair.1) { continue }
    offset = Offset.of(units) else fail damaged()
    for left in chars[pair.0] {
      for right in chars[pair.1] { kerning[Pair { left, right }] = offset }
    }
  }

  kerning
}

fn glyph_kerns(file: [u8], wanted: [u16]) -> Kerns fails Unreadable {
  gpos = find_table(file, "GPOS")
  lookups = kerning_lookups(gpos)
  if lookups.is_empty() { return read_kern_table(find_table(file, "kern")) }

  var kerns = Kerns()
  for lookup in lookups {
    for pair, units in read_lookup(gpos, lookup, wanted) { kerns.get_or_insert(pair, 0) += units }
  }

  kerns
}

// The coverage of a subtable that's a plain list of horizontal pairs.
const horizontal_pairs = 1

fn read_kern_table(kern: [u8]) -> Kerns fails Unreadable {
  var kerns = Kerns(), at = 4
  if kern.is_empty() { return kerns }
  if uint16(kern, 0) != 0 {
    fail Unreadable { reason: "Its kerning is in Apple’s own format." }
  }

  for _ in 0..uint16(kern, 2) {
    subtable = from(kern, at)
    at += max(14, uint16(subtable, 2))
    if uint16(subtable, 4) != horizontal_pairs { continue }

    for number in 0..Int(uint16(subtable, 6)) {
      record = from(subtable, 14 + 6 * number)
      kerns.get_or_insert((uint16(record, 0), uint16(record, 2)), 0) += int16(record, 4)
    }
  }

  kerns
}
