// Reads each glyph by itself, so that the room that it takes can be told from its drawing.
import crc
import ./cmap { CharMap }
import ./tables { Unreadable, damaged, find_table, uint16 }

// The lists are in the order of the glyphs' numbers.
pub data GlyphSet {
  numbers: CharMap = Map(),
  widths: List<u16> = [],
  // The advances in vertical text. It's empty if the font has none that can be read.
  heights: List<u16> = [],
  // A checksum of each glyph's outline and side bearings.
  drawings: List<u32> = [],
}

pub fn read_glyphs(file: [u8], numbers: CharMap) -> GlyphSet fails Unreadable {
  hhea = find_table(file, "hhea")
  declared = find_table(file, "maxp").be16(4) else uint16(hhea, 34)
  count = max(Int(declared), Int(numbers.values().max() else 0) + 1)
  (hmtx, vhea, vmtx) =
    (find_table(file, "hmtx"), find_table(file, "vhea"), find_table(file, "vmtx"))

  var drawings = outline_sums(file, count)
  for glyph in 0..count {
    bearings = bearing(hhea, hmtx, glyph) + bearing(vhea, vmtx, glyph)
    drawings[glyph] = crc.crc32(drawings[glyph], bearings)
  }

  GlyphSet {
    numbers,
    widths: advances(hhea, hmtx, count) else fail damaged(),
    heights: advances(vhea, vmtx, count) else [],
    drawings,
  }
}

// The glyphs after the last that has its own record all share that one's advance.
fn advances(header: [u8], records: [u8], count: Int) -> List<u16>? {
  last = Int(try header.be16(34)) - 1
  var found = List<u16>()
  for glyph in 0..count { found.push(try records.be16(4 * min(glyph, last))) }
  found
}

// A side bearing's two bytes, which are left out if the table stops short of them.
fn bearing(header: [u8], records: [u8], glyph: Int) -> List<u8> {
  full = Int(header.be16(34) else return [])
  at = if glyph < full { 4 * glyph + 2 } else { 4 * full + 2 * (glyph - full) }
  if at + 2 > records.size { [] } else { records[at..at + 2] }
}

// If glyf can't be cut into glyphs, each of them gets the checksum of it all.
fn outline_sums(file: [u8], count: Int) -> List<u32> fails Unreadable {
  glyf = find_table(file, "glyf")
  starts = offsets(find_table(file, "head"), find_table(file, "loca"), count) else []
  if starts.last() is some(end) and end <= glyf.size and starts.is_sorted() {
    return List.filled_by(count, at => crc.crc32(0, unpadded(glyf[starts[at]..starts[at + 1]])))
  }

  List.filled(count, crc.crc32(0, glyf))
}

// Where each outline starts, and then where the last one ends.
fn offsets(head: [u8], loca: [u8], count: Int) -> List<Int>? {
  is_long = (try head.be16(50)) != 0
  var found = List<Int>()
  for at in 0..=count {
    found.push(if is_long { Int(try loca.be32(4 * at)) } else { 2 * Int(try loca.be16(2 * at)) })
  }

  found
}

const padding = ascii_set("\u{0}")

// An outline's own counts say how long it is, so two never differ in just their last zeros.
fn unpadded(outline: [u8]) -> [u8] { outline.trim_end_chars(padding) }
