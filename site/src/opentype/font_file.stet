// Reads a font's name and measurements from its file.
import crc
import json { Json }
import ../setting/font { Em, Font, Heights, Width }
import ./cmap { read_cmap }
import ./kerning { read_kerning }
import ./tables {
  Unreadable, check_format, damaged, find_table, follow, from, int16, part, uint16, uint32,
}

// The checksums show whether two files differ in ways that a Font doesn't hold.
pub data FontFile { family: Text, version: Text, font: Font, outline_sum: u32, layout_sum: u32 }

FontFile is Json

const outline_tables: [Literal] = ["glyf", "CFF ", "CFF2", "fpgm", "prep", "cvt "]

const layout_tables: [Literal] = [
  "hmtx", "vmtx", "kern", "GDEF", "GPOS", "GSUB", "morx", "kerx", "fvar", "avar", "gvar", "HVAR",
  "MVAR",
]

const use_typo_metrics = 0x80
const family_name_id = 1
const typographic_family_name_id = 16

pub fn read_font_file(file: [u8]) -> FontFile fails Unreadable {
  check_format(file)
  (head, hhea, hmtx) =
    (find_table(file, "head"), find_table(file, "hhea"), find_table(file, "hmtx"))
  glyphs = read_cmap(find_table(file, "cmap"))

  var widths = Map<Char, Width>()
  for char, glyph in glyphs { widths[char] = advance(hhea, hmtx, glyph) }

  font = Font {
    em: Em.of(uint16(head, 18)) else fail damaged(),
    widths,
    kerning: read_kerning(file, glyphs),
    heights: read_heights(hhea, find_table(file, "OS/2")),
    missing_width: advance(hhea, hmtx, 0),
  }

  names = find_table(file, "name")
  family = name(names, typographic_family_name_id) else name(names, family_name_id) else ""
  FontFile {
    family,
    version: version(uint32(head, 4)),
    font,
    outline_sum: checksum(file, outline_tables),
    layout_sum: layout_sum(file),
  }
}

fn checksum(file: [u8], tags: [Literal]) -> u32 fails Unreadable {
  var sum: u32 = 0
  for tag in tags { sum = crc.crc32(sum, find_table(file, tag)) }
  sum
}

// This has all three sets of vertical metrics, since apps don't agree about which to use.
fn layout_sum(file: [u8]) -> u32 fails Unreadable {
  os2 = find_table(file, "OS/2")
  sum = crc.crc32(checksum(file, layout_tables), part(find_table(file, "hhea"), 4, 6))
  if os2.size >= 78 { crc.crc32(sum, os2[68..78]) } else { sum }
}

// The glyphs after the last that has its own record all share that one's width.
fn advance(hhea: [u8], hmtx: [u8], glyph: u16) -> Width fails Unreadable {
  uint16(hmtx, 4 * min(Int(glyph), Int(uint16(hhea, 34)) - 1))
}

fn read_heights(hhea: [u8], os2: [u8]) -> Heights fails Unreadable {
  prefers_typo = os2.size >= 74 and (uint16(os2, 62) & use_typo_metrics) != 0
  metrics = if prefers_typo { from(os2, 68) } else { from(hhea, 4) }
  Heights {
    ascender: Int(int16(metrics, 0)).abs(),
    descender: Int(int16(metrics, 2)).abs(),
    line_gap: max(0, Int(int16(metrics, 4))),
  }
}

// The revision has 16 bits after its binary point.
fn version(revision: u32) -> Text {
  thousandths = (Int(revision) * 1000 + 0x8000) / 0x1_0000
  "{thousandths / 1000}.{(thousandths % 1000).zero_pad(3)}"
}

// Reads the name that's meant for Windows in US English, which is in UTF-16.
fn name(names: [u8], id: Int) -> Text? fails Unreadable {
  if names.is_empty() { return none }

  for number in 0..Int(uint16(names, 2)) {
    record = from(names, 6 + 12 * number)
    if uint16(record, 0) != 3 or uint16(record, 4) != 0x409 or uint16(record, 6) != id { continue }

    var text = ""
    for unit in part(follow(names, 4), uint16(record, 10), uint16(record, 8)).chunks(2) {
      if Char.of(uint16(unit, 0)) is some(char) { text.push_char(char) }
    }

    return text
  }

  none
}
