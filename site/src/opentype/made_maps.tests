// Builds a cmap with several character maps, which a test can edit one by one.
import ./designs { Design }
import ./made_fonts { words }

pub data MadeMap { platform: Int, encoding: Int, format: Int, glyphs: Map<Char, Int> }

// It has each of the design's characters that its format can hold.
pub fn made_map(design: Design, platform: Int, encoding: Int, format: Int = 4) -> MadeMap {
  var map = MadeMap { platform, encoding, format, glyphs: Map() }
  for number, glyph in design.glyphs {
    if glyph.char is some(char) and map.could_hold(char) { map.glyphs[char] = number }
  }

  map
}

pub fn MadeMap.id(self) -> (Int, Int) { (@platform, @encoding) }

pub fn MadeMap.could_hold(self, char: Char) -> Bool {
  @format >= 8 or Int(char) < if @format == 0 { 0x100 } else { 0x1_0000 }
}

pub fn MadeMap.without(self, char: Char) -> MadeMap {
  MadeMap { ..self, glyphs: @glyphs.filter((other, _) => other != char) }
}

pub fn with_maps(take design: Design, maps: [MadeMap]) -> Design {
  var records = words([0, maps.size]), subtables = List<u8>()
  for map in maps {
    records += words([map.platform, map.encoding] + long(4 + 8 * maps.size + subtables.size))
    subtables += map.subtable()
  }

  design.more_tables["cmap"] = records + subtables
  design
}

// As Liberation Serif has them: a Unicode map and a Windows one. Each may lack a character.
pub fn with_two_maps(design: Design, unicode_lacks: Char?, windows_lacks: Char?) -> Design {
  with_maps(design, [
    made_map(design, 0, 3).without(unicode_lacks else '\u{0}'),
    made_map(design, 3, 1).without(windows_lacks else '\u{0}'),
  ])
}

fn long(number: Int) -> List<Int> { [number >> 16, number] }

// Its length is left as 0, since the page doesn't go by that.
fn MadeMap.subtable(self) -> List<u8> {
  entries = @glyphs.map((char, glyph) => (Int(char), glyph)).sorted()
  codes = entries.map(it => it.0)
  if @format == 4 {
    deltas = entries.map(((code, glyph)) => glyph - code)
    header = words([4, 0, 0, 2 * codes.size, 0, 0, 0])
    return header + words(codes + [0] + codes + deltas + List.filled(codes.size, 0))
  }

  if @format >= 12 {
    groups = entries.flat_map(((code, glyph)) => long(code) + long(code) + long(glyph))
    return words([@format, 0, 0, 0, 0, 0] + long(entries.size) + groups)
  }

  first = if @format == 0 { 0 } else { codes.first() else 0 }
  var listed = List.filled(if @format == 0 { 256 } else { (codes.last() else 0) - first + 1 }, 0)
  for (code, glyph) in entries { listed[code - first] = glyph }
  match @format {
    0 => words([0, 0, 0]) + listed.map(glyph => u8(glyph))
    6 => words([6, 0, 0, first, listed.size] + listed)
    else => words([@format, 0, 0, 0, 0, 0] + long(first) + long(listed.size) + listed)
  }
}
