// A font that a test can edit as its designer would, and then export as a TrueType file.
import ./made_fonts { file_of, name_table, quay, words }

// Its outline is a triangle, which starts at `left` and is `size` units wide and tall.
pub data Drawing {
  char: Char?,
  width: Int,
  height: Int = 2048,
  left: Int = 88,
  bearing: Int = 88,
  size: Int = 700,
}

pub fn Drawing.move_right(edit self, units: Int) {
  @left += units
  @bearing += units
}

pub data Design {
  glyphs: List<Drawing>,
  family: Text = "Quay",
  style: Text = "",
  em: Int = 2048,
  thousandths: Int = 2500,
  is_bold_or_italic: Bool = false,
  hhea: List<Int> = [1825, -443, 87],
  typo: List<Int> = [1420, -442, 307],
  windows: List<Int> = [1825, 443],
  prefers_typo: Bool = false,
  has_os2: Bool = true,
  has_vertical_metrics: Bool = false,
  // An exporter may pad its outlines to four bytes and not two, and give loca 32-bit offsets.
  has_long_offsets: Bool = false,
  more_tables: Map<Text, List<u8>> = Map(),
}

// It has Liberation Serif's heights, Q and g. Its glyphs are .notdef, ASCII and two ligatures.
pub fn serif() -> Design {
  var glyphs: List<Drawing> = [Drawing { char: none, width: 1593 }]
  for code in 32..127 {
    char = Char(u8(code))
    glyphs.push(Drawing { char, width: if char == 'Q' { 1479 } else { 1024 }, size: 700 + code })
  }

  for width in [1139, 1200] {
    glyphs.push(Drawing { char: none, width, size: width - 100 })
  }

  Design { glyphs }
}

pub fn Design.glyph(self, char: Char) -> edit Drawing {
  @glyphs[@glyphs.find_where(glyph => glyph.char == char) else panic("no such character")]
}

pub fn Design.file(self) -> List<u8> {
  var tables = quay()
  revision = @thousandths * 0x1_0000 / 1000
  tables["head"] = words([1, 0, revision >> 16, revision, 0, 0, 0, 0, 0, @em] + List.filled(15, 0))
  tables["head"] += words([if @has_long_offsets { 1 } else { 0 }, 0])
  tables["maxp"] = words([0, 0x5000, @glyphs.size])
  tables["hhea"] = words([1, 0] + @hhea + List.filled(12, 0) + [@glyphs.size])
  tables["hmtx"] = @glyphs.flat_map(glyph => words([glyph.width, glyph.bearing]))
  tables["cmap"] = @cmap()
  tables["name"] = name_table([(1, @family), (2, @style)])
  if @has_os2 {
    flags = (if @prefers_typo { 0x80 } else { 0 }) + (if @is_bold_or_italic { 1 } else { 0 })
    tables["OS/2"] = words(List.filled(31, 0) + [flags, 0, 0] + @typo + @windows)
  }

  if @has_vertical_metrics {
    tables["vhea"] = words(List.filled(17, 0) + [@glyphs.size])
    tables["vmtx"] = @glyphs.flat_map(glyph => words([glyph.height, 1825 - glyph.size]))
  }

  var glyf = List<u8>(), loca = @offset(0)
  for glyph in @glyphs {
    glyf += glyph.outline()
    glyf.grow_by(if @has_long_offsets { 3 } else { 1 }, 0)
    loca += @offset(glyf.size)
  }

  tables["glyf"] = glyf
  tables["loca"] = loca
  for tag, bytes in @more_tables { tables[tag] = bytes }
  file_of(tables)
}

fn Design.offset(self, at: Int) -> List<u8> {
  if @has_long_offsets { words([0, at]) } else { words([at / 2]) }
}

fn Design.cmap(self) -> List<u8> {
  var groups = List<List<u8>>()
  for number, glyph in @glyphs {
    code = Int(glyph.char else continue)
    groups.push(words([0, code, 0, code, 0, number]))
  }

  words([0, 1, 3, 10, 0, 12, 12, 0, 0, 0, 0, 0, 0, groups.size])
    + groups.sorted().flat_map(it => it)
}

fn Drawing.outline(self) -> List<u8> {
  header = words([1, @left, 0, @left + @size, @size, 2, 0])
  header + [1, 1, 1] + words([@left, @size, 0, 0, 0, @size])
}

pub fn serif_named(family: Str, e_width: Int) -> Design {
  var design = Design { ..serif(), family }
  design.glyph('e').width = e_width
  design
}
