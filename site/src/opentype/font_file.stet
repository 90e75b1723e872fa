// Reads a font's name and measurements from its file.
import crc
import json { Json }
import ../setting/font { Em, Font, Width }
import ./cmap { CharMaps, MapKind, read_cmap, read_maps, variation_sequences }
import ./glyphs { GlyphSet, read_glyphs }
import ./kerning { read_kerning }
import ./metrics { MetricSets, read_metrics }
import ./named_glyphs { NamedGlyphs, named_in_layout, named_in_positioning }
import ./tables {
  Unreadable, check_format, damaged, find_table, follow, from, part, uint16, uint32,
}

// Which of its family's styles a file is. The name is blank if it has none.
pub data Face { name: Text, is_bold_or_italic: Bool }

// Name IDs 1, 2 and 6. One that the file lacks is blank.
pub data FontNames { menu: Text, style: Text, postscript: Text }

// The checksums are of the tables that can only be compared as a whole.
pub data FontFile {
  family: Text,
  version: Text,
  // These three may be none if an earlier version of the page saved the file.
  face: Face? = none,
  names: FontNames? = none,
  maps: CharMaps? = none,
  font: Font,
  metrics: MetricSets = MetricSets {},
  glyphs: GlyphSet = GlyphSet {},
  outline_sum: u32,
  positioning_sum: u32 = 0,
  layout_sum: u32,
  // The glyphs that the tables in each of those two sums name. They only matter if the sum is the
  // same in both files, so the new file's will do, and they aren't saved.
  positioned: NamedGlyphs = NamedGlyphs {},
  laid_out: NamedGlyphs = NamedGlyphs {},
}

FontFile is Json {
  skip positioned
  skip laid_out
}

// One that an earlier version of the page saved can set samples, but holds too little to compare.
pub fn FontFile.is_comparable(self) -> Bool { @names is not none and @maps is not none }

// It differs if anything that was read from the file does, but for the face, the names and maps
// that all agree, which the fingerprints in saved answers don't cover.
pub fn FontFile.fingerprint(self) -> u32 {
  maps = if @maps?.disputed.is_empty() == true { none } else { @maps }
  crc.crc32(0, json.encode(FontFile { ..self, face: none, names: none, maps }))
}

pub fn FontFile.has_map(self, kind: MapKind) -> Bool {
  @maps is some(maps) and maps.last_codes.has(kind)
}

pub fn FontFile.could_hold(self, kind: MapKind, char: Char) -> Bool {
  @maps is some(maps) and maps.could_hold(kind, char)
}

// It's none if an app that reads this map can't find the character.
pub fn FontFile.width_in(self, kind: MapKind, char: Char) -> Width? {
  if not @could_hold(kind, char) { return none }

  glyphs = (try @maps).disputed.get(char) else return @font.widths.get(char)
  number = try glyphs.get(Int(kind))
  if number == 0 { none } else { Width(try @glyphs.widths.get(number)) }
}

// A saved file's checksums depend on the order of these, so a new tag goes at the end.
const outline_tables: [Literal] = [
  "CFF ", "CFF2", "fpgm", "prep", "cvt ", "VARC", "COLR", "CPAL", "SVG ", "sbix", "CBDT", "EBDT",
]

const positioning_tables: [Literal] = ["kern", "kerx", "GPOS"]

const layout_tables: [Literal] = [
  "GDEF", "GSUB", "morx", "fvar", "avar", "gvar", "HVAR", "MVAR", "VVAR", "cvar", "mort", "trak",
  "BASE", "JSTF", "MATH", "ankr", "bsln", "just", "opbd", "Silf", "Glat", "Sill", "Feat",
]

const family_name_id = 1
const style_name_id = 2
const postscript_name_id = 6
const typographic_family_name_id = 16
const typographic_style_name_id = 17

// The bits for bold and italic in OS/2's fsSelection, and in head's macStyle.
const selection_marks = 0x21
const mac_style_marks = 0x3

pub fn read_font_file(file: [u8]) -> FontFile fails Unreadable {
  check_format(file)
  head = find_table(file, "head")
  cmap = find_table(file, "cmap")
  glyphs = read_glyphs(file, read_cmap(cmap))
  (maps, are_maps_read) = read_maps(cmap, glyphs.numbers)
  metrics = read_metrics(find_table(file, "hhea"), find_table(file, "OS/2"))

  var widths = Map<Char, Width>()
  for char, number in glyphs.numbers { widths[char] = glyphs.widths[number] }

  font = Font {
    em: Em.of(uint16(head, 18)) else fail damaged(),
    widths,
    kerning: read_kerning(file, glyphs.numbers),
    heights: (metrics.get(metrics.preferred) else panic("a preferred set was read")).heights(),
    missing_width: glyphs.widths[0],
  }

  names = find_table(file, "name")
  family = name(names, typographic_family_name_id) else name(names, family_name_id) else ""

  // Vertical metrics and maps that can't be read glyph by glyph still have to be compared.
  var unread = List<Literal>()
  if glyphs.heights.is_empty() { unread.push("vmtx") }
  if not are_maps_read { unread.push("cmap") }

  FontFile {
    family,
    version: version(uint32(head, 4)),
    face: read_face(names, head, find_table(file, "OS/2")),
    names: FontNames {
      menu: name_or_blank(names, family_name_id),
      style: name_or_blank(names, style_name_id),
      postscript: name_or_blank(names, postscript_name_id),
    },
    maps,
    font,
    metrics,
    glyphs,
    outline_sum: checksum(file, outline_tables),
    positioning_sum: checksum(file, positioning_tables),
    layout_sum: crc.crc32(checksum(file, layout_tables + unread), variation_sequences(cmap)),
    positioned: positioned(file),
    laid_out: laid_out(file, layout_tables + unread),
  }
}

// A file in which one of these names is damaged can still be used.
fn name_or_blank(names: [u8], id: Int) -> Text {
  found = name(names, id) catch _ { none }
  (found else "").trim()
}

fn read_face(names: [u8], head: [u8], os2: [u8]) -> Face {
  found = [typographic_style_name_id, style_name_id]
    .map(id => name_or_blank(names, id))
    .first_where(it => not it.is_blank())

  Face {
    name: found else "",
    is_bold_or_italic: ((os2.be16(62) else 0) & selection_marks) != 0
      or ((head.be16(44) else 0) & mac_style_marks) != 0,
  }
}

// A file whose rules can't be followed is still used, as one whose rules may name any glyph.
fn positioned(file: [u8]) -> NamedGlyphs fails Unreadable {
  (kern, gpos) = (find_table(file, "kern"), find_table(file, "GPOS"))
  var named = named_in_positioning(kern, gpos) catch _ { return NamedGlyphs {} }
  if has_others(file, positioning_tables, ["kern", "GPOS"]) { named.is_complete = false }
  named
}

fn laid_out(file: [u8], tags: [Literal]) -> NamedGlyphs fails Unreadable {
  (gdef, gsub) = (find_table(file, "GDEF"), find_table(file, "GSUB"))
  var named = named_in_layout(gdef, gsub) catch _ { return NamedGlyphs {} }
  has_sequences = not variation_sequences(find_table(file, "cmap")).is_empty()
  if has_sequences or has_others(file, tags, ["GDEF", "GSUB"]) { named.is_complete = false }
  named
}

fn has_others(file: [u8], tags: [Literal], known: [Literal]) -> Bool fails Unreadable {
  tags.any(tag => not known.has(tag) and not find_table(file, tag).is_empty())
}

fn checksum(file: [u8], tags: [Literal]) -> u32 fails Unreadable {
  var sum: u32 = 0
  for tag in tags { sum = crc.crc32(sum, find_table(file, tag)) }
  sum
}

// The revision has 16 bits after its binary point.
fn version(revision: u32) -> Text {
  thousandths = (Int(revision) * 1000 + 0x8000) / 0x1_0000
  "{thousandths / 1000}.{(thousandths % 1000).zero_pad(3)}"
}

// Reads the name that's meant for Windows in US English, which is in UTF-16.
fn name(names: [u8], id: Int) -> Text? fails Unreadable {
  if names.is_empty() { return none }

  for number in 0..Int(uint16(names, 2)) {
    record = from(names, 6 + 12 * number)
    if uint16(record, 0) != 3 or uint16(record, 4) != 0x409 or uint16(record, 6) != id { continue }

    var text = ""
    for unit in part(follow(names, 4), uint16(record, 10), uint16(record, 8)).chunks(2) {
      if Char.of(uint16(unit, 0)) is some(char) { text.push_char(char) }
    }

    return text
  }

  none
}
