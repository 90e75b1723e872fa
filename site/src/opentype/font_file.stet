// Reads a font's name and measurements from its file.
import crc
import json { Json }
import ../older_saves { Extent, FontFileV1, upgrade_file }
import ../setting/font { Em, Font, Width }
import ./cmap { CharMaps, MapKind, read_cmap, read_maps, variation_sequences }
import ./font_names { FontNames, read_names }
import ./glyphs { GlyphSet, read_glyphs }
import ./kerning { read_kerning }
import ./metrics { MetricSets, read_metrics }
import ./named_glyphs { NamedGlyphs, named_in_layout, named_in_positioning }
import ./tables { Unreadable, check_format, damaged, find_table, uint16, uint32 }

// The checksums are of the tables that can only be compared as a whole.
pub data FontFile {
  names: FontNames,
  version: Text,
  is_bold_or_italic: Bool = false,
  maps: CharMaps = CharMaps {},
  font: Font,
  metrics: MetricSets = MetricSets {},
  glyphs: GlyphSet = GlyphSet {},
  outline_sum: u32,
  positioning_sum: u32 = 0,
  layout_sum: u32,
  // The glyphs that the tables in each of those two sums name. They only matter if the sum is the
  // same in both files, so the new file's will do, and they aren't saved.
  positioned: NamedGlyphs = NamedGlyphs {},
  laid_out: NamedGlyphs = NamedGlyphs {},
  extent: Extent = :whole,
}

pub FontFile is Json {
  is_saved = true
  version = 2
  skip positioned
  skip laid_out
  fn upgrade(take old: FontFileV1) -> FontFile { upgrade_file(old) }
}

// What a fingerprint covers. Saved answers know their files by it, so this text must never change.
data Fingerprinted {
  family: Text,
  version: Text,
  maps: CharMaps?,
  font: Font,
  metrics: MetricSets,
  glyphs: GlyphSet,
  outline_sum: u32,
  positioning_sum: u32,
  layout_sum: u32,
}

Fingerprinted is Json

// It leaves out the style's names and marks, and maps that all agree, as the first ones did.
pub fn FontFile.fingerprint(self) -> u32 {
  covered = Fingerprinted {
    family: @names.family,
    version: @version,
    maps: if @maps.disputed.is_empty() { none } else { some(@maps) },
    font: @font,
    metrics: @metrics,
    glyphs: @glyphs,
    outline_sum: @outline_sum,
    positioning_sum: @positioning_sum,
    layout_sum: @layout_sum,
  }

  crc.crc32(0, json.encode(covered))
}

pub fn FontFile.has_map(self, kind: MapKind) -> Bool { @maps.last_codes.has(kind) }

pub fn FontFile.could_hold(self, kind: MapKind, char: Char) -> Bool { @maps.could_hold(kind, char) }

// It's none if an app that reads this map can't find the character.
pub fn FontFile.width_in(self, kind: MapKind, char: Char) -> Width? {
  if not @could_hold(kind, char) { return none }

  glyphs = @maps.disputed.get(char) else return @font.widths.get(char)
  number = try glyphs.get(Int(kind))
  if number == 0 { none } else { Width(try @glyphs.widths.get(number)) }
}

// A saved file's checksums depend on the order of these, so a new tag goes at the end.
const outline_tables: [Literal] = [
  "CFF ", "CFF2", "fpgm", "prep", "cvt ", "VARC", "COLR", "CPAL", "SVG ", "sbix", "CBDT", "EBDT",
]

const positioning_tables: [Literal] = ["kern", "kerx", "GPOS"]

const layout_tables: [Literal] = [
  "GDEF", "GSUB", "morx", "fvar", "avar", "gvar", "HVAR", "MVAR", "VVAR", "cvar", "mort", "trak",
  "BASE", "JSTF", "MATH", "ankr", "bsln", "just", "opbd", "Silf", "Glat", "Sill", "Feat",
]

// The bits for bold and italic in OS/2's fsSelection, and in head's macStyle.
const selection_marks = 0x21
const mac_style_marks = 0x3

pub fn read_font_file(file: [u8]) -> FontFile fails Unreadable {
  check_format(file)
  head = find_table(file, "head")
  cmap = find_table(file, "cmap")
  glyphs = read_glyphs(file, read_cmap(cmap))
  (maps, are_maps_read) = read_maps(cmap, glyphs.numbers)
  metrics = read_metrics(find_table(file, "hhea"), find_table(file, "OS/2"))

  var widths = Map<Char, Width>()
  for char, number in glyphs.numbers { widths[char] = glyphs.widths[number] }

  font = Font {
    em: Em.of(uint16(head, 18)) else fail damaged(),
    widths,
    kerning: read_kerning(file, glyphs.numbers),
    heights: (metrics.get(metrics.preferred) else panic("a preferred set was read")).heights(),
    missing_width: glyphs.widths[0],
  }

  // Vertical metrics and maps that can't be read glyph by glyph still have to be compared.
  var unread = List<Literal>()
  if glyphs.heights.is_empty() { unread.push("vmtx") }
  if not are_maps_read { unread.push("cmap") }

  FontFile {
    names: read_names(find_table(file, "name")),
    version: version(uint32(head, 4)),
    is_bold_or_italic: is_marked(head, find_table(file, "OS/2")),
    maps,
    font,
    metrics,
    glyphs,
    outline_sum: checksum(file, outline_tables),
    positioning_sum: checksum(file, positioning_tables),
    layout_sum: crc.crc32(checksum(file, layout_tables + unread), variation_sequences(cmap)),
    positioned: positioned(file),
    laid_out: laid_out(file, layout_tables + unread),
  }
}

fn is_marked(head: [u8], os2: [u8]) -> Bool {
  ((os2.be16(62) else 0) & selection_marks) != 0 or ((head.be16(44) else 0) & mac_style_marks) != 0
}

// A file whose rules can't be followed is still used, as one whose rules may name any glyph.
fn positioned(file: [u8]) -> NamedGlyphs fails Unreadable {
  (kern, gpos) = (find_table(file, "kern"), find_table(file, "GPOS"))
  var named = named_in_positioning(kern, gpos) catch _ { return NamedGlyphs {} }
  if has_others(file, positioning_tables, ["kern", "GPOS"]) { named.is_complete = false }
  named
}

fn laid_out(file: [u8], tags: [Literal]) -> NamedGlyphs fails Unreadable {
  (gdef, gsub) = (find_table(file, "GDEF"), find_table(file, "GSUB"))
  var named = named_in_layout(gdef, gsub) catch _ { return NamedGlyphs {} }
  has_sequences = not variation_sequences(find_table(file, "cmap")).is_empty()
  if has_sequences or has_others(file, tags, ["GDEF", "GSUB"]) { named.is_complete = false }
  named
}

fn has_others(file: [u8], tags: [Literal], known: [Literal]) -> Bool fails Unreadable {
  tags.any(tag => not known.has(tag) and not find_table(file, tag).is_empty())
}

fn checksum(file: [u8], tags: [Literal]) -> u32 fails Unreadable {
  var sum: u32 = 0
  for tag in tags { sum = crc.crc32(sum, find_table(file, tag)) }
  sum
}

// The revision has 16 bits after its binary point.
fn version(revision: u32) -> Text {
  thousandths = (Int(revision) * 1000 + 0x8000) / 0x1_0000
  "{thousandths / 1000}.{(thousandths % 1000).zero_pad(3)}"
}
