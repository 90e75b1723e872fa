import ../setting/font { Heights }
import ./designs { serif }
import ./made_fonts { file_of, name_table, quay, quay_with, words }
import ./made_maps { with_two_maps }
import ./metrics { Metrics }
import ./real_fonts { by_harfbuzz, real_font, tables_of }

test "a font's name, version, widths and heights are read" {
  file = read_font_file(file_of(quay(e_width: 444)))
  expect (file.names.family, file.version, file.font.em) == ("Quay", "2.500", 1000)
  expect ['d', 'e', '~', 'é'].map(char => file.font.advance(char)) == [600, 444, 600, 700]
  expect file.font.widths.size == 95
  expect file.font.heights == Heights { ascender: 800, descender: 200, line_gap: 90 }
}

test "OS/2's heights are used only if the font asks for that" {
  flags = each(0, 0x80)
  os2 = words(List.filled(31, 0) + [flags, 0, 0, 750, -250, 300])
  total = read_font_file(quay_with("OS/2", os2)).font.heights.total()
  expect total == if flags == 0 { 1090 } else { 1300 }
}

fn style_name(names: [u8]) -> Text {
  read_font_file(quay_with("name", names)).names.typographic_style
}

test "the typographic style name is used if there is one" {
  expect style_name(name_table([(2, "Bold"), (17, "Condensed Bold")])) == "Condensed Bold"
  expect style_name(name_table([(2, "Bold "), (17, " ")])) == "Bold"
  expect style_name(name_table([(1, "Quay")])) == ""
}

test "a file whose style name is damaged is still read" {
  names = name_table([(1, "Quay"), (2, "Bold")])
  expect style_name(names[..names.size - 2]) == ""
}

test "either OS/2 or head can mark a file as bold or italic" {
  (bit, is_in_os2) = (each(0..16), each(false, true))
  var tables = quay()
  if is_in_os2 {
    tables["OS/2"] = words(List.filled(31, 0) + [1 << bit] + List.filled(7, 1))
  } else {
    tables["head"] += words(List.filled(12, 0) + [1 << bit])
  }

  expect read_font_file(file_of(tables)).is_bold_or_italic
    == (bit == 0 or bit == if is_in_os2 { 5 } else { 1 })
}

test "a cmap may list its glyphs one by one" {
  segments = [4, 0, 0, 2, 0, 0, 0, Int('c'), 0, Int('a'), 1, 2, 6, 0, 8]
  expect read_cmap(words([0, 1, 0, 3, 0, 12]) + words(segments)).into_list() == [('a', 7), ('c', 9)]
}

test "a cmap may go past U+FFFF" {
  groups = [12, 0, 0, 0, 0, 0, 0, 1, 1, 0xf600, 1, 0xf601, 0, 5]
  expect read_cmap(words([0, 1, 3, 10, 0, 12]) + words(groups)).into_list()
    == [('😀', 5), ('😁', 6)]
}

test "other kinds of file are refused" {
  expect read_font_file(each("", "wOF2....", "ttcf....", "Dear Sir")) fails Unreadable {
    reason: "It isn’t a single .ttf or .otf font.",
  }
}

test "a file that's cut short is refused" {
  file = file_of(quay())
  for size in 0..file.size { expect read_font_file(file[..size]) fails Unreadable { .. } }
}

test "damage never causes a panic" (damage: List<(u16, u8)>) {
  var file = file_of(quay())
  for (at, byte) in damage { file[at % file.size] = byte }
  _ = read_font_file(file) catch _ { return }
}

fn expect_as_in_harfbuzz(file_name: Str) {
  font = read_font_file(real_font(file_name)).font
  expected = by_harfbuzz(file_name)
  expect expected.widths.size == 113 and expected.kerning.size > 200
  expect (font.widths.size, font.kerning.size) == (expected.widths.size, expected.kerning.size)
  for char, width in expected.widths { expect font.has(char) and font.advance(char) == width }
  for pair, units in expected.kerning { expect font.kern(pair.left, pair.right) == units }
}

test "a real font's widths and pairs are those that HarfBuzz sets" {
  expect_as_in_harfbuzz(each("harbor.ttf", "wharf.otf", "wharf-heavier.otf"))
}

test "a real .ttf's name, heights and glyphs are read" {
  file = read_font_file(real_font("harbor.ttf"))
  expect (file.names.family, file.version, file.font.em) == ("Harbor Test", "2.370", 2048)
  expect file.names.typographic_style == "Regular" and not file.is_bold_or_italic
  expect file.glyphs.widths.size == 143
  expect file.metrics == MetricSets {
    hhea: Metrics { ascender: 1901, descender: -483, line_gap: 0 },
    typo: Metrics { ascender: 1556, descender: -492, line_gap: 410 },
    windows: Metrics { ascender: 1901, descender: 483, line_gap: 0 },
  }
}

// Saved answers hold this number. If it changed, their old file would count as forgotten.
test "a file's fingerprint is what earlier pages saved, and survives being saved" {
  file = read_font_file(real_font("harbor.ttf"))
  expect file.fingerprint() == 1_628_651_005
  expect json.decode<FontFile>(json.encode(file)).fingerprint() == file.fingerprint()
}

test "an .otf's name, heights and glyphs are read" {
  file = read_font_file(real_font("wharf.otf"))
  expect (file.names.family, file.version, file.font.em) == ("Wharf Test", "4.005", 1000)
  expect file.glyphs.widths.size == 187
  expect file.font.heights == Heights { ascender: 1036, descender: 335, line_gap: 0 }
}

test "damage to a real font's tables never causes a panic" (
  is_otf: Bool,
  damage: List<(u8, u16, u8)>,
) {
  set_time_limit(120s)
  var tables = tables_of(if is_otf { "wharf.otf" } else { "harbor.ttf" })
  tags = tables.keys()
  for (choice, at, byte) in damage {
    edit bytes = tables[tags[choice % tags.size]]
    bytes[at % bytes.size] = byte
  }

  _ = read_font_file(file_of(tables)) catch _ { return }
}

// Saved answers know their files by these numbers, which are from before FontFile's version 2.
test "a fingerprint is what it has always been, whether or not the file's maps agree" {
  (windows_lacks, fingerprint): (Char?, u32) = each((none, 758_445_542), (some('A'), 1_411_334_150))
  expect read_font_file(with_two_maps(serif(), none, windows_lacks).file()).fingerprint()
    == fingerprint
}
