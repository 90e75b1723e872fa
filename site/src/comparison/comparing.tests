import ../advice/verdict { Verdict }
import ../interview/assessment { assess }
import ../interview/fields { read_heights }
import ../interview/interview { Customers, Interview }
import ../notes/notes { write_notes }
import ../opentype/designs { Design, Drawing, serif }
import ../opentype/font_file { read_font_file }
import ../opentype/font_names { FontNames }
import ../opentype/made_fonts { file_of, glyph, quay, quay_with, words }
import ../opentype/made_rules { adjustment_table, class_table, kern_table, ligature_table }
import ../opentype/metrics { MetricSets, Metrics }
import ../opentype/real_fonts { real_font, tables_of }
import ../result/wording { caveats }
import ../setting/fixtures { small_font }
import ../setting/font { Font, Pair }

fn topics_for(new_bytes: [u8], old_bytes: [u8] = file_of(quay())) -> List<Topic> {
  compare_files(read_font_file(old_bytes), read_font_file(new_bytes)).topics
}

test "each kind of difference ticks its topic" {
  expect topics_for(file_of(quay())) == []
  expect topics_for(quay_with(each("glyf", "CFF "), "curves")) == [:shapes]
  expect topics_for(file_of(quay(e_width: 601))) == [:widths]
  expect topics_for(file_of(quay(last_char: 'z'))) == [:removals]
  expect topics_for(file_of(quay()), file_of(quay(last_char: 'z'))) == [:additions]
}

test "a difference that has no row is still noticed" {
  var wider_notdef = quay()
  wider_notdef["hmtx"][1] += 1
  expect topics_for(file_of(wider_notdef)) == [:other]
  expect topics_for(quay_with(each("GSUB", "HVAR"), "rules")) == [:other]
  expect topics_for(quay_with("OS/2", words(List.filled(39, 1)))) == [:other]
}

const few_chars = ['a', 'b', ' ', '\u{a0}', '\u{301}', '\u{212b}']

fn file_with(widths: [(u8, u16)], kerns: [(u8, u8, i16)], line_gap: u8) -> FontFile {
  var font = Font { ..small_font(), widths: Map(), kerning: Map() }
  font.heights.line_gap = line_gap
  for (char, width) in widths { font.widths[few_chars[char % 6]] = width }
  for (left, right, units) in kerns {
    font.kerning[Pair { left: few_chars[left % 6], right: few_chars[right % 6] }] = units
  }

  hhea = Metrics { ascender: font.heights.ascender, descender: font.heights.descender, line_gap }
  FontFile {
    names: FontNames { family: "Quay" },
    version: "1.000",
    font,
    metrics: MetricSets { hhea },
    outline_sum: 0,
    layout_sum: 0,
  }
}

test "the answers rebuild the new font from the old" (
  old_widths: List<(u8, u16)>,
  new_widths: List<(u8, u16)>,
  old_kerns: List<(u8, u8, i16)>,
  new_kerns: List<(u8, u8, i16)>,
  line_gap: u8,
) {
  before = file_with(old_widths, old_kerns, 0)
  after = FontFile { ..file_with(new_widths, new_kerns, line_gap), outline_sum: 1 }
  assessment = assess(compare_files(before, after), Customers {}, before.font)
  rebuilt = assessment.release.after

  expect assessment.problems == [] and rebuilt.heights == after.font.heights
  expect rebuilt.widths == after.font.widths.filter((char, _) => before.font.has(char))
  for left, _ in rebuilt.widths {
    for right, _ in rebuilt.widths {
      expect rebuilt.kern(left, right) == after.font.kern(left, right)
    }
  }
}

fn answers_for(before: Design, after: Design) -> Answers {
  compare_files(read_font_file(before.file()), read_font_file(after.file()))
}

// These are few, so that sets often match, tie, total 0 or differ only in how they're written.
const few_heights: List<List<Int>> = [
  [800, -200, 0], [820, -180, 0], [900, -200, 0], [700, -200, 0], [1600, -400, 0],
  [1600, -400, 150], [1800, -400, 0], [0, 0, 0], [800, -200, -10], [800, 200, 0],
]

data Choices { hhea: u8, typo: u8, windows: u8, flags: u8 }

fn Choices.design(self) -> Design {
  Design {
    ..serif(),
    hhea: few_heights[@hhea % 10],
    typo: few_heights[@typo % 10],
    windows: few_heights[@windows % 10][..2].map(units => units.abs()),
    prefers_typo: @flags % 2 == 1,
    has_os2: @flags % 8 != 6,
  }
}

// A plain model of the sets that are compared, in their order. One that's missing is empty.
fn written_sets(design: Design) -> List<List<Int>> {
  if not design.has_os2 { return [design.hhea, design.hhea, [], [], []] }

  preferred = if design.prefers_typo { design.typo } else { design.hhea }
  windows = [design.windows[0], -design.windows[1], 0].list()
  [
    preferred,
    design.hhea,
    design.typo,
    windows,
    if design.prefers_typo { design.typo } else { windows },
  ]
}

fn lengths(written: [Int]) -> List<Int> {
  [ascender, descender, line_gap] = written else return []
  [ascender, descender.abs(), max(0, line_gap)]
}

fn expect_heights_as_modeled(before: Design, after: Design) {
  var most: (List<Int>, List<Int>)? = none, largest = -1.0, is_unmeasured = false
  for at, old_set in written_sets(before) {
    new_set = written_sets(after)[at]
    if old_set == new_set { continue }

    (was, now) = (lengths(old_set), lengths(new_set))
    if was.sum() == 0 or now.sum() == 0 or was == now {
      is_unmeasured = true
      continue
    }

    share = F64((now.sum() - was.sum()).abs()) / F64(was.sum())
    if share > largest {
      most = (was, now)
      largest = share
    }
  }

  answers = answers_for(before, after)
  expect answers.topics.has(:other) == is_unmeasured
  expect answers.topics.has(:heights) == (most is not none)
  expect answers.has_typed(:heights) == (most is not none)
  if most is some((was, now)) {
    filled =
      [answers.basics.old_heights(), answers.new_heights].map(typed => read_heights(typed, ""))
    expect filled.flat_map(it => [Int(it.ascender), it.descender, it.line_gap]) == was + now
  }
}

test "the heights that changed most are filled in, whatever else changed" (
  before: Choices,
  after: Choices,
  is_wider: Bool,
) {
  var design = after.design()
  if is_wider { design.glyph('Q').width += 1 }
  expect_heights_as_modeled(before.design(), design)
}

test "a share counts and not a number of units, and a tie goes to the earliest set" {
  flags = u8(each(0, 1))
  before = Choices { hhea: 0, typo: 4, windows: 1, flags }
  after = Choices {
    hhea: u8(each(0, 1, 3)),
    typo: u8(each(4, 5, 6)),
    windows: u8(each(0, 1, 2)),
    flags,
  }

  expect_heights_as_modeled(before.design(), after.design())
}

test "the heights that Windows apps take come last in a tie" {
  before = Choices { hhea: u8(each(0, 1)), typo: u8(each(0, 2, 3)), windows: 0, flags: 0 }
  after = Choices { ..before, hhea: u8(each(0, 1, 3)), windows: u8(each(0, 2, 3)), flags: 1 }
  expect_heights_as_modeled(before.design(), after.design())
  expect_heights_as_modeled(after.design(), before.design())
}

// A place counts back from the last glyph, so that small numbers reach the ligatures.
type Harmless =
  | redraw(place: u8)
  | move(place: u8)
  | shift_bearing(place: u8)
  | add(place: u8, width: u16)
  | repack

fn Harmless.apply(self, edit design: Design) {
  count = design.glyphs.size
  match self {
    :redraw(place) => design.glyphs[count - 1 - place % count].size += 1
    :move(place) => design.glyphs[count - 1 - place % count].move_right(6)
    :shift_bearing(place) => design.glyphs[count - 1 - place % count].bearing += 1
    :add(place, width) => design.glyphs.insert(count - place % count, Drawing {
      char: Char.of(u32(0x400 + count)),
      width,
    })
    :repack => design.has_long_offsets = true
  }
}

test "outlines, side bearings and added characters tick only their own topics" (
  edits: List<Harmless>,
  has_vertical_metrics: Bool,
) {
  before = Design { ..serif(), has_vertical_metrics }
  var after = copy before

  // The additions come last, so that each glyph that's redrawn is one that was there before.
  for change in edits.sorted_by(it => it is :add(_, _)) { change.apply(edit after) }

  var expected = List<Topic>()
  if edits.any(it => it is :redraw(_) | :move(_) | :shift_bearing(_)) { expected.push(:shapes) }
  if edits.any(it => it is :add(_, _)) { expected.push(:additions) }
  expect answers_for(before, after).topics == expected
}

test "a ligature that gets a character is only an addition, unless it's wider too" {
  var design = serif()
  extra_width = each(0, 1)
  design.glyphs[96].char = 'ﬁ'
  design.glyphs[96].width += extra_width
  match each("alone", "after an inserted character", "with another glyph") {
    "after an inserted character" =>
      design.glyphs.insert(each(5, 96), Drawing { char: '₿', width: 1139, size: 50 })
    "with another glyph" => design.glyphs.push(Drawing { char: none, width: 1200, size: 50 })
    else => {}
  }

  expect answers_for(serif(), design).topics
    == if extra_width == 0 { [:additions] } else { [:additions, :other] }
}

test "an added character may bring a part that has no character" {
  var design = serif()
  place = each(5, 96, 98)
  design.glyphs.insert(place, Drawing { char: 'ŵ', width: 1024, size: 50 })
  design.glyphs.insert(place, Drawing { char: none, width: 0, size: 20 })
  expect answers_for(serif(), design).topics == [:additions]
}

test "an added character isn't taken for a glyph whose old drawing it has" {
  var design = serif()
  design.glyphs.insert(96, Drawing { ..design.glyphs[0], char: '□', width: 1024 })
  design.glyphs[0].size += 1
  expect answers_for(serif(), design).topics == [:shapes, :additions]
}

test "any glyph that hands its character to a new one still has its width compared" {
  (number, extra_width) = (each(1..96), each(0, 1))
  var design = serif()
  design.glyphs.push(Drawing { ..design.glyphs[number], size: 50 })
  design.glyphs[number].char = none
  design.glyphs[number].width += extra_width
  expect answers_for(serif(), design).topics
    == if extra_width == 0 { [:shapes] } else { [:shapes, :other] }
}

test "a ligature that's gone is something else" {
  var design = serif()
  design.glyphs.remove(each(96, 97))
  expect answers_for(serif(), design).topics == [:shapes, :other]
}

test "a side bearing is read where glyphs share a width, and in a font with CFF outlines" {
  var before = quay()
  before["CFF "] = "curves".bytes
  before["hmtx"] += words([0, 0, 0, 0, 0, 0])
  var after = copy before
  after["hmtx"][each(3, 359, 361, 371)] = 6
  expect topics_for(file_of(after), file_of(before)) == [:shapes]
}

test "vertical metrics that can't be read are compared as a whole" {
  expect topics_for(quay_with("vmtx", "records")) == [:other]
}

// Each kind of change, and what it ticks when it's the only one.
table Edit        | topic: Topic {
  moved_letter    | :shapes
  new_hinting     | :shapes
  wider_letter    | :widths
  kerned_pair     | :pairs
  taller_lines    | :heights
  wider_notdef    | :other
  wider_ligature  | :other
  taller_glyph    | :other
  emptied_heights | :other
  substitution    | :other
  variation       | :other
  positioning     | :other
  unmapped_letter | :removals
  deleted_letter  | :removals
  inserted_letter | :additions
}

fn Edit.apply(self, edit design: Design) {
  match self {
    :moved_letter => design.glyph('g').move_right(6)
    :new_hinting => design.more_tables["prep"] = words([1])
    :wider_letter => design.glyph('e').width += 5
    :kerned_pair => design.more_tables["kern"] = kern_table(glyph('A'), glyph('V'))
    :taller_lines => design.windows[0] += 20
    :wider_notdef => design.glyphs[0].width += 1
    :wider_ligature => design.glyphs[97].width += 1
    :taller_glyph => design.glyph('a').height += 1
    :emptied_heights => design.typo = [0, 0, 0]
    :substitution => design.more_tables["GSUB"] = words([1])
    :variation => design.more_tables["HVAR"] = words([1])
    :positioning => design.more_tables["GPOS"] = empty_gpos
    :unmapped_letter => design.glyph('|').char = none
    :deleted_letter => design.glyphs.retain(it => it.char != '~')
    :inserted_letter => design.glyphs.insert(90, Drawing { char: '₿', width: 1024, size: 50 })
  }
}

const empty_gpos = words([1, 0, 10, 10, 10, 0])

// Listed pairs are taken to account for other positioning. Nothing else accounts for anything.
fn expected_topics(edits: [Edit]) -> List<Topic> {
  counted = edits.filter(it => it != :positioning or not edits.has(:kerned_pair))
  Topic.all.filter(topic => counted.any(it => it.topic == topic))
}

fn edited(edits: [Edit]) -> Design {
  var design = Design { ..serif(), has_vertical_metrics: true }
  for change in Edit.all {
    if edits.has(change) { change.apply(edit design) }
  }

  design
}

test "no change hides another" {
  edits = [each(Edit.all), each(Edit.all)]
  expect answers_for(edited([]), edited(edits)).topics == expected_topics(edits)
}

test "many changes tick all that each would" (edits: List<Edit>) {
  expect answers_for(edited([]), edited(edits)).topics == expected_topics(edits)
}

fn verdict_for(after: Design) -> Verdict {
  old_font = read_font_file(edited([]).file()).font
  assess(answers_for(edited([]), after), Customers {}, old_font).verdict
    else panic("an answer is missing")
}

test "a wider Q takes nothing out of the reasons" {
  change = each(Edit.all)
  var design = edited([change])
  alone = verdict_for(design)
  expect (alone.advice == :quiet_fix) == (change.topic is :shapes | :additions)

  design.glyph('Q').width += 1
  together = verdict_for(design).findings
  expect together.has(:widths(if change == :wider_letter { 2 } else { 1 }))
  for finding in alone.findings {
    if finding is not :widths(_) { expect together.has(finding) }
  }
}

test "a wider glyph is ticked among any harmless changes" (edits: List<Harmless>, place: u8) {
  var design = serif()
  number = 97 - Int(place % 98)
  topic: Topic = if design.glyphs[number].char is none { :other } else { :widths }
  design.glyphs[number].width += 1
  for change in edits { change.apply(edit design) }
  expect answers_for(serif(), design).topics.filter(it => it.takes_room) == [topic]
}

test "listed pairs account for kerning and positioning tables, and for no others" {
  tag = each([
    "GPOS", "kerx", "GDEF", "GSUB", "morx", "fvar", "avar", "gvar", "HVAR", "MVAR", "VVAR", "cvar",
    "mort", "trak", "BASE", "JSTF", "MATH",
  ])
  var design = serif()
  design.more_tables[tag] = empty_gpos
  expect answers_for(serif(), design).topics == [:other]
  Edit.kerned_pair.apply(edit design)
  expect answers_for(serif(), design).topics
    == if tag is "GPOS" | "kerx" { [:pairs] } else { [:pairs, :other] }
}

test "a pair that can't be listed is something else" {
  var design = serif()
  design.more_tables["kern"] = kern_table(96, glyph('V'))
  expect answers_for(serif(), design).topics == [:other]
}

test "in a real font, any wider glyph takes room, and a moved one doesn't" {
  set_time_limit(120s)
  name = each("harbor.ttf", "wharf.otf")

  // Reading its kerning would take most of the time.
  var tables = tables_of(name)
  tables.swap_remove("GPOS")
  before = read_font_file(file_of(tables))
  for number in 0..Int(tables["hhea"].be16(34) else panic("no count of widths")) {
    var wider = copy tables, moved = copy tables
    wider["hmtx"][4 * number + 1] +%= 1
    moved["hmtx"][4 * number + 3] +%= 1
    topic: Topic = if before.glyphs.numbers.values().has(u16(number)) { :widths } else { :other }
    expect compare_files(before, read_font_file(file_of(wider))).topics == [topic]
    expect compare_files(before, read_font_file(file_of(moved))).topics == [:shapes]
  }
}

test "a real font whose outlines alone differ has only new shapes" {
  (name, tag) = each(("harbor.ttf", "glyf"), ("wharf.otf", "CFF "))
  var tables = tables_of(name)
  expect topics_for(file_of(tables), real_font(name)) == []
  tables[tag][5000] +%= 1
  expect topics_for(file_of(tables), real_font(name)) == [:shapes]
}

// Unless a character is added, the page doesn't ask which glyphs the table names.
fn with_rules(tag: Str) -> Design {
  var design = serif()
  design.more_tables[tag] = empty_gpos
  design
}

test "a wider ligature is something else, though a copy of the old one is kept" {
  var design = with_rules("GSUB")
  design.glyphs.push(design.glyphs[97])
  design.glyphs[97].width += 200
  design.glyphs[97].size += 200
  expect answers_for(with_rules("GSUB"), design).topics.has(:other)
}

test "a ligature that hands its character to a copy, and is drawn wider, is something else" {
  var before = with_rules("GSUB")
  before.glyphs[96].char = 'ﬁ'
  var after = copy before
  after.glyphs.push(after.glyphs[96])
  after.glyphs[96] = Drawing { char: none, width: 1339, size: 1239 }
  expect answers_for(before, after).topics.has(:other)
}

// These leave every old glyph at its number, as a font's unchanged rules need them to.
type InPlace = redraw(place: u8) | widen(place: u8) | keep_a_copy(place: u8) | hand_over(place: u8)

fn InPlace.apply(self, edit design: Design) {
  match self {
    :redraw(place) => design.glyphs[97 - place % 98].size += 1
    :widen(place) => design.glyphs[97 - place % 98].width += 1
    :keep_a_copy(place) =>
      design.glyphs.push(Drawing { ..design.glyphs[97 - place % 98], char: none })
    :hand_over(place) => {
      design.glyphs.push(design.glyphs[97 - place % 98])
      design.glyphs[97 - place % 98].char = none
    }
  }
}

// A rule may name any old glyph, so each has to keep its width, and the character that leads to it.
fn expect_quiet_just_if_rules_hold(edits: [InPlace], tag: Str) {
  before = with_rules(tag)
  var after = copy before
  for change in edits { change.apply(edit after) }

  rules_hold = after.glyphs[..98].map(it => (it.char, it.width))
    == before.glyphs.map(it => (it.char, it.width))
  expect answers_for(before, after).topics.all(it => not it.takes_room) == rules_hold
}

test "a release is quiet just if each glyph that a rule may name takes the same room" (
  edits: List<InPlace>,
  is_kerning: Bool,
) {
  expect_quiet_just_if_rules_hold(edits, if is_kerning { "GPOS" } else { "GSUB" })
}

test "a copy of one ligature isn't taken for another that was redrawn" {
  expect_quiet_just_if_rules_hold([:keep_a_copy(1), :redraw(0)], "GSUB")
}

test "the rules decide whether any three edits of one glyph are quiet" {
  place = u8(each(0, 1, 2, 50, 97))
  kinds: List<InPlace> = [:redraw(place), :widen(place), :keep_a_copy(place), :hand_over(place)]
  expect_quiet_just_if_rules_hold([each(kinds), each(kinds), each(kinds)], "GSUB")
}

test "an added character is quiet under unchanged rules, if it moves only other characters up" {
  var before = with_rules(each("GSUB", "GPOS"))
  before.glyphs.push(Drawing { char: '™', width: 2000 })
  var after = copy before
  after.glyphs.insert(each(98, 99), Drawing { char: '₿', width: 1024, size: 50 })
  expect answers_for(before, after).topics == [:additions]
}

test "a letter that shared a glyph, and now has its own, has left its kerning behind" {
  before = read_font_file(with_rules("GPOS").file())
  var design = with_rules("GPOS")
  design.glyphs.push(Drawing { ..design.glyph('A'), char: 'А' })
  after = read_font_file(design.file())

  // The old file draws the Cyrillic letter with the Latin one's glyph.
  var shared = FontFile { ..before, font: after.font }
  shared.glyphs.numbers['А'] = before.glyphs.numbers['A']
  expect compare_files(shared, after).topics == [:other]
}

test "a copy of .notdef doesn't hide a wider one, even in a font with no rules" {
  var before = serif()
  before.glyphs.truncate(96)
  var after = copy before
  after.glyphs.push(after.glyphs[0])
  after.glyphs[0] = Drawing { char: none, width: 1600, size: 1400 }
  expect answers_for(before, after).topics.has(:other)
}

// A cmap in which "0" and a variation selector lead to this glyph, if there is one.
fn with_variant(number: Int?) -> List<u8> {
  var tables = tables_of("harbor.ttf")
  cmap = tables["cmap"]
  usual = cmap[Int(cmap.be32(8) else panic("no subtable"))..]
  variants = words([14, 0, 30, 0, 1]) + [0, 0xfe, 0] + words([0, 0, 0, 21, 0, 1]) + [0, 0, '0']
  if number is some(it) {
    tables["cmap"] = words([0, 2, 0, 3, 0, 50, 0, 5, 0, 20]) + variants + words([it]) + usual
  }

  file_of(tables)
}

test "a variation sequence that's gone, or leads to another glyph, is something else" {
  expect topics_for(with_variant(5), with_variant(5)) == []
  expect topics_for(with_variant(each(none, some(6))), with_variant(5)) == [:other]
}

// The tables of OpenType, Apple and Graphite that aren't read, by what a difference in one means.
const unread_tables: List<(List<Topic>, Text)> = [
  ([:other], "GDEF GSUB BASE JSTF MATH fvar avar gvar cvar HVAR MVAR VVAR"),
  ([:other], "morx mort kerx trak ankr bsln just opbd Silf Glat Sill Feat"),
  ([:shapes], "CFF CFF2 VARC fpgm prep cvt COLR CPAL SVG sbix CBDT EBDT"),
  ([], "post DSIG STAT meta PCLT FFTM gasp hdmx LTSH VDMX"),
]

test "a table that draws glyphs ticks the shapes, and one that places them ticks something else" {
  for (expected, tags) in unread_tables {
    missed = tags.words().list().filter(tag => {
      topics_for(quay_with(tag.pad_end(4), "new"), quay_with(tag.pad_end(4), "old")) != expected
    })

    expect missed == []
  }
}

test "whatever takes room is still on record once it's unticked" (edits: List<Edit>) {
  var answers = answers_for(edited([]), edited(edits))
  ticked = answers.topics.filter(topic => topic.takes_room)
  for topic in Topic.all { answers.tick(topic, false) }
  expect Topic.all.filter(topic => answers.has_typed(topic)) == ticked
}

// Whether the advice and the notes each say which pairs were compared.
fn own_up(answers: Answers) -> (Bool, Bool) {
  assessment = assess(answers, Customers {}, read_font_file(edited([]).file()).font)
  advice = assessment.verdict?.advice else panic("an answer is missing")
  notes =
    write_notes(Interview { font: answers }, assessment.release, assessment.survey, advice, true)
  said = "Only Western European pairs were compared"
  (caveats(answers, advice).any(it => it.contains(said)), notes.text.contains(said))
}

// With many wider letters, the notes' list is cut short before it gets to the pair.
test "whatever else changed, both own up just when the comparison lists pairs" (
  edits: List<Edit>,
  has_many_widths: Bool,
) {
  var design = edited(edits + [:moved_letter])
  if has_many_widths {
    for number in 1..20 { design.glyphs[number].width += 1 }
  }

  is_listed = edits.has(:kerned_pair)
  expect own_up(answers_for(edited([]), design)) == (is_listed, is_listed)
}

test "a comparison that an earlier page saved owns up too" {
  change = each(Edit.kerned_pair, Edit.wider_letter)
  var answers = answers_for(edited([]), edited([change]))
  answers.comparison = answers.comparison.map(it => Comparison { ..it, found_pairs: none })
  expect own_up(answers) == (change == :kerned_pair, change == :kerned_pair)
}

test "if she unticks the pairs, the notes believe her, and the advice still owns up" {
  var answers = answers_for(edited([]), edited([:kerned_pair, :moved_letter]))
  answers.tick(:pairs, false)
  expect own_up(answers) == (true, false)
}

// Each names its glyph, and none that comes after the ASCII ones.
fn naming(kind: u8, number: Int) -> (Text, List<u8>) {
  match kind % 4 {
    0 => ("GSUB", ligature_table(number))
    1 => ("GPOS", adjustment_table(number))
    2 => ("GDEF", class_table(number))
    else => ("kern", kern_table(glyph('A'), number))
  }
}

// Glyphs 96 to 101 are as wide as each other, and each has a character or none.
fn with_tail(has_chars: u8, rules: [(Text, List<u8>)]) -> Design {
  var design = Design { ..serif(), more_tables: Map.of_pairs(rules), has_vertical_metrics: true }
  design.glyphs.truncate(96)
  for at in 0..6 {
    char = if (has_chars >> at) % 2 == 1 { Char.of(u32(0x400 + at)) } else { none }
    design.glyphs.push(Drawing { char, width: 1139, size: 100 + at })
  }

  design
}

test "an added character is quiet just if no rule names a glyph that it moves" (
  has_chars: u8,
  rules: [(u8, u8); 2],
  place: u8,
  is_as_wide: Bool,
  brings_a_part: Bool,
) {
  named = [96 + Int(rules[0].1 % 6), 96 + Int(rules[1].1 % 6)]
  before =
    with_tail(has_chars, [naming(rules[0].0 % 2, named[0]), naming(2 + rules[1].0 % 2, named[1])])
  at = 96 + Int(place % 7)
  var after = copy before
  after.glyphs.insert(at, Drawing {
    char: '₿',
    width: if is_as_wide { 1139 } else { 1024 },
    size: 50,
  })

  if brings_a_part {
    after.glyphs.insert(at, Drawing { char: none, width: 0, size: 20 })
  }

  expect answers_for(before, after).topics
    == if named.all(number => number < at) { [:additions] } else { [:additions, :other] }
}

// The ligature is whichever glyph the unchanged rule leads to, however the others were shuffled.
fn expect_no_quiet_ligature(has_chars: u8, ligature: Int, edits: [(u8, u8)]) {
  before = with_tail(has_chars, [("GSUB", ligature_table(ligature))])
  var after = copy before
  for step, (kind, place) in edits {
    at = 96 + Int(place) % (after.glyphs.size - 96)
    char = Char.of(u32(0x500 + step))
    match kind % 6 {
      0 => after.glyphs.insert(at, Drawing { char, width: 1300 })
      1 => after.glyphs.insert(at, Drawing { char: none, width: 1300 })
      2 => after.glyphs.push(Drawing { char, width: 1300 })
      3 => after.glyphs.push(Drawing { ..after.glyphs[at], char: none })
      4 => after.glyphs[at] = Drawing { char: after.glyphs[at].char else char, width: 1300 }
      else => after.glyphs.swap(at, ligature)
    }
  }

  if after.glyphs[ligature].width != before.glyphs[ligature].width {
    expect answers_for(before, after).topics.any(topic => topic.takes_room)
  }
}

test "a wider ligature is never quiet, among any additions and moves" (
  has_chars: u8,
  ligature: u8,
  edits: List<(u8, u8)>,
) {
  for count in 1..=min(edits.size, 5) {
    expect_no_quiet_ligature(has_chars, 96 + Int(ligature % 6), edits[..count])
  }
}

test "a ligature with a character of its own isn't quiet once a wider glyph has its number" {
  expect_no_quiet_ligature(0xff, 101, [(0, 5)])
}

test "data whose glyphs aren't read may name the one that an added character moved" {
  before = with_rules(each("MATH", "BASE", "morx", "kerx"))
  var after = copy before
  after.glyphs.insert(97, Drawing { char: '₿', width: 1024, size: 50 })
  expect answers_for(before, after).topics == [:additions, :other]
}

test "an added character doesn't make a spare copy pass for a ligature that moved" {
  before = with_tail(0, [("GSUB", ligature_table(101))])
  var after = copy before
  after.glyphs += [after.glyphs[101], Drawing { char: '₿', width: 1024, size: 50 }]
  after.glyphs[101].size += 1
  expect answers_for(before, after).topics == [:additions]
}
