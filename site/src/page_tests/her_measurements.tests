// What opening another old file does to her answers.
import test_tabs { BrowserTab, open_tab }
import ../family/families { liberation }
import ../opentype/designs { Design, Drawing, serif }
import ../opentype/made_fonts { file_of, quay }
import ./driving {
  advice, against_serif, begin, choose_again, choose_file, choose_fonts, draft, noted, notes,
}

with test_tabs

fn expect_to_outlast_a_slip(tab: BrowserTab, wrong: [Design], right: [Design]) {
  (first_advice, first_notes) = (advice(tab), notes(tab))
  choose_again(tab, "Old file", wrong)
  choose_again(tab, "Old file", right)
  for _ in 0..2 {
    expect advice(tab) == first_advice and notes(tab) == first_notes
    tab.reload()
  }
}

test "a comparison's heights outlast opening the new file as the old one" {
  set_time_limit(120s)
  others = each(List<Design>(), [liberation("Bold")].list())
  before = [liberation("Regular")] + others
  after = [Design { ..liberation("Regular"), hhea: [1825, -443, 0], windows: [1975, 443] }] + others
  tab = open_tab("/")
  choose_fonts(tab, "Old file", before)
  choose_fonts(tab, "New file", after)
  expect advice(tab) == "New family name" and notes(tab).contains("Line height: 2268 → 2418 units")
  expect_to_outlast_a_slip(tab, after, before)
}

fn with_notdef(width: Int) -> Design {
  var design = liberation("Regular")
  design.glyphs[0].width = width
  design
}

test "so does the new width of .notdef, whether it was compared or typed" {
  set_time_limit(120s)
  var before = with_notdef(748)
  before.glyphs.push(Drawing { char: '†', width: 1024 })
  tab = open_tab("/")
  choose_again(tab, "Old file", [before])
  if each(true, false) {
    choose_fonts(tab, "New file", [with_notdef(1400)])
  } else {
    tab.click("Removed characters")
    tab.click("Go to Removed")
    tab.type("Character 1", "†")
    tab.type("Width of .notdef", "1400")
  }

  expect advice(tab) == "Update with a warning" and notes(tab).contains("are 752 units longer")
  expect notes(tab).ends_with("1.070\n    † †\n\nLiberation Serif 1.100\n    †\n    †")
  expect_to_outlast_a_slip(tab, [with_notdef(1400)], [before])
}

const fillable = [
  ("Line height", "Old ascender"), ("Line height", "Old descender"),
  ("Line height", "Old line gap"), ("Removed", "Width of .notdef"),
]

// Each has a file that measures so.
const measurements: List<List<Text>> = [
  ["1825", "-443", "87", "748"],
  ["1900", "-500", "0", "1400"],
  ["800", "-200", "90", "700"],
]

fn open_measured(tab: BrowserTab, number: Int) {
  units = measurements[number].map(it => it.to_int() else panic("not a number"))
  glyphs: List<Drawing> = [Drawing { char: none, width: units[3] }]
  choose_again(tab, "Old file", [Design { glyphs, hhea: units[..3] }])
}

fn shown(tab: BrowserTab) -> List<Text> {
  fillable.map(((step, field)) => {
    tab.click("Go to {step}")
    tab.value(field)
  })
}

test "what she types stays, even if a file has the same, and the rest follows the file" {
  set_time_limit(120s)
  tab = begin(["Line height", "Removed characters"], "Changes")
  open_measured(tab, 0)
  at = each(0..4)
  typed = measurements[each(0, 1)][at]
  tab.click("Go to {fillable[at].0}")
  tab.type(fillable[at].1, typed)
  for number in [1, 2, 0] {
    open_measured(tab, number)
    var expected = copy measurements[number]
    expected[at] = typed
    expect shown(tab) == expected
  }
}

test "heights that she typed before opening any file stay as a set" {
  set_time_limit(120s)
  tab = begin(["Line height", "Removed characters"], "Line height")
  tab.type("Old ascender", "1900")
  tab.type("Old descender", "-500")
  for number in [1, 2, 0] {
    open_measured(tab, number)
    expect shown(tab) == ["1900", "-500", "0", measurements[number][3]]
  }
}

test "opening the old file keeps the heights that she typed" {
  tab = begin(["Line height"], "Line height")
  for (version, ascender) in [("Old", "1825"), ("New", "1845")] {
    tab.type("{version} ascender", ascender)
    tab.type("{version} descender", "443")
  }

  tab.click("Go to Font")
  choose_file(tab, "Open the old file", serif().file())
  tab.click("Go to Advice")
  expect noted(tab) == ["Ascender: 1825 → 1845 units", "Line height: 2268 → 2288 units"]
}

test "opening the old file again keeps the new file's .notdef" {
  var design = serif()
  design.glyph('|').char = none
  design.glyphs[0].width = 500
  tab = against_serif(design)
  choose_file(tab, "Old file", serif().file())
  expect draft(tab).contains("These words are 1,048 units shorter")
}

test "a second old file replaces what the first one filled in" {
  tab = begin(["Line height", "Removed characters"], "Changes")
  choose_file(tab, "Old file", file_of(quay()))
  choose_file(tab, "Old file", serif().file())
  tab.click("Go to Line height")
  expect tab.value("Old ascender") == "1825"
  tab.click("Go to Removed")
  expect tab.value("Width of .notdef") == "1593"
}

test "a height that she typed just as the file had it is still hers after a reload" {
  set_time_limit(120s)
  tab = begin(["Line height"], "Changes")
  choose_fonts(tab, "Old file", [liberation("Regular")])
  tab.click("Go to Line height")
  for (field, text) in [
    ("Old ascender", "1825"), ("New ascender", "1845"), ("New descender", "443"),
    ("New line gap", "87"),
  ] {
    tab.type(field, text)
  }

  tab.reload()
  choose_again(tab, "Old file", [Design { ..liberation("Regular"), hhea: [1901, -483, 0] }])
  tab.click("Go to Line height")
  expect fillable[..3].map(((_, field)) => tab.value(field)) == ["1825", "-483", "0"]
  expect advice(tab) == "Update with a warning" and noted(tab).has("Line height: 2308 → 2375 units")
}
