// What opening another old file does to her answers.
import test_tabs { BrowserTab, open_tab }
import ../driving { advice, choose_fonts, notes, with_family }
import ../family/families { liberation }
import ../opentype/designs { Design, Drawing }

with test_tabs

fn open_old(tab: BrowserTab, designs: [Design]) {
  tab.click("Go to Changes")
  choose_fonts(tab, "Old file", designs)
}

fn expect_to_outlast_a_slip(tab: BrowserTab, wrong: [Design], right: [Design]) {
  (first_advice, first_notes) = (advice(tab), notes(tab))
  open_old(tab, wrong)
  open_old(tab, right)
  for _ in 0..2 {
    expect advice(tab) == first_advice and notes(tab) == first_notes
    tab.reload()
  }
}

test "a comparison's heights outlast opening the new file as the old one" {
  set_time_limit(120s)
  others = each(List<Design>(), [liberation("Bold")].list())
  before = [liberation("Regular")] + others
  after = [Design { ..liberation("Regular"), hhea: [1825, -443, 0], windows: [1975, 443] }] + others
  tab = with_family(after, before)
  expect advice(tab) == "New family name" and notes(tab).contains("Line height: 2268 → 2418 units")
  expect_to_outlast_a_slip(tab, after, before)
}

fn with_notdef(width: Int) -> Design {
  var design = liberation("Regular")
  design.glyphs[0].width = width
  design
}

test "so does the new width of .notdef, whether it was compared or typed" {
  set_time_limit(120s)
  var before = with_notdef(748)
  before.glyphs.push(Drawing { char: '†', width: 1024 })
  tab = open_tab("/")
  open_old(tab, [before])
  if each(true, false) {
    choose_fonts(tab, "New file", [with_notdef(1400)])
  } else {
    tab.click("Removed characters")
    tab.click("Go to Removed")
    tab.type("Character 1", "†")
    tab.type("Width of .notdef", "1400")
  }

  expect advice(tab) == "Update with a warning" and notes(tab).contains("are 752 units longer")
  expect notes(tab).ends_with("1.070\n    † †\n\nLiberation Serif 1.100\n    †\n    †")
  expect_to_outlast_a_slip(tab, [with_notdef(1400)], [before])
}
