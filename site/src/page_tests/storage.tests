// What the browser keeps of one old file, even if its storage is full or another tab writes to it.
// A family's are in family_files.tests.
import test_tabs { BrowserTab, css, open_tab }
import ../opentype/designs { serif_named }
import ../opentype/made_fonts { file_of, quay, quay_with }
import ./driving { advice, begin, choose_file, draft, lost_file, ticks, type_width, with_old_file }

with test_tabs

test "a reload doesn't bring back the old file that she had replaced" {
  tab = begin(["Letter widths"], "Changes")
  choose_file(tab, "Old file", serif_named("Liberation Serif", 909).file())
  tab.set_storage_full(true)
  choose_file(tab, "Old file", serif_named("DejaVu Serif", 1212).file())
  tab.set_storage_full(false)
  tab.click("Go to Widths")
  type_width(tab, 1, "e", "1212", "1213")
  tab.reload()
  expect (tab.value("Old width 1"), tab.value("New width 1")) == ("1212", "1213")
  expect advice(tab) == "Update with a warning"
  expect draft(tab).starts_with("DejaVu Serif 2.600") and not draft(tab).contains("pt column")
  expect tab.is_visible(lost_file)

  choose_file(tab, "Open it again", serif_named("DejaVu Serif", 1212).file())
  expect draft(tab).contains("Width of e: 1212 → 1213 units") and not tab.is_visible(lost_file)
}

// The file that the Font step says is open, or nothing.
fn file_in_use(tab: BrowserTab) -> Text {
  tab.click("Go to Font")
  tab.texts(css(".file-box .hint")).join("").cut_text("pairs from ").1 else ""
}

test "whichever saves fail, the only old file in use is the one that she opened last" {
  set_time_limit(120s)
  tab = begin(["Letter shapes"], "Changes")
  var is_full = false
  for family in ["Quay", "Jetty"] {
    is_full = each(false, true)
    tab.set_storage_full(is_full)
    tab.click("Go to Changes")
    choose_file(tab, "Old file", serif_named(family, 909).file())
    expect file_in_use(tab) == "{family} 2.500."
  }

  tab.set_storage_full(false)
  types_more = each(false, true)
  if types_more { tab.type("What did you redraw?", "g") }
  tab.reload()
  expect file_in_use(tab) == if is_full { "" } else { "Jetty 2.500." }
  if types_more { expect tab.is_visible(lost_file) == is_full }
}

test "a saved file is only used if the answers name it, however it got there" {
  tab = begin(["Letter shapes"], "Changes")
  choose_file(tab, "Old file", serif_named("Quay", 909).file())
  stale = tab.stored(:local, "old-file") else panic("nothing was saved")
  choose_file(tab, "Old file", serif_named("Quay", 910).file())
  tab.store(:local, "old-file", stale)
  if each(false, true) { tab.reload() }
  expect tab.is_visible(lost_file) and tab.is_disabled("New file")
  expect file_in_use(tab) == ""
  tab.click("Go on without it")
  expect not tab.is_visible(lost_file)
}

test "starting over forgets the old file, even if the storage is full" {
  tab = with_old_file()
  tab.set_storage_full(true)
  tab.click("Start over")
  tab.click("Clear them")
  tab.set_storage_full(false)
  tab.click("Letter shapes")
  tab.reload()
  expect file_in_use(tab) == "" and not tab.is_visible(lost_file)
}

test "a comparison doesn't go on with an old file that another tab has replaced" {
  (first, second) = (begin(["Letter widths"], "Changes"), open_tab("/"))
  choose_file(first, "Old file", file_of(quay()))
  choose_file(first, "New file", quay_with("glyf", "curves"))
  choose_file(second, "Old file", serif_named("Jetty", 909).file())
  first.click("Replace them")
  expect ticks(first) == ["Letter widths"]
  expect file_in_use(second) == "Jetty 2.500."
}
