// What earlier versions of the page saved.
import test_tabs { BrowserTab, css, open_tab }
import ../family/families { bolder_e, liberation, redrawn, with_postscript_name }
import ../opentype/made_fonts { file_of, quay }
import ./driving {
  advice, caveats, choice, choose_again, choose_file, choose_fonts, draft, noted, notes,
  style_table, ticks, use_example, with_wider_e,
}

with test_tabs

// These are as the page's first version saved them.
const first_answers = `{"topics":["widths"],"family":"Quay","version":"2.500","em":"1000",`
  + `"style":"serif","rows":[{"id":1,"topic":"widths","first":"e","second":"","before":"600",`
  + `"after":"610"}],"old_heights":{"ascender":"800","descender":"-200","line_gap":"90"},`
  + `"new_heights":{"ascender":"800","descender":"-200","line_gap":"90"},"missing_width":"700",`
  + `"own_text":"","delivery":"by_choice","redrawn":"","added":"","other":"","new_version":"",`
  + `"new_family":""}`

const first_file = `{"family":"Quay","version":"2.500","font":{"em":1000,`
  + `"widths":[[" ",600],["e",600]],"kerning":[],`
  + `"heights":{"ascender":800,"descender":200,"line_gap":90},"missing_width":700},`
  + `"outline_sum":0,"layout_sum":1197167824}`

test "what an earlier page saved still opens, but its file has to be read again to compare it" {
  tab = open_tab("/")
  tab.store(:local, "answers", first_answers)
  tab.store(:local, "old-file", first_file)
  tab.reload()
  choose_file(tab, "New file", file_of(quay(last_char: 'z')))
  expect tab.is_visible(
    "Open the old file again first. The page now reads more of it than it saved."
  )
  expect advice(tab) == "Update with a warning" and noted(tab) == ["Width of e: 600 → 610 units"]
  tab.click("Go to Font")
  expect tab.is_visible("Using 2 widths and 0 pairs from Quay 2.500.")

  tab.click("Go to Changes")
  choose_file(tab, "Old file", file_of(quay()))
  choose_file(tab, "New file", file_of(quay(last_char: 'z')))
  tab.click("Replace them")
  expect ticks(tab) == ["Removed characters"]
}

// These are all that the page saved in January 2027, with a kind, a key and a text on each line.
// Regular's e went from 909 to 949, and its PostScript name changed. She chose the Contract at
// 150 pt and typed a new version. In the family, Bold ships unchanged.
const one_font_save: [u8] = embed "saves/one-font.txt"
const family_save: [u8] = embed "saves/family.txt"

fn restored(save: [u8]) -> BrowserTab {
  tab = open_tab("/")
  for line in save.utf8_lossy().lines() {
    [kind, name, text] = line.split('\t').list() else panic("not a saved text")
    if kind == "slot" { tab.store(:local, name, text) } else { tab.store_file(name, text.bytes) }
  }

  tab.reload()
  tab
}

// What that save's old file had filled in, before she compared it.
const filled_in =
  `"old_heights":{"ascender":"1825","descender":"-443","line_gap":"87"},` + `"missing_width":"1593"`

const opened_answers = `{"family":"Liberation Serif","version":"1.070","em":"2048",`
  + `"opened_file":4268453762,`
  + filled_in
  + `,"prefilled":{`
  + filled_in
  + `}}`

// She has just opened that file, and the page saved it without one of its parts.
fn with_old_file_lacking(part: Str) -> BrowserTab {
  saved = one_font_save.utf8_lossy().cut_text("old-file\t").1 else panic("no old file")
  expect saved.contains(part)
  restored("slot\tanswers\t{opened_answers}\nslot\told-file\t{saved.replace(part, "")}")
}

test "an old file that an earlier page saved has to be opened again for a family" {
  set_time_limit(120s)
  tab = with_old_file_lacking(`"face":{"name":"Regular","is_bold_or_italic":false},`)
  choose_fonts(tab, "New file", bolder_e())
  expect tab.is_visible(
    "Open the old file again first. The page now reads more of it than it saved."
  )
  choose_fonts(tab, "New file", [redrawn("Regular")])
  expect advice(tab) == "Quiet fix"
}

test "an old file that was saved without its maps or its names has to be opened again" {
  set_time_limit(120s)
  tab = with_old_file_lacking(
    each(
      `"maps":{"last_codes":[["windows_full",1114111]],"disputed":[]},`,
      `"names":{"menu":"Liberation Serif","style":"Regular","postscript":"LiberationSerif"},`,
    )
  )
  new_designs = each([redrawn("Regular")].list(), [redrawn("Regular"), liberation("Bold")].list())
  choose_fonts(tab, "New file", new_designs)
  expect tab.is_visible(
    "Open the old file again first. The page now reads more of it than it saved."
  )

  choose_fonts(tab, "Old file", [liberation("Regular")])
  choose_fonts(tab, "New file", new_designs)
  expect advice(tab) == if new_designs.size == 1 { "Quiet fix" } else { "Update with a warning" }
}

test "answers that were saved before she could choose have the page's example" {
  set_time_limit(120s)
  tab = with_wider_e()
  tab.type("New version", "2.000")
  first = notes(tab)
  use_example(tab, "Contract", 150)
  saved = one_font_save.utf8_lossy().lines()[0].split('\t').list()[2]
  field = `,"example_choice":{"sample":"Contract","column":15}`
  expect saved.contains(field)
  tab.store(:local, "answers", saved.replace(field, ""))
  tab.reload()
  expect notes(tab) == first and choice(tab) == []
}

test "a saved comparison opens with its advice, caveat, example and old files" {
  set_time_limit(120s)
  is_family = each(false, true)
  tab = restored(if is_family { family_save } else { one_font_save })
  (prefix, name) = if is_family {
    ("Regular: ", "Liberation Serif Regular")
  } else {
    ("", "Liberation Serif")
  }

  for _ in 0..2 {
    expect advice(tab) == "Update with a warning" and tab.count(css(".alert")) == 0
    if is_family {
      expect style_table(tab)
        == ["Regular|Update with a warning|400|90|15", "Bold|Ships unchanged|||"]
    } else {
      expect tab.texts(css(".figures dd")) == ["400", "90", "15"]
    }

    expect caveats(tab) == [
      "{prefix}The PostScript name was “LiberationSerif”, and is now “LiberationSerif-Roman”. "
        + "Documents may lose the font unless the new file has the old name.",
    ]

    expect notes(tab).starts_with("Liberation Serif 2.000\n")
    expect notes(tab).contains("\n{name} 1.070\n    § 14. The Tenant shall pay £2,350 (or\n")
    expect notes(tab).contains("\n{name} 2.000\n    § 14. The Tenant shall pay £2,350\n")

    // This has today's page save the answers.
    for version in ["3", "2.000"] { tab.type("New version", version) }
    tab.reload()
  }
}

test "its old files can be compared as they are, and are the same files if she opens them again" {
  set_time_limit(120s)
  is_family = each(false, true)
  tab = restored(if is_family { family_save } else { one_font_save })
  first = draft(tab)
  if each(false, true) {
    regular = with_postscript_name(liberation("Regular"), "LiberationSerif")
    choose_again(tab, "Old file", [regular, liberation("Bold")][..if is_family { 2 } else { 1 }])
    expect draft(tab) == first
  }

  choose_again(tab, "New file", [with_postscript_name(redrawn("Regular"), "Quay")])
  tab.click("Replace them")
  if is_family { tab.click("Bold ships unchanged") }
  expect advice(tab) == "Quiet fix" and caveats(tab).size == 1
  expect caveats(tab)[0].contains("The PostScript name was “LiberationSerif”, and is now “Quay”.")
}
