// What earlier versions of the page saved.
import json
import test_tabs { open_tab }
import ../family/families { bolder_e, liberation, redrawn }
import ../opentype/font_file { FontFile }
import ../opentype/made_fonts { file_of, quay }
import ./driving {
  advice, choice, choose_file, choose_fonts, noted, notes, ticks, use_example, with_wider_e,
}

with test_tabs

// These are as the page's first version saved them.
const first_answers = `{"topics":["widths"],"family":"Quay","version":"2.500","em":"1000",`
  + `"style":"serif","rows":[{"id":1,"topic":"widths","first":"e","second":"","before":"600",`
  + `"after":"610"}],"old_heights":{"ascender":"800","descender":"-200","line_gap":"90"},`
  + `"new_heights":{"ascender":"800","descender":"-200","line_gap":"90"},"missing_width":"700",`
  + `"own_text":"","delivery":"by_choice","redrawn":"","added":"","other":"","new_version":"",`
  + `"new_family":""}`

const first_file = `{"family":"Quay","version":"2.500","font":{"em":1000,`
  + `"widths":[[" ",600],["e",600]],"kerning":[],`
  + `"heights":{"ascender":800,"descender":200,"line_gap":90},"missing_width":700},`
  + `"outline_sum":0,"layout_sum":1197167824}`

test "what an earlier page saved still opens, but its file has to be read again to compare it" {
  tab = open_tab("/")
  tab.store(:local, "answers", first_answers)
  tab.store(:local, "old-file", first_file)
  tab.reload()
  choose_file(tab, "New file", file_of(quay(last_char: 'z')))
  expect tab.is_visible(
    "Open the old file again first. The page now reads more of it than it saved."
  )
  expect advice(tab) == "Update with a warning" and noted(tab) == ["Width of e: 600 → 610 units"]
  tab.click("Go to Font")
  expect tab.is_visible("Using 2 widths and 0 pairs from Quay 2.500.")

  tab.click("Go to Changes")
  choose_file(tab, "Old file", file_of(quay()))
  choose_file(tab, "New file", file_of(quay(last_char: 'z')))
  tab.click("Replace them")
  expect ticks(tab) == ["Removed characters"]
}

test "an old file that an earlier page saved has to be opened again for a family" {
  set_time_limit(120s)
  tab = open_tab("/")
  choose_fonts(tab, "Old file", [liberation("Regular")])
  saved_text = tab.stored(:local, "old-file") else panic("nothing was saved")
  face = `"face":{"name":"Regular","is_bold_or_italic":false},`
  expect saved_text.contains(face)
  tab.store(:local, "old-file", saved_text.replace(face, ""))
  tab.reload()
  choose_fonts(tab, "New file", bolder_e())
  expect tab.is_visible(
    "Open the old file again first. The page now reads more of it than it saved."
  )
  choose_fonts(tab, "New file", [redrawn("Regular")])
  expect advice(tab) == "Quiet fix"
}

test "an old file that was saved without its maps has to be opened again" {
  set_time_limit(120s)
  tab = open_tab("/")
  choose_fonts(tab, "Old file", [liberation("Regular")])
  saved = json.decode<FontFile>(tab.stored(:local, "old-file") else panic("nothing was saved"))
  tab.store(:local, "old-file", json.encode(FontFile { ..saved, maps: none }))
  tab.reload()
  new_designs = each([redrawn("Regular")].list(), [redrawn("Regular"), liberation("Bold")].list())
  choose_fonts(tab, "New file", new_designs)
  expect tab.is_visible(
    "Open the old file again first. The page now reads more of it than it saved."
  )

  choose_fonts(tab, "Old file", [liberation("Regular")])
  choose_fonts(tab, "New file", new_designs)
  expect advice(tab) == if new_designs.size == 1 { "Quiet fix" } else { "Update with a warning" }
}

test "answers that were saved before she could choose have the page's example" {
  set_time_limit(120s)
  tab = with_wider_e()
  first = notes(tab)
  use_example(tab, "Contract", 150)
  saved = tab.stored(:local, "answers") else panic("nothing was saved")
  field = `,"example_choice":{"sample":"Contract","column":15}`
  expect saved.contains(field)
  tab.store(:local, "answers", saved.replace(field, ""))
  tab.reload()
  expect notes(tab) == first and choice(tab) == []
}
