// Typing rows and heights.
import test_tabs { css }
import ./driving { begin, type_width }

with test_tabs

test "a half-filled row stops her, and is pointed out until it's mended" {
  tab = begin(["Letter widths"], "Widths")
  type_width(tab, 1, "e", "444", "430")
  tab.click("Add a character")
  expect tab.is_focused("Character 2")
  type_width(tab, 2, "a", "444", "")
  tab.click("Continue")
  expect tab.is_visible("Row 2: Give the new width.")
  expect tab.attribute("New width 2", "aria-invalid") == "true"
  expect tab.attribute("New width 1", "aria-invalid") != "true"

  tab.type("New width 2", "450")
  expect tab.texts(css(".difference")) == ["−14", "+6"]
  tab.press_in("New width 2", "enter")
  expect tab.is_visible("Who has the old version?")
}

test "deleting a row keeps the others, and deleting the last leaves a blank one" {
  tab = begin(["Letter widths"], "Widths")
  type_width(tab, 1, "e", "444", "430")
  tab.click("Add a character")
  type_width(tab, 2, "a", "500", "510")
  tab.click("Delete row 1")
  expect (tab.value("Character 1"), tab.value("New width 1")) == ("a", "510")
  tab.click("Delete row 1")
  expect tab.value("Character 1") == ""
}

test "a row that's added past the end of a page is shown" {
  tab = begin(["Pair spacing"], "Pairs")
  for _ in 0..26 { tab.click("Add a pair") }
  expect tab.is_focused("Left 27")
}

test "unticking a topic by mistake loses nothing" {
  tab = begin(["Letter widths"], "Widths")
  type_width(tab, 1, "e", "444", "430")
  tab.click("Go to Changes")
  tab.click("Letter widths")
  tab.click("Letter widths")
  tab.click("Go to Widths")
  expect tab.texts(css(".difference")) == ["−14"]
}

test "line heights are added up as she types" {
  tab = begin(["Line height"], "Line height")
  tab.type("Old ascender", "800")
  tab.type("Old descender", "-200")
  tab.type("Old line gap", "90")
  expect tab.is_visible("Old line height: 1,090 units") and tab.is_visible("New line height: –")
  tab.click("Continue")
  expect tab.is_visible("Give the new ascender.")
}

test "an absurd number shows no difference" {
  tab = begin(["Letter widths"], "Widths")
  type_width(tab, 1, "e", "0", "-9223372036854775808")
  expect tab.texts(css(".difference")).join("") == ""
}
