// Switching between a family's styles, and answering for each.
import test_tabs { BrowserTab, css, open_tab }
import ./driving { choose_fonts, ticks, with_family }
import ../family/families { bolder_e, four_styles, liberation, redrawn, roomier_e }

with test_tabs

test "each style has its own ticks, measurements and descriptions, also after a reload" {
  set_time_limit(120s)
  tab = with_family(bolder_e())
  expect tab.texts(css(".family-summary li"))
    == ["Changed: Bold, Bold Italic and Regular.", "Unchanged: Italic."]
  expect tab.value("Style") == "bold" and ticks(tab) == ["Letter widths"]
  tab.type("Style", "Italic")
  expect ticks(tab) == []
  tab.click("Letter shapes")
  tab.click("Continue")
  tab.type("What did you redraw?", "the tail of the y")
  tab.type("Style", "Regular")
  expect tab.value("What did you redraw?") == ""

  // Regular has no widths to give, so the step opens on a style that has.
  tab.click("Continue")
  expect (tab.value("Style"), tab.value("New width 1")) == ("bold", "1009")
  tab.type("Style", "Bold Italic")
  tab.type("New width 1", "1481")
  tab.reload()
  expect (tab.value("Character 1"), tab.value("New width 1")) == ("Q", "1481")
  tab.type("Style", "Italic")
  expect tab.is_visible("This isn’t ticked for this style. You can tick it under Changes.")
  tab.click("Go to Font")
  expect tab.value("What did you redraw?") == "the tail of the y"
}

test "the family name, the delivery and her paragraph are every style's" {
  set_time_limit(120s)
  automatic = "It arrives by itself, as a web font or a subscription does"
  tab = with_family(roomier_e())
  tab.click("Go to Font")
  tab.type("Family name", "Quay")
  tab.type("Style", "Bold")
  expect tab.value("Family name") == "Quay"
  expect tab.value("Released version") == "1.070" and tab.is_disabled("Released version")
  tab.click("Go to Customers")
  tab.click(automatic)
  tab.type("A paragraph from a customer’s document", "Annual report")
  tab.type("Style", "Regular")
  expect tab.is_checked(automatic) and tab.is_visible("Your text")
  expect tab.value("A paragraph from a customer’s document") == "Annual report"
}

test "a family needs both sides" {
  set_time_limit(120s)
  tab = open_tab("/")
  tab.click("Letter shapes")
  choose_fonts(tab, "Old file", four_styles())
  expect tab.texts(css(".family-summary li"))
    == ["Old files: Bold, Bold Italic, Italic and Regular.", "Now open the new files."]
  tab.click("Go to Advice")
  expect tab.is_visible("A family needs both its old files and its new ones. Open the new files.")
}

test "she can't go on until she has answered for each style with no new file" {
  set_time_limit(120s)
  tab = with_family([redrawn("Regular")])
  for name in ["Bold", "Bold Italic", "Italic"] {
    tab.click("Continue")
    expect tab.is_visible("{name} has no new file. Say whether it’s dropped or ships unchanged.")
    tab.click("{name} ships unchanged")
    tab.reload()
  }

  tab.click("Continue")
  expect tab.is_visible("Which font is this?")
}

test "one old file and several new ones are a family, even with no style in common" {
  set_time_limit(120s)
  style = each("Regular", "Italic")
  tab = open_tab("/")
  choose_fonts(tab, "Old file", [liberation(style)])
  tab.reload()
  choose_fonts(tab, "New file", [liberation("Bold"), redrawn("Regular")])
  expect tab.texts(css(".family-summary li"))
    == if style == "Regular" {
      ["Changed: Regular.", "Added: Bold."]
    } else {
      ["Added: Bold and Regular."]
    }

  expect tab.is_visible("Italic is dropped") == (style == "Italic")
  expect tab.is_visible("Letter shapes") == (style == "Regular")
}
