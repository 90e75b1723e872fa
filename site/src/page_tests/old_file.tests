// Opening one old file, and what it fills in and checks.
import test_tabs { css }
import ../opentype/made_fonts { file_of, quay }
import ./driving { begin, choose_file, lost_file, with_old_file }

with test_tabs

test "the old file names the font, and is kept until she forgets it" {
  tab = with_old_file()
  tab.reload()
  expect (tab.value("Family name"), tab.value("Released version")) == ("Quay", "2.500")
  expect tab.is_visible("Using 95 widths and 0 pairs from Quay 2.500.")
  expect tab.is_disabled("Units per em")
  tab.click("Forget this file")
  expect not tab.is_disabled("Units per em") and not tab.is_visible(lost_file)
  tab.reload()
  expect not tab.is_disabled("Units per em") and not tab.is_visible(lost_file)
}

test "an old width is filled in from the file, and can't contradict it" {
  tab = with_old_file()
  tab.click("Continue")
  tab.type("Character 1", "e")
  expect tab.value("Old width 1") == "600"
  tab.type("Old width 1", "590")
  tab.type("New width 1", "650")
  tab.click("Continue")
  expect tab.is_visible("Row 1: In the old file, this is 600 and not 590.")
  tab.type("Character 1", "é")
  expect tab.is_visible("Row 1: The old file has no é.")
}

test "with the file, the notes quote lines in a column" {
  tab = with_old_file()
  tab.click("Continue")
  tab.type("Character 1", "T")
  tab.type("New width 1", "601")
  tab.click("Go to Advice")
  tab.click("Copy")

  // The first line has 41 characters of 600 units, so it filled its column exactly.
  expect (tab.copied() else "").ends_with("""
    At 10 pt in a 246 pt column, flush left, without hyphenation or ligatures:

    Quay 2.500
        These results suggest that planting along
        the banks would do more for young salmon

    Quay 2.600
        These results suggest that planting
        along the banks would do more for young
        salmon
    """)
}

test "a file that isn't a font is refused, and changes nothing" {
  tab = begin(["Letter widths"], "Font")
  tab.type("Family name", "Jetty")
  choose_file(tab, "Open the old file", "Dear Sir")
  expect tab.is_visible("a.ttf can’t be used. It isn’t a single .ttf or .otf font.")
  expect tab.value("Family name") == "Jetty"
}

test "she's only sent to Customers if that step is asked" {
  topic = each("Something else", "Line height")
  tab = begin([topic], "Changes")
  choose_file(tab, "Old file", file_of(quay(last_char: 'Z')))
  if topic == "Line height" {
    tab.click("Go to Line height")
    tab.type("New ascender", "810")
    tab.type("New descender", "200")
  }

  tab.click("Go to Advice")
  expect tab.has_text(css(".findings"), "No sample could be set, so reflow wasn’t measured.")
  expect tab.has_text(css(".findings"), "under Customers") == tab.is_visible("Go to Customers")
}
