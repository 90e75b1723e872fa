// The draft of the release notes.
import test_tabs { css }
import ./driving { begin, type_pair, type_width, with_wider_e }

with test_tabs

test "the notes that she copies have her names, her pair and an example" {
  tab = begin(["Pair spacing"], "Font")
  tab.type("Family name", "Quay")
  tab.type("Released version", "2.010")
  tab.type("Units per em", "2048")
  tab.click("Continue")
  for (field, text) in [("Left 1", "Y"), ("Right 1", "e"), ("Old 1", "-60"), ("New 1", "-90")] {
    tab.type(field, text)
  }

  tab.click("Go to Advice")
  tab.click("Copy")
  copied = tab.copied() else panic("nothing was copied")
  expect copied.starts_with("Quay 2.100\n") and copied.contains("Spacing of Y e: −60 → −90 units")
  expect copied.contains("30 units shorter, at 2048 to the em. In a frame that now just holds")
  expect copied.ends_with("Quay 2.010\n    Yes,\n    she\n\nQuay 2.100\n    Yes, she")

  tab.click("Download")
  expect tab.downloads().map(file => (file.name, file.body.utf8_lossy()))
    == [("release-notes.txt", copied)]
}

test "she can choose the version, but not the old one" {
  tab = begin(["Letter shapes"], "Advice")
  tab.type("New version", "1.5")
  expect tab.texts(css(".draft"))[0].starts_with("Untitled 1.5")
  tab.type("New version", "1.000")
  expect tab.is_visible("That’s the same as the old one, so the notes say 1.001.")
  expect tab.texts(css(".draft"))[0].starts_with("Untitled 1.001")
}

test "a customer's text is never quoted, even if it would make the best example" {
  tab = begin(["Letter widths"], "Widths")
  type_width(tab, 1, "z", "444", "500")
  tab.click("Continue")
  tab.type("A paragraph from a customer’s document", "Buzzz Inc is buying Fizzz Ltd")
  tab.click("See the advice")
  expect tab.has_text(css(".draft"), "56 units longer") and not tab.has_text(css(".draft"), "zzz")
}

test "she isn't promised that the example of a removed character holds in her real font" {
  tab = begin(["Removed characters"], "Removed")
  tab.type("Character 1", "A")
  tab.type("Old width 1", "722")
  tab.type("Width of .notdef", "700")
  tab.click("Go to Advice")
  expect tab.texts(css(".notes .hint")) == [
    "The example has a removed character, and counts only the kerning that the page knows it had. "
      + "For one in a whole column, open the old font’s file under Font.",
  ]
}

test "one listed pair of a removed character makes no example" {
  tab = begin(["Removed characters", "Pair spacing"], "Removed")
  tab.type("Character 1", "A")
  tab.type("Old width 1", "722")
  tab.type("Width of .notdef", "680")
  tab.click("Go to Pairs")
  type_pair(tab, "A", "space", "−55", "0")
  tab.click("Go to Advice")
  expect tab.texts(css("h1")) == ["Give it a new family name."]
  expect tab.has_text(css(".draft"), "Spacing of A space: −55 → 0 units")
  expect not tab.has_text(css(".draft"), "Example")
}

test "on a phone each of the example's lines stays one line, and only they scroll sideways" {
  set_time_limit(120s)
  tab = with_wider_e()
  tab.resize(360, 800)
  expect tab.has_text(css(".draft"), "At 10 pt in a 230 pt column")
  [before, after] = tab.bounding_boxes(css(".draft .setting")) else panic("not two settings")

  // Both have a scrollbar, or neither has.
  line = after.height - before.height
  expect 15.0 < line < 30.0
  expect ((before.height / line).floor(), (after.height / line).floor()) == (2.0, 3.0)
  expect tab.overflows_horizontally(css(".draft .setting"))
  expect not tab.overflows_horizontally(css(".draft"))
    and not tab.overflows_horizontally(css("html"))
}
