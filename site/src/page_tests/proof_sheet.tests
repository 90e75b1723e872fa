// The proof sheet, and what it draws.
import test_tabs { BrowserTab, css }
import ./driving { begin, type_width }

with test_tabs

// Every character is 600 units, except that an e grows to 650. The text has 21 characters, of which
// 6 are e's, so it grows from 12,600 units to 12,900.
fn wider_e() -> BrowserTab {
  tab = begin(["Letter widths"], "Font")
  tab.type("Closest style", "Monospaced")
  tab.click("Continue")
  type_width(tab, 1, "e", "600", "650")
  tab.click("Continue")
  tab.type("A paragraph from a customer’s document", "three green trees sat")
  tab
}

fn lines(tab: BrowserTab, version: Str) -> List<Text> {
  line = "[aria-label={version}] .line"
  List.filled_by(
    tab.count(css(line)),
    at => tab.attribute(css("{line}:nth-of-type({at + 1})"), "aria-label") else "",
  )
}

test "the proof opens at a column that moves, and shows each line and its width" {
  tab = wider_e()
  expect tab.is_visible("Breaks move in 2 of 100 column widths")
  expect tab.is_visible("10 pt type in 128 pt: 12,800 units")
  expect tab.is_visible("The breaks first differ on line 1, and the paragraph gains 1 line.")
  expect lines(tab, "Old") == ["three green trees sat"]
  expect lines(tab, "New") == ["three green trees", "sat"]
  expect tab.texts(css(".units")) == ["12,600", "10,500", "1,800"]
}

test "the boxes, the column's edge and the bars are drawn to scale" {
  tab = wider_e()
  second_e = css("[aria-label=New] .line:first-of-type .sort:nth-of-type(5)")
  expect tab.attribute(second_e, "x") == "2450" and tab.attribute(second_e, "width") == "650"
  expect tab.attribute(css("[aria-label=New] .edge"), "x1") == "12800"
  expect tab.attribute(css("[aria-label=sat]"), "transform") == "translate(0 1300)"
  expect tab.count(css("[aria-label=New] .is-changed")) == 6
  expect tab.texts(css("[aria-label=New] .letter.moved")) == ["s", "a", "t"]
  expect tab.count(css(".bar.is-same")) == 98
  expect tab.count(css(".bar.is-resized.current:nth-child(5)")) == 1
}

test "she can try another column, and another sample" {
  tab = wider_e()
  tab.type("Column width", "5")
  expect tab.is_visible("In this column, every line breaks where it did.")
  expect tab.texts(css(".units")) == ["12,600", "12,900"]
  tab.click("Report")
  expect lines(tab, "Old")[0].starts_with("We measured")
}

test "a text with unknown characters is set aside, with the reason" {
  tab = wider_e()
  tab.click("Your text")
  tab.type("A paragraph from a customer’s document", "ένα")
  expect tab.is_visible("“Your text” isn’t counted, since there’s no old width for έ ν α")
  expect lines(tab, "Old")[0].starts_with("The ferry")
}

test "a narrow .notdef and shorter lines are drawn to scale, in an em of 2,000" {
  tab = begin(["Removed characters", "Line height"], "Font")
  tab.type("Units per em", "2000")
  tab.type("Closest style", "Monospaced")
  tab.click("Continue")
  for (version, ascender) in [("Old", "2000"), ("New", "1800")] {
    tab.type("{version} ascender", ascender)
    tab.type("{version} descender", "400")
  }

  tab.click("Continue")
  tab.type("Character 1", "g")
  tab.type("Old width 1", "1200")
  tab.type("Width of .notdef", "700")
  tab.click("Continue")
  tab.type("A paragraph from a customer’s document", "three green trees sat")
  tab.click("See the advice")

  // The g comes after six characters of 1,200 units, and the drawing is at half of that size.
  box = css(".sort.is-missing")
  expect ["x", "width", "height"].map(name => tab.attribute(box, name) else "")
    == ["3600", "350", "1100"]
  expect tab.texts(css(".units")) == ["20,400", "3,600", "24,700"]
  expect tab.is_visible("10 pt type in 124 pt: 24,800 units")
  expect tab.is_visible("The breaks first differ on line 1, and the paragraph loses 1 line.")
  expect tab.is_visible("Lines are 8.3% shorter. For an optional update, 5% calls for a new name.")
}
