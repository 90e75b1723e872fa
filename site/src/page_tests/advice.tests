// The advice on one font that she has described by typing.
import test_tabs { BrowserTab, css }
import ./driving { begin, caveats, type_width }

with test_tabs

test "redrawn shapes alone are a quiet fix" {
  tab = begin(["Letter shapes"], "Font")
  tab.click("See the advice")
  expect tab.texts(css("h1")) == ["Ship it as a quiet fix."]
  expect tab.texts(css(".scale [aria-current=true]")) == ["Quiet fix"]
  expect tab.texts(css(".figures dd")) == ["400", "0", "0"]
}

test "a removed character is no quiet fix, though every sample survives" {
  tab = begin(["Letter shapes", "Removed characters"], "Removed")
  tab.type("Character 1", "¤")
  tab.type("Old width 1", "500")
  tab.type("Width of .notdef", "500")
  tab.click("Go to Advice")
  expect tab.texts(css("h1")) == ["Ship an update, with a warning."]
  expect tab.texts(css(".findings li")) == [
    "The occasional document would be left with a hole where it uses ¤",
    "The samples keep their line breaks, but that’s no promise for other documents.",
  ]
}

test "the same wider e needs a warning, or a new name if the update is automatic" {
  tab = begin(["Letter widths"], "Widths")
  type_width(tab, 1, "e", "444", "464")
  tab.click("Go to Advice")
  expect tab.texts(css("h1")) == ["Ship an update, with a warning."]
  expect tab.texts(css(".figures dd")) == ["400", "86", "14"]

  tab.click("Go to Customers")
  tab.click("It arrives by itself, as a web font or a subscription does")
  tab.click("See the advice")
  expect tab.texts(css("h1")) == ["Give it a new family name."]
  expect tab.texts(css(".findings .grave"))
    == ["Breaks move in 21.5% of the layouts. For an automatic update, 15% calls for a new name."]
}

test "taller lines are weighed, and the notes show a page that breaks" {
  tab = begin(["Line height"], "Line height")
  for version in ["Old", "New"] {
    tab.type("{version} ascender", "800")
    tab.type("{version} descender", "200")
  }

  tab.type("New line gap", "100")
  tab.click("Go to Advice")
  expect tab.is_visible("Lines are 10% taller. For an optional update, 5% calls for a new name.")
  expect tab.has_text(css(".draft"), "40 lines of Untitled 1.000 can hold 36 of Untitled Next")
}

test "skipping ahead gives no advice, and leads back to what's missing" {
  tab = begin(["Letter shapes", "Letter widths"], "Advice")
  expect tab.is_visible("A few answers are missing") and tab.count(css(".advice, .draft")) == 0
  tab.click("Open Widths")
  expect tab.is_visible("Which widths changed?")
  expect tab.is_visible("Give at least one change here, or untick this under Changes.")
}

test "the advice says so if it leaves out widths that she entered" {
  tab = begin(["Letter shapes", "Letter widths"], "Widths")
  type_width(tab, 1, "e", "444", "464")
  tab.click("Go to Advice")
  expect tab.count(css(".caveat")) == 0
  tab.click("Go to Changes")
  tab.click("Letter widths")
  tab.click("Go to Advice")
  expect caveats(tab)
    == ["You entered widths and then unticked them. This only holds if they’re undone."]
}

fn add_paragraph(tab: BrowserTab, text: Str) {
  tab.click("Go to Customers")
  tab.type("A paragraph from a customer’s document", text)
  tab.click("See the advice")
}

test "two words of her own don't dilute the samples" {
  tab = begin(["Letter widths"], "Widths")
  type_width(tab, 1, "e", "444", "478")
  add_paragraph(tab, "Annual report")
  expect tab.texts(css(".figures dd")) == ["500", "133", "21"]
  expect tab.texts(css("h1")) == ["Give it a new family name."]
  expect tab.texts(css(".findings .grave")) == [
    "Breaks move in 33.2% of the layouts, leaving out your text. "
      + "For an optional update, 30% calls for a new name.",
  ]
}

test "her own text can make the advice graver" {
  tab = begin(["Letter widths"], "Widths")
  type_width(tab, 1, "e", "444", "470")
  tab.click("Go to Advice")
  expect tab.texts(css("h1")) == ["Ship an update, with a warning."]
  expect tab.has_text(css(".findings"), "Breaks move in 25.7% of the layouts. For")

  add_paragraph(
    tab,
    "The referee deemed these seven eager teenagers the best we have ever seen here. Between "
      + "September and December they entered eleven events, where they exceeded every expected "
      + "speed. Nevertheless, the selectors were never eager to see them leave.",
  )

  expect tab.texts(css(".figures dd")) == ["500", "150", "30"]
  expect tab.texts(css("h1")) == ["Give it a new family name."]
  expect tab.texts(css(".findings .grave"))
    == ["Breaks move in 30% of the layouts. For an optional update, 30% calls for a new name."]
}
