// Choosing the notes' example.
import test_tabs { BrowserTab, css, open_tab }
import ../family/families { liberation, roomier_e, widened }
import ../opentype/designs { Design }
import ./driving {
  advice, choice, choose_fonts, look_at, notes, style_table, use_example, with_family, with_wider_e,
}

with test_tabs

const novel_heading = "At 10 pt in a 230 pt column"

// The notes, with another example of line breaks in place of theirs. A slash ends a line.
fn with_example(text: Str, width: Int, before: (Str, Str), after: (Str, Str)) -> Text {
  (head, _) = text.cut_text("\n\nExample\n")
  settings = [before, after].map(((name, lines)) => "{name}\n    {lines.replace(" / ", "\n    ")}")
  pages = text.cut_text("\n\nExample of").1.map(rest => "\n\nExample of{rest}") else ""
  "{head}\n\nExample\nAt 10 pt in a {width} pt column, flush left, without hyphenation or ligatures:"
    + "\n\n{settings.join("\n\n")}{pages}"
}

fn with_contract(text: Str) -> Text {
  with_example(
    text,
    150,
    (
      "Liberation Serif 1.070",
      "§ 14. The Tenant shall pay £2,350 (or / €2,780) on the first day of each",
    ),
    (
      "Liberation Serif 1.100",
      "§ 14. The Tenant shall pay £2,350 / (or €2,780) on the first day of each",
    ),
  )
}

fn set_new_width(tab: BrowserTab, width: Str) {
  tab.click("Go to Widths")
  tab.type("New width 1", width)
  tab.click("Go to Advice")
}

test "she uses the Contract, then the Menu, and then lets the page choose" {
  set_time_limit(120s)
  tab = with_wider_e()
  (first, reasons) = (notes(tab), tab.texts(css(".advice")))
  expect first.contains(novel_heading) and choice(tab) == []
  look_at(tab, "Contract", 150)
  expect notes(tab) == first and not tab.is_visible("The notes now quote this.")

  tab.click("Use in the notes")
  expect notes(tab) == with_contract(first) and tab.is_visible("The notes now quote this.")
  expect tab.texts(css(".advice")) == reasons
    and tab.texts(css(".figures dd")) == ["400", "90", "15"]
  expect tab.texts(css(".scale [aria-current=true]")) == ["Update with a warning"]
  tab.click("Download")
  expect tab.downloads().map(file => file.body.utf8_lossy()) == [with_contract(first)]

  look_at(tab, "Menu", 142)
  for _ in 0..2 {
    expect notes(tab) == with_contract(first) and choice(tab) == ["Contract, 150 pt"]
    tab.reload()
  }

  use_example(tab, "Menu", 142)
  expect choice(tab) == ["Menu, 142 pt"]
  expect notes(tab) == with_example(
    first,
    142,
    ("Liberation Serif 1.070", "Gruyère. Plum soufflé takes twenty / minutes — worth the wait!"),
    ("Liberation Serif 1.100", "Gruyère. Plum soufflé takes / twenty minutes — worth the wait!"),
  )

  tab.click("Let the page choose")
  expect tab.is_focused(css(".notes"))
  for _ in 0..2 {
    expect notes(tab) == first and choice(tab) == []
    tab.reload()
  }
}

test "her example follows her latest measurements and names" {
  set_time_limit(120s)
  tab = with_wider_e()
  use_example(tab, "Contract", 196)
  expect notes(tab).contains(
    "1.070\n    RIGHT. Notices go to: Dock House, Upper King\n"
      + "    Street, marked “For the Landlord’s Agent”.\n\n"
  )

  expect notes(tab).cut_text("\n\nLiberation Serif 1.100\n").1?.lines().size == 3
  set_new_width(tab, "969")
  expect advice(tab) == "New family name"
  before = "§ 14. The Tenant shall pay £2,350 (or €2,780) on / the first day of each Quarter. If payment is 96"
  after = "§ 14. The Tenant shall pay £2,350 (or €2,780) / on the first day of each Quarter. If payment is 96"
  for name in ["Liberation Serif Next", "Harbor Text"] {
    expect notes(tab)
      == with_example(notes(tab), 196, ("Liberation Serif 1.070", before), (name, after))
    tab.type("New family name", "Harbor Text")
  }
}

test "in a family she chooses the style too, and the table and the page break stay" {
  set_time_limit(120s)
  var new_designs = roomier_e()
  new_designs[2] = Design { ..liberation("Bold"), hhea: [1865, -443, 87] }
  tab = with_family(new_designs)
  tab.click("Go to Advice")
  (first, rows) = (notes(tab), style_table(tab))
  expect rows[0].starts_with("Regular|")
  expect first.ends_with(
    "40 lines of Liberation Serif Bold 1.070 can hold 39 of Liberation Serif Bold 1.100."
  )

  tab.click("Italic")
  expect notes(tab) == first
  use_example(tab, "Report", 168)
  expected = with_example(
    first,
    168,
    (
      "Liberation Serif Italic 1.070",
      "flow fell by a fifth, while temperature rose / in all but two of the shaded reaches.",
    ),
    (
      "Liberation Serif Italic 1.100",
      "flow fell by a fifth, while temperature / rose in all but two of the shaded reaches.",
    ),
  )

  expect notes(tab) == expected
  tab.click("Regular")
  for _ in 0..2 {
    expect notes(tab) == expected and style_table(tab) == rows
    expect choice(tab) == ["Italic, Report, 168 pt"]
    tab.reload()
  }

  // With nothing ticked for Italic, it has no example to give.
  tab.click("Go to Changes")
  tab.type("Style", "Italic")
  tab.click("Letter widths")
  tab.click("Go to Advice")
  expect notes(tab).contains(novel_heading) and not notes(tab).contains("Italic 1.070")
  expect tab.has_text(css(".chosen-example .alert"), "Both versions break alike")

  tab.click("Go to Changes")
  choose_fonts(tab, "New file", new_designs)
  tab.click("Replace them")
  tab.click("Go to Advice")
  expect notes(tab) == first and choice(tab) == []
}

test "a new comparison, starting over and a worked case each forget her choice" {
  set_time_limit(120s)
  tab = with_wider_e()
  first = notes(tab)
  wider = [widened("Regular", 'e', 909, 949)]
  use_example(tab, "Contract", 150)
  tab.click("Go to Changes")
  choose_fonts(tab, "New file", wider)
  tab.click("Cancel")
  tab.click("Go to Advice")
  expect notes(tab) == with_contract(first)

  tab.click("Go to Changes")
  choose_fonts(tab, "New file", wider)
  tab.click("Replace them")
  tab.click("Go to Advice")
  expect notes(tab) == first and choice(tab) == []

  use_example(tab, "Contract", 150)
  tab.click("Start over")
  tab.click("Clear them")
  choose_fonts(tab, "Old file", [liberation("Regular")])
  choose_fonts(tab, "New file", wider)
  tab.click("Go to Advice")
  expect notes(tab) == first and choice(tab) == []

  use_example(tab, "Contract", 150)
  tab.click("Go to Changes")
  tab.click("A roomier e")
  tab.click("Replace them")
  expect notes(tab).starts_with("Marlowe Text") and choice(tab) == []
}

test "the button is only on the Advice step, and is off for what can't be an example" {
  set_time_limit(120s)
  tab = with_wider_e()
  tab.click("Go to Customers")
  expect tab.count(css(".proof")) == 1 and not tab.is_visible("Use in the notes")
  tab.type(
    "A paragraph from a customer’s document",
    "These secret terms bind every heir. ".repeat(9),
  )
  tab.click("Go to Advice")
  expect tab.has_text(css(".outcome"), "The breaks first differ")
  expect tab.is_disabled("Use in the notes")
  expect tab.is_visible("Your own text is never quoted in the notes.")

  look_at(tab, "Novel", 150)
  expect tab.is_visible("In this column, every line breaks where it did.")
  expect tab.is_disabled("Use in the notes")
  expect tab.is_visible("Both versions break alike in that column, so it makes no example.")

  tab.click("Go to Changes")
  tab.click("A roomier e")
  tab.click("Replace them")
  expect tab.has_text(css(".outcome"), "The breaks first differ")
  expect tab.is_disabled("Use in the notes")
  expect tab.is_visible("An example in a column needs the old font’s file. Open it under Font.")
}

test "a choice that stops being true is set aside, and comes back" {
  set_time_limit(120s)
  tab = with_wider_e()
  first = notes(tab)
  set_new_width(tab, "910")
  barely = notes(tab)
  set_new_width(tab, "949")
  use_example(tab, "Contract", 150)

  set_new_width(tab, "910")
  tab.reload()
  expect notes(tab) == barely and choice(tab) == ["Contract, 150 pt"]
  expect tab.texts(css(".chosen-example .alert")) == [
    "The notes can’t use it for now. Both versions break alike in that column, so it makes no example.",
  ]

  set_new_width(tab, "949")
  expect notes(tab) == with_contract(first) and tab.count(css(".chosen-example .alert")) == 0

  tab.click("Go to Font")
  tab.click("Forget this file")
  tab.click("Go to Advice")
  expect notes(tab).contains("These words are") and not notes(tab).contains("pt column")
  expect tab.has_text(css(".chosen-example .alert"), "needs the old font’s file")
  tab.click("Go to Changes")
  choose_fonts(tab, "Old file", [liberation("Regular")])
  tab.click("Go to Advice")
  expect notes(tab) == with_contract(first)
}

test "two tabs share one choice, and neither loses the other's answers" {
  set_time_limit(120s)
  (first, second) = (with_wider_e(), open_tab("/?step=verdict"))
  look_at(first, "Contract", 150)
  second.type("New version", "2.000")
  use_example(second, "Menu", 142)
  first.click("Use in the notes")
  for tab in [first, second] {
    expect choice(tab) == ["Contract, 150 pt"]
    expect notes(tab).contains("\nLiberation Serif 2.000\n    § 14.")
  }
}
