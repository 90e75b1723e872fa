// The advice on a family, with its reasons, caveats and table.
import test_tabs { BrowserTab, css }
import ../family/families { bolder_e, four_styles, liberation, redrawn, roomier_e, widened }
import ../opentype/designs { Design }
import ./driving { advice, caveats, notes, style_table, with_family }

with test_tabs

fn reasons(tab: BrowserTab) -> List<Text> { tab.texts(css(".advice .findings li:not(.caveat)")) }

test "Bold alone gets the family a new name" {
  set_time_limit(120s)
  tab = with_family(bolder_e())
  expect advice(tab) == "New family name"
  expect reasons(tab) == [
    "This is because of Bold.",
    "Bold: Breaks move in 43.2% of the layouts. For an optional update, 30% calls for a new name.",
  ]

  expect style_table(tab) == [
    "Bold|New family name|400|173|34",
    "Bold Italic|Update with a warning|400|0|0",
    "Italic|Unchanged|400|0|0",
    "Regular|Quiet fix|400|0|0",
  ]

  expect caveats(tab) == [
    "Bold, Bold Italic, Italic and Regular are still named “Liberation Serif”, so they need renaming.",
  ]

  tab.type("New family name", "Harbor Text")
  expect notes(tab).starts_with("Harbor Text\n") and notes(tab).contains("214 pt column")
  expect notes(tab).contains("\nLiberation Serif Bold 1.070\n")
    and notes(tab).contains("\nHarbor Text Bold\n")
}

test "choosing a style shows its reasons and its proof sheet" {
  set_time_limit(120s)
  tab = with_family(bolder_e())
  tab.click("Go to Advice")
  expect tab.is_visible("Bold: New family name") and not tab.has_text(css(".tally"), "in 0 of")
  tab.click("Bold Italic")
  expect tab.is_focused(css("h2", text: "Bold Italic: Update with a warning"))
  expect tab.texts(css(".style-reasons li")) == [
    "You changed 1 width. Even one unit can move a break in a line that only just fits.",
    "The samples keep their line breaks, but that’s no promise for other documents.",
  ]

  expect tab.texts(css(".tally")) == ["Breaks move in 0 of 100 column widths"]
  tab.click("Italic")
  expect tab.texts(css(".style-reasons li")) == ["Nothing is ticked for this style."]
}

test "the caveat about names goes by the family's advice" {
  set_time_limit(120s)
  var new_designs = bolder_e()
  new_designs[2].family = "Liberation Trial"
  renamed = with_family(new_designs)
  expect advice(renamed) == "New family name"
  expect caveats(renamed) == [
    "Bold Italic, Italic and Regular are still named “Liberation Serif”, so they need renaming.",
  ]
}

test "an added style needs renaming too, and a dropped one doesn't" {
  set_time_limit(120s)
  tab = with_family([liberation("Bold")], [liberation("Regular"), liberation("Italic")])
  tab.click("Regular is dropped")
  tab.click("Italic is dropped")
  expect advice(tab) == "New family name"
  expect caveats(tab) == ["Bold is still named “Liberation Serif”, so it needs renaming."]
  expect tab.count(css(".proof")) == 0
}

test "an update needs the old name on every new file that has a name" {
  set_time_limit(120s)
  tab = with_family(
    [
      Design { ..redrawn("Regular"), family: "LIBERATION SERIF" },
      Design { ..liberation("Italic"), family: "" },
      Design { ..liberation("Regular"), style: "Light", family: "Liberation Trial" },
    ],
    [liberation("Regular"), liberation("Italic")],
  )

  expect advice(tab) == "Quiet fix"
  expect caveats(tab)
    == ["Light is not named “Liberation Serif”. To install as an update, it needs the old name."]
}

test "an automatic update is too much for Regular alone" {
  set_time_limit(120s)
  tab = with_family(roomier_e())
  expect advice(tab) == "Update with a warning" and caveats(tab) == []
  expect reasons(tab)[0] == "This is because of Regular and Italic."
  expect style_table(tab)[..2]
    == ["Regular|Update with a warning|400|90|15", "Italic|Update with a warning|400|47|7"]
  expect notes(tab).starts_with("Liberation Serif 1.100\n") and notes(tab).contains("230 pt column")

  tab.click("Go to Customers")
  tab.click("It arrives by itself, as a web font or a subscription does")
  expect advice(tab) == "New family name"
  expect reasons(tab) == [
    "This is because of Regular.",
    "Regular: Breaks move in 22.5% of the layouts. For an automatic update, 15% calls for a new name.",
  ]

  expect style_table(tab)[1] == "Italic|Update with a warning|400|47|7"
}

test "styles that ship unchanged are quiet, and a dropped one calls for a new name" {
  set_time_limit(120s)
  tab = with_family([redrawn("Regular")])
  for name in ["Bold", "Bold Italic", "Italic"] {
    expect advice(tab) == ""
    tab.click("Go to Changes")
    tab.click("{name} ships unchanged")
  }

  expect advice(tab) == "Quiet fix" and caveats(tab) == []
  expect reasons(tab) == ["Nothing moves in Regular, and no other style changed."]
  expect notes(tab).starts_with("Liberation Serif 1.071\n")

  tab.click("Go to Changes")
  tab.click("Italic is dropped")
  expect advice(tab) == "New family name" and reasons(tab)[0] == "This is because of Italic."
  expect style_table(tab)[..2] == ["Italic|New family name (dropped)|||", "Bold|Ships unchanged|||"]
  expect notes(tab).contains("\nDropped style: Italic\n")
  expect caveats(tab)
    == ["Bold, Bold Italic and Regular are still named “Liberation Serif”, so they need renaming."]
}

fn dejavu(style: Str) -> Design {
  is_bold_or_italic = style is "Bold" | "Oblique"
  Design { ..liberation("Regular"), family: "DejaVu Sans", style, is_bold_or_italic }
}

test "an added style is quiet, unless apps have been faking it" {
  set_time_limit(120s)
  (style, expected) = each(("ExtraLight", "Quiet fix"), ("Oblique", "Update with a warning"))
  old_designs = [dejavu("Book"), dejavu("Bold")]
  tab = with_family(old_designs + [dejavu(style)], old_designs)
  expect advice(tab) == expected and caveats(tab) == []
  expect (reasons(tab)[0] == "This is because of Oblique.") == (style == "Oblique")
  expect style_table(tab).has("{style}|{expected} (added)|||")
  expect notes(tab).contains("\nAdded style: {style}") and not notes(tab).contains("Example")
}

test "the same files get no advice" {
  set_time_limit(120s)
  designs = [dejavu("Book"), dejavu("Bold")]
  tab = with_family(designs, designs)
  expect advice(tab) == ""
  expect tab.is_visible("No style has changed. Tick at least one kind of change.")
}

test "the line break is one style's, and the page break another's" {
  set_time_limit(120s)
  tab = with_family([
    liberation("Regular"),
    liberation("Italic"),
    Design { ..liberation("Bold"), hhea: [1865, -443, 87] },
    Design { ..widened("Bold Italic", 'Q', 1479, 1480), style: "BoldItalic" },
  ])

  expect advice(tab) == "Update with a warning"
  expect notes(tab).contains("1 unit longer")
    and notes(tab).contains("\nLiberation Serif Bold Italic 1.070\n")
  expect notes(tab).ends_with(
    "40 lines of Liberation Serif Bold 1.070 can hold 39 of Liberation Serif Bold 1.100."
  )
}

test "a family's advice fits a phone" {
  set_time_limit(120s)
  tab = with_family(
    bolder_e()[..3] + [Design { ..liberation("Bold"), style: "Condensed ExtraBold Italic" }]
  )
  tab.resize(360, 800)
  tab.click("Italic is dropped")
  for step in ["Changes", "Font", "Widths", "Advice"] {
    tab.click("Go to {step}")
    expect not tab.overflows_horizontally(css("html"))
  }

  expect not tab.overflows_horizontally(css(".style-table"))
}

test "a wrong answer in one style holds up the advice, and leaves the others alone" {
  set_time_limit(120s)
  tab = with_family(roomier_e())
  tab.click("Go to Widths")
  tab.type("Style", "Italic")
  tab.type("New width 1", "9x")
  tab.type("Style", "Regular")
  expect advice(tab) == ""
  expect tab.texts(css(".unfinished li div"))
    == ["Italic: Row 1: The new width must be a whole number."]
  tab.click("Open Widths")
  expect (tab.value("Style"), tab.value("New width 1")) == ("italic", "9x")
  expect tab.is_focused("Character 1") and tab.attribute("New width 1", "aria-invalid") == "true"

  tab.click("Go to Changes")
  tab.click("Letter widths")
  for _ in 0..2 {
    expect advice(tab) == "Update with a warning"
    expect style_table(tab)[0] == "Regular|Update with a warning|400|90|15"
    expect caveats(tab)
      == ["Italic: You entered widths and then unticked them. This only holds if they’re undone."]
    tab.click("Go to Widths")
    expect (tab.value("Style"), tab.value("New width 1")) == ("regular", "949")
    tab.reload()
  }
}

test "she's taken to a wrong row that's on a later page of its table" {
  set_time_limit(120s)
  var respaced = liberation("Italic")
  for edit glyph in respaced.glyphs[1..=30] { glyph.width += 1 }
  tab = with_family([respaced], [liberation("Italic"), liberation("Bold")])
  tab.click("Go to Widths")
  tab.click("Add a character")
  tab.type("Character 31", "z")
  tab.click("Go to Advice")
  tab.click("Open Widths")
  expect tab.is_focused("Character 31") and tab.is_visible("Italic: Row 31: Give the new width.")
}

test "every deciding style is named, but only the first three are explained" {
  set_time_limit(120s)
  tab = with_family(four_styles().map(design => widened(design.style, 'e', 909, 1009)))
  expect advice(tab) == "New family name"
  expect reasons(tab)
    == ["This is because of Italic, Regular, Bold and Bold Italic."]
      + [("Italic", "47"), ("Regular", "44"), ("Bold", "43.2")].map(((style, share)) => {
        "{style}: Breaks move in {share}% of the layouts. For an optional update, 30% calls for a new name."
      })

  expect style_table(tab)[3] == "Bold Italic|New family name|400|166|35"
}
