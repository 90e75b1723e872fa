// The caveats about the names in the files.
import test_tabs { BrowserTab }
import ../family/families { liberation, named, redrawn, widened, with_postscript_name }
import ../opentype/designs { Design, serif_named }
import ./driving { advice, caveats, notes, type_width, with_family, with_old_file, with_one_font }

with test_tabs

// The new file has a redrawn g, and the old one an e of 909.
fn compared_with_names(old_family: Str, new_family: Str, e_width: Int) -> BrowserTab {
  var design = serif_named(new_family, e_width)
  design.glyph('g').size += 1
  with_one_font(design, serif_named(old_family, 909))
}

const needs_the_old_name = "The new file is named “Liberation Trial”, but the old one is "
  + "“Liberation Serif”. To install as an update, the new file needs the old name."

const needs_renaming =
  "The new file is named “Liberation Serif”, as the old one is, so it still " + "needs renaming."

test "a caveat says if the files' names don't suit the advice, whatever she types" {
  set_time_limit(120s)
  (family, e_width, expected, said): (Str, Int, Str, List<Text>) = each(
    ("Liberation Trial", 909, "Quiet fix", [needs_the_old_name]),
    ("Liberation Serif", 1009, "New family name", [needs_renaming]),
    ("Liberation Trial", 1009, "New family name", []),
  )

  tab = compared_with_names("Liberation Serif", family, e_width)
  expect advice(tab) == expected and caveats(tab) == said
  for typed in ["Liberation Serif", "Jetty"] {
    tab.type(if e_width == 909 { "New version" } else { "New family name" }, typed)
    tab.reload()
    expect caveats(tab) == said
  }
}

test "under each advice, names are only spoken of if both files have one and it doesn't suit" {
  set_time_limit(120s)
  (old_family, new_family, are_same): (Str, Str, Bool?) = each(
    ("Quay", "Quay Text", some(false)),
    ("Étier", "éTIER", some(true)),
    ("", "Quay", none),
    ("Quay", " ", none),
    ("", "", none),
  )

  (e_width, expected) =
    each((909, "Quiet fix"), (910, "Update with a warning"), (1009, "New family name"))
  tab = compared_with_names(old_family, new_family, e_width)

  // The names are the files' own, and not the one that she gives the notes.
  tab.click("Go to Font")
  tab.type("Family name", "Quay Text")
  expect advice(tab) == expected

  is_update = expected != "New family name"
  said = caveats(tab).join(" ")
  expect said.contains("needs the old name") == (is_update and are_same == false)
  expect said.contains("still needs renaming") == (not is_update and are_same == true)
  expect caveats(tab).size == if are_same == not is_update { 1 } else { 0 }
}

test "a typed interview has no caveat about names, even with the old file" {
  tab = with_old_file()
  tab.type("Family name", each("Quay", "Jetty"))
  tab.click("Continue")
  type_width(tab, 1, "e", "600", each("601", "700"))
  expect advice(tab) != "" and caveats(tab) == []
}

const may_lose = "Documents may lose the font unless the new file has the old"

test "a changed menu name gets a caveat, and the same advice and notes" {
  set_time_limit(120s)
  tab = with_one_font(
    named(redrawn("Regular"), [(1, "DejaVu Sans ExtraLight"), (16, "DejaVu Sans")]),
    named(liberation("Regular"), [(1, "DejaVu Sans Light"), (16, "DejaVu Sans")]),
  )

  for _ in 0..2 {
    expect advice(tab) == "Quiet fix"
    expect caveats(tab) == [
      "The menu name was “DejaVu Sans Light”, and is now “DejaVu Sans ExtraLight”. {may_lose} name.",
    ]

    expect notes(tab)
      == "DejaVu Sans 1.071\n\nA maintenance update. No width, pair spacing or "
        + "line height has changed, so text that's set in DejaVu Sans 1.070 keeps its line breaks."
        + "\n\nWhat changed\n- Redrawn: some outlines"
    tab.reload()
  }
}

test "a changed style name gets one, unless only its case has changed" {
  set_time_limit(120s)
  (style, said): (Str, List<Text>) = each(
    ("Regular", ["The style name was “Book”, and is now “Regular”. {may_lose} name."]),
    ("BOOK", []),
  )

  tab = with_one_font(
    named(redrawn("Regular"), [(1, "DejaVu Sans"), (2, style), (17, style)]),
    named(liberation("Regular"), [(1, "DejaVu Sans"), (2, "Book"), (17, "Book")]),
  )

  expect advice(tab) == "Quiet fix" and caveats(tab) == said
}

test "in a family, the caveat names its style and goes by the family's advice" {
  set_time_limit(120s)
  (e_width, expected, said) = each(
    (
      909,
      "Quiet fix",
      "Bold: The PostScript name was “LiberationSerif-Bold”, and is now “LiberationSerif-Bd”. "
        + "{may_lose} name.",
    ),
    (
      1009,
      "New family name",
      "Regular and Bold are still named “Liberation Serif”, so they need renaming.",
    ),
  )

  tab = with_family(
    [
      widened("Regular", 'e', 909, e_width),
      with_postscript_name(redrawn("Bold"), "LiberationSerif-Bd"),
    ],
    [liberation("Regular"), with_postscript_name(liberation("Bold"), "LiberationSerif-Bold")],
  )

  for _ in 0..2 {
    expect advice(tab) == expected and caveats(tab) == [said]
    tab.reload()
  }
}

const postscript_caveat =
  "The PostScript name was “LiberationSerif”, and is now “LiberationSerif-Roman”. {may_lose} name."

test "the style name's caveat comes first, and another family name's replaces them all" {
  (family, style, postscript, said): (Str, Str, Str, List<Text>) = each(
    (
      "Liberation Serif",
      "Roman",
      "LiberationSerif-Roman",
      ["The style name was “Regular”, and is now “Roman”. {may_lose} name.", postscript_caveat],
    ),
    ("Liberation Trial", "Roman", "LiberationSerif-Roman", [needs_the_old_name]),
    ("Liberation Serif ", "Regular", "LiberationSerif", []),
  )

  tab = with_one_font(
    with_postscript_name(Design { ..redrawn("Regular"), family, style }, postscript),
    with_postscript_name(liberation("Regular"), "LiberationSerif"),
  )

  expect advice(tab) == "Quiet fix" and caveats(tab) == said
}

test "a style with another family name gets only that caveat, and the other styles keep theirs" {
  set_time_limit(120s)
  tab = with_family(
    [
      with_postscript_name(redrawn("Regular"), "LiberationSerif-Roman"),
      with_postscript_name(Design { ..redrawn("Bold"), family: "Liberation Trial" }, "Trial-Bold"),
    ],
    [
      with_postscript_name(liberation("Regular"), "LiberationSerif"),
      with_postscript_name(liberation("Bold"), "LiberationSerif-Bold"),
    ],
  )

  expect advice(tab) == "Quiet fix"
  expect caveats(tab) == [
    "Bold is not named “Liberation Serif”. To install as an update, it needs the old name.",
    "Regular: {postscript_caveat}",
  ]
}
