import test_tabs { BrowserTab, css }
import ../driving { advice, notes, with_family }
import ../family/families { liberation, redrawn, widened }
import ../opentype/designs { Design }
import ../opentype/made_fonts { name_table }

fn named(take design: Design, names: [(Int, Str)]) -> Design {
  design.more_tables["name"] = name_table(names)
  design
}

fn shown_caveats(tab: BrowserTab) -> List<Text> { tab.texts(css(".caveat")) }

const may_lose = "Documents may lose the font unless the new file has the old"

test "a changed menu name gets a caveat, and the same advice and notes" with test_tabs {
  set_time_limit(120s)
  tab = with_family(
    [named(redrawn("Regular"), [(1, "DejaVu Sans ExtraLight"), (16, "DejaVu Sans")])],
    [named(liberation("Regular"), [(1, "DejaVu Sans Light"), (16, "DejaVu Sans")])],
  )

  for _ in 0..2 {
    expect advice(tab) == "Quiet fix"
    expect shown_caveats(tab) == [
      "The menu name was “DejaVu Sans Light”, and is now “DejaVu Sans ExtraLight”. {may_lose} name.",
    ]

    expect notes(tab)
      == "DejaVu Sans 1.071\n\nA maintenance update. No width, pair spacing or "
        + "line height has changed, so text that's set in DejaVu Sans 1.070 keeps its line breaks."
        + "\n\nWhat changed\n- Redrawn: some outlines"
    tab.reload()
  }
}

test "a changed style name gets one, unless only its case has changed" with test_tabs {
  set_time_limit(120s)
  (style, said): (Str, List<Text>) = each(
    ("Regular", ["The style name was “Book”, and is now “Regular”. {may_lose} name."]),
    ("BOOK", []),
  )

  tab = with_family(
    [named(redrawn("Regular"), [(1, "DejaVu Sans"), (2, style), (17, style)])],
    [named(liberation("Regular"), [(1, "DejaVu Sans"), (2, "Book"), (17, "Book")])],
  )

  expect advice(tab) == "Quiet fix" and shown_caveats(tab) == said
}

fn bold(design: Design, postscript_name: Str) -> Design {
  named(design, [(1, "Liberation Serif"), (2, "Bold"), (6, postscript_name)])
}

test "in a family, the caveat names its style and goes by the family's advice" with test_tabs {
  set_time_limit(120s)
  (e_width, expected, said) = each(
    (
      909,
      "Quiet fix",
      "Bold: The PostScript name was “LiberationSerif-Bold”, and is now “LiberationSerif-Bd”. "
        + "{may_lose} name.",
    ),
    (
      1009,
      "New family name",
      "Regular and Bold are still named “Liberation Serif”, so they need renaming.",
    ),
  )

  tab = with_family(
    [widened("Regular", 'e', 909, e_width), bold(redrawn("Bold"), "LiberationSerif-Bd")],
    [liberation("Regular"), bold(liberation("Bold"), "LiberationSerif-Bold")],
  )

  for _ in 0..2 {
    expect advice(tab) == expected and shown_caveats(tab) == [said]
    tab.reload()
  }
}
