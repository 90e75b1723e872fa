import test_tabs { BrowserTab, css }
import unicode
import ../advice/verdict { Advice }
import ../page_tests/driving { advice, caveats, notes, with_family, with_one_font }
import ../family/families { liberation, redrawn, widened }
import ../opentype/designs { Design }
import ../opentype/font_file { read_font_file }
import ../opentype/made_fonts { name_table, quay_with }
import ../result/wording
import ./answers { Answers }
import ./comparing { compare_files }

fn named(take design: Design, names: [(Int, Str)]) -> Design {
  design.more_tables["name"] = name_table(names)
  design
}

const may_lose = "Documents may lose the font unless the new file has the old"

test "a changed menu name gets a caveat, and the same advice and notes" with test_tabs {
  set_time_limit(120s)
  tab = with_one_font(
    named(redrawn("Regular"), [(1, "DejaVu Sans ExtraLight"), (16, "DejaVu Sans")]),
    named(liberation("Regular"), [(1, "DejaVu Sans Light"), (16, "DejaVu Sans")]),
  )

  for _ in 0..2 {
    expect advice(tab) == "Quiet fix"
    expect caveats(tab) == [
      "The menu name was “DejaVu Sans Light”, and is now “DejaVu Sans ExtraLight”. {may_lose} name.",
    ]

    expect notes(tab)
      == "DejaVu Sans 1.071\n\nA maintenance update. No width, pair spacing or "
        + "line height has changed, so text that's set in DejaVu Sans 1.070 keeps its line breaks."
        + "\n\nWhat changed\n- Redrawn: some outlines"
    tab.reload()
  }
}

test "a changed style name gets one, unless only its case has changed" with test_tabs {
  set_time_limit(120s)
  (style, said): (Str, List<Text>) = each(
    ("Regular", ["The style name was “Book”, and is now “Regular”. {may_lose} name."]),
    ("BOOK", []),
  )

  tab = with_one_font(
    named(redrawn("Regular"), [(1, "DejaVu Sans"), (2, style), (17, style)]),
    named(liberation("Regular"), [(1, "DejaVu Sans"), (2, "Book"), (17, "Book")]),
  )

  expect advice(tab) == "Quiet fix" and caveats(tab) == said
}

fn bold(design: Design, postscript_name: Str) -> Design {
  named(design, [(1, "Liberation Serif"), (2, "Bold"), (6, postscript_name)])
}

test "in a family, the caveat names its style and goes by the family's advice" with test_tabs {
  set_time_limit(120s)
  (e_width, expected, said) = each(
    (
      909,
      "Quiet fix",
      "Bold: The PostScript name was “LiberationSerif-Bold”, and is now “LiberationSerif-Bd”. "
        + "{may_lose} name.",
    ),
    (
      1009,
      "New family name",
      "Regular and Bold are still named “Liberation Serif”, so they need renaming.",
    ),
  )

  tab = with_family(
    [widened("Regular", 'e', 909, e_width), bold(redrawn("Bold"), "LiberationSerif-Bd")],
    [liberation("Regular"), bold(liberation("Bold"), "LiberationSerif-Bold")],
  )

  for _ in 0..2 {
    expect advice(tab) == expected and caveats(tab) == [said]
    tab.reload()
  }
}

const name_ids = [1, 2, 6, 16, 17]

// Each choice gives its ID one of a few names, or leaves it out.
fn drawn_names(choices: [u8]) -> Map<Int, Text> {
  var names = Map<Int, Text>()
  for at, id in name_ids {
    names[id] = ["Étier", "éTIER", "Book"].get(choices[at] % 4) else continue
  }

  names
}

fn differ(before: Text?, after: Text?) -> Bool {
  before is some(was) and after is some(now) and unicode.lower(was) != unicode.lower(now)
}

test "an update's caveats give each name that documents ask for, just if it has changed" (
  old_choices: [u8; 5],
  new_choices: [u8; 5],
  shipped_as: Advice,
) {
  (before, after) = (drawn_names(old_choices), drawn_names(new_choices))
  files = [before, after].map(names => {
    read_font_file(quay_with("name", name_table(names.map((id, name) => (id, name[..])))))
  })

  said = wording.caveats(compare_files(Answers {}, files[0], files[1]), shipped_as)
    .filter(it => it.contains(may_lose))
  are_agreed = not differ(before.get(16) else before.get(1), after.get(16) else after.get(1))
  changed = [(1, 1), (2, 2), (17, 2), (6, 6)]
    .map(
      ((id, spare)) => (before.get(id) else before.get(spare), after.get(id) else after.get(spare))
    )
    .filter(((was, now)) => differ(was, now) and are_agreed and shipped_as != :new_name)
    .map(((was, now)) => "was “{was else ""}”, and is now “{now else ""}”")

  for names in changed { expect said.any(it => it.contains(names)) }
  for caveat in said { expect changed.any(names => caveat.contains(names)) }
}

test "a file whose menu name is damaged is still read, and nothing is said of that name" {
  names = name_table([(16, "Quay"), (1, "Quay Light")])
  files = [names[..], names[..names.size - 2]].map(it => read_font_file(quay_with("name", it)))
  expect renames(files[0], files[1]) == []
}
