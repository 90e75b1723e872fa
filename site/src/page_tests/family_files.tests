// What choosing a family's files replaces, and what the browser keeps of it.
import test_tabs { open_tab }
import ../family/families { bolder_e, four_styles, liberation, redrawn, roomier_e, widened }
import ../opentype/designs { Design }
import ./driving {
  advice, choose_again, choose_files, choose_fonts, notes, problems, style_table, ticks,
  with_family, with_one_font,
}

with test_tabs

const bolder_table: List<Text> = [
  "Bold|New family name|400|173|34",
  "Bold Italic|Update with a warning|400|0|0",
  "Italic|Unchanged|400|0|0",
  "Regular|Quiet fix|400|0|0",
]

// Regular, Italic, Bold and Bold Italic, with another file in place of one.
fn replacing(at: Int, file: [u8]) -> List<List<u8>> {
  var files = four_styles().map(design => design.file())
  files[at] = file
  files
}

test "a refused choice names the file at fault, and changes nothing" {
  set_time_limit(120s)
  tab = with_family(bolder_e())
  tab.click("Go to Advice")
  draft = notes(tab)
  many = List.filled_by(25, at => Design { ..liberation("Bold"), style: "W{at}" }.file())
  for (button, files, message) in [
    ("Old file", many, "Those 25 files can’t be used. Choose 24 at most."),
    ("New file", many, "Those 25 files can’t be used. Choose 24 at most."),
    (
      "New file",
      replacing(1, liberation("Bold").file()),
      "c.ttf can’t be used. It’s Bold, and so is b.ttf.",
    ),
    (
      "New file",
      replacing(1, "Dear Sir"),
      "b.ttf can’t be used. It isn’t a single .ttf or .otf font.",
    ),
    (
      "New file",
      replacing(1, Design { ..liberation("Italic"), em: 1000 }.file()),
      "b.ttf can’t be used. It has 1000 units to the em, but the old Italic has 2048.",
    ),
    (
      "Old file",
      replacing(2, Design { ..liberation("Bold"), family: "Liberation Sans" }.file()),
      "c.ttf can’t be used. Its family is “Liberation Sans”, but Regular’s is “Liberation Serif”.",
    ),
    (
      "New file",
      [Design { ..liberation("Bold"), style: "" }.file()].list(),
      "a.ttf can’t be used. It has no style name.",
    ),
  ] {
    tab.click("Go to Changes")
    choose_files(tab, button, files)
    expect tab.is_visible(message)
    tab.reload()
    expect advice(tab) == "New family name" and notes(tab) == draft
  }
}

test "old files that the browser had no room for are named, and her answers outlast them" {
  set_time_limit(120s)
  tab = open_tab("/")
  tab.set_storage_full(true)
  choose_fonts(tab, "Old file", four_styles())
  tab.set_storage_full(false)
  choose_fonts(tab, "New file", bolder_e())
  tab.click("Go to Font")
  tab.type("Family name", "Liberation")
  tab.click("Go to Advice")
  tab.type("New family name", "Harbor Text")
  tab.reload()
  expect problems(tab) == [
    "The browser didn’t keep the old files for Bold, Bold Italic, Italic and Regular. "
      + "Open all the old files again.",
  ]

  choose_fonts(tab, "Open them again", four_styles().reversed())
  for _ in 0..2 {
    expect advice(tab) == "New family name" and style_table(tab) == bolder_table
    expect notes(tab).starts_with("Harbor Text\n")
      and notes(tab).contains("beside Liberation 1.070")
    tab.reload()
  }
}

test "whichever saves fail, a reload gives the last comparison's advice or none" {
  set_time_limit(240s)
  tab = with_family([redrawn("Bold"), liberation("Italic")], four_styles()[1..3])
  (is_old_lost, is_new_lost) = (each(false, true), each(false, true))
  tab.set_storage_full(is_old_lost)
  choose_fonts(tab, "Old file", four_styles())
  tab.set_storage_full(is_new_lost)
  choose_fonts(tab, "New file", bolder_e())
  tab.click("Replace them")
  expect advice(tab) == "New family name"
  tab.set_storage_full(false)
  types_more = each(false, true)
  if types_more { tab.type("New family name", "Harbor Text") }
  tab.reload()
  expect advice(tab) == if is_old_lost or is_new_lost { "" } else { "New family name" }
  if types_more {
    expect problems(tab).any(it => it.contains("didn’t keep the old files")) == is_old_lost
    expect problems(tab).any(it => it.contains("didn’t keep your answers")) == is_new_lost
  }
}

test "other old files hold up the advice, until she goes back to the first" {
  set_time_limit(120s)
  tab = with_family(bolder_e())
  for others in [
    four_styles()[..3].list(),
    [liberation("Bold")].list(),
    [widened("Regular", 'e', 909, 910)] + four_styles()[1..],
  ] {
    choose_again(tab, "Old file", others)
    tab.reload()
    expect problems(tab) == [
      "These answers were filled in for other old files. Open the new files again, or start over.",
    ]
  }

  choose_again(tab, "Old file", four_styles())
  expect advice(tab) == "New family name" and style_table(tab) == bolder_table
}

test "a comparison asks before it replaces a family's answers, and keeps the delivery" {
  set_time_limit(120s)
  tab = with_family(bolder_e())
  tab.click("Go to Customers")
  tab.click("It arrives by itself, as a web font or a subscription does")
  choose_again(tab, "New file", roomier_e())
  tab.click("Cancel")
  expect advice(tab) == "New family name" and style_table(tab) == bolder_table
  choose_again(tab, "New file", roomier_e())
  tab.click("Replace them")
  expect advice(tab) == "New family name"
  expect style_table(tab)[0] == "Regular|New family name|400|90|15"
}

test "one old file and one new one are no longer a family" {
  set_time_limit(120s)
  tab = with_family(each(bolder_e(), [redrawn("Regular")].list()))
  choose_again(tab, "Old file", [liberation("Italic")])
  expect problems(tab).any(it => it.starts_with("These answers were filled in for "))
  choose_again(tab, "New file", [Design { ..redrawn("Italic"), style: "Cursive" }])
  tab.click("Replace them")
  tab.reload()
  expect advice(tab) == "Quiet fix" and style_table(tab) == []
  expect notes(tab).ends_with("What changed\n- Redrawn: some outlines")
}

test "opening one old file by mistake loses no answers, in a family or out of one" {
  set_time_limit(120s)
  tab = with_one_font(redrawn("Regular"), liberation("Regular"))
  choose_again(tab, "Old file", four_styles())
  expect advice(tab) == ""
  choose_again(tab, "Old file", [liberation("Regular")])
  expect advice(tab) == "Quiet fix" and style_table(tab) == []

  two = [liberation("Regular"), liberation("Italic")]
  choose_again(tab, "Old file", two)
  choose_fonts(tab, "New file", [redrawn("Regular")])
  tab.click("Replace them")
  tab.click("Italic is dropped")
  choose_fonts(tab, "Old file", [Design { ..liberation("Bold"), style: "" }])
  tab.click("Letter shapes")
  expect advice(tab) == ""
  choose_again(tab, "Old file", two)
  expect advice(tab) == "New family name"
}

test "two tabs share a family, and neither loses the other's answers" {
  set_time_limit(120s)
  (first, second) = (with_family(bolder_e()), open_tab("/"))
  second.type("Style", "Italic")
  first.click("Letter widths")
  second.click("Something else")
  for tab in [first, second] {
    expect advice(tab) == "Update with a warning"
    expect style_table(tab).has("Italic|Update with a warning|400|0|0")
  }

  choose_again(first, "New file", roomier_e())
  choose_again(second, "Old file", four_styles()[..2])
  first.click("Replace them")
  expect first.is_visible("The old files were changed in another tab. Open the new files again.")
  expect advice(first) == ""
}

test "starting over forgets the family" {
  set_time_limit(120s)
  tab = with_family(bolder_e())
  tab.click("Start over")
  tab.click("Clear them")
  tab.reload()
  expect tab.is_disabled("New file") and problems(tab) == ["Tick at least one kind of change."]
}

test "24 styles can be dropped and 24 added, and each has its row" {
  set_time_limit(120s)
  fonts = List.filled_by(48, at => Design { ..liberation("Regular"), style: "W{at}" })
  tab = with_family(fonts[24..], fonts[..24])
  for at in 0..24 { tab.click("W{at} is dropped") }
  tab.reload()
  expect advice(tab) == "New family name" and style_table(tab).size == 48
}

test "random use never breaks a family" {
  set_time_limit(240s)
  tab = with_family(bolder_e()[..3])
  tab.click("Italic ships unchanged")
  tab.click("Go to Advice")
  tab.run_random_steps(40)
}

test "an old file with no style name can't begin a family, but can be compared with one file" {
  set_time_limit(120s)
  tab = with_family(
    [redrawn("Regular"), redrawn("Bold")],
    [Design { ..liberation("Regular"), style: "" }],
  )
  expect tab.is_visible(
    "The old file, Liberation Serif 1.070, can’t be used. It has no style name."
  )
  expect ticks(tab) == []
  choose_fonts(tab, "New file", [redrawn("Regular")])
  expect advice(tab) == "Quiet fix"
}
