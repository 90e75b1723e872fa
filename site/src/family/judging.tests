import ../advice/verdict { Delivery }
import ../comparison/comparing { compare_files }
import ../interview/interview { Customers }
import ../opentype/designs { Design }
import ./families { bolder_e, compared, four_styles, picked, redrawn, roomier_e }
import ./roster { Fate, Roster, style_key }

fn family_of(new_designs: [Design]) -> Family { compared(four_styles(), new_designs).1 }

// The family's advice and then its table, or else its problems.
fn outcome(family: Family) -> List<Text> {
  assessed = assess_family(family)
  verdict = assessed.verdict else return assessed.problems.map(problem => problem.message)
  [Text(verdict.advice.name)] + verdict.styles.map(it => {
    survey = it.compared?.assessment.survey else return "{it.label.style}: {it.status.name}"
    "{it.label.style}: {it.advice.name} {survey.layouts()} {survey.moved()} {survey.resized()}"
  })
}

test "one style calls for a new name, whatever order the files come in" {
  expect outcome(family_of(each(bolder_e(), bolder_e().reversed()))) == [
    "new_name",
    "Bold: new_name 400 173 34",
    "Bold Italic: warning 400 0 0",
    "Italic: quiet_fix 400 0 0",
    "Regular: quiet_fix 400 0 0",
  ]
}

test "shares aren't pooled, and the delivery is every style's" {
  (delivery, advice) = each((Delivery.by_choice, "warning"), (Delivery.automatic, "new_name"))
  expect outcome(Family { ..family_of(roomier_e()), customers: Customers { delivery } })[..3]
    == [Text(advice), "Regular: {advice} 400 90 15", "Italic: warning 400 47 7"]
}

test "her paragraph is set in every style" {
  family = Family { ..family_of(roomier_e()), customers: Customers { own_text: "Annual report" } }
  expect outcome(family)[1..].all(row => row.contains(" 500 "))
}

test "a wrong answer is named with its style and its row" {
  var family = family_of(roomier_e())
  family.answers[family.roster.answers_key("italic") else ""].rows[0].after = "9x"
  expect assess_family(family).problems == [
    Problem {
      step: :widths,
      message: "Italic: Row 1: The new width must be a whole number.",
      row_id: 1,
      style: "italic",
    },
  ]
}

test "every old style with no new file has to be answered for" {
  var family = family_of([redrawn("Regular")])
  family.roster.fates["bold"] = :kept
  expect outcome(family) == [
    "Bold Italic has no new file. Say whether it’s dropped or ships unchanged.",
    "Italic has no new file. Say whether it’s dropped or ships unchanged.",
  ]

  family.roster.fates["bolditalic"] = :kept
  family.roster.fates["italic"] = :kept
  expect outcome(family)[..2] == ["quiet_fix", "Bold: kept"]
  family.roster.fates["italic"] = :dropped
  expect outcome(family)[..2] == ["new_name", "Italic: dropped"]
}

test "there's no advice if nothing changed" {
  var family = family_of(four_styles()[..each(3, 4)])
  family.roster.fates["bolditalic"] = :kept
  expect outcome(family) == ["No style has changed. Tick at least one kind of change."]
}

test "there's no advice without the files and answers that the roster names" {
  whole = family_of(bolder_e())
  expect outcome(Family {
    ..whole,
    old_files: whole.old_files.filter((_, it) => it.names.typographic_style != "Bold"),
  }) == ["The browser didn’t keep the old file for Bold. Open all the old files again."]

  expect outcome(Family { ..whole, answers: family_of(roomier_e()).answers }) == [
    "The browser didn’t keep your answers for Bold, Bold Italic, Italic and Regular. "
      + "Open the new files again.",
  ]

  var fewer = copy whole
  fewer.roster.opened.swap_remove("italic")
  expect outcome(fewer) == [
    "These answers were filled in for other old files. Open the new files again, or start over.",
  ]
  expect outcome(Family { ..whole, roster: Roster { opened: whole.roster.opened } })
    == ["A family needs both its old files and its new ones. Open the new files."]
}

type Plan = absent | same | redrawn | wider(by: u8) | kept | dropped | added

// A matched style's advice comes from the interview for two files, and any other's from the table
// of styles in README.md.
test "a family agrees with its styles, taken one at a time" (
  plans: (Plan, Plan, Plan, Plan),
  delivery: Delivery,
) {
  set_time_limit(120s)
  var old_designs = List<Design>(), new_designs = List<Design>(), fates = Map<Text, Fate>()
  var expected = List<(Int, Int, Text)>(), has_news = false
  for at, plan in [plans.0, plans.1, plans.2, plans.3] {
    before = four_styles()[at]
    var after = if plan == :redrawn { redrawn(before.style) } else { copy before }
    if plan is :wider(by) { after.glyph('e').width += Int(by) + 1 }
    if plan is not :absent | :added { old_designs.push(before) }
    if plan is not :absent | :kept | :dropped { new_designs.push(after) }
    if plan is :kept | :dropped {
      fates[style_key(before.style)] = if plan == :kept { :kept } else { :dropped }
    }

    has_news = has_news or plan is not :absent | :same | :kept
    (gravity, moved) = match plan {
      :absent => continue
      :same | :kept => (0, 0)
      :dropped => (2, 0)
      :added => (if before.style == "Regular" { 0 } else { 1 }, 0)
      :redrawn | :wider(_) => {
        files = picked([before, after]).map(it => it.font_file)
        alone = assess(compare_files(files[0], files[1]), Customers { delivery }, files[0].font)
        (Int(alone.verdict?.advice else panic("no advice")), alone.survey.moved())
      }
    }

    expected.push((-gravity, -moved, before.style))
  }

  var family = Family { ..compared(old_designs, new_designs).1, customers: Customers { delivery } }
  family.roster.fates = fates
  verdict = assess_family(family).verdict
  expect (verdict is not none) == (has_news and not new_designs.is_empty())
  if verdict is some(found) {
    expect found.styles.map(it => (-Int(it.advice), -it.moved(), it.label.style))
      == expected.sorted()
    expect -Int(found.advice) == expected.sorted()[0].0
  }
}
