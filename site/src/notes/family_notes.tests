import ../family/families {
  bolder_e, compared, four_styles, liberation, redrawn, roomier_e, widened,
}
import ../family/judging { assess_family }
import ../family/roster { Fate }
import ../interview/interview { Interview, Naming }
import ../opentype/designs { Design }

fn draft(
  new_designs: [Design],
  old_designs: [Design] = four_styles(),
  italic: Fate = :kept,
  new_version: Str = "",
  choice: Choice? = none,
) -> Text {
  (interview, compared_family) = compared(old_designs, new_designs)
  var family = copy compared_family
  family.roster.fates = Map.of_pairs([("italic", italic), ("bold", :kept), ("bolditalic", :kept)])
  verdict = assess_family(family).verdict else panic("no advice")
  naming = Naming { ..interview.naming, new_version }
  write_family_notes(Interview { ..interview, naming, example_choice: choice }, verdict).text
}

test "each style's changes are under its name, and the example is the gravest style's" {
  text = draft(bolder_e())
  expect text.starts_with(
    "Liberation Serif Next\n\nThis is a new family, which installs beside Liberation Serif 1.070"
  )

  expect text.ends_with("""
    What changed

    Bold
    - Width of e: 909 → 1009 units

    Bold Italic
    - Width of Q: 1479 → 1480 units

    Regular
    - Redrawn: some outlines

    Unchanged style: Italic

    Example
    At 10 pt in a 214 pt column, flush left, without hyphenation or ligatures:

    Liberation Serif Bold 1.070
        will write?” her aunt had asked. Yes, she had said,
        every week; but the jetty was a gray line now, the

    Liberation Serif Next Bold
        will write?” her aunt had asked. Yes, she had
        said, every week; but the jetty was a gray line
        now, the
    """)
}

test "the example is from the style in which most layouts break differently" {
  text = draft(roomier_e())
  expect text.starts_with(
    "Liberation Serif 1.100\n\nBefore you update: documents that are set in Liberation Serif 1.070 may"
  )
  expect text.contains("At 10 pt in a 230 pt column")
  expect text.contains(":\n\nLiberation Serif Regular 1.070\n    ")
  expect text.contains("\n\nLiberation Serif Regular 1.100\n    ")
}

test "styles with no new file are named as dropped or unchanged" {
  kept = draft([redrawn("Regular")])
  expect kept.starts_with("Liberation Serif 1.071\n\nA maintenance update.")
  expect kept.ends_with(
    "Regular\n- Redrawn: some outlines\n\nUnchanged styles: Bold, Bold Italic and Italic"
  )
  expect draft([redrawn("Regular")], italic: :dropped)
    .ends_with("\n\nDropped style: Italic\nUnchanged styles: Bold and Bold Italic")
}

test "an added style is named, and has no example" {
  light = Design { ..liberation("Regular"), style: "ExtraLight" }
  expect draft([liberation("Regular"), light, liberation("Italic")], [liberation("Regular")])
    .ends_with("""
      What changed

      Added style: Italic (apps that faked such a style will switch to the real one, so that text may reflow)
      Added style: ExtraLight
      Unchanged style: Regular
      """)
}

fn taller_bold() -> List<Design> {
  [
    Design { ..liberation("Bold"), hhea: [1865, -443, 87] },
    Design { ..widened("Bold Italic", 'Q', 1479, 1480), style: "BoldItalic" },
  ]
}

test "the two examples may be from two styles, each with its own old version" {
  old_designs = [
    Design { ..liberation("Bold"), thousandths: 1020 },
    Design { ..liberation("Bold Italic"), thousandths: 1050 },
    Design { ..liberation("Italic"), thousandths: 1204 },
  ]

  // Bold's old version can't be the new one, or its example would have one name twice.
  text = draft(taller_bold(), old_designs, new_version: each("", "1.020"))
  expect text.starts_with("Liberation Serif 1.300\n")
    and text.contains("set in Liberation Serif 1.204 may")
  expect text.contains("These words are 1 unit longer")
  expect text.contains("\n\nLiberation Serif Bold Italic 1.050\n    ")
  expect text.contains("\n\nLiberation Serif Bold Italic 1.300\n    ")
  expect text.ends_with(
    "40 lines of Liberation Serif Bold 1.020 can hold 39 of Liberation Serif Bold 1.300."
  )
}

test "a chosen example is under its own style's name and old version" {
  old_designs = [liberation("Regular"), Design { ..liberation("Italic"), thousandths: 1020 }]
  choice = Choice { sample: "Report", column: 24, style: "italic" }
  (head, _) = draft(roomier_e()[..2], old_designs).cut_text("Example\n")
  expect draft(roomier_e()[..2], old_designs, choice: choice) == head + """
    Example
    At 10 pt in a 168 pt column, flush left, without hyphenation or ligatures:

    Liberation Serif Italic 1.020
        flow fell by a fifth, while temperature rose
        in all but two of the shaded reaches.

    Liberation Serif Italic 1.100
        flow fell by a fifth, while temperature
        rose in all but two of the shaded reaches.
    """
}

test "a choice in a style where nothing moves is never quoted from another style" {
  style: Text? = each(some("bold"), some("bolditalic"), some("light"), none)
  choice = Choice { sample: "Contract", column: 15, style }
  expect draft(roomier_e()[..3], choice: choice) == draft(roomier_e()[..3])
  expect draft(roomier_e()[..3], choice: Choice { ..choice, style: "regular" }).contains("150 pt")
}
