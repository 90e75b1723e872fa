import ../advice/survey { Sample, Survey }
import ../interview/interview { Interview, Naming }
import ../setting/fixtures { small_font }
import ../setting/font { Pair }

fn notes(advice: Advice, changes: [Change], text: Str = "", is_exact: Bool = false) -> Text {
  release = Release(small_font(), changes)
  interview = Interview {
    naming: Naming { family: "Quay" },
    font: Answers { topics: [:shapes], redrawn: "a b" },
  }

  survey = Survey(release, [Sample { title: "Sample", text }])
  write_notes(interview, release, survey, advice, is_exact).text
}

test "a quiet fix has no warning and no example" {
  expect notes(:quiet_fix, []).lines() == [
    "Quay 1.001",
    "",
    "A maintenance update. No width, pair spacing or line height has changed, so text that's set in "
      + "Quay 1.000 keeps its line breaks.",
    "",
    "What changed",
    "- Redrawn: a b",
  ]
}

test "a snug example says which version breaks" {
  longer = notes(:warning, [:width('a', 500, 510)], "a b a ab")
  expect longer.contains("documents that are set in Quay 1.000 may reflow")
  expect longer.contains("- Width of a: 500 → 510 units\n")
  expect longer.contains("20 units longer, at 1000 to the em. In a frame that just held them,")
  expect longer.ends_with("Quay 1.000\n    a ab\n\nQuay 1.100\n    a\n    ab")

  shorter = notes(:warning, [:spacing(Pair { left: 'a', right: 'b' }, -20, -21)], "a b a ab")
  expect shorter.contains("- Spacing of a b: −20 → −21 units")
    and shorter.contains("1 unit shorter")
  expect shorter.ends_with("Quay 1.000\n    a\n    ab\n\nQuay 1.100\n    a ab")
}

test "an example in a column shows the lines of both versions" {
  // 17 a's and their spaces grow from 12,500 units to 12,840.
  expect notes(:new_name, [:width('a', 500, 520)], "a ".repeat(17), is_exact: true).ends_with("""
    At 10 pt in a 128 pt column, flush left, without hyphenation or ligatures:

    Quay 1.000
        a a a a a a a a a a a a a a a a a

    Quay Next
        a a a a a a a a a a a a a a a a
        a
    """)
}

test "removals and heights are listed, however many widths come first" {
  was = small_font().heights
  var changes = List.filled_by(15, at => Change.width(Char('A' + u8(at)), 600, 610))
  changes.push(:removal('¤', 700))
  changes.push(:heights(was, Heights { ..was, line_gap: 300 }))

  text = notes(:new_name, changes)
  expect text.contains("- Removed: ¤ (")
  expect text.contains("of L: 600 → 610 units\n- And 3 more in widths or pair spacing\n")
  expect text.contains("- Line gap: 200 → 300 units\n- Line height: 1200 → 1300 units\n")
  expect text.ends_with("holds 40 lines of Quay 1.000 can hold 36 of Quay Next.")
}

// Liberation Serif kerns its A against the space. With that, "A A" gets longer here, not shorter.
test "the example of a removed character says what it takes for granted" {
  text = notes(:new_name, [:removal('A', 722)])
  expect text.contains("These words are 44 units shorter")
  expect text.contains(
    "without hyphenation, ligatures or kerning, and with an empty box for a removed character:"
  )
}

// How much longer "x x" gets, if it's set as the notes say. `kerns` are those between x and the
// space in each version, which the page wasn't told.
fn true_growth(text: Str, widths: (Int, Int), kerns: (Int, Int)) -> Int {
  is_kerned = not text.contains("or kerning")
  2 * (widths.1 - widths.0) + if is_kerned { kerns.1 - kerns.0 } else { 0 }
}

fn expect_to_hold(change: Change, widths: (Int, Int), kerns: (Int, Int), is_exact: Bool) {
  text = notes(:warning, [change], is_exact: is_exact)
  units = true_growth(text, widths, kerns)
  way = if units > 0 { "longer" } else { "shorter" }
  expect text.contains("These words are {units.abs().with_noun("unit", "units")} {way}")
}

test "set as the notes say, an example holds whatever kerning the page doesn't know" (
  width: u8,
  old_kern: i8,
  new_kern: i8,
) {
  was = 701 + Int(width)
  for (char, is_exact) in [('A', false), ('Ж', false), ('Ж', true)] {
    expect_to_hold(:removal(char, was), (was, 700), (old_kern, 0), is_exact)
  }

  // Two files can differ in pairs that aren't read.
  expect_to_hold(:width('Ж', was, 700), (was, 700), (old_kern, new_kern), true)
}

// The real font kerns all three pairs of a removed x and the space, and she lists any of them.
test "set as the notes say, a removed character's example holds whichever pairs are listed" {
  char: Char = each('A', 'Ж')
  real = [(char, ' ', each(0, -55)), (' ', char, each(0, -40)), (char, char, each(0, 15))]
  var changes: List<Change> = [:removal(char, 722)]
  for (left, right, units) in real {
    if each(false, true) { changes.push(:spacing(Pair { left, right }, units, 0)) }
  }

  release = Release(small_font(), changes)
  written = write_notes(Interview {}, release, Survey {}, :new_name, char == 'Ж')
  if written.example is some(example) {
    text = example.text.quote(0, 1)
    is_kerned = not written.text.contains("or kerning")
    lost = real.sum(((left, right, units)) => {
      if is_kerned and text.contains("{left}{right}") { units } else { 0 }
    })

    expect growth(release, example.text) == (700 - 722) * (example.text.chars.size - 1) - lost
  } else {
    expect 1 < changes.size < 4
  }
}

test "an example that counts a pair doesn't ask for kerning to be off" {
  expect notes(:new_name, [:removal('b', 600)], is_exact: true).contains(
    "230 units longer, at 1000 to the em. In a frame that just held them, without hyphenation or "
      + "ligatures, and with an empty box for a removed character:"
  )
}

test "a choice replaces the example, unless it can't be used" {
  // 17 a's break in 128 pt, and 18 in 136 pt.
  release = Release(small_font(), [:width('a', 500, 520)])
  survey = Survey(release, [
    Sample { title: "Hers", text: "a ".repeat(18), is_private: true },
    Sample { title: "First", text: "a ".repeat(17) },
    Sample { title: "Second", text: "a ".repeat(18) },
  ])

  (sample, column, has_file, obstacle): (Str, Int, Bool, Obstacle?) = each(
    ("Second", 8, true, none),
    ("Second", 9, true, some(Obstacle.unmoved)),
    ("Second", 8, false, some(Obstacle.estimated)),
    ("Hers", 8, true, some(Obstacle.private)),
    ("Third", 8, true, some(Obstacle.skipped)),
  )

  own = write_notes(Interview {}, release, survey, :warning, has_file)
  interview = Interview { example_choice: Choice { sample, column } }
  written = write_notes(interview, release, survey, :warning, has_file)
  expect own.obstacle is none and written.obstacle == obstacle
  expect written.text
    == if obstacle is none {
      own.text.replace("128 pt", "136 pt").replace("    a a", "    a a a")
    } else {
      own.text
    }
}

test "each version's lines are a passage of their own" {
  expect passages("Quay 1\n    a b\n\nQuay 2\n    a\n    b\n\nPages")
      .map(it => (it.text, it.is_setting))
    == [
      ("Quay 1\n", false), ("    a b", true), ("\n\nQuay 2\n", false), ("    a\n    b", true),
      ("\n\nPages", false),
    ]
}

test "the passages make up the notes" (lines: List<(Bool, Text)>) {
  text =
    lines.map(((is_indented, line)) => if is_indented { "    {line}" } else { line }).join("\n")
  expect passages(text).map(it => it.text).join("") == text
}
