import ../setting/fixtures { small_font }

// 17 × 500 + 16 × 250 = 12,500 units, or 125 pt. With an a of 520, it's 12,840.
const one_line = "a ".repeat(17)

fn wider_a() -> Release { Release(small_font(), [:width('a', 500, 520)]) }

test "each column has its own outcome" {
  outcomes = sweep(wider_a(), Paragraph(one_line))

  // At 120 pt, 16 words took 11,750 units and now need 12,070. At 126 and 128, all 17 used to fit.
  expect outcomes[..6] == [:moved, :same, :same, :resized, :resized, :same]
  expect outcomes[6..].all(outcome => outcome == :same)
}

test "a survey adds up its samples, and leaves out one that the old version can't set" {
  survey = Survey(wider_a(), [
    Sample { title: "Moves", text: one_line },
    Sample { title: "Greek", text: "a βαβ" },
    Sample { title: "Stays", text: "b ".repeat(40) },
  ])

  expect (survey.layouts(), survey.moved(), survey.resized()) == (200, 3, 2)
  expect survey.skipped == [Skipped { title: "Greek", lacking: ['β', 'α'] }]
}

expect (points(0), points(column_count - 1)) == (120, 318)
