import ./answers { Topic }

fn row(topic: Topic, first: Str, before: Str, after: Str, second: Str = "") -> Row {
  Row { id: 1, topic, first, second, before, after }
}

fn mistake(typed: Row) -> Text {
  _ = read_row(typed) catch e { return e.message }
  "none"
}

test "each kind of row is read" {
  expect read_row(row(:widths, "e", "444", " 460")) == :width('e', 444, 460)
  expect read_row(row(:removals, "space", "250", "")) == :removal(' ', 250)
  expect read_row(row(:pairs, "T", "−80", "+5", second: "o"))
    == :spacing(Pair { left: 'T', right: 'o' }, -80, 5)
}

test "a mistake is named, and a fraction is never rounded away" {
  expect mistake(row(:widths, "e", "444", "")) == "Give the new width."
  expect mistake(row(:widths, "e", "444", "444.4")) == "The new width must be a whole number."
  expect mistake(row(:widths, "e", "-1", "4")) == "The old width must be from 0 to 65,535."
  expect mistake(row(:widths, "fi", "1", "2")).starts_with("Give one character")
  expect mistake(row(:pairs, "T", "1", "2")).starts_with("Give one character")
  expect mistake(row(:pairs, "T", "1", "40000", second: "o")).starts_with("The new spacing must")
}

test "a descender may have either sign, but a line needs some height" {
  typed = TypedHeights { ascender: "800", descender: each("200", "-200"), line_gap: "90" }
  expect read_heights(typed, "old") == Heights { ascender: 800, descender: 200, line_gap: 90 }
  expect read_heights(TypedHeights { ascender: "0", descender: "0" }, "old") fails Mistake { .. }
}
