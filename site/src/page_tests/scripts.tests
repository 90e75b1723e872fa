// Arabic and Hebrew, whose letters join or run from right to left.
import test_tabs { BrowserTab }
import ../opentype/designs { Drawing, serif }
import ./driving {
  advice, begin, choose_file, draft, noted, notes, type_pair, type_width, with_one_font,
}

with test_tabs

test "losing the Arabic comma calls for a new name, and losing the dagger for a warning" {
  (char, expected, harm) = each(
    ('،', "New family name", "Ordinary text would be left with holes"),
    ('†', "Update with a warning", "The occasional document would be left with a hole"),
  )

  var design = serif()
  design.glyphs.push(Drawing { char, width: 661 })
  tab = with_one_font(serif(), design)
  expect advice(tab) == expected and tab.is_visible("{harm} where it uses {char}")
}

// These letters are as wide as DejaVu Sans's.
const arabic: List<Drawing> = [
  Drawing { char: 'ا', width: 569 },
  Drawing { char: 'ب', width: 1928 },
]

const hebrew: List<Drawing> = [
  Drawing { char: '\u{5d0}', width: 1369 },
  Drawing { char: '\u{5d1}', width: 1184 },
]

// The old file has these letters too, if she opens it.
fn with_letters(letters: [Drawing], topic: Str, step: Str, has_file: Bool = true) -> BrowserTab {
  var design = serif()
  design.glyphs += letters
  tab = begin([topic], "Changes")
  if has_file { choose_file(tab, "Old file", design.file()) }
  tab.click("Go to {step}")
  tab
}

test "an Arabic pair is listed, but gets no example in which its letters would join" {
  tab = with_letters(arabic, "Pair spacing", "Pairs")
  type_pair(tab, "ب", "ا", "0", "−80")
  expect advice(tab) == "Update with a warning"
  expect noted(tab) == ["Spacing of ب ا: 0 → −80 units"]
  expect not draft(tab).contains("Example")
}

test "a wider Arabic letter gets an example in which it stands alone" {
  tab = with_letters(arabic, "Letter widths", "Widths")
  type_width(tab, 1, "ب", "1928", "2028")
  expect draft(tab).contains("These words are 200 units longer") and draft(tab).contains("ب ب")
}

test "a Hebrew pair is listed, but gets no example that would be set the other way round" {
  tab = with_letters(hebrew, "Pair spacing", "Pairs", has_file: each(true, false))
  type_pair(tab, "U+05D0", "U+05D1", "0", "−80")
  expect advice(tab) == "Update with a warning"
  expect noted(tab) == ["Spacing of \u{5d0} \u{5d1}: 0 → −80 units"]
  expect not draft(tab).contains("Example")
}

test "a wider Hebrew letter gets an example" {
  tab = with_letters(hebrew, "Letter widths", "Widths", has_file: each(true, false))
  type_width(tab, 1, "U+05D0", "1369", "1469")
  expect draft(tab).contains("These words are 200 units longer")
  expect notes(tab).contains("\n    \u{5d0} \u{5d0}\n")
}
