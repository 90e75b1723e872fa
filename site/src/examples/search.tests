import ../advice/release { Change, Release }
import ../advice/samples { samples }
import ../advice/survey { Sample, Survey }
import ../setting/fixtures { small_font }
import ../setting/font { Pair }
import ../setting/stand_ins { stand_in }
import ./example { Frame, check, growth }
import ./search { find_example }
import ./trying { example_for, shown }

test "with true widths, the example begins at the first line that moves" {
  // The last three words grow from 5,000 + 250 + 6,000 + 220 + 6,000 = 17,470 units to 17,670,
  // which shows only in the column of 176 pt.
  (a, b) = ("a".repeat(10), "b".repeat(10))
  found = example_for([:width('a', 500, 520)], "{b}{b}{b}{b}{b} {a} {b} {b}", is_exact: true)
  expect found?.frame == Frame.column(28)
  expect shown(found) == "{a} {b} {b} → {a} {b}/{b}"
}

test "with stand-in widths, it's the phrase that changes most, in a snug frame" {
  expect shown(example_for([:width('a', 500, 501)], "b b a b a aa b")) == "a aa → a/aa"
  expect shown(example_for([:width('a', 500, 499)], "b b a b a aa b")) == "a/aa → a aa"
}

test "a change that no sample shows gets a string of its own" {
  expect shown(example_for([:width('¤', 500, 510)], "a b a b")) == "¤ ¤ → ¤/¤"
  expect shown(example_for([:spacing(Pair { left: 'b', right: 'a' }, 0, 5)], "")) == "ba ba → ba/ba"
  expect shown(example_for([:removal('a', 500)], "ab ab ab ab")) == "a a → a/a"
  expect shown(example_for([:width('a', 500, 502), :width(' ', 250, 246)], "")) == "aa a → aa/a"
}

test "there's no example if no line can move" {
  expect example_for([], "a b a b", is_exact: each(false, true)) is none
  expect example_for([:unmeasured, :removal('¤', 700)], "a b a b") is none
}

fn expect_to_hold(letter: u8, step: i8, others: [u8], kern: i8) {
  change = Change.width(Char('a' + letter % 26), 500, 500 + Int(step))
  guessed = Release(stand_in(:serif, 1000), [change])
  found = find_example(guessed, Survey(guessed, samples[..1]), _ => false) else panic("no example")

  var font = stand_in(:sans, 1000)
  for at, char in found.text.chars {
    font.widths[char] = 4 * Int(others.get(at) else 100)
    if at > 0 {
      font.kerning[Pair { left: found.text.chars[at - 1], right: char }] = kern
    }
  }

  real = Release(font, [change])
  expect check(real, found.text, :snug, _ => false) is not none
  expect growth(real, found.text) == growth(guessed, found.text)
}

test "an example that's found with stand-in widths holds in a font with any others" (
  letter: u8,
  step: i8,
  others: List<u8>,
  kern: i8,
) {
  if step != 0 { expect_to_hold(letter, step, others, kern) }
}

test "it holds even if the kerning is tighter than the letters are wide" {
  expect_to_hold(0, 1, [0; 17], -63)
}

// A font of capitals only, or of another script, can set none of the samples.
test "a changed space gets an example even if no sample can be set" {
  expect shown(example_for([:width(' ', 250, 260)], "α β")) == "a a → a/a"
  expect shown(example_for([:removal(' ', 250)], each("α β", "b b"))) == "a a → a/a"
}

// The claim that an example is found leaves out spaces and dashes.
test "any one change gets an example, even of a space or a dash" {
  (left, right): (Char, Char) = (each('a', '-', ' ', '\u{a0}'), each('b', '-', ' ', '\u{a0}'))
  width = small_font().widths.get(left) else 250
  (kern, step) = (small_font().kern(left, right), each(-1, 1))
  expect example_for([:width(left, width, width + step)], "") is not none
  expect example_for([:removal(left, width)], "") is not none

  // The word space is never set beside another space.
  respaced = example_for([:spacing(Pair { left, right }, kern, kern + step)], "")
  expect (respaced is none) == ([left, right].has(' ') and left.is_space() and right.is_space())
}

test "a private sample isn't quoted, even if its widths are known" {
  is_exact = each(false, true)
  release = Release(small_font(), [:width('a', 500, 520)])
  survey = Survey(release, [Sample { title: "Hers", text: "bab ".repeat(30), is_private: true }])
  expect survey.moved() > 0
  expect shown(find_example(release, survey, _ => is_exact)) == "a a → a/a"
}

test "a changed no-break space gets an example, between letters" {
  found = example_for([:width('\u{a0}', 300, 250)], "a b")
  expect shown(found) == "a\u{a0}a/a\u{a0}a → a\u{a0}a a\u{a0}a"
}
