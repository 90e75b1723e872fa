import ../setting/fixtures { small_font }
import ../setting/font { Heights, Pair, Width }
import ../setting/stand_ins { stand_in }
import ./samples { samples }
import ./survey { Sample, column_count }

fn example(changes: [Change], text: Str, is_exact: Bool = false) -> Example? {
  release = Release(small_font(), changes)
  find_example(release, Survey(release, [Sample { title: "Sample", text }]), _ => is_exact)
}

fn shown(found: Example?) -> Text {
  it = found else return "none"
  [it.before, it.after]
    .map(lines => lines.map(line => it.text.quote(line.first, line.last)).join("/"))
    .join(" → ")
}

test "with true widths, the example begins at the first line that moves" {
  // The last three words grow from 5,000 + 250 + 6,000 + 220 + 6,000 = 17,470 units to 17,670,
  // which shows only in the column of 176 pt.
  (a, b) = ("a".repeat(10), "b".repeat(10))
  found = example([:width('a', 500, 520)], "{b}{b}{b}{b}{b} {a} {b} {b}", is_exact: true)
  expect found?.frame == Frame.column(28)
  expect shown(found) == "{a} {b} {b} → {a} {b}/{b}"
}

fn choose(changes: [Change], sample: Sample, column: Column, is_exact: Bool = true) -> Example {
  release = Release(small_font(), changes)
  choice = Choice { sample: "Sample", column }
  chosen_example(release, Survey(release, [sample]), choice, _ => is_exact)
}

test "she can choose a column, but not one that would make an untrue or a private example" {
  // 18 a's and their spaces grow from 13,250 units to 13,610, so they break in 136 pt.
  sample = Sample { title: "Sample", text: "a ".repeat(18) }
  wider: List<Change> = [:width('a', 500, 520)]
  found = choose(wider, sample, 8)
  expect found.frame == Frame.column(8)
  expect shown(found) == "{"a ".repeat(17)}a → {"a ".repeat(16)}a/a"

  expect choose(wider, sample, 9) fails :unmoved
  expect choose(wider, sample, 8, is_exact: false) fails :estimated
  expect choose(wider, Sample { ..sample, is_private: true }, 8) fails :private
  expect choose(wider, Sample { ..sample, text: "α β" }, 8) fails :skipped
}

// A slow model on the whole paragraph, as the proof sheet sets it. An example runs from the first
// line that differs to the end of the next one, in whichever version that reaches further.
fn from_the_sheet(release: Release, text: Paragraph, column: Column) -> Text {
  (before, after) = (set_in(release.before, text, column), set_in(release.after, text, column))
  if before == after { return "none" }

  var at = 0
  while before[at] == after[at] { at += 1 }
  end = max((before.get(at + 1) else before[at]).last, (after.get(at + 1) else after[at]).last)
  [before, after]
    .map(lines => {
      quoted = lines[at..].filter(line => line.first <= end)
      quoted.map(line => text.quote(line.first, min(line.last, end))).join("/")
    })
    .join(" → ")
}

test "any column that moves can be chosen, and its example has the proof sheet's lines" {
  change = each(
    Change.width('e', 444, 464),
    :width('e', 444, 300),
    :width('e', 444, 9000),
    :width(' ', 250, 251),
    :removal('a', 444),
  )

  release = Release(stand_in(:serif, 1000), [change])
  survey = Survey(release, samples)
  expect survey.moved() > 0
  for trial in survey.trials {
    for column in 0..column_count {
      choice = Choice { sample: trial.title, column }
      found = some(chosen_example(release, survey, choice, _ => true)) catch :unmoved { none }
      expect shown(found) == from_the_sheet(release, trial.paragraph, column)
    }
  }
}

test "with stand-in widths, it's the phrase that changes most, in a snug frame" {
  expect shown(example([:width('a', 500, 501)], "b b a b a aa b")) == "a aa → a/aa"
  expect shown(example([:width('a', 500, 499)], "b b a b a aa b")) == "a/aa → a aa"
}

test "a change that no sample shows gets a string of its own" {
  expect shown(example([:width('¤', 500, 510)], "a b a b")) == "¤ ¤ → ¤/¤"
  expect shown(example([:spacing(Pair { left: 'b', right: 'a' }, 0, 5)], "")) == "ba ba → ba/ba"
  expect shown(example([:removal('a', 500)], "ab ab ab ab")) == "a a → a/a"
  expect shown(example([:width('a', 500, 502), :width(' ', 250, 246)], "")) == "aa a → aa/a"
}

// The small font kerns b against the space.
test "a removed character's pairs are only counted if all those in the example are known" {
  removal = Change.removal('b', 600)
  expect example([removal], "ab ab ab ab") is none
  expect shown(example([removal], "", is_exact: true)) == "b b → b/b"
  expect shown(example([removal, :spacing(Pair { left: ' ', right: 'b' }, 0, 0)], ""))
    == "b b → b/b"
}

test "there's no example if no line can move" {
  expect example([], "a b a b", is_exact: each(false, true)) is none
  expect example([:unmeasured, :removal('¤', 700)], "a b a b") is none
}

fn expect_to_hold(letter: u8, step: i8, others: [u8], kern: i8) {
  change = Change.width(Char('a' + letter % 26), 500, 500 + Int(step))
  guessed = Release(stand_in(:serif, 1000), [change])
  found = find_example(guessed, Survey(guessed, samples[..1]), _ => false) else panic("no example")

  var font = stand_in(:sans, 1000)
  for at, char in found.text.chars {
    font.widths[char] = 4 * Int(others.get(at) else 100)
    if at > 0 {
      font.kerning[Pair { left: found.text.chars[at - 1], right: char }] = kern
    }
  }

  real = Release(font, [change])
  expect check(real, found.text, :snug) is not none
  expect growth(real, found.text) == growth(guessed, found.text)
}

test "an example that's found with stand-in widths holds in a font with any others" (
  letter: u8,
  step: i8,
  others: List<u8>,
  kern: i8,
) {
  if step != 0 { expect_to_hold(letter, step, others, kern) }
}

test "it holds even if the kerning is tighter than the letters are wide" {
  expect_to_hold(0, 1, [0; 17], -63)
}

test "a page breaks elsewhere when the line height changes, however little" {
  was = small_font().heights
  taller = Release(small_font(), [:heights(was, Heights { ..was, line_gap: 201 })])
  shorter = Release(small_font(), [:heights(was, Heights { ..was, line_gap: 0 })])
  expect find_page_break(taller) == PageBreak { depth: 48_000, before: 40, after: 39 }
  expect find_page_break(shorter) == PageBreak { depth: 40_000, before: 33, after: 40 }
  expect find_page_break(Release(small_font(), [])) is none
}

// A font of capitals only, or of another script, can set none of the samples.
test "a changed space gets an example even if no sample can be set" {
  expect shown(example([:width(' ', 250, 260)], "α β")) == "a a → a/a"
  expect shown(example([:removal(' ', 250)], each("α β", "b b"))) == "a a → a/a"
}

// The claim that an example is found leaves out spaces and dashes.
test "any one change gets an example, even of a space or a dash" {
  (left, right): (Char, Char) = (each('a', '-', ' ', '\u{a0}'), each('b', '-', ' ', '\u{a0}'))
  width = small_font().widths.get(left) else 250
  (kern, step) = (small_font().kern(left, right), each(-1, 1))
  expect example([:width(left, width, width + step)], "") is not none
  expect example([:removal(left, width)], "") is not none

  // The word space is never set beside another space.
  respaced = example([:spacing(Pair { left, right }, kern, kern + step)], "")
  expect (respaced is none) == ([left, right].has(' ') and left.is_space() and right.is_space())
}

test "a private sample isn't quoted, even if its widths are known" {
  is_exact = each(false, true)
  release = Release(small_font(), [:width('a', 500, 520)])
  survey = Survey(release, [Sample { title: "Hers", text: "bab ".repeat(30), is_private: true }])
  expect survey.moved() > 0
  expect shown(find_example(release, survey, _ => is_exact)) == "a a → a/a"
}

// HarfBuzz sets the first three alike, however wide the font says that they are.
test "a character that apps give no width makes no example" {
  char: Char = each('\u{ad}', '\u{200b}', '\u{301}', '\u{0}')
  expect shown(example([each(Change.width(char, 300, 0), :removal(char, 300))], "a b")) == "none"
}

test "it doesn't take the place of an example that's true" {
  found = example([:width('\u{ad}', 300, 0), :width('¤', 500, 510)], "a b")
  expect shown(found) == "¤ ¤ → ¤/¤"
}

test "a changed no-break space gets an example, between letters" {
  found = example([:width('\u{a0}', 300, 250)], "a b")
  expect shown(found) == "a\u{a0}a/a\u{a0}a → a\u{a0}a a\u{a0}a"
}

// The ranges whose Joining_Type is D, R, L or C in Unicode 14, but for the invisible joiner.
const joining_ranges = [
  (0x620, 0x620), (0x622, 0x64a), (0x66e, 0x66f), (0x671, 0x673), (0x675, 0x6d3), (0x6d5, 0x6d5),
  (0x6ee, 0x6ef), (0x6fa, 0x6fc), (0x6ff, 0x6ff), (0x710, 0x710), (0x712, 0x72f), (0x74d, 0x77f),
  (0x7ca, 0x7ea), (0x7fa, 0x7fa), (0x840, 0x858), (0x860, 0x860), (0x862, 0x865), (0x867, 0x86a),
  (0x870, 0x886), (0x889, 0x88e), (0x8a0, 0x8ac), (0x8ae, 0x8c8), (0x1807, 0x1807),
  (0x180a, 0x180a), (0x1820, 0x1878), (0x1887, 0x18a8), (0x18aa, 0x18aa), (0xa840, 0xa872),
  (0x10ac0, 0x10ac5), (0x10ac7, 0x10ac7), (0x10ac9, 0x10aca), (0x10acd, 0x10ae1),
  (0x10ae4, 0x10ae4), (0x10aeb, 0x10aef), (0x10b80, 0x10b91), (0x10ba9, 0x10bae),
  (0x10d00, 0x10d23), (0x10f30, 0x10f44), (0x10f51, 0x10f54), (0x10f70, 0x10f81),
  (0x10fb0, 0x10fb0), (0x10fb2, 0x10fb6), (0x10fb8, 0x10fbf), (0x10fc1, 0x10fc4),
  (0x10fc9, 0x10fcb), (0x1e900, 0x1e943),
]

// The claim on an example shares `is_joining` with the code, so Unicode's own list is tried here.
test "a character that joins is only ever shown alone" {
  for (first, last) in joining_ranges {
    for code in first..=last {
      char = Char.of(u32(code)) else panic("not a character")
      wider = Change.width(char, 500, 510)
      expect shown(example([wider], "")) == "{char} {char} → {char}/{char}"
      expect example([:spacing(Pair { left: char, right: char }, 0, 5)], "") is none

      // Only two of them side by side would show this, since the space cancels it out.
      expect shown(example([wider, :width(' ', 250, 230)], "")) == "a/a → a a"
    }
  }
}

test "a pair still gets an example if one of its characters doesn't join" {
  // These are Mongolian, which joins and doesn't run from right to left.
  (left, right): (Char, Char) =
    each(('\u{1820}', '\u{1802}'), ('a', '\u{1820}'), ('\u{1811}', '\u{1812}'))
  expect example([:spacing(Pair { left, right }, 0, 5)], "") is not none
}

test "a right-to-left pair gets none, unless its example reads the same both ways" {
  (left, right): (Char, Char) = each(('ب', '،'), ('a', 'ب'), ('١', '٢'), ('א', 'ב'), ('١', ' '))
  expect example([:spacing(Pair { left, right }, 0, 5)], "") is none
  expect shown(example([:spacing(Pair { left: 'א', right: ' ' }, 0, 5)], "")) == "א א → א/א"
}

const mixed_chars: List<Char> = ['\u{5d0}', '\u{5d1}', 'a', '.', ' ', '\u{a0}']

// As an app sets it, with Left and Right as they're seen. It doesn't kern where the direction
// turns.
fn width_as_seen(font: Font, chars: [Char]) -> Int {
  is_hebrew = chars.map(char => unicode.script(char) == :hebrew)
  is_mixed = is_hebrew.has(true) and chars.has('a')
  seen: List<Char> = if is_hebrew.has(true) and not is_mixed { chars.reversed() } else { chars }
  var width = seen.sum(char => Int(font.advance(char)))
  for at in 1..seen.size {
    if not is_mixed or is_hebrew[at - 1] == is_hebrew[at] {
      width += font.kern(seen[at - 1], seen[at])
    }
  }

  width
}

test "an example grows by what it says, whichever way it runs, and a wider letter gets one" (
  pairs: List<(u8, u8, i8)>,
  wider: u8?,
) {
  var changes = List<Change>()
  for (left, right, units) in pairs[..min(3, pairs.size)] {
    changes.push(
      :spacing(Pair { left: mixed_chars[left % 6], right: mixed_chars[right % 6] }, 0, units)
    )
  }

  if wider is some(letter) { changes.push(:width(mixed_chars[letter % 2], 1369, 1969)) }
  font = Font {
    ..small_font(),
    widths: Map.of(mixed_chars, char => (char, Width(1369))),
    kerning: Map(),
  }

  release = Release(font, changes)
  found = find_example(release, Survey(release, []), _ => false)
  expect wider is none or found is not none
  if found is some(it) {
    expect growth(release, it.text)
      == width_as_seen(release.after, it.text.chars) - width_as_seen(release.before, it.text.chars)
  }
}

const right_to_left_scripts =
  "Adlm Arab Armi Avst Chrs Cprt Elym Gara Hatr Hebr Hung Khar Lydi Mand "
    + "Mani Mend Merc Mero Narb Nbat Nkoo Orkh Ougr Palm Phli Phlp Phnx Prti Rohg Samr Sarb Sidt Sogd "
    + "Sogo Syrc Thaa Yezi"

// The claim shares `is_right_to_left` with the code, so the scripts are tried here by their names.
test "no character of a right-to-left script gets an example of a pair" {
  set_time_limit(120s)
  for script in right_to_left_scripts.words() {
    bounds = unicode.property_ranges(script) else panic("no such script")
    for range in bounds.chunks(2) {
      for code in range[0]..=range[1] {
        left = Char.of(u32(code)) else panic("not a character")
        expect example([:spacing(Pair { left, right: '.' }, 0, 5)], "") is none
      }
    }
  }
}
