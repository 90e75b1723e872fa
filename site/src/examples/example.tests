import unicode
import ../advice/release { Change, Release }
import ../advice/survey { Survey }
import ../setting/fixtures { small_font }
import ../setting/font { Font, Pair, Width }
import ./search { find_example }
import ./trying { example_for, shown }

// The small font kerns b against the space.
test "a removed character's pairs are only counted if all those in the example are known" {
  removal = Change.removal('b', 600)
  expect example_for([removal], "ab ab ab ab") is none
  expect shown(example_for([removal], "", is_exact: true)) == "b b → b/b"
  expect shown(example_for([removal, :spacing(Pair { left: ' ', right: 'b' }, 0, 0)], ""))
    == "b b → b/b"
}

// HarfBuzz sets the first three alike, however wide the font says that they are.
test "a character that apps give no width makes no example" {
  char: Char = each('\u{ad}', '\u{200b}', '\u{301}', '\u{0}')
  expect shown(example_for([each(Change.width(char, 300, 0), :removal(char, 300))], "a b"))
    == "none"
}

test "it doesn't take the place of an example that's true" {
  found = example_for([:width('\u{ad}', 300, 0), :width('¤', 500, 510)], "a b")
  expect shown(found) == "¤ ¤ → ¤/¤"
}

// The ranges whose Joining_Type is D, R, L or C in Unicode 14, but for the invisible joiner.
const joining_ranges = [
  (0x620, 0x620), (0x622, 0x64a), (0x66e, 0x66f), (0x671, 0x673), (0x675, 0x6d3), (0x6d5, 0x6d5),
  (0x6ee, 0x6ef), (0x6fa, 0x6fc), (0x6ff, 0x6ff), (0x710, 0x710), (0x712, 0x72f), (0x74d, 0x77f),
  (0x7ca, 0x7ea), (0x7fa, 0x7fa), (0x840, 0x858), (0x860, 0x860), (0x862, 0x865), (0x867, 0x86a),
  (0x870, 0x886), (0x889, 0x88e), (0x8a0, 0x8ac), (0x8ae, 0x8c8), (0x1807, 0x1807),
  (0x180a, 0x180a), (0x1820, 0x1878), (0x1887, 0x18a8), (0x18aa, 0x18aa), (0xa840, 0xa872),
  (0x10ac0, 0x10ac5), (0x10ac7, 0x10ac7), (0x10ac9, 0x10aca), (0x10acd, 0x10ae1),
  (0x10ae4, 0x10ae4), (0x10aeb, 0x10aef), (0x10b80, 0x10b91), (0x10ba9, 0x10bae),
  (0x10d00, 0x10d23), (0x10f30, 0x10f44), (0x10f51, 0x10f54), (0x10f70, 0x10f81),
  (0x10fb0, 0x10fb0), (0x10fb2, 0x10fb6), (0x10fb8, 0x10fbf), (0x10fc1, 0x10fc4),
  (0x10fc9, 0x10fcb), (0x1e900, 0x1e943),
]

// The rule for a true example shares `is_joining` with the code, so Unicode's own list is tried
// here.
test "a character that joins is only ever shown alone" {
  for (first, last) in joining_ranges {
    for code in first..=last {
      char = Char.of(u32(code)) else panic("not a character")
      wider = Change.width(char, 500, 510)
      expect shown(example_for([wider], "")) == "{char} {char} → {char}/{char}"
      expect example_for([:spacing(Pair { left: char, right: char }, 0, 5)], "") is none

      // Only two of them side by side would show this, since the space cancels it out.
      expect shown(example_for([wider, :width(' ', 250, 230)], "")) == "a/a → a a"
    }
  }
}

test "a pair still gets an example if one of its characters doesn't join" {
  // These are Mongolian, which joins and doesn't run from right to left.
  (left, right): (Char, Char) =
    each(('\u{1820}', '\u{1802}'), ('a', '\u{1820}'), ('\u{1811}', '\u{1812}'))
  expect example_for([:spacing(Pair { left, right }, 0, 5)], "") is not none
}

test "a right-to-left pair gets none, unless its example reads the same both ways" {
  (left, right): (Char, Char) = each(('ب', '،'), ('a', 'ب'), ('١', '٢'), ('א', 'ב'), ('١', ' '))
  expect example_for([:spacing(Pair { left, right }, 0, 5)], "") is none
  expect shown(example_for([:spacing(Pair { left: 'א', right: ' ' }, 0, 5)], "")) == "א א → א/א"
}

const mixed_chars: List<Char> = ['\u{5d0}', '\u{5d1}', 'a', '.', ' ', '\u{a0}']

// As an app sets it, with Left and Right as they're seen. It doesn't kern where the direction
// turns.
fn width_as_seen(font: Font, chars: [Char]) -> Int {
  is_hebrew = chars.map(char => unicode.script(char) == :hebrew)
  is_mixed = is_hebrew.has(true) and chars.has('a')
  seen: List<Char> = if is_hebrew.has(true) and not is_mixed { chars.reversed() } else { chars }
  var width = seen.sum(char => Int(font.advance(char)))
  for at in 1..seen.size {
    if not is_mixed or is_hebrew[at - 1] == is_hebrew[at] {
      width += font.kern(seen[at - 1], seen[at])
    }
  }

  width
}

test "an example grows by what it says, whichever way it runs, and a wider letter gets one" (
  pairs: List<(u8, u8, i8)>,
  wider: u8?,
) {
  var changes = List<Change>()
  for (left, right, units) in pairs[..min(3, pairs.size)] {
    changes.push(
      :spacing(Pair { left: mixed_chars[left % 6], right: mixed_chars[right % 6] }, 0, units)
    )
  }

  if wider is some(letter) { changes.push(:width(mixed_chars[letter % 2], 1369, 1969)) }
  font = Font {
    ..small_font(),
    widths: Map.of(mixed_chars, char => (char, Width(1369))),
    kerning: Map(),
  }

  release = Release(font, changes)
  found = find_example(release, Survey(release, []), _ => false)
  expect wider is none or found is not none
  if found is some(it) {
    expect growth(release, it.text)
      == width_as_seen(release.after, it.text.chars) - width_as_seen(release.before, it.text.chars)
  }
}

const right_to_left_scripts =
  "Adlm Arab Armi Avst Chrs Cprt Elym Gara Hatr Hebr Hung Khar Lydi Mand "
    + "Mani Mend Merc Mero Narb Nbat Nkoo Orkh Ougr Palm Phli Phlp Phnx Prti Rohg Samr Sarb Sidt Sogd "
    + "Sogo Syrc Thaa Yezi"

// The rule shares `is_right_to_left` with the code, so the scripts are tried here by their names.
test "no character of a right-to-left script gets an example of a pair" {
  set_time_limit(120s)
  for script in right_to_left_scripts.words() {
    bounds = unicode.property_ranges(script) else panic("no such script")
    for range in bounds.chunks(2) {
      for code in range[0]..=range[1] {
        left = Char.of(u32(code)) else panic("not a character")
        expect example_for([:spacing(Pair { left, right: '.' }, 0, 5)], "") is none
      }
    }
  }
}
