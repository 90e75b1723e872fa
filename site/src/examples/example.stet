// An example of line breaks, and every rule for a true one. Others only propose a text and a frame,
// and `check` decides.
import unicode
import ../advice/release { Release }
import ../advice/survey { Column, measure, points, type_size }
import ../setting/font { Font, Pair }
import ../setting/lines { Line, set_lines }
import ../setting/measuring { measure_chars, run_width }
import ../setting/paragraph { Paragraph }
import ./scripts { is_joining, is_right_to_left, is_set_at_its_width }

// A snug frame is exactly as wide as its text, in whichever version sets that narrower.
pub type Frame = column(Column) | snug

pub type Example {
  pub readonly text: Paragraph,
  pub readonly frame: Frame,
  pub readonly before: List<Line>,
  pub readonly after: List<Line>,
}
  claim @before != @after

// These are the two versions' lines, and they'd differ in a customer's document too, by the four
// rules below. `is_known` says whether the page has a character's true width and pairs.
pub spec fn Example.is_true_of(self, release: Release, is_known: fn(Char) -> Bool) -> Bool {
  room = frame_measure(release, @text, @frame)
  @before == set_lines(release.before, @text, room)
    and @after == set_lines(release.after, @text, room)
    and take_their_widths(@text.chars)
    and stand_apart(@text.chars)
    and holds_both_ways(release, @text.chars)
    and guesses_no_pair(release, @text.chars, is_known)
}

// 1. It has no character whose width apps ignore.
spec fn take_their_widths(chars: [Char]) -> Bool {
  every char in chars { is_set_at_its_width(char) }
}

// 2. It has no two letters side by side that would join.
spec fn stand_apart(chars: [Char]) -> Bool {
  every at in 1..chars.size { not (is_joining(chars[at - 1]) and is_joining(chars[at])) }
}

// 3. The page sets text from left to right. If an app would turn it round, it either counts no
// pair, or is just one letter and spaces, and so has the same pairs both ways.
pub spec fn holds_both_ways(release: Release, chars: [Char]) -> Bool {
  (every char in chars { not is_right_to_left(char) })
    or (every at in 1..chars.size { is_unkerned(release, chars[at - 1], chars[at]) })
    or (unicode.is_letter(chars[0]) and (every char in chars { char == chars[0] or char == ' ' }))
}

// 4. A removed character loses all its pairs, so to count one, the page has to know them all. An
// example that counts none is set with kerning off, so no other pair can spoil it.
pub spec fn guesses_no_pair(release: Release, chars: [Char], is_known: fn(Char) -> Bool) -> Bool {
  (every char in chars { not release.before.has(char) or release.after.has(char) })
    or (every at in 1..chars.size { is_unkerned(release, chars[at - 1], chars[at]) })
    or (every at in 1..chars.size { is_told(release, chars[at - 1], chars[at], is_known) })
}

pub spec fn is_unkerned(release: Release, left: Char, right: Char) -> Bool {
  release.before.kern(left, right) == 0 and release.after.kern(left, right) == 0
}

// The old version's kerning has an entry for each pair that was listed, even as 0.
pub spec fn is_told(release: Release, left: Char, right: Char, is_known: fn(Char) -> Bool) -> Bool {
  release.before.kerning.has(Pair { left, right }) or (is_known(left) and is_known(right))
}

// Nothing else makes an Example.
pub fn check(
  release: Release,
  text: Paragraph,
  frame: Frame,
  is_known: fn(Char) -> Bool,
) -> Example? {
  claim if result is some(example) {
    example.is_true_of(release, is_known) and example.text == text and example.frame == frame
  }

  claim if frame == :snug
      and must_break(release, text)
      and guesses_no_pair(release, text.chars, is_known) {
    result is not none
  }

  if not text.chars.all(is_set_at_its_width) { return none }
  if pairs_in(text).any(pair => is_joining(pair.left) and is_joining(pair.right)) { return none }
  if rests_on_a_turned_pair(release, text) { return none }

  room = frame_measure(release, text, frame)
  before = set_lines(release.before, text, room)
  after = set_lines(release.after, text, room)
  if before == after or guesses_a_pair(release, text, is_known) { return none }

  Example { text, frame, before, after }
}

// A frame that just holds two words in one version can't hold them in the other, and these keep the
// first three rules.
pub spec fn must_break(release: Release, text: Paragraph) -> Bool {
  is_two_words(text)
    and take_their_widths(text.chars)
    and stand_apart(text.chars)
    and holds_both_ways(release, text.chars)
    and whole_width(release.before, text) != whole_width(release.after, text)
}

pub spec fn is_two_words(text: Paragraph) -> Bool {
  text.words.size == 2 and text.words[0].start == 0 and text.words[1].end == text.chars.size
}

fn rests_on_a_turned_pair(release: Release, text: Paragraph) -> Bool {
  claim result == not holds_both_ways(release, text.chars)

  chars = text.chars
  chars.any(is_right_to_left)
    and counts_a_pair(release, text)
    and not (unicode.is_letter(chars[0]) and chars.all(char => char == chars[0] or char == ' '))
}

fn guesses_a_pair(release: Release, text: Paragraph, is_known: fn(Char) -> Bool) -> Bool {
  claim result == not guesses_no_pair(release, text.chars, is_known)

  has_removed_char(release, text)
    and counts_a_pair(release, text)
    and not pairs_in(text).all(pair => {
      release.before.kerning.has(pair) or (is_known(pair.left) and is_known(pair.right))
    })
}

pub fn has_removed_char(release: Release, text: Paragraph) -> Bool {
  text.chars.any(char => release.before.has(char) and not release.after.has(char))
}

pub fn counts_a_pair(release: Release, text: Paragraph) -> Bool {
  pairs_in(text).any(pair => {
    release.before.kern(pair.left, pair.right) != 0
      or release.after.kern(pair.left, pair.right) != 0
  })
}

fn pairs_in(text: Paragraph) -> List<Pair> {
  chars = text.chars
  List.filled_by(max(0, chars.size - 1), at => Pair { left: chars[at], right: chars[at + 1] })
}

fn frame_measure(release: Release, text: Paragraph, frame: Frame) -> Int {
  claim match frame {
    :column(column) => result == points(column) * release.before.em / type_size
    :snug => result == min(whole_width(release.before, text), whole_width(release.after, text))
  }

  match frame {
    :column(column) => measure(release.before, column)
    :snug => min(length(release.before, text), length(release.after, text))
  }
}

spec fn whole_width(font: Font, text: Paragraph) -> Int {
  run_width(font, text.chars, 0, text.chars.size)
}

fn length(font: Font, text: Paragraph) -> Int {
  claim result == whole_width(font, text)

  measure_chars(font, text.chars).last()?.right else 0
}

// How many units longer the text is in the new version, on one line.
pub fn growth(release: Release, text: Paragraph) -> Int {
  claim result == whole_width(release.after, text) - whole_width(release.before, text)

  length(release.after, text) - length(release.before, text)
}
