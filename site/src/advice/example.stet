// Finds the examples for the release notes. The searches only propose, and `check` decides.
import unicode
import ../setting/font { Font, Pair }
import ../setting/lines { Line, set_lines }
import ../setting/measuring { measure_chars, run_width, words_width }
import ../setting/paragraph { Paragraph, cut_into_words, may_break_after }
import ./release { Change, Release }
import ./survey { Column, Survey, Trial, measure, points, set_in, type_size }

const frame_lines = 40

// A snug frame is exactly as wide as its text, in whichever version sets that narrower.
pub type Frame = column(Column) | snug

pub type Example {
  pub readonly text: Paragraph,
  pub readonly frame: Frame,
  pub readonly before: List<Line>,
  pub readonly after: List<Line>,
}
  claim @before != @after
  // Otherwise the lines would differ here, and not in a customer's document.
  claim every char in @text.chars { is_set_at_its_width(char) }
  claim stand_apart(@text.chars)

// Apps hide controls and the likes of the soft hyphen, and put an accent over what comes before it,
// whatever width the font gives them.
fn is_set_at_its_width(char: Char) -> Bool {
  char is ' '..='~'
    or (unicode.category(char) is not :control | :format | :line_separator | :paragraph_separator
      and unicode.mark_category(char) is none
      and not unicode.is_default_ignorable(char))
}

const joining_scripts: List<unicode.Script> = [
  :arabic, :syriac, :nko, :mandaic, :mongolian, :phags_pa, :manichaean, :psalter_pahlavi, :adlam,
  :hanifi_rohingya, :sogdian, :old_uyghur, :chorasmian,
]

// Beside another of its kind, it may become a glyph that the page hasn't measured. Some old
// numerals join as letters do, and so do the tatweel and two Mongolian marks.
fn is_joining(char: Char) -> Bool {
  char is '\u{640}' | '\u{1807}' | '\u{180a}'
    or (char is not ' '..='~'
      and joining_scripts.has(unicode.script(char))
      and (unicode.is_letter(char) or unicode.category(char) == :other_number))
}

spec fn stand_apart(chars: [Char]) -> Bool {
  every at in 1..chars.size { not (is_joining(chars[at - 1]) and is_joining(chars[at])) }
}

// The blocks that Unicode keeps for scripts that run from right to left.
fn is_right_to_left(char: Char) -> Bool {
  char is '\u{590}'..='\u{8ff}' | '\u{fb1d}'..='\u{fdff}' | '\u{fe70}'..='\u{feff}'
    or char is '\u{10800}'..='\u{10fff}' | '\u{1e800}'..='\u{1efff}'
}

// The page sets text from left to right. If an app would turn it round, it either counts no pair,
// or is just one letter and spaces, and so has the same pairs both ways.
spec fn holds_both_ways(release: Release, chars: [Char]) -> Bool {
  (every char in chars { not is_right_to_left(char) })
    or (every at in 1..chars.size { is_unkerned(release, chars[at - 1], chars[at]) })
    or (unicode.is_letter(chars[0]) and (every char in chars { char == chars[0] or char == ' ' }))
}

pub spec fn Example.is_true_of(self, release: Release) -> Bool {
  room = frame_measure(release, @text, @frame)
  @before == set_lines(release.before, @text, room)
    and @after == set_lines(release.after, @text, room)
    and holds_both_ways(release, @text.chars)
}

pub fn Example.has_removed_char(self, release: Release) -> Bool {
  @text.chars.any(char => release.before.has(char) and not release.after.has(char))
}

pub fn Example.is_kerned(self, release: Release) -> Bool { counts_a_pair(release, @text) }

fn counts_a_pair(release: Release, text: Paragraph) -> Bool {
  pairs_in(text).any(pair => {
    release.before.kern(pair.left, pair.right) != 0
      or release.after.kern(pair.left, pair.right) != 0
  })
}

// One that counts no pair is set with kerning off, so no other pair can spoil it.
fn Example.guesses_a_pair(self, release: Release, is_known: fn(Char) -> Bool) -> Bool {
  claim result == not guesses_no_pair(release, @text.chars, is_known)

  @has_removed_char(release) and @is_kerned(release) and not pairs_in(@text).all(pair => {
    release.before.kerning.has(pair) or (is_known(pair.left) and is_known(pair.right))
  })
}

// A removed character loses all its pairs, so to count one, the page has to know them all. The old
// version's kerning has an entry for each pair that was listed, even as 0.
pub spec fn guesses_no_pair(release: Release, chars: [Char], is_known: fn(Char) -> Bool) -> Bool {
  (every char in chars { not release.before.has(char) or release.after.has(char) })
    or (every at in 1..chars.size { is_unkerned(release, chars[at - 1], chars[at]) })
    or (every at in 1..chars.size { is_told(release, chars[at - 1], chars[at], is_known) })
}

spec fn is_unkerned(release: Release, left: Char, right: Char) -> Bool {
  release.before.kern(left, right) == 0 and release.after.kern(left, right) == 0
}

spec fn is_told(release: Release, left: Char, right: Char, is_known: fn(Char) -> Bool) -> Bool {
  release.before.kerning.has(Pair { left, right }) or (is_known(left) and is_known(right))
}

// It takes room, and no line ends at it or just after it.
spec fn is_plain(char: Char) -> Bool {
  is_set_at_its_width(char) and not char.is_space() and char is not '-' | '–' | '—'
}

spec fn step(font: Font, left: Char, right: Char) -> Int {
  font.kern(left, right) + font.advance(right)
}

spec fn width_of_two(font: Font, char: Char) -> Int {
  font.advance(char) + step(font, char, ' ') + step(font, ' ', char)
}

// A run of its character or its pair, as in "eeee" or "ToTo", takes other room than it did. A
// character that joins has no run, so two of it with a space between them stand for one.
pub spec fn shows_in_a_run(change: Change, release: Release) -> Bool {
  (before, after) = (release.before, release.after)
  match change {
    :width(char, _, _) | :removal(char, _) => is_plain(char)
      and (unicode.is_letter(char) or holds_both_ways(release, [char, char, ' ', char]))
      and if is_joining(char) {
        width_of_two(before, char) != width_of_two(after, char)
      } else {
        step(before, char, char) != step(after, char, char)
      }
    :spacing(Pair { left, right }, _, _) => is_plain(left)
      and is_plain(right)
      and not (is_joining(left) and is_joining(right))
      and not (is_right_to_left(left) or is_right_to_left(right))
      and step(before, left, right) + step(before, right, left)
        != step(after, left, right) + step(after, right, left)
    :heights(_, _) | :unmeasured => false
  }
}

// However its characters and the space are strung together, there's no pair to guess at.
pub spec fn needs_no_guess(change: Change, release: Release, is_known: fn(Char) -> Bool) -> Bool {
  chars = change.chars() + [' ']
  (every char in chars { not release.before.has(char) or release.after.has(char) })
    or (every left in chars {
      every right in chars { is_unkerned(release, left, right) }
    })
    or (every left in chars {
      every right in chars { is_told(release, left, right, is_known) }
    })
}

// `is_known` says whether the page has a character's true width and pairs. An example in a column
// needs them all. One in a snug frame depends only on the changes, so it holds whatever they are.
pub fn find_example(release: Release, survey: Survey, is_known: fn(Char) -> Bool) -> Example? {
  claim if result is some(example) { example.is_true_of(release) }
  claim if result is some(example) { guesses_no_pair(release, example.text.chars, is_known) }
  claim every change in release.changes {
    if shows_in_a_run(change, release) and needs_no_guess(change, release, is_known) {
      result is not none
    }
  }

  claim if result is some(example) and example.frame != :snug {
    any trial in survey.trials {
      not trial.is_private
        and not trial.paragraph.chars.is_empty()
        and (every char in trial.paragraph.chars { is_known(char) })
    }
  }

  for trial in survey.trials {
    example = quote(release, trial, trial.telling_column(), is_known) catch _ { continue }
    return example
  }

  candidates = phrases(release, survey)
  for at, phrase in candidates {
    invariant every done in candidates[..at] {
      not (must_break(release, done) and guesses_no_pair(release, done.chars, is_known))
    }

    example = check(release, phrase, :snug) else continue
    if not example.guesses_a_pair(release, is_known) { return example }
  }

  prove every change in release.changes {
    every text in candidates {
      if is_made_for(change, text) and needs_no_guess(change, release, is_known) {
        guesses_no_pair(release, text.chars, is_known)
      }
    }
  }

  none
}

// The example that she picked on the proof sheet. In a family, `style` is that style's key.
pub data Choice { sample: Text, column: Column, style: Text? = none }

// Why a sample in a column can't be the example.
pub type Obstacle = skipped | private | estimated | unmoved

// Its words are a stretch of this paragraph's.
spec fn Example.quotes(self, paragraph: Paragraph) -> Bool {
  any first in 0..paragraph.words.size {
    any last in first..paragraph.words.size { @text == Paragraph(paragraph.quote(first, last)) }
  }
}

// It's from the sample and the column that she chose, and that isn't her own text.
pub spec fn Example.follows(self, choice: Choice, survey: Survey) -> Bool {
  @frame == :column(choice.column)
    and (any trial in survey.trials {
      trial.title == choice.sample and not trial.is_private and @quotes(trial.paragraph)
    })
}

pub fn chosen_example(
  release: Release,
  survey: Survey,
  choice: Choice,
  is_known: fn(Char) -> Bool,
) -> Example fails Obstacle {
  claim if succeeds {
    result.is_true_of(release) and result.follows(choice, survey)
  }

  claim if succeeds { guesses_no_pair(release, result.text.chars, is_known) }

  trial = survey.trials.first_where(it => it.title == choice.sample) else fail Obstacle.skipped
  quote(release, trial, choice.column, is_known)
}

// Every example in a column comes from here, whoever chose it.
fn quote(release: Release, trial: Trial, column: Column, is_known: fn(Char) -> Bool) -> Example
    fails Obstacle {
  claim if succeeds {
    result.is_true_of(release) and result.frame == :column(column)
  }

  claim if succeeds { result.quotes(trial.paragraph) and not trial.is_private }
  claim if succeeds { guesses_no_pair(release, result.text.chars, is_known) }
  claim if succeeds {
    not trial.paragraph.chars.is_empty()
      and (every char in trial.paragraph.chars { is_known(char) })
  }

  if trial.is_private { fail Obstacle.private }
  if not trial.paragraph.chars.all(is_known) { fail Obstacle.estimated }

  example = excerpt(release, trial, column) else fail Obstacle.unmoved
  if example.guesses_a_pair(release, is_known) { fail Obstacle.estimated }
  example
}

spec fn is_two_words(text: Paragraph) -> Bool {
  text.words.size == 2 and text.words[0].start == 0 and text.words[1].end == text.chars.size
}

spec fn whole_width(font: Font, text: Paragraph) -> Int {
  run_width(font, text.chars, 0, text.chars.size)
}

// A frame that just holds two words in one version can't hold them in the other.
spec fn must_break(release: Release, text: Paragraph) -> Bool {
  is_two_words(text)
    and (every char in text.chars { is_set_at_its_width(char) })
    and stand_apart(text.chars)
    and holds_both_ways(release, text.chars)
    and whole_width(release.before, text) != whole_width(release.after, text)
}

spec fn is_made_for(change: Change, text: Paragraph) -> Bool {
  every char in text.chars { char == ' ' or change.chars().has(char) }
}

fn check(release: Release, text: Paragraph, frame: Frame) -> Example? {
  claim if frame == :snug and must_break(release, text) { result is not none }
  claim if result is some(example) {
    example.is_true_of(release) and example.text == text and example.frame == frame
  }

  if not text.chars.all(is_set_at_its_width) { return none }
  if pairs_in(text).any(pair => is_joining(pair.left) and is_joining(pair.right)) { return none }
  if rests_on_a_turned_pair(release, text) { return none }

  room = frame_measure(release, text, frame)
  before = set_lines(release.before, text, room)
  after = set_lines(release.after, text, room)

  if before == after { none } else { Example { text, frame, before, after } }
}

fn rests_on_a_turned_pair(release: Release, text: Paragraph) -> Bool {
  claim result == not holds_both_ways(release, text.chars)

  chars = text.chars
  chars.any(is_right_to_left)
    and counts_a_pair(release, text)
    and not (unicode.is_letter(chars[0]) and chars.all(char => char == chars[0] or char == ' '))
}

fn pairs_in(text: Paragraph) -> List<Pair> {
  chars = text.chars
  List.filled_by(max(0, chars.size - 1), at => Pair { left: chars[at], right: chars[at + 1] })
}

fn frame_measure(release: Release, text: Paragraph, frame: Frame) -> Int {
  claim match frame {
    :column(column) => result == points(column) * release.before.em / type_size
    :snug => result == min(whole_width(release.before, text), whole_width(release.after, text))
  }

  match frame {
    :column(column) => measure(release.before, column)
    :snug => min(length(release.before, text), length(release.after, text))
  }
}

fn length(font: Font, text: Paragraph) -> Int {
  claim result == whole_width(font, text)

  measure_chars(font, text.chars).last()?.right else 0
}

// How many units longer the text is in the new version, on one line.
pub fn growth(release: Release, text: Paragraph) -> Int {
  claim result == whole_width(release.after, text) - whole_width(release.before, text)

  length(release.after, text) - length(release.before, text)
}

// The first line of a sample that ends somewhere new, and the line after it.
fn excerpt(release: Release, trial: Trial, column: Column) -> Example? {
  claim if result is some(example) {
    example.is_true_of(release) and not trial.paragraph.chars.is_empty()
  }

  claim if result is some(example) {
    example.frame == :column(column) and example.quotes(trial.paragraph)
  }

  before = set_in(release.before, trial.paragraph, column)
  after = set_in(release.after, trial.paragraph, column)
  at = try before.find_where(line => not after.has(line))
  last = max(line_after(before, at).last, line_after(after, at).last)
  check(release, Paragraph(trial.paragraph.quote(before[at].first, last)), :column(column))
}

fn line_after(lines: [Line], at: Int) -> Line { lines[min(at + 1, lines.size - 1)] }

// The phrase of the samples that changes most, and then some that are made for the purpose.
// A removed character loses pairs that the page may not know, so it's never quoted inside a word.
fn phrases(release: Release, survey: Survey) -> List<Paragraph> {
  claim every change in release.changes {
    if shows_in_a_run(change, release) {
      any text in result { must_break(release, text) and is_made_for(change, text) }
    }
  }

  quoted = survey.trials
    .filter(trial => not trial.is_private)
    .flat_map(trial => phrases_in(trial.paragraph))
    .filter(phrase => phrase.chars.all(char => release.after.has(char)))

  var found = release.changes.flat_map(change => test_strings(release, change))
  if quoted.max_by(phrase => growth(release, phrase).abs()) is some(best) { found.insert(0, best) }
  found
}

// A phrase has two words, so there's only one place where it can break, whatever their widths are.
// It reads badly if a sentence ends there.
fn phrases_in(paragraph: Paragraph) -> List<Paragraph> {
  List
    .filled_by(max(0, paragraph.words.size - 1), first => paragraph.quote(first, first + 1))
    .filter(phrase => not [". ", "! ", "” "].any(ending => phrase.contains(ending)))
    .map(phrase => Paragraph(phrase))
}

// There are two lengths, since a change to the space could cancel out in either one.
fn test_strings(release: Release, change: Change) -> List<Paragraph> {
  claim if shows_in_a_run(change, release) {
    any text in result { must_break(release, text) and is_made_for(change, text) }
  }

  word = test_word(release, change)
  if word.is_empty() { return [] }
  (short, long) = (two_words(word, word), two_words(word + word, word))
  proof one_more_word(release.before, word, short.chars, long.chars)
  proof one_more_word(release.after, word, short.chars, long.chars)

  [short, long]
}

// The two strings differ by one step of a run. If that has changed, they can't both be as long as
// they were.
proof fn one_more_word(font: Font, word: [Char], short: [Char], long: [Char]) {
  require short == word + [' '] + word and long == word + word + [' '] + word

  spec more = run_width(font, long, 0, long.size) - run_width(font, short, 0, short.size)
  claim if word is [char] {
    run_width(font, short, 0, short.size) == width_of_two(font, char)
  }

  claim if word is [char] { more == step(font, char, char) }
  claim if word is [left, right] { more == step(font, left, right) + step(font, right, left) }
}

// A changed space needs a letter on each side of it. Other spaces than these are left out, since
// apps break lines at them and the page doesn't.
fn test_word(release: Release, change: Change) -> List<Char> {
  claim if shows_in_a_run(change, release) { result == change.chars() }

  word = change.chars().filter(char => not char.is_space() or is_no_break_space(char))
  if change.chars() != [' '] and not word.any(is_no_break_space) { return word }

  letter = release.after.widths.keys().first_where(char => unicode.is_letter(char)) else return []
  if word.is_empty() { [letter] } else { [letter] + word + [letter] }
}

fn is_no_break_space(char: Char) -> Bool { char is '\u{a0}' | '\u{2007}' | '\u{202f}' }

fn two_words(first: [Char], second: [Char]) -> Paragraph {
  spec are_plain = (every char in first { is_plain(char) })
    and (every char in second { is_plain(char) })
    and not first.is_empty()
    and not second.is_empty()
  claim result.chars == first + [' '] + second
  claim if are_plain {
    is_two_words(result) and result.chars.all(is_set_at_its_width)
  }

  text = cut_into_words(first + [' '] + second)
  prove if are_plain {
    every at in 0..text.chars.size {
      if at == first.size { text.chars[at] == ' ' } else { is_plain(text.chars[at]) }
    }
  }

  text
}

// A frame that's `depth` units deep holds a different number of lines in each version.
pub data PageBreak { depth: Int, before: Int, after: Int }

pub fn find_page_break(release: Release) -> PageBreak? {
  claim if result is some(found) {
    found.before != found.after
      and holds(found.depth, found.before, release.before)
      and holds(found.depth, found.after, release.after)
  }

  // There's one whenever lines are taller or shorter, however little.
  claim (result is not none)
    == (release.before.heights.total() != release.after.heights.total()
      and release.before.heights.total() > 0
      and release.after.heights.total() > 0)

  (before, after) = (release.before.heights.total(), release.after.heights.total())
  if before == after or min(before, after) == 0 { return none }

  depth = frame_lines * min(before, after)
  PageBreak { depth, before: depth / before, after: depth / after }
}

spec fn holds(depth: Int, lines: Int, font: Font) -> Bool {
  lines * font.heights.total() <= depth < (lines + 1) * font.heights.total()
}
