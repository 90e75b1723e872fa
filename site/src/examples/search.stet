// Looks for the page's own example of line breaks. It only proposes, and `check` decides.
import unicode
import ../advice/release { Change, Release }
import ../advice/survey { Survey }
import ../setting/font { Font, Pair }
import ../setting/measuring { run_width }
import ../setting/paragraph { Paragraph, cut_into_words }
import ./choice { quote }
import ./example {
  Example, check, growth, guesses_no_pair, holds_both_ways, is_told, is_two_words, is_unkerned,
  must_break,
}
import ./scripts { is_joining, is_right_to_left, is_set_at_its_width }

// It takes room, and no line ends at it or just after it.
spec fn is_plain(char: Char) -> Bool {
  is_set_at_its_width(char) and not char.is_space() and char is not '-' | '–' | '—'
}

spec fn step(font: Font, left: Char, right: Char) -> Int {
  font.kern(left, right) + font.advance(right)
}

spec fn width_of_two(font: Font, char: Char) -> Int {
  font.advance(char) + step(font, char, ' ') + step(font, ' ', char)
}

// A run of its character or its pair, as in "eeee" or "ToTo", takes other room than it did. A
// character that joins has no run, so two of it with a space between them stand for one.
pub spec fn shows_in_a_run(change: Change, release: Release) -> Bool {
  (before, after) = (release.before, release.after)
  match change {
    :width(char, _, _) | :removal(char, _) => is_plain(char)
      and (unicode.is_letter(char) or holds_both_ways(release, [char, char, ' ', char]))
      and if is_joining(char) {
        width_of_two(before, char) != width_of_two(after, char)
      } else {
        step(before, char, char) != step(after, char, char)
      }
    :spacing(Pair { left, right }, _, _) => is_plain(left)
      and is_plain(right)
      and not (is_joining(left) and is_joining(right))
      and not (is_right_to_left(left) or is_right_to_left(right))
      and step(before, left, right) + step(before, right, left)
        != step(after, left, right) + step(after, right, left)
    :heights(_, _) | :unmeasured => false
  }
}

// However its characters and the space are strung together, there's no pair to guess at.
pub spec fn needs_no_guess(change: Change, release: Release, is_known: fn(Char) -> Bool) -> Bool {
  chars = change.chars() + [' ']
  (every char in chars { not release.before.has(char) or release.after.has(char) })
    or (every left in chars {
      every right in chars { is_unkerned(release, left, right) }
    })
    or (every left in chars {
      every right in chars { is_told(release, left, right, is_known) }
    })
}

// An example in a column needs every character's true width and pairs. One in a snug frame depends
// only on the changes, so it holds whatever the others are.
pub fn find_example(release: Release, survey: Survey, is_known: fn(Char) -> Bool) -> Example? {
  claim if result is some(example) { example.is_true_of(release, is_known) }
  claim every change in release.changes {
    if shows_in_a_run(change, release) and needs_no_guess(change, release, is_known) {
      result is not none
    }
  }

  claim if result is some(example) and example.frame != :snug {
    any trial in survey.trials {
      not trial.is_private
        and not trial.paragraph.chars.is_empty()
        and (every char in trial.paragraph.chars { is_known(char) })
    }
  }

  for trial in survey.trials {
    example = quote(release, trial, trial.telling_column(), is_known) catch _ { continue }
    return example
  }

  candidates = phrases(release, survey)
  for at, phrase in candidates {
    invariant every done in candidates[..at] {
      not (must_break(release, done) and guesses_no_pair(release, done.chars, is_known))
    }

    if check(release, phrase, :snug, is_known) is some(example) { return example }
  }

  prove every change in release.changes {
    every text in candidates {
      if is_made_for(change, text) and needs_no_guess(change, release, is_known) {
        guesses_no_pair(release, text.chars, is_known)
      }
    }
  }

  none
}

spec fn is_made_for(change: Change, text: Paragraph) -> Bool {
  every char in text.chars { char == ' ' or change.chars().has(char) }
}

// The phrase of the samples that changes most, and then some that are made for the purpose.
// A removed character loses pairs that the page may not know, so it's never quoted inside a word.
fn phrases(release: Release, survey: Survey) -> List<Paragraph> {
  claim every change in release.changes {
    if shows_in_a_run(change, release) {
      any text in result { must_break(release, text) and is_made_for(change, text) }
    }
  }

  quoted = survey.trials
    .filter(trial => not trial.is_private)
    .flat_map(trial => phrases_in(trial.paragraph))
    .filter(phrase => phrase.chars.all(char => release.after.has(char)))

  var found = release.changes.flat_map(change => test_strings(release, change))
  if quoted.max_by(phrase => growth(release, phrase).abs()) is some(best) { found.insert(0, best) }
  found
}

// A phrase has two words, so there's only one place where it can break, whatever their widths are.
// It reads badly if a sentence ends there.
fn phrases_in(paragraph: Paragraph) -> List<Paragraph> {
  List
    .filled_by(max(0, paragraph.words.size - 1), first => paragraph.quote(first, first + 1))
    .filter(phrase => not [". ", "! ", "” "].any(ending => phrase.contains(ending)))
    .map(phrase => Paragraph(phrase))
}

// There are two lengths, since a change to the space could cancel out in either one.
fn test_strings(release: Release, change: Change) -> List<Paragraph> {
  claim if shows_in_a_run(change, release) {
    any text in result { must_break(release, text) and is_made_for(change, text) }
  }

  word = test_word(release, change)
  if word.is_empty() { return [] }
  (short, long) = (two_words(word, word), two_words(word + word, word))
  proof one_more_word(release.before, word, short.chars, long.chars)
  proof one_more_word(release.after, word, short.chars, long.chars)

  [short, long]
}

// The two strings differ by one step of a run. If that has changed, they can't both be as long as
// they were.
proof fn one_more_word(font: Font, word: [Char], short: [Char], long: [Char]) {
  require short == word + [' '] + word and long == word + word + [' '] + word

  spec more = run_width(font, long, 0, long.size) - run_width(font, short, 0, short.size)
  claim if word is [char] {
    run_width(font, short, 0, short.size) == width_of_two(font, char)
  }

  claim if word is [char] { more == step(font, char, char) }
  claim if word is [left, right] { more == step(font, left, right) + step(font, right, left) }
}

// A changed space needs a letter on each side of it. Other spaces than these are left out, since
// apps break lines at them and the page doesn't.
fn test_word(release: Release, change: Change) -> List<Char> {
  claim if shows_in_a_run(change, release) { result == change.chars() }

  word = change.chars().filter(char => not char.is_space() or is_no_break_space(char))
  if change.chars() != [' '] and not word.any(is_no_break_space) { return word }

  letter = release.after.widths.keys().first_where(char => unicode.is_letter(char)) else return []
  if word.is_empty() { [letter] } else { [letter] + word + [letter] }
}

fn is_no_break_space(char: Char) -> Bool { char is '\u{a0}' | '\u{2007}' | '\u{202f}' }

fn two_words(first: [Char], second: [Char]) -> Paragraph {
  spec are_plain = (every char in first { is_plain(char) })
    and (every char in second { is_plain(char) })
    and not first.is_empty()
    and not second.is_empty()
  claim result.chars == first + [' '] + second
  claim if are_plain {
    is_two_words(result) and result.chars.all(is_set_at_its_width)
  }

  text = cut_into_words(first + [' '] + second)
  prove if are_plain {
    every at in 0..text.chars.size {
      if at == first.size { text.chars[at] == ' ' } else { is_plain(text.chars[at]) }
    }
  }

  text
}
