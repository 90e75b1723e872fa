// A paragraph, cut into the pieces that a line may end after.

// The characters from `start` up to, but not including, `end`.
pub data Word { start: Size, end: Size } where start < end

pub type Paragraph { pub readonly chars: List<Char>, pub readonly words: List<Word> }
  claim every word in @words { word.end <= @chars.size }
  claim every later in 0..@words.size {
    every earlier in 0..later { @words[earlier].end <= @words[later].start }
  }

// Each run of spaces, tabs and newlines becomes one space.
pub fn Paragraph.new(text: Str) -> Paragraph {
  claim result.is_cut_at_breaks()

  cut_into_words(chars_of(text.words().list().join(" ")))
}

// A line may end before a space, or after a dash that no dash or digit follows.
pub spec fn may_break_after(chars: [Char], at: Int) -> Bool {
  char = chars.get(at) else return false
  next = chars.get(at + 1) else ' '
  char != ' '
    and (next == ' ' or (char is '-' | '–' | '—' and next is not '-' | '–' | '—' | '0'..='9'))
}

spec fn is_whole_word(word: Word, chars: [Char]) -> Bool {
  word.end <= chars.size
    and (every at in word.start..word.end {
      chars[at] != ' ' and may_break_after(chars, at) == (at == word.end - 1)
    })
}

// Every character but a space is in a word, and a word ends just where a line may.
pub spec fn Paragraph.is_cut_at_breaks(self) -> Bool {
  (every word in @words { is_whole_word(word, @chars) })
    and (every at in 0..@chars.size {
      @chars[at] == ' ' or (any word in @words { word.start <= at < word.end })
    })
}

pub fn cut_into_words(take chars: List<Char>) -> Paragraph {
  claim result.chars == chars
  claim result.is_cut_at_breaks()

  var words = List<Word>(), start = 0
  for at, char in chars {
    invariant 0 <= start <= at
    invariant every open in start..at { chars[open] != ' ' and not may_break_after(chars, open) }
    invariant every done in 0..start {
      chars[done] == ' ' or (any word in words { word.start <= done < word.end })
    }

    if char == ' ' {
      start = at + 1
    } else if ends_word(char, chars.get(at + 1) else ' ') {
      words.push(Word { start, end: at + 1 })
      start = at + 1
    }
  }

  Paragraph { chars, words }
}

// A dash stays with a digit that follows it, as in "-5".
fn ends_word(char: Char, next: Char) -> Bool {
  next == ' ' or (is_dash(char) and not is_dash(next) and not next.is_digit())
}

fn is_dash(char: Char) -> Bool { char is '-' | '–' | '—' }

// The words from `first` to `last`, with the spaces between them.
pub fn Paragraph.quote(self, first: Int, last: Int) -> Text {
  claim spells(result, @chars[@words[first].start..@words[last].end])

  text_of(@chars[@words[first].start..@words[last].end])
}

pub spec fn spells(text: Str, chars: [Char]) -> Bool {
  utf8_chars(text) == chars.map(char => Int(char))
}

pub fn chars_of(text: Str) -> List<Char> {
  claim spells(text, result)

  var chars = List<Char>()
  for char in text.chars { chars.push(char) }
  chars
}

pub fn text_of(chars: [Char]) -> Text {
  claim spells(result, chars)

  var text = ""
  for char in chars { text.push_char(char) }
  text
}
