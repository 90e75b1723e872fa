// A paragraph, cut into the pieces that a line may end after.

// The characters from `start` up to, but not including, `end`.
pub data Word { start: Size, end: Size } where start < end

pub type Paragraph { pub readonly chars: List<Char>, pub readonly words: List<Word> }
  claim every word in @words { word.end <= @chars.size }
  claim every later in 0..@words.size {
    every earlier in 0..later { @words[earlier].end <= @words[later].start }
  }

// Each run of spaces, tabs and newlines becomes one space. A word ends at a space, or after a dash.
pub fn Paragraph.new(text: Str) -> Paragraph {
  chars = chars_of(text.words().list().join(" "))
  var words = List<Word>(), start = 0
  for at, char in chars {
    if char == ' ' {
      start = at + 1
    } else if ends_word(char, chars.get(at + 1) else ' ') {
      words.push(Word { start, end: at + 1 })
      start = at + 1
    }
  }

  Paragraph { chars, words }
}

// A dash stays with a digit that follows it, as in "-5".
fn ends_word(char: Char, next: Char) -> Bool {
  next == ' ' or (is_dash(char) and not is_dash(next) and not next.is_digit())
}

fn is_dash(char: Char) -> Bool { char is '-' | '–' | '—' }

// The words from `first` to `last`, with the spaces between them.
pub fn Paragraph.quote(self, first: Int, last: Int) -> Text {
  text_of(@chars[@words[first].start..@words[last].end])
}

pub fn chars_of(text: Str) -> List<Char> {
  var chars = List<Char>()
  for char in text.chars { chars.push(char) }
  chars
}

pub fn text_of(chars: [Char]) -> Text {
  var text = ""
  for char in chars { text.push_char(char) }
  text
}
