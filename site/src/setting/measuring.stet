// Measures text in whole font units. Nothing here is rounded.
import ./font { Em, Font }
import ./paragraph { Paragraph }

pub type Points = Int where 1 <= it <= 10_000

// What the width of chars[start..end] means: each character's own width, and the spacing of each
// pair inside the run. A pair that a line break parts counts on neither line.
pub spec fn run_width(font: Font, chars: [Char], start: Int, end: Int) -> Int {
  if not (0 <= start < end <= chars.size) { return 0 }
  if end == start + 1 { return font.advance(chars[start]) }

  last = chars[end - 1]
  run_width(font, chars, start, end - 1) + font.kern(chars[end - 2], last) + font.advance(last)
}

// Where something begins and ends, if its whole paragraph is set on one endless line.
pub data Extent { left: Int, right: Int }

pub fn measure_chars(font: Font, chars: [Char]) -> List<Extent> {
  claim result.size == chars.size
  claim every last in 0..chars.size {
    every first in 0..=last {
      result[last].right - result[first].left == run_width(font, chars, first, last + 1)
    }
  }

  var extents = List<Extent>()
  for at, char in chars {
    left = if at == 0 { 0 } else { extents[at - 1].right + font.kern(chars[at - 1], char) }
    extents.push(Extent { left, right: left + font.advance(char) })
  }

  extents
}

// With these, the width of any line is one subtraction, so trying another column costs little.
pub fn measure_words(font: Font, paragraph: Paragraph) -> List<Extent> {
  claim result.size == paragraph.words.size
  claim every last in 0..result.size {
    every first in 0..=last {
      result[last].right - result[first].left == words_width(font, paragraph, first, last)
    }
  }

  chars = measure_chars(font, paragraph.chars)
  paragraph.words.map(word => Extent {
    left: chars[word.start].left,
    right: chars[word.end - 1].right,
  })
}

pub spec fn words_width(font: Font, paragraph: Paragraph, first: Int, last: Int) -> Int {
  if not (0 <= first <= last < paragraph.words.size) { return 0 }

  run_width(font, paragraph.chars, paragraph.words[first].start, paragraph.words[last].end)
}

// The measure of a column: the most font units that fit across it, at a size of type.
pub fn measure_of(column: Points, size: Points, em: Em) -> Int {
  // Rounding down loses nothing, since a line's width is a whole number too.
  claim every width: Int { (width <= result) == (width * size <= column * em) }

  column * em / size
}
