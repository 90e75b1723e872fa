// Breaks a paragraph as a word processor does: each line takes words until the next won't fit.
import ./font { Font }
import ./measuring { Extent, measure_words, words_width }
import ./paragraph { Paragraph }

// The positions of a line's first and last words in their paragraph.
pub data Line { first: Size, last: Size } where first <= last

// Every one of `count` words is on exactly one line, in order.
pub spec fn covers(lines: [Line], count: Int) -> Bool {
  if lines.is_empty() { return count == 0 }

  lines[0].first == 0
    and lines[lines.size - 1].last == count - 1
    and (every line in lines { line.last < count })
    and (every at in 1..lines.size { lines[at].first == lines[at - 1].last + 1 })
}

pub fn set_lines(font: Font, paragraph: Paragraph, measure: Int) -> List<Line> {
  claim covers(result, paragraph.words.size)

  // Only a line's first word may stick out, since that has nowhere else to go.
  claim every line in result {
    every word in line.first + 1..=line.last {
      words_width(font, paragraph, line.first, word) <= measure
    }
  }

  // No line ends early, even by one unit.
  claim every line in result {
    line.last + 1 == paragraph.words.size
      or words_width(font, paragraph, line.first, line.last + 1) > measure
  }

  break_lines(measure_words(font, paragraph), measure)
}

pub fn break_lines(words: [Extent], measure: Int) -> List<Line> {
  claim covers(result, words.size)
  claim every line in result { is_full(line, words, measure) }

  var lines = List<Line>(), first = 0
  while first < words.size {
    line = fill_line(words, first, measure)
    lines.push(line)
    first = line.last + 1
  }

  lines
}

spec fn is_full(line: Line, words: [Extent], measure: Int) -> Bool {
  line.last < words.size
    and (every at in line.first + 1..=line.last {
      words[at].right - words[line.first].left <= measure
    })
    and (line.last + 1 == words.size
      or words[line.last + 1].right - words[line.first].left > measure)
}

fn fill_line(words: [Extent], first: Size, measure: Int) -> Line {
  require first < words.size
  claim result.first == first and is_full(result, words, measure)

  var last = first
  while last + 1 < words.size and words[last + 1].right - words[first].left <= measure { last += 1 }

  Line { first, last }
}
