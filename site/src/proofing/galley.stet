// Works out where each character's box goes in a drawing of one version, and how it's marked.
import ../advice/release { Release }
import ../advice/survey { Column, measure, set_in }
import ../setting/font { Em, Font, Heights }
import ../setting/lines { Line }
import ../setting/measuring { measure_chars }
import ../setting/paragraph { Paragraph }

pub type BeforeOrAfter = before | after
pub type Mark = plain | changed | missing

// Lengths are in font units, from the column's left edge.
pub data Sort { char: Char, left: Int, width: Int, mark: Mark, has_moved: Bool }
pub data SetLine { text: Text, width: Int, sorts: List<Sort>, ends_elsewhere: Bool }
pub data Galley { em: Em, heights: Heights, measure: Int, lines: List<SetLine> }

pub fn Galley.new(
  release: Release,
  version: BeforeOrAfter,
  paragraph: Paragraph,
  column: Column,
) -> Galley {
  font = if version == :before { release.before } else { release.after }
  other = if version == :before { release.after } else { release.before }
  other_lines = set_in(other, paragraph, column)

  var lines = List<SetLine>()
  for number, line in set_in(font, paragraph, column) {
    sorts = sorts_of(font, other, paragraph, line, other_lines.get(number))
    last = sorts[sorts.size - 1]
    lines.push(SetLine {
      text: paragraph.quote(line.first, line.last),
      width: last.left + last.width,
      sorts,
      ends_elsewhere: not other_lines.any(it => it.last == line.last),
    })
  }

  Galley { em: font.em, heights: font.heights, measure: measure(font, column), lines }
}

// A character has moved if it isn't on `twin`, the line with the same number in the other version.
fn sorts_of(font: Font, other: Font, paragraph: Paragraph, line: Line, twin: Line?) -> List<Sort> {
  (start, end) = span(paragraph, line)
  (twin_start, twin_end) = twin.map(it => span(paragraph, it)) else (0, 0)
  chars = paragraph.chars[start..end]
  extents = measure_chars(font, chars)

  List.filled_by(chars.size, at => Sort {
    char: chars[at],
    left: extents[at].left,
    width: extents[at].right - extents[at].left,
    mark: mark(font, other, chars, at),
    has_moved: not (twin_start <= start + at < twin_end),
  })
}

fn span(paragraph: Paragraph, line: Line) -> (Int, Int) {
  (paragraph.words[line.first].start, paragraph.words[line.last].end)
}

fn mark(font: Font, other: Font, chars: [Char], at: Int) -> Mark {
  char = chars[at]
  if not font.has(char) { return :missing }

  is_changed = font.widths.get(char) != other.widths.get(char)
    or (at > 0 and is_respaced(font, other, chars[at - 1], char))
    or (at + 1 < chars.size and is_respaced(font, other, char, chars[at + 1]))
  if is_changed { :changed } else { :plain }
}

// A pair that only went with a removed character doesn't count.
fn is_respaced(font: Font, other: Font, left: Char, right: Char) -> Bool {
  font.kern(left, right) != other.kern(left, right)
    and [left, right].all(char => font.has(char) and other.has(char))
}
