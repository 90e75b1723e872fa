import ./fixtures { small_font }
import ./font { Pair }
import ./measuring { measure_of }

fn set(text: Str, measure: Int, font: Font = small_font()) -> List<Text> {
  paragraph = Paragraph(text)
  set_lines(font, paragraph, measure).map(line => paragraph.quote(line.first, line.last))
}

test "one unit decides a break" {
  // 500 - 20 + 600 - 30 + 250 + 500 = 1,800
  expect set("ab a", 1800) == ["ab a"]
  expect set("ab a", 1799) == ["ab", "a"]
}

test "the space at a break takes no room, and nor does its pair spacing" {
  expect set("a b a b", 1350) == ["a b", "a b"]
  expect set("a b a b", 1349) == ["a", "b a", "b"]
}

test "a missing character is as wide as the missing-character box" {
  expect set("a z", 1450) == ["a z"]
  expect set("a z", 1449) == ["a", "z"]
}

expect set("", 1000) == []
expect set("a bbbbbb a", 1000) == ["a", "bbbbbb", "a"]
expect set("a a-a", 1550) == ["a a-", "a"]
expect measure_of(200, 11, 2048) == 37_236

type Letter = a | b

fn slow_width(font: Font, text: Str) -> Int {
  var width = 0, previous: Char? = none
  for char in text.chars {
    width += font.widths[char]
    if previous is some(left) { width += font.kerning.get(Pair { left, right: char }) else 0 }
    previous = char
  }

  width
}

test "matches a typesetter that measures each line afresh" (
  words: List<(Letter, List<Letter>)>,
  measure: u16,
  kern: i16,
) {
  var font = small_font()
  font.kerning[Pair { left: ' ', right: 'a' }] = kern
  texts = words.map(((first, rest)) => "{first.name}{rest.map(letter => letter.name).join("")}")

  var expected = List<Text>()
  for word in texts {
    if expected.last() is some(line) and slow_width(font, "{line} {word}") <= measure {
      expected[expected.size - 1].add(" {word}")
    } else {
      expected.push(word)
    }
  }

  expect set(texts.join(" "), measure, font) == expected
}
