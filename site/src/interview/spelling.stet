// How characters and numbers are typed, and how they're written back.
import unicode
import ../setting/paragraph { chars_of }

// Reads a character that's typed as itself, as "space", or by its code, as in "U+00A0".
pub fn read_char(typed: Str) -> Char? {
  text = typed.trim()
  if typed == " " or text.equals_no_case_ascii("space") { return ' ' }
  if chars_of(text) is [char] { return char }
  if chars_of(unicode.nfc(text)) is [char] { return char }

  upper = text.upper_ascii()
  code = try (try upper.strip_prefix("U+")).parse_digits(16)
  Char.of(try u32.of(code))
}

// A character that can't be seen by itself is spelled out.
pub fn spell(char: Char) -> Text {
  if char == ' ' { return "space" }

  is_visible = unicode.is_letter(char) or char.is_digit() or unicode.is_punctuation_or_symbol(char)
  if is_visible { "{char}" } else { "U+{Int(char).hex(4).upper_ascii()}" }
}

// A long list is cut short, as in "a b c and 40 more".
pub fn spell_all(chars: [Char], limit: Size = 12) -> Text {
  spelled = chars[..min(limit, chars.size)].map(spell).join(" ")
  if chars.size > limit { "{spelled} and {chars.size - limit} more" } else { spelled }
}

// As in "Bold, Italic and Regular".
pub fn list_names(names: [Text]) -> Text {
  if names.size < 2 { return names.join("") }
  "{names[..names.size - 1].join(", ")} and {names[names.size - 1]}"
}

// A type designer may well type a true minus sign.
pub fn read_units(typed: Str) -> Int? { typed.trim().replace("−", "-").to_int() }

pub fn signed(units: Int) -> Text {
  sign = if units > 0 { "+" } else if units < 0 { "−" } else { "" }
  "{sign}{units.abs().with_commas()}"
}

expect ["e", " e ", " ", "Space", "u+00a0", "e\u{301}"].filter_map(read_char)
  == chars_of("ee  \u{a0}é")

expect ["", "fi", "U+", "U+D800", "U+110000"].all(typed => read_char(typed) is none)
expect spell_all(chars_of("a \u{a0}†bc"), limit: 4) == "a space U+00A0 † and 2 more"

expect ["−40", " 12 ", "1.5", "1,000", ""].map(read_units)
  == [some(-40), some(12), none, none, none]

expect [-1200, 0, 5].map(signed) == ["−1,200", "0", "+5"]

// The proof in comparison/whole_proof.stet takes this for granted, so it has to cover them all.
test "every character that's spelled reads back" {
  set_time_limit(120s)
  for code in 0..=0x10_ffff {
    char = Char.of(u32(code)) else continue
    expect read_char(spell(char)) == char
  }
}
