// The characters that apps set otherwise than the page does. example.stet has the rules that
// follow.
import unicode

// Apps hide controls and the likes of the soft hyphen, and put an accent over what comes before it,
// whatever width the font gives them.
pub fn is_set_at_its_width(char: Char) -> Bool {
  char is ' '..='~'
    or (unicode.category(char) is not :control | :format | :line_separator | :paragraph_separator
      and unicode.mark_category(char) is none
      and not unicode.is_default_ignorable(char))
}

const joining_scripts: List<unicode.Script> = [
  :arabic, :syriac, :nko, :mandaic, :mongolian, :phags_pa, :manichaean, :psalter_pahlavi, :adlam,
  :hanifi_rohingya, :sogdian, :old_uyghur, :chorasmian,
]

// Beside another of its kind, it may become a glyph that the page hasn't measured. Some old
// numerals join as letters do, and so do the tatweel and two Mongolian marks.
pub fn is_joining(char: Char) -> Bool {
  char is '\u{640}' | '\u{1807}' | '\u{180a}'
    or (char is not ' '..='~'
      and joining_scripts.has(unicode.script(char))
      and (unicode.is_letter(char) or unicode.category(char) == :other_number))
}

// The blocks that Unicode keeps for scripts that run from right to left.
pub fn is_right_to_left(char: Char) -> Bool {
  char is '\u{590}'..='\u{8ff}' | '\u{fb1d}'..='\u{fdff}' | '\u{fe70}'..='\u{feff}'
    or char is '\u{10800}'..='\u{10fff}' | '\u{1e800}'..='\u{1efff}'
}
