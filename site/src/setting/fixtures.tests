import ./font { Font, Heights, Pair }

// A font whose sums are easy to do by hand: a is 500, b is 600, a hyphen is 300 and a space is 250.
// The pair "ab" is 20 tighter, and a space after a b is 30 tighter.
pub fn small_font() -> Font {
  Font {
    em: 1000,
    widths: Map.of_pairs([('a', 500), ('b', 600), ('-', 300), (' ', 250)]),
    kerning: Map.of_pairs([
      (Pair { left: 'a', right: 'b' }, -20),
      (Pair { left: 'b', right: ' ' }, -30),
    ]),
    heights: Heights { ascender: 800, descender: 200, line_gap: 200 },
    missing_width: 700,
  }
}
