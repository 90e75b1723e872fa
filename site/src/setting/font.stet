// All that the page knows about one version of a font: how much room its characters take.
// Every length is a whole number of font units, and the limits are those of OpenType's fields.

pub type Em = Int where 16 <= it <= 16_384
pub type Width = Int where 0 <= it <= 65_535
pub type Offset = Int where -32_768 <= it <= 32_767

pub data Pair { left: Char, right: Char }

// The descender is a depth below the baseline, so it's never negative.
pub data Heights { ascender: Width, descender: Width, line_gap: Width }

pub fn Heights.total(self) -> Int { @ascender + @descender + @line_gap }

pub data Font {
  em: Em,
  widths: Map<Char, Width>,
  kerning: Map<Pair, Offset>,
  heights: Heights,
  // The width of .notdef, the box that's set for a character that the font lacks.
  missing_width: Width,
}

pub fn Font.has(self, char: Char) -> Bool { @widths.has(char) }

pub fn Font.advance(self, char: Char) -> Width {
  claim result == if @widths.has(char) { @widths[char] } else { @missing_width }

  @widths.get(char) else @missing_width
}

pub fn Font.kern(self, left: Char, right: Char) -> Offset {
  spec pair = Pair { left, right }
  claim result == if @kerning.has(pair) { @kerning[pair] } else { 0 }

  @kerning.get(Pair { left, right }) else 0
}
