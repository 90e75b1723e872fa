// Builds substitution, positioning and kerning tables for tests.
import ./made_fonts { glyph, words }

// A GSUB or GPOS table with one lookup, which no feature uses.
pub fn lookup_table(kind: Int, subtable: [Int]) -> List<u8> {
  words([1, 0, 10, 10, 12, 0, 1, 4, kind, 0, 1, 8] + subtable)
}

// A GSUB table in which f and i become this glyph.
pub fn ligature_table(ligature: Int) -> List<u8> {
  lookup_table(4, [1, 8, 1, 14, 1, 1, glyph('f'), 1, 4, ligature, 2, glyph('i')])
}

// A GPOS table that widens this glyph.
pub fn adjustment_table(number: Int) -> List<u8> { lookup_table(1, [1, 8, 4, 20, 1, 1, number]) }

// A GDEF table that makes this glyph a mark.
pub fn class_table(number: Int) -> List<u8> { words([1, 0, 12, 0, 0, 0, 1, number, 1, 3]) }

pub fn kern_table(left: Int, right: Int) -> List<u8> {
  words([0, 1, 0, 20, 1, 1, 0, 0, 0, left, right, -120])
}
