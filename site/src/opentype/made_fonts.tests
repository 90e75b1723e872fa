// Builds small font files for tests. Their glyphs are .notdef, and then ASCII from the space on.
import ../setting/paragraph { chars_of }

pub fn words(numbers: [Int]) -> List<u8> {
  var bytes = List<u8>()
  for number in numbers { bytes.put_be16(u16.wrap(number)) }
  bytes
}

pub fn glyph(char: Char) -> Int { Int(char) - 31 }

fn zeros(count: Int) -> List<u8> { List.filled(count, u8(0)) }

// "Quay" 2.500 has 1,000 units to the em. Its .notdef is 700 wide, and all else but the e is 600.
pub fn quay(e_width: Int = 600, last_char: Char = '~') -> Map<Text, List<u8>> {
  widths =
    List.filled_by(90, at => if at == 0 { 700 } else if at == glyph('e') { e_width } else { 600 })
  segments = words([4, 32, 0, 4, 0, 0, 0, Int(last_char), 0xffff, 0, 32, 0xffff, -31, 1, 0, 0])

  Map.of_pairs([
    ("head", words([1, 0, 2, 0x8000]) + zeros(10) + words([1000])),
    ("hhea", words([1, 0, 800, -200, 90]) + zeros(24) + words([widths.size])),
    ("hmtx", widths.flat_map(width => words([width, 0]))),
    ("cmap", words([0, 1, 3, 1, 0, 12]) + segments),
    ("name", name_table([(1, "Quay")])),
  ])
}

// Each name comes with its id.
pub fn name_table(names: [(Int, Str)]) -> List<u8> {
  var records = words([0, names.size, 6 + 12 * names.size]), strings = List<u8>()
  for (id, text) in names {
    name = words(chars_of(text).map(char => Int(char)))
    records += words([3, 1, 0x409, id, name.size, strings.size])
    strings += name
  }

  records + strings
}

pub fn file_of(tables: Map<Text, List<u8>>) -> List<u8> {
  var directory = words([1, 0, tables.size, 0, 0, 0]), contents = List<u8>()
  for tag, bytes in tables {
    directory.extend(tag)
    for number in [0, 12 + 16 * tables.size + contents.size, bytes.size] {
      directory.put_be32(u32(number))
    }

    contents.extend(bytes)
  }

  directory + contents
}

// Quay's file, with one table added or replaced.
pub fn quay_with(tag: Str, bytes: [u8]) -> List<u8> {
  var tables = quay()
  tables[tag] = bytes
  file_of(tables)
}
