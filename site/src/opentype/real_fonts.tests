// Cuts of real fonts, and how HarfBuzz measures them. real_fonts/README.md says where they're from.
import ../setting/font { Pair }

const files = embed "real_fonts/"

pub fn real_font(name: Str) -> List<u8> {
  for (listed, bytes) in files {
    if listed == name { return bytes }
  }

  panic("no such file")
}

// For a test to edit, and put together again by `file_of`.
pub fn tables_of(name: Str) -> Map<Text, List<u8>> {
  file = real_font(name)
  var tables = Map<Text, List<u8>>()
  for record in file[12..12 + 16 * Int(file[5])].chunks(16) {
    (some(start), some(size)) = (record.be32(8), record.be32(12)) else panic("a short record")
    tables[record[..4].utf8_lossy()] = file[start..start + size]
  }

  tables
}

pub data Measured { widths: Map<Char, Int> = Map(), kerning: Map<Pair, Int> = Map() }

pub fn by_harfbuzz(name: Str) -> Measured {
  var measured = Measured {}
  for line in real_font("{name}.txt").utf8_lossy().lines() {
    fields = line.words().list()
    left = char_of(fields[0])
    measured.widths[left] = number(fields[1])
    for field in fields[2..] {
      parts = field.split(':').list()
      measured.kerning[Pair { left, right: char_of(parts[0]) }] = number(parts[1])
    }
  }

  measured
}

fn number(text: Str) -> Int { text.to_int() else panic("not a number") }

fn char_of(code: Str) -> Char { Char.of(u32(number(code))) else panic("not a character") }
