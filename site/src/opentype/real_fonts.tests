// Cuts of real fonts, and how HarfBuzz measures them. real_fonts/README.md says where they're from.
import ../setting/font { Pair }

const files = embed "real_fonts/"

pub fn real_font(name: Str) -> List<u8> {
  for (listed, bytes) in files { if listed == name { return bytes } }
  panic("no such file")
}

pub data Measured { widths: Map<Char, Int> = Map(), kerning: Map<Pair, Int> = Map() }

pub fn by_harfbuzz(name: Str) -> Measured {
  var measured = Measured {}
  for line in real_font("{name}.txt").utf8_lossy().lines() {
    fields = line.words().list()
    left = char_of(fields[0])
    measured.widths[left] = number(fields[1])
    for field in fields[2..] {
      parts = field.split(':').list()
      measured.kerning[Pair { left, right: char_of(parts[0]) }] = number(parts[1])
    }
  }

  measured
}

fn number(text: Str) -> Int { text.to_int() else panic("not a number") }

fn char_of(code: Str) -> Char { Char.of(u32(number(code))) else panic("not a character") }
