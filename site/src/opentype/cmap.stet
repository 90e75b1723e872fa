// Reads the cmap table, which says which glyph draws each character.
must only panic explicitly

import ./tables { Unreadable, damaged, from, part, uint16, uint32 }

// Which glyph draws each character, by its number.
pub type CharMap = Map<Char, u16>

// The Unicode maps that a cmap may have. A browser reads the first of these that's there.
pub table MapKind | platform: Int | encoding: Int {
  windows_full    | 3             | 10
  last_resort     | 0             | 6
  unicode_full    | 0             | 4
  windows         | 3             | 1
  unicode         | 0             | 3
  iso_10646       | 0             | 2
  unicode_1_1     | 0             | 1
  unicode_1_0     | 0             | 0
}

// A file's Unicode maps. They nearly always repeat its main one, so only the exceptions are kept.
pub data CharMaps {
  // Each map that's there, with the highest code that its format could hold.
  last_codes: Map<MapKind, Int> = Map(),
  // The characters that they disagree about, with a glyph or 0 for each MapKind. That's a plain
  // list because a large font can have tens of thousands, and they have to fit in the storage.
  disputed: Map<Char, List<u16>> = Map(),
}

pub fn CharMaps.could_hold(self, kind: MapKind, char: Char) -> Bool {
  @last_codes.get(kind) is some(last) and Int(char) <= last
}

const last_code = 0x10_ffff

// The main map, which the page sets text by.
pub fn read_cmap(cmap: [u8]) -> CharMap fails Unreadable {
  if unicode_subtable(cmap, 12) is some(subtable) { return read_groups(subtable) }
  if unicode_subtable(cmap, 4) is some(subtable) { return read_segments(subtable) }
  fail Unreadable { reason: "It has no Unicode characters." }
}

// The subtable that gives a character another glyph when a selector follows it, if there is one.
pub fn variation_sequences(cmap: [u8]) -> [u8] fails Unreadable {
  subtable = unicode_subtable(cmap, 14) else return cmap[..0]
  part(subtable, 0, uint32(subtable, 2))
}

fn unicode_subtable(cmap: [u8], format: Int) -> [u8]? fails Unreadable {
  for number in 0..Int(uint16(cmap, 2)) {
    record = from(cmap, 4 + 8 * number)
    subtable = from(cmap, uint32(record, 4))
    if is_unicode(record) and uint16(subtable, 0) == format { return subtable }
  }

  none
}

fn is_unicode(record: [u8]) -> Bool fails Unreadable {
  (uint16(record, 0), uint16(record, 2)) is (0, _) | (3, 1) | (3, 10)
}

// Also says whether every map was read. One that's damaged, unknown or there twice is left out.
pub fn read_maps(cmap: [u8], main: CharMap) -> (CharMaps, Bool) fails Unreadable {
  var maps = CharMaps {}
  var found = Map<MapKind, CharMap>()
  var tried = Set<MapKind>()
  var are_all_read = true
  for number in 0..Int(uint16(cmap, 2)) {
    record = from(cmap, 4 + 8 * number)
    subtable = from(cmap, uint32(record, 4))
    if not is_unicode(record) or subtable.be16(0) == 14 { continue }

    {
      (platform, encoding) = (uint16(record, 0), uint16(record, 2))
      kind = MapKind.all.first_where(it => it.platform == platform and it.encoding == encoding)
        else fail damaged()
      if not tried.add(kind) { fail damaged() }

      (map, last) = read_map(subtable)
      found[kind] = map
      maps.last_codes[kind] = last
    } catch _ {
      are_all_read = false
    }
  }

  for kind, map in found {
    for char in main.keys() + map.keys() {
      if maps.could_hold(kind, char) and map.get(char) != main.get(char) {
        maps.disputed[char] = MapKind.all.map(it => found.get(it)?.get(char) else 0)
      }
    }
  }

  (maps, are_all_read)
}

// The map, and the highest code that its format could hold.
fn read_map(subtable: [u8]) -> (CharMap, Int) fails Unreadable {
  match uint16(subtable, 0) {
    0 => (read_list(0, part(subtable, 6, 256), 1), 0xff)
    4 => (read_segments(subtable), 0xffff)
    6 => (
      read_list(uint16(subtable, 6), part(subtable, 10, 2 * Int(uint16(subtable, 8))), 2),
      0xffff,
    )
    10 => {
      listed = part(subtable, 20, 2 * Int(uint32(subtable, 16)))
      (read_list(uint32(subtable, 12), listed, 2), last_code)
    }
    12 | 13 => (read_groups(subtable), last_code)
    else => fail damaged()
  }
}

// There's a glyph of `size` bytes for each code from the `first` on.
fn read_list(first: u32, listed: [u8], size: Int) -> CharMap fails Unreadable {
  require size is 1 | 2

  var map = CharMap()
  for at in 0..listed.size / size {
    add(edit map, at + first, if size == 1 { listed[at] } else { uint16(listed, 2 * at) })
  }

  map
}

// In these formats, no code is read twice, so a damaged file can't keep the page busy.
fn read_segments(subtable: [u8]) -> CharMap fails Unreadable {
  array_size = Int(uint16(subtable, 6))
  var map = CharMap(), next_code = 0
  for at in 0..array_size by 2 {
    last = Int(uint16(subtable, 14 + at))
    first = Int(uint16(subtable, 16 + array_size + at))
    delta = uint16(subtable, 16 + 2 * array_size + at)
    pointer = from(subtable, 16 + 3 * array_size + at)
    offset = Int(uint16(pointer, 0))
    for code in max(first, next_code)..=last {
      listed = if offset == 0 { u16(code) } else { uint16(pointer, offset + 2 * (code - first)) }
      if offset == 0 or listed != 0 { add(edit map, code, listed +% delta) }
    }

    next_code = max(next_code, last + 1)
  }

  map
}

fn read_groups(subtable: [u8]) -> CharMap fails Unreadable {
  has_one_glyph_each = uint16(subtable, 0) == 13
  var map = CharMap(), next_code = 0
  for number in 0..Int(uint32(subtable, 12)) {
    group = from(subtable, 16 + 12 * number)
    (first, last) = (Int(uint32(group, 0)), min(Int(uint32(group, 4)), last_code))
    for code in max(first, next_code)..=last {
      step = if has_one_glyph_each { 0 } else { code - first }
      add(edit map, code, u16.of(step + uint32(group, 8)) else fail damaged())
    }

    next_code = max(next_code, last + 1)
  }

  map
}

// Glyph 0 is .notdef, which means that the font lacks the character.
fn add(edit map: CharMap, code: Int, glyph: u16) {
  if glyph != 0 and Char.of(u32.wrap(code)) is some(char) { map[char] = glyph }
}
