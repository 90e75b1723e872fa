// Finds the tables in a TrueType or OpenType file, and reads numbers from them.
must only panic explicitly

pub data Unreadable { reason: Text }

pub fn damaged() -> Unreadable { Unreadable { reason: "It seems to be damaged." } }

pub fn uint16(bytes: [u8], at: Int) -> u16 fails Unreadable { bytes.be16(at) else fail damaged() }

pub fn int16(bytes: [u8], at: Int) -> i16 fails Unreadable { i16.wrap(uint16(bytes, at)) }

pub fn uint32(bytes: [u8], at: Int) -> u32 fails Unreadable { bytes.be32(at) else fail damaged() }

// The bytes from `at` on.
pub fn from(bytes: [u8], at: Int) -> [u8] fails Unreadable {
  if not (0 <= at <= bytes.size) { fail damaged() }
  bytes[at..]
}

pub fn part(bytes: [u8], at: Int, size: Int) -> [u8] fails Unreadable {
  rest = from(bytes, at)
  if not (0 <= size <= rest.size) { fail damaged() }
  rest[..size]
}

// Follows the 16-bit offset that's stored at `at`.
pub fn follow(bytes: [u8], at: Int) -> [u8] fails Unreadable { from(bytes, uint16(bytes, at)) }

pub fn check_format(file: [u8]) fails Unreadable {
  if file.be32(0) == 0x1_0000 or file.starts_with("OTTO") or file.starts_with("true") { return }
  fail Unreadable { reason: "It isn’t a single .ttf or .otf font." }
}

// A table that the file doesn't have is empty.
pub fn find_table(file: [u8], tag: Literal) -> [u8] fails Unreadable {
  for number in 0..Int(uint16(file, 4)) {
    record = from(file, 12 + 16 * number)
    if record.starts_with(tag) { return part(file, uint32(record, 8), uint32(record, 12)) }
  }

  file[..0]
}
