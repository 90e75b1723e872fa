// Finds the glyphs that a font's rules name by number, whatever the rules do with them.
import ./gpos { values_size }
import ./tables { Unreadable, damaged, follow, from, uint16, uint32 }

// Unless it `is_complete`, there's data that wasn't read, which may name any other glyph too.
pub data NamedGlyphs { marks: List<Bool> = [], is_complete: Bool = false }

pub fn NamedGlyphs.has(self, number: Int) -> Bool { @marks.get(number) == true }

pub fn named_in_layout(gdef: [u8], gsub: [u8]) -> NamedGlyphs fails Unreadable {
  var reader = Reader {}
  if not gdef.is_empty() { reader.definitions(gdef) }
  for (kind, subtable) in reader.subtables(gsub, 7) { reader.substitution(kind, subtable) }
  NamedGlyphs { marks: reader.marks, is_complete: true }
}

pub fn named_in_positioning(kern: [u8], gpos: [u8]) -> NamedGlyphs fails Unreadable {
  var reader = Reader {}
  if not kern.is_empty() { reader.kern_pairs(kern) }
  for (kind, subtable) in reader.subtables(gpos, 9) { reader.positioning(kind, subtable) }
  NamedGlyphs { marks: reader.marks, is_complete: true }
}

// Offsets can lead to the same bytes again and again, so a small file could keep the page busy.
// A step is one glyph, and a part counts for more since it takes memory.
const most_steps = 20_000_000
const steps_per_part = 20

// Each method marks the glyphs in one of OpenType's structures, and fails on an unknown format.
type Reader { marks: List<Bool> = [], steps: Int = 0 }

// Each subtable of GSUB or GPOS, with its lookup's type. An extension only wraps another.
fn Reader.subtables(edit self, rules: [u8], extension: Int) -> List<(u16, [u8])> fails Unreadable {
  var found = List<(u16, [u8])>()
  if rules.is_empty() { return found }
  if uint16(rules, 0) != 1 { fail damaged() }

  for lookup in @parts(linked(rules, 8) else return found, 0) {
    for outer in @parts(lookup, 4) {
      found.push(
        if uint16(lookup, 0) == extension {
          (uint16(outer, 2), from(outer, uint32(outer, 4)))
        } else {
          (uint16(lookup, 0), outer)
        }
      )
    }
  }

  found
}

fn Reader.substitution(edit self, kind: u16, subtable: [u8]) fails Unreadable {
  if kind is 5 | 6 { return @context(subtable, is_chained: kind == 6) }

  @coverage(subtable, 2)
  match (kind, uint16(subtable, 0)) {
    // Single, by a difference or by a list.
    (1, 1) => @coverage(subtable, 2, shift: uint16(subtable, 4))
    (1, 2) => @glyphs(subtable, 4)
    // Multiple, or alternate.
    (2 | 3, 1) => for sequence in @parts(subtable, 4) { @glyphs(sequence, 0) }
    (4, 1) => for ligature in @rules(subtable) {
      @mark(uint16(ligature, 0))
      @input(ligature, 2)
    }
    // Reverse chaining.
    (8, 1) => @glyphs(subtable, @coverages(subtable, @coverages(subtable, 4)))
    else => fail damaged()
  }
}

fn Reader.positioning(edit self, kind: u16, subtable: [u8]) fails Unreadable {
  if kind is 7 | 8 { return @context(subtable, is_chained: kind == 8) }

  @coverage(subtable, 2)
  match (kind, uint16(subtable, 0)) {
    // Single, or cursive.
    (1, 1 | 2) | (3, 1) => {}
    // Pairs, by glyph or by class.
    (2, 1) => for pairs in @parts(subtable, 8) {
      @records(pairs, 2, uint16(pairs, 0), size: 2 + values_size(subtable))
    }
    (2, 2) => for at in [8, 10] { @classes(subtable, at) }
    // A mark on a base, a ligature or another mark.
    (4..=6, 1) => @coverage(subtable, 4)
    else => fail damaged()
  }
}

// A context is given by glyphs, by classes or by coverages. A chained one has three sequences: what
// comes before, the input, and what comes after.
fn Reader.context(edit self, subtable: [u8], is_chained: Bool) fails Unreadable {
  match uint16(subtable, 0) {
    1 => {
      @coverage(subtable, 2)
      for rule in @rules(subtable) {
        if is_chained {
          @glyphs(rule, @input(rule, @glyphs(rule, 0)))
        } else {
          @records(rule, 4, Int(uint16(rule, 0)) - 1)
        }
      }
    }
    2 => {
      @coverage(subtable, 2)
      for at in 4..if is_chained { 10 } else { 6 } by 2 { @classes(subtable, at) }
    }
    3 if is_chained => @coverages(subtable, @coverages(subtable, @coverages(subtable, 2)))
    3 => for index in 0..Int(uint16(subtable, 2)) { @coverage(subtable, 6 + 2 * index) }
    else => fail damaged()
  }
}

// GDEF has two sets of classes, attachment points, ligature carets and perhaps sets of marks.
fn Reader.definitions(edit self, gdef: [u8]) fails Unreadable {
  if uint16(gdef, 0) != 1 { fail damaged() }

  for at in [4, 10] { @classes(gdef, at) }
  for at in [6, 8] { @coverage(linked(gdef, at) else continue, 0) }
  if uint16(gdef, 2) >= 2 and linked(gdef, 12) is some(sets) {
    for index in 0..Int(uint16(sets, 2)) { @covered(from(sets, uint32(sets, 4 + 4 * index)), 0) }
  }
}

fn Reader.kern_pairs(edit self, kern: [u8]) fails Unreadable {
  var at = 4
  for _ in 0..uint16(kern, 2) {
    subtable = from(kern, at)
    if uint16(kern, 0) != 0 or (uint16(subtable, 4) >> 8) != 0 { fail damaged() }

    count = Int(uint16(subtable, 6))
    for side in [14, 16] { @records(subtable, side, count, size: 6) }

    // A long subtable's own length overflows.
    at += max(14 + 6 * count, uint16(subtable, 2))
  }
}

// A glyph in class 0 is like any that isn't listed.
fn Reader.classes(edit self, bytes: [u8], at: Int) fails Unreadable {
  classes = linked(bytes, at) else return
  match uint16(classes, 0) {
    1 => for index in 0..@count(classes, 4) {
      if uint16(classes, 6 + 2 * index) != 0 { @mark(uint16(classes, 2) +% u16(index)) }
    }
    2 => for index in 0..@count(classes, 2) {
      if uint16(classes, 8 + 6 * index) != 0 { @range(from(classes, 4 + 6 * index), 0) }
    }
    else => fail damaged()
  }
}

fn Reader.coverage(edit self, bytes: [u8], at: Int, shift: u16 = 0) fails Unreadable {
  @spend(1)
  @covered(linked(bytes, at) else return, shift)
}

fn Reader.covered(edit self, coverage: [u8], shift: u16) fails Unreadable {
  format = uint16(coverage, 0)
  if format is not 1 | 2 { fail damaged() }

  for index in 0..@count(coverage, 2) {
    if format == 1 {
      @mark(uint16(coverage, 4 + 2 * index) +% shift)
    } else {
      @range(from(coverage, 4 + 6 * index), shift)
    }
  }
}

fn Reader.range(edit self, range: [u8], shift: u16) fails Unreadable {
  (first, last) = (uint16(range, 0), uint16(range, 2))
  @spend(max(0, Int(last) - first))
  for number in first..=last { @mark(number +% shift) }
}

// These three read a count and what follows it, and return where that ends.
fn Reader.coverages(edit self, bytes: [u8], at: Int) -> ignorable Int fails Unreadable {
  count = Int(uint16(bytes, at))
  for index in 0..count { @coverage(bytes, at + 2 + 2 * index) }
  at + 2 + 2 * count
}

fn Reader.glyphs(edit self, bytes: [u8], at: Int) -> ignorable Int fails Unreadable {
  @records(bytes, at + 2, uint16(bytes, at))
}

// The first glyph of an input is counted, but it's in the subtable's coverage.
fn Reader.input(edit self, bytes: [u8], at: Int) -> ignorable Int fails Unreadable {
  @records(bytes, at + 2, Int(uint16(bytes, at)) - 1)
}

// Each record begins with a glyph.
fn Reader.records(edit self, bytes: [u8], at: Int, count: Int, size: Int = 2) -> ignorable Int
    fails Unreadable {
  if count < 0 { fail damaged() }
  @spend(count)
  for index in 0..count { @mark(uint16(bytes, at + size * index)) }
  at + size * count
}

fn Reader.mark(edit self, number: u16) {
  if number >= @marks.size { @marks.grow_by(Int(number) + 1 - @marks.size, false) }
  @marks[number] = true
}

// The ligatures or the rules of a subtable, which has a set of them for each glyph that it covers.
fn Reader.rules(edit self, subtable: [u8]) -> List<[u8]> fails Unreadable {
  var found = List<[u8]>()
  for set in @parts(subtable, 4) { found += @parts(set, 0) }
  found
}

// Follows each of the offsets that come after a count.
fn Reader.parts(edit self, bytes: [u8], at: Int) -> List<[u8]> fails Unreadable {
  var found = List<[u8]>()
  for index in 0..Int(uint16(bytes, at)) {
    @spend(steps_per_part)
    found.push(linked(bytes, at + 2 + 2 * index) else continue)
  }

  found
}

fn Reader.count(edit self, bytes: [u8], at: Int) -> Int fails Unreadable {
  @spend(uint16(bytes, at))
  uint16(bytes, at)
}

fn Reader.spend(edit self, steps: Int) fails Unreadable {
  @steps += steps
  if @steps > most_steps { fail damaged() }
}

// An offset of 0 leads nowhere.
fn linked(bytes: [u8], at: Int) -> [u8]? fails Unreadable {
  if uint16(bytes, at) == 0 { none } else { follow(bytes, at) }
}
