// Compares two files' Unicode maps one by one, since apps don't all read the same one.
import ../opentype/cmap { MapKind }
import ../opentype/font_file { FontFile }
import ../opentype/glyphs { GlyphSet }
import ../setting/font { Font, Pair, Width }

// All the old maps have it, and a new one doesn't. Only those that could hold it count.
pub fn is_removed(before: FontFile, after: FontFile, char: Char) -> Bool {
  before.font.has(char) and not is_missing(before, char) and is_missing(after, char)
}

// The main map has gained it, and isn't just one that had it all along.
pub fn is_added(before: FontFile, after: FontFile, char: Char) -> Bool {
  after.font.has(char)
    and not before.font.has(char)
    and (not is_disputed(before, char)
      or MapKind.all.any(
        kind => before.width_in(kind, char) is none and after.width_in(kind, char) is not none
      ))
}

fn is_missing(file: FontFile, char: Char) -> Bool {
  claim result == (any kind: MapKind {
    file.could_hold(kind, char) and file.width_in(kind, char) is none
  })

  MapKind.all.any(kind => file.could_hold(kind, char) and file.width_in(kind, char) is none)
}

fn is_disputed(file: FontFile, char: Char) -> Bool { file.maps.disputed.has(char) }

fn disputed(file: FontFile) -> List<Char> {
  claim every char: Char { result.has(char) == is_disputed(file, char) }

  file.maps.disputed.keys()
}

spec fn have_the_same_maps(before: FontFile, after: FontFile) -> Bool {
  identical(before.maps, after.maps)
    and identical(before.font, after.font)
    and before.glyphs.widths == after.glyphs.widths
}

spec fn is_disputed_in_both(char: Char, before: FontFile, after: FontFile) -> Bool {
  is_disputed(before, char) and is_disputed(after, char)
}

// It has the new main map's width, unless it's removed or the maps of both files disagree about it.
spec fn is_settled(
  char: Char,
  widths: Map<Char, Width>,
  before: FontFile,
  after: FontFile,
) -> Bool {
  widths.get(char) == after.font.widths.get(char)
    or (is_disputed(after, char) and is_removed(before, after, char))
    or (is_disputed_in_both(char, before, after)
      and widths.get(char) == before.font.widths.get(char))
}

// The new file as the rows describe it. That's by its main map, except where its maps disagree.
pub fn settle_maps(before: FontFile, after: FontFile) -> FontFile {
  claim identical(result, FontFile {
    ..after,
    font: Font { ..after.font, widths: result.font.widths, kerning: result.font.kerning },
    glyphs: GlyphSet { ..after.glyphs, numbers: result.glyphs.numbers },
  })

  claim every char: Char {
    if is_removed(before, after, char) { not result.font.has(char) }
  }

  claim every char: Char { is_settled(char, result.font.widths, before, after) }
  claim every pair: Pair {
    result.font.kerning.get(pair) == after.font.kerning.get(pair)
      or is_disputed_in_both(pair.left, before, after)
      or is_disputed_in_both(pair.right, before, after)
  }

  claim if disputed(after).is_empty() or have_the_same_maps(before, after) {
    identical(result, after)
  }

  var widths = after.font.widths, numbers = after.glyphs.numbers, restored = Set<Char>()
  chars = disputed(after)
  for at, char in chars {
    invariant every other: Char { is_settled(other, widths, before, after) }
    invariant every other in restored { is_disputed_in_both(other, before, after) }

    invariant every done in chars[..at] {
      if is_removed(before, after, done) { not widths.has(done) }
    }

    invariant if at == 0 or have_the_same_maps(before, after) {
      identical(widths, after.font.widths)
        and identical(numbers, after.glyphs.numbers)
        and restored.is_empty()
    }

    if is_removed(before, after, char) {
      widths.swap_remove(char)
    } else if map_like_the_old(before, after, char) is some(kind) {
      restored.add(char)
      widths[char] = before.font.widths[char]
      numbers[char] = after.maps.disputed[char][Int(kind)]
    }
  }

  // Pairs are only read by the main map. A change to these ones still shows in a checksum.
  var kerning = after.font.kerning
  if not restored.is_empty() {
    kerning.retain((pair, _) => not restored.has(pair.left) and not restored.has(pair.right))
    for pair, units in before.font.kerning {
      invariant every other: Pair {
        kerning.get(other) == after.font.kerning.get(other)
          or restored.has(other.left)
          or restored.has(other.right)
      }

      if restored.has(pair.left) or restored.has(pair.right) { kerning[pair] = units }
    }
  }

  FontFile {
    ..after,
    font: Font { ..after.font, widths, kerning },
    glyphs: GlyphSet { ..after.glyphs, numbers },
  }
}

// If the old maps disagreed too, a character may seem to change just because the main map is
// another one now. Then this is a new map that gives it as the old main one did.
fn map_like_the_old(before: FontFile, after: FontFile, char: Char) -> MapKind? {
  was = try before.font.widths.get(char)
  if not is_disputed(before, char) or after.font.widths.get(char) == was { return none }

  MapKind.all.first_where(kind => after.width_in(kind, char) == was)
}

// An app that goes from the one map to the other finds each character at the width that it had.
spec fn finds_as_much(before: FontFile, was: MapKind, after: FontFile, now: MapKind) -> Bool {
  every char: Char {
    if before.width_in(was, char) is some(width) { after.width_in(now, char) == width }
  }
}

// Each old map is still there and has lost nothing, or else another stands in for it.
pub spec fn keeps_every_map(before: FontFile, after: FontFile) -> Bool {
  every was: MapKind {
    if after.has_map(was) {
      finds_as_much(before, was, after, was)
    } else if before.has_map(was) {
      any now: MapKind { finds_as_much(before, was, after, now) }
    }
  }
}

pub proof fn settling_hides_no_loss(before: FontFile, after: FontFile, settled: FontFile) {
  require identical(settle_maps(before, after), settled)
  claim if keeps_every_map(before, settled) { keeps_every_map(before, after) }

  prove every kind: MapKind {
    every char: Char { settled.width_in(kind, char) == after.width_in(kind, char) }
  }
}

spec fn has_no_rows(before: FontFile, after: FontFile) -> Bool {
  every char, width in before.font.widths { after.font.widths.get(char) == width }
}

// Some app loses a character, or finds it at another width, in a way that no row shows.
pub fn has_unlisted_loss(before: FontFile, after: FontFile) -> Bool {
  claim if has_no_rows(before, after) { result or keeps_every_map(before, after) }
  claim if have_the_same_maps(before, after) { not result }

  MapKind.all.any(was => before.has_map(was) and fails_its_readers(before, was, after))
    // A browser takes the next map, and not whichever repeats the one that was dropped.
    or (browsers_choice(before) is some(was)
      and browsers_choice(after) is some(now)
      and not lost(before, was, after, now).is_empty())
}

fn browsers_choice(file: FontFile) -> MapKind? {
  MapKind.all.first_where(kind => file.has_map(kind))
}

fn fails_its_readers(before: FontFile, was: MapKind, after: FontFile) -> Bool {
  // Any app may turn to a map that's added, though not for what that couldn't hold.
  added = MapKind.all.filter(kind => after.has_map(kind) and not before.has_map(kind))
  if added.any(now => lost(before, was, after, now).any(char => after.could_hold(now, char))) {
    return true
  }

  if after.has_map(was) { return not lost(before, was, after, was).is_empty() }
  not MapKind.all.any(now => after.has_map(now) and lost(before, was, after, now).is_empty())
}

// The characters that an app loses or finds at another width, if it goes from the one map to the
// other, but for those whose row says so.
fn lost(before: FontFile, was: MapKind, after: FontFile, now: MapKind) -> List<Char> {
  claim if has_no_rows(before, after) and result.is_empty() {
    finds_as_much(before, was, after, now)
  }

  claim if have_the_same_maps(before, after) and was == now { result.is_empty() }

  (before.font.widths.keys() + disputed(before)).filter(char => {
    (had, has) = (before.width_in(was, char), after.width_in(now, char))
    (row_before, row_after) = (before.font.widths.get(char), after.font.widths.get(char))
    is_listed =
      row_before is not none and (row_after is none or (had, has) == (row_before, row_after))
    had is not none and has != had and not is_listed
  })
}
