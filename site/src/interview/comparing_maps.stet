// Compares two files' Unicode maps one by one, since apps don't all read the same one.
import ../opentype/cmap { MapKind }
import ../opentype/font_file { FontFile }

// All the old maps have it, and a new one doesn't. Only those that could hold it count.
pub fn is_removed(before: FontFile, after: FontFile, char: Char) -> Bool {
  before.font.has(char) and not is_missing(before, char) and is_missing(after, char)
}

fn is_missing(file: FontFile, char: Char) -> Bool {
  MapKind.all.any(kind => file.could_hold(kind, char) and file.width_in(kind, char) is none)
}

fn disputed(file: FontFile) -> List<Char> { file.maps?.disputed.keys() else [] }

// The new file as the rows describe it. That's by its main map, except where its maps disagree.
pub fn settle_maps(before: FontFile, after: FontFile) -> FontFile {
  var settled = after, restored = Set<Char>()
  for char, glyphs in after.maps?.disputed else Map() {
    was = before.font.widths.get(char)
    if is_removed(before, after, char) {
      settled.font.widths.swap_remove(char)
    } else if after.font.widths.get(char) != was and before.maps?.disputed.has(char) == true {
      // The main map may only be another one now, so this goes by one that's like the old.
      kind = MapKind.all.first_where(
        it => after.could_hold(it, char) and after.width_in(it, char) == was
      ) else continue
      restored.add(char)
      if was is some(width) and glyphs.get(kind) is some(number) {
        settled.font.widths[char] = width
        settled.glyphs.numbers[char] = number
      } else {
        settled.font.widths.swap_remove(char)
        settled.glyphs.numbers.swap_remove(char)
      }
    }
  }

  // Pairs are only read by the main map. A change to these ones still shows in a checksum.
  settled.font.kerning.retain(
    (pair, _) => not restored.has(pair.left) and not restored.has(pair.right)
  )
  for pair, units in before.font.kerning {
    if restored.has(pair.left) or restored.has(pair.right) { settled.font.kerning[pair] = units }
  }

  settled
}

// An app that goes from the one map to the other finds each character at the width that it had.
spec fn finds_as_much(before: FontFile, was: MapKind, after: FontFile, now: MapKind) -> Bool {
  every char: Char {
    if before.width_in(was, char) is some(width) { after.width_in(now, char) == width }
  }
}

// Each old map is still there and has lost nothing, or else another stands in for it.
pub spec fn keeps_every_map(before: FontFile, after: FontFile) -> Bool {
  every was: MapKind {
    if after.has_map(was) {
      finds_as_much(before, was, after, was)
    } else if before.has_map(was) {
      any now: MapKind { finds_as_much(before, was, after, now) }
    }
  }
}

// Some app loses a character, or finds it at another width, in a way that no row shows.
pub fn has_unlisted_loss(before: FontFile, after: FontFile) -> Bool {
  old_kinds = MapKind.all.filter(kind => before.has_map(kind))
  new_kinds = MapKind.all.filter(kind => after.has_map(kind))
  for was in old_kinds {
    if after.has_map(was) {
      if not lost(before, was, after, was).is_empty() { return true }
    } else if new_kinds.all(now => not lost(before, was, after, now).is_empty()) {
      return true
    }

    // Any app may turn to a map that's added, though not for what that couldn't hold.
    for now in new_kinds.filter(kind => not before.has_map(kind)) {
      if lost(before, was, after, now).any(char => after.could_hold(now, char)) { return true }
    }
  }

  // A browser takes the next map, and not whichever repeats the one that was dropped.
  old_kinds.first() is some(was)
    and new_kinds.first() is some(now)
    and not lost(before, was, after, now).is_empty()
}

// The characters that an app loses or finds at another width, if it goes from the one map to the
// other, but for those whose row says so.
fn lost(before: FontFile, was: MapKind, after: FontFile, now: MapKind) -> List<Char> {
  (before.font.widths.keys() + disputed(before)).filter(char => {
    (had, has) = (before.width_in(was, char), after.width_in(now, char))
    (row_before, row_after) = (before.font.widths.get(char), after.font.widths.get(char))
    is_listed =
      row_before is not none and (row_after is none or (had, has) == (row_before, row_after))
    had is not none and has != had and not is_listed
  })
}
