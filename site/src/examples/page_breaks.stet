// Finds the example of a page that breaks elsewhere.
import ../advice/release { Release }
import ../setting/font { Font }

const frame_lines = 40

// A frame that's `depth` units deep holds a different number of lines in each version.
pub data PageBreak { depth: Int, before: Int, after: Int }

pub fn find_page_break(release: Release) -> PageBreak? {
  claim if result is some(found) {
    found.before != found.after
      and holds(found.depth, found.before, release.before)
      and holds(found.depth, found.after, release.after)
  }

  // There's one whenever lines are taller or shorter, however little.
  claim (result is not none)
    == (release.before.heights.total() != release.after.heights.total()
      and release.before.heights.total() > 0
      and release.after.heights.total() > 0)

  (before, after) = (release.before.heights.total(), release.after.heights.total())
  if before == after or min(before, after) == 0 { return none }

  depth = frame_lines * min(before, after)
  PageBreak { depth, before: depth / before, after: depth / after }
}

spec fn holds(depth: Int, lines: Int, font: Font) -> Bool {
  lines * font.heights.total() <= depth < (lines + 1) * font.heights.total()
}
