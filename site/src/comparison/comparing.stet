// Answers the interview by comparing the old font's file with the new one's. This file decides
// what's ticked and filled in, and the others in its folder each compare one part of the files.
import ../advice/release { Change }
import ../interview/answers { Answers, Topic, unnamed_change }
import ../interview/basics { Basics }
import ../interview/interview { Interview, Naming }
import ../interview/meaning { topic_of }
import ../interview/spelling { spell_all }
import ../interview/typed_heights { Height, are_written, write_heights }
import ../older_saves { has_compared_pairs }
import ../opentype/font_file { FontFile }
import ../opentype/metrics { MetricSet }
import ../setting/font { Font }
import ../setting/stand_ins { Genre }
import ./char_maps { has_unlisted_loss, is_added, settle_maps }
import ./line_heights {
  HeightChange, HeightSource, has_unmeasured_heights, is_unmeasured, largest_change,
  no_set_is_overlooked,
}
import ./record { Comparison, Families }
import ./renames { renames }
import ./rows { differ_by, has_row, is_true, numbered_rows, pair_rows }
import ./twin_glyphs {
  compare_glyphs, keeps_bare_widths, keeps_numbered_widths, keeps_vertical_advances,
  take_the_same_room, upsets_rules,
}

spec fn is_something_else(before: FontFile, after: FontFile, are_pairs_listed: Bool) -> Bool {
  compare_glyphs(before.glyphs, after.glyphs).is_unlisted
    or before.font.missing_width != after.font.missing_width
    or has_unlisted_loss(before, after)
    or upsets_same_rules(before, after)
    or before.layout_sum != after.layout_sum
    or (before.positioning_sum != after.positioning_sum and not are_pairs_listed)
    or (any source: HeightSource { is_unmeasured(source, before.metrics, after.metrics) })
}

// The old file has such data, and the new one hasn't changed it.
fn is_unchanged(old_sum: u32, new_sum: u32) -> Bool { old_sum != 0 and old_sum == new_sum }

fn upsets_same_rules(before: FontFile, after: FontFile) -> Bool {
  (is_unchanged(before.layout_sum, after.layout_sum)
      and upsets_rules(before.glyphs, after.glyphs, after.laid_out))
    or (is_unchanged(before.positioning_sum, after.positioning_sum)
      and upsets_rules(before.glyphs, after.glyphs, after.positioned))
}

spec fn is_only_redrawn(before: FontFile, after: FontFile) -> Bool {
  identical(before.font, after.font)
    and before.metrics == after.metrics
    and identical(before.maps, after.maps)
    and take_the_same_room(before.glyphs, after.glyphs)
    and before.layout_sum == after.layout_sum
    and before.positioning_sum == after.positioning_sum
}

// The interview about one font, as its two files answer it.
pub fn compare_one_font(earlier: Interview, before: FontFile, new_file: FontFile) -> Interview {
  claim identical(result.font, compare_files(before, new_file, genre: earlier.font.basics.genre))
  claim result.example_choice is none

  var interview = earlier.cleared()
  interview.font = compare_files(before, new_file, genre: interview.font.basics.genre)
  interview.naming = Naming { family: before.names.family, version: before.version }
  if new_file.version != before.version { interview.naming.new_version = new_file.version }
  if new_file.names.family != before.names.family {
    interview.naming.new_family = new_file.names.family
  }

  interview
}

// `new_file` is as it was read. `after`, here and below, is that file once its maps are settled.
pub fn compare_files(before: FontFile, new_file: FontFile, genre: Genre = :serif) -> Answers {
  spec after = settle_maps(before, new_file)

  // A width or a pair that changed, or a character that's gone, is never overlooked.
  claim ticks_characters(result.topics, before.font, after.font)
  claim result.topics.has(:additions) == (any char: Char { is_added(before, after, char) })

  // Nor is a difference in any set of line heights.
  claim every set: MetricSet {
    before.metrics.get(set) == after.metrics.get(set)
      or result.topics.has(:heights)
      or result.topics.has(:other)
  }

  // Each difference has a row, and each row is a difference.
  claim every change: Change {
    if differ_by(before.font, after.font, change) { has_row(result.rows, change) }
  }

  claim every row in result.rows { is_true(row, before.font, after.font) }

  // The heights that changed most are filled in, and their set is named.
  claim result.topics.has(:heights)
    == (any change: HeightChange { change.is_between(before.metrics, after.metrics) })
  claim if result.topics.has(:heights) {
    any change: HeightChange {
      change.is_largest(before.metrics, after.metrics)
        and result.comparison?.height_source == change.source
        and are_written(change.before, result.basics.old_heights())
        and are_written(change.after, result.new_heights)
    }
  }

  // No other change hides one that has no row, such as a wider ligature.
  claim result.topics.has(:other) == is_something_else(before, after, result.topics.has(:pairs))
  claim result.topics.has(:other) or keeps_bare_widths(before.glyphs, after.glyphs)
  claim result.topics.has(:other) or keeps_vertical_advances(before.glyphs, after.glyphs)

  // Nor does a copy of a glyph hide that the one which is set has another width.
  claim result.topics.has(:other) or before.font.missing_width == after.font.missing_width
  claim if is_unchanged(before.layout_sum, after.layout_sum) {
    result.topics.has(:other) or keeps_numbered_widths(before.glyphs, after.glyphs, after.laid_out)
  }

  claim if is_unchanged(before.positioning_sum, after.positioning_sum) {
    result.topics.has(:other)
      or keeps_numbered_widths(before.glyphs, after.glyphs, after.positioned)
  }

  // Redrawing alone never ticks a topic that would call for a warning.
  claim if is_only_redrawn(before, new_file) {
    every topic in result.topics { topic == :shapes }
  }

  claim result.comparison?.families
    == Families { before: before.names.family, after: after.names.family }
  claim has_compared_pairs(result) == result.topics.has(:pairs)
  claim result.comparison?.old_file is not none

  // No old file that she opens afterward can replace these.
  claim result.basics.missing_width.origin == :compared
  claim every height: Height { result.basics.height(height).origin == :compared }

  fill_in(before, settle_maps(before, new_file), genre)
}

fn fill_in(before: FontFile, after: FontFile, genre: Genre) -> Answers {
  var answers = Answers { basics: Basics { genre } }
  answers.basics.fill_from(before)
  answers.topics = topics(before, after)
  answers.rows = numbered_rows(before.font, after.font)

  heights = largest_change(before.metrics, after.metrics)
  old_heights = write_heights(heights?.before else before.font.heights)
  answers.basics.take_compared(old_heights, "{after.font.missing_width}")
  answers.new_heights = write_heights(heights?.after else before.font.heights)
  answers.comparison = Comparison {
    old_file: answers.basics.opened_file,
    found_pairs: answers.topics.has(:pairs),
    height_source: heights?.source,
    families: Families { before: before.names.family, after: after.names.family },
    renames: renames(before.names, after.names),
  }

  answers.added = spell_all(added(before, after), limit: 40)
  if answers.topics.has(:other) { answers.other = unnamed_change }
  answers
}

// Each of these is ticked for its own kind of difference, and for nothing else.
spec fn ticks_characters(ticked: [Topic], before: Font, after: Font) -> Bool {
  (every change: Change {
    if differ_by(before, after, change) { ticked.has(topic_of(change)) }
  })
    and (if ticked.has(:widths) {
      any char, width in before.widths { after.widths.has(char) and after.widths[char] != width }
    })
    and (if ticked.has(:removals) {
      any char, _ in before.widths { not after.widths.has(char) }
    })
    and (if ticked.has(:pairs) {
      any change: Change {
        change is :spacing(_, _, _) and differ_by(before, after, change)
      }
    })
}

fn topics(before: FontFile, after: FontFile) -> List<Topic> {
  claim ticks_characters(result, before.font, after.font)
  claim result.has(:additions) == (any char: Char { is_added(before, after, char) })
  claim result.has(:heights) == (largest_change(before.metrics, after.metrics) is not none)
  claim every set: MetricSet {
    before.metrics.get(set) == after.metrics.get(set) or result.has(:heights) or result.has(:other)
  }

  claim result.has(:other) == is_something_else(before, after, result.has(:pairs))
  claim result.has(:other) or keeps_bare_widths(before.glyphs, after.glyphs)
  claim result.has(:other) or keeps_vertical_advances(before.glyphs, after.glyphs)

  prove every set: MetricSet {
    before.metrics.get(set) == after.metrics.get(set)
      or largest_change(before.metrics, after.metrics) is not none
      or has_unmeasured_heights(before.metrics, after.metrics)
  } by {
    no_set_is_overlooked(before.metrics, after.metrics, set)
  }

  was = before.font
  now = after.font
  glyphs = compare_glyphs(before.glyphs, after.glyphs)

  var found = List<Topic>()
  if glyphs.is_redrawn or before.outline_sum != after.outline_sum { found.push(:shapes) }
  if not added(before, after).is_empty() { found.push(:additions) }
  if was.widths.any((char, width) => now.has(char) and now.advance(char) != width) {
    found.push(:widths)
  }

  if not pair_rows(was, now).is_empty() { found.push(:pairs) }
  if largest_change(before.metrics, after.metrics) is not none { found.push(:heights) }
  if was.widths.any((char, _) => not now.has(char)) { found.push(:removals) }

  // A difference that can't be put in a row, such as a wider ligature, mustn't pass as harmless.
  // Listed pairs can't be told apart from the rest of their tables, so they stand for it all.
  is_unlisted = glyphs.is_unlisted
    or was.missing_width != now.missing_width
    or has_unlisted_loss(before, after)
    or upsets_same_rules(before, after)
    or before.layout_sum != after.layout_sum
    or (before.positioning_sum != after.positioning_sum and not found.has(:pairs))
    or has_unmeasured_heights(before.metrics, after.metrics)
  if is_unlisted { found.push(:other) }
  found
}

fn added(before: FontFile, after: FontFile) -> List<Char> {
  claim every char: Char { result.has(char) == is_added(before, after, char) }
  claim if result.first() is some(char) { is_added(before, after, char) }

  after.font.widths.keys().filter(char => is_added(before, after, char))
}
