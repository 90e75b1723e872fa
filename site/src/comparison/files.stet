// Answers the interview by comparing the old font's file with the new one's.
import ../advice/release { Change }
import ../interview/answers { Answers, Families, Row, Topic, unnamed_change }
import ../interview/from_file { are_written, blank_answers, typed_heights }
import ../interview/meaning { topic_of }
import ../interview/spelling { spell, spell_all }
import ../opentype/font_file { FontFile }
import ../opentype/metrics { MetricSet }
import ../setting/font { Font, Pair }
import ./char_maps { has_unlisted_loss, is_added, settle_maps }
import ./line_heights {
  HeightChange, HeightSource, has_unmeasured_heights, is_unmeasured, largest_change,
}
import ./renames { renames }
import ./twin_glyphs {
  compare_glyphs, keeps_bare_widths, keeps_numbered_widths, keeps_vertical_advances,
  take_the_same_room, upsets_rules,
}

// It's a difference between the two fonts that belongs in a row.
pub spec fn differ_by(before: Font, after: Font, change: Change) -> Bool {
  match change {
    :width(char, was, now) =>
      before.widths.get(char) == was and after.widths.get(char) == now and was != now
    :removal(char, was) => before.widths.get(char) == was and not after.widths.has(char)
    :spacing(pair, was, now) => has_both(before, pair)
      and has_both(after, pair)
      and before.kern(pair.left, pair.right) == was
      and after.kern(pair.left, pair.right) == now
      and was != now
    :heights(_, _) | :unmeasured => false
  }
}

pub spec fn has_both(font: Font, pair: Pair) -> Bool {
  font.widths.has(pair.left) and font.widths.has(pair.right)
}

pub spec fn is_written(change: Change, row: Row) -> Bool {
  row.topic == topic_of(change) and match change {
    :width(char, was, now) =>
      row.first == spell(char) and row.before == "{was}" and row.after == "{now}"
    :removal(char, was) => row.first == spell(char) and row.before == "{was}"
    :spacing(pair, was, now) => row.first == spell(pair.left)
      and row.second == spell(pair.right)
      and row.before == "{was}"
      and row.after == "{now}"
    :heights(_, _) | :unmeasured => false
  }
}

pub spec fn has_row(rows: [Row], change: Change) -> Bool {
  any row in rows { is_written(change, row) }
}

spec fn is_true(row: Row, before: Font, after: Font) -> Bool {
  any change: Change { differ_by(before, after, change) and is_written(change, row) }
}

spec fn is_something_else(before: FontFile, after: FontFile, are_pairs_listed: Bool) -> Bool {
  compare_glyphs(before.glyphs, after.glyphs).is_unlisted
    or before.font.missing_width != after.font.missing_width
    or has_unlisted_loss(before, after)
    or upsets_same_rules(before, after)
    or before.layout_sum != after.layout_sum
    or (before.positioning_sum != after.positioning_sum and not are_pairs_listed)
    or (any source: HeightSource { is_unmeasured(source, before.metrics, after.metrics) })
}

// The old file has such data, and the new one hasn't changed it.
fn is_unchanged(old_sum: u32, new_sum: u32) -> Bool { old_sum != 0 and old_sum == new_sum }

fn upsets_same_rules(before: FontFile, after: FontFile) -> Bool {
  (is_unchanged(before.layout_sum, after.layout_sum)
      and upsets_rules(before.glyphs, after.glyphs, after.laid_out))
    or (is_unchanged(before.positioning_sum, after.positioning_sum)
      and upsets_rules(before.glyphs, after.glyphs, after.positioned))
}

spec fn is_only_redrawn(before: FontFile, after: FontFile) -> Bool {
  identical(before.font, after.font)
    and before.metrics == after.metrics
    and identical(before.maps, after.maps)
    and take_the_same_room(before.glyphs, after.glyphs)
    and before.layout_sum == after.layout_sum
    and before.positioning_sum == after.positioning_sum
}

pub fn compare_files(earlier: Answers, before: FontFile, new_file: FontFile) -> Answers {
  spec after = settle_maps(before, new_file)

  // A width that changed, or a character that's gone, is never overlooked.
  claim every char, width in before.font.widths {
    after.font.widths.get(char) == width
      or result.topics.has(:widths)
      or result.topics.has(:removals)
  }

  // Nor is a difference in any set of line heights.
  claim every set: MetricSet {
    before.metrics.get(set) == after.metrics.get(set)
      or result.topics.has(:heights)
      or result.topics.has(:other)
  }

  // Each difference has a row, and each row is a difference.
  claim every change: Change {
    if differ_by(before.font, after.font, change) { has_row(result.rows, change) }
  }

  claim every row in result.rows { is_true(row, before.font, after.font) }
  claim ticks_characters(result.topics, before.font, after.font)
  claim result.topics.has(:additions) == (any char: Char { is_added(before, after, char) })

  // The heights that changed most are filled in, and their set is named.
  claim result.topics.has(:heights)
    == (any change: HeightChange { change.is_between(before.metrics, after.metrics) })
  claim if result.topics.has(:heights) {
    any change: HeightChange {
      change.is_largest(before.metrics, after.metrics)
        and result.height_source == change.source
        and are_written(change.before, result.old_heights)
        and are_written(change.after, result.new_heights)
    }
  }

  // No other change hides one that has no row, such as a wider ligature.
  claim result.topics.has(:other) == is_something_else(before, after, result.topics.has(:pairs))
  claim result.topics.has(:other) or keeps_bare_widths(before.glyphs, after.glyphs)
  claim result.topics.has(:other) or keeps_vertical_advances(before.glyphs, after.glyphs)

  // Nor does a copy of a glyph hide that the one which is set has another width.
  claim result.topics.has(:other) or before.font.missing_width == after.font.missing_width
  claim if is_unchanged(before.layout_sum, after.layout_sum) {
    result.topics.has(:other) or keeps_numbered_widths(before.glyphs, after.glyphs, after.laid_out)
  }

  claim if is_unchanged(before.positioning_sum, after.positioning_sum) {
    result.topics.has(:other)
      or keeps_numbered_widths(before.glyphs, after.glyphs, after.positioned)
  }

  // Redrawing alone never ticks a topic that would call for a warning.
  claim if is_only_redrawn(before, new_file) {
    every topic in result.topics { topic == :shapes }
  }

  claim result.compared_families == Families { before: before.family, after: after.family }
  claim result.has_compared_pairs() == result.topics.has(:pairs)
  claim result.example_choice is none and result.compared_file is not none

  settled = settle_maps(before, new_file)
  var answers = blank_answers(earlier, before)
  answers.compared_file = answers.opened_file
  answers.compared_families = Families { before: before.family, after: settled.family }
  answers.renames = renames(before, settled)
  answers.rows = numbered_rows(before.font, settled.font)
  answers.new_heights = answers.old_heights
  if largest_change(before.metrics, settled.metrics) is some(change) {
    answers.old_heights = typed_heights(change.before)
    answers.new_heights = typed_heights(change.after)
    answers.height_source = change.source
  }

  answers.missing_width = "{settled.font.missing_width}"
  answers.added = spell_all(added(before, settled), limit: 40)
  if settled.version != before.version { answers.new_version = settled.version }
  if settled.family != before.family { answers.new_family = settled.family }
  answers.topics = topics(before, settled)
  answers.found_pairs = answers.topics.has(:pairs)
  if answers.topics.has(:other) { answers.other = unnamed_change }
  answers
}

// Each of these is ticked for its own kind of difference, and for nothing else.
spec fn ticks_characters(ticked: [Topic], before: Font, after: Font) -> Bool {
  (every change: Change {
    if differ_by(before, after, change) { ticked.has(topic_of(change)) }
  })
    and (if ticked.has(:widths) {
      any char, width in before.widths { after.widths.has(char) and after.widths[char] != width }
    })
    and (if ticked.has(:removals) {
      any char, _ in before.widths { not after.widths.has(char) }
    })
    and (if ticked.has(:pairs) {
      any change: Change {
        change is :spacing(_, _, _) and differ_by(before, after, change)
      }
    })
}

fn topics(old_file: FontFile, new_file: FontFile) -> List<Topic> {
  claim ticks_characters(result, old_file.font, new_file.font)
  claim result.has(:additions) == (any char: Char { is_added(old_file, new_file, char) })
  claim result.has(:heights) == (largest_change(old_file.metrics, new_file.metrics) is not none)
  claim result.has(:other) == is_something_else(old_file, new_file, result.has(:pairs))
  claim result.has(:other) or keeps_bare_widths(old_file.glyphs, new_file.glyphs)
  claim result.has(:other) or keeps_vertical_advances(old_file.glyphs, new_file.glyphs)

  before = old_file.font
  after = new_file.font
  glyphs = compare_glyphs(old_file.glyphs, new_file.glyphs)

  var found = List<Topic>()
  if glyphs.is_redrawn or old_file.outline_sum != new_file.outline_sum { found.push(:shapes) }
  if not added(old_file, new_file).is_empty() { found.push(:additions) }
  if before.widths.any((char, width) => after.has(char) and after.advance(char) != width) {
    found.push(:widths)
  }

  if not pair_rows(before, after).is_empty() { found.push(:pairs) }
  if largest_change(old_file.metrics, new_file.metrics) is not none { found.push(:heights) }
  if before.widths.any((char, _) => not after.has(char)) { found.push(:removals) }

  // A difference that can't be put in a row, such as a wider ligature, mustn't pass as harmless.
  // Listed pairs can't be told apart from the rest of their tables, so they stand for it all.
  is_unlisted = glyphs.is_unlisted
    or before.missing_width != after.missing_width
    or has_unlisted_loss(old_file, new_file)
    or upsets_same_rules(old_file, new_file)
    or old_file.layout_sum != new_file.layout_sum
    or (old_file.positioning_sum != new_file.positioning_sum and not found.has(:pairs))
    or has_unmeasured_heights(old_file.metrics, new_file.metrics)
  if is_unlisted { found.push(:other) }
  found
}

fn added(before: FontFile, after: FontFile) -> List<Char> {
  claim every char: Char { result.has(char) == is_added(before, after, char) }
  claim if result.first() is some(char) { is_added(before, after, char) }

  after.font.widths.keys().filter(char => is_added(before, after, char))
}

fn numbered_rows(before: Font, after: Font) -> List<Row> {
  claim every change: Change {
    if differ_by(before, after, change) { has_row(result, change) }
  }

  claim every row in result { is_true(row, before, after) }

  var rows = char_rows(before, after) + pair_rows(before, after)
  for at in 0..rows.size { rows[at].id = at + 1 }

  rows
}

fn char_rows(before: Font, after: Font) -> List<Row> {
  claim every change: Change {
    if change is not :spacing(_, _, _) and differ_by(before, after, change) {
      has_row(result, change)
    }
  }

  claim every row in result { is_true(row, before, after) }

  var rows = List<Row>()
  for char, width in before.widths {
    invariant every change: Change {
      if change is :width(done, _, _) | :removal(done, _)
          and not _rest.has(done)
          and differ_by(before, after, change) {
        has_row(rows, change)
      }
    }

    if after.widths.get(char) == width { continue }

    row = Row { id: 0, topic: :removals, first: spell(char), before: "{width}" }
    rows.push(
      if after.has(char) {
        Row { ..row, topic: :widths, after: "{after.advance(char)}" }
      } else {
        row
      }
    )
    spec change: Change = if after.has(char) {
      :width(char, width, after.advance(char))
    } else {
      :removal(char, width)
    }

    prove differ_by(before, after, change) and is_written(change, rows[rows.size - 1])
  }

  rows
}

// A pair only counts if both versions have both of its characters.
fn pair_rows(before: Font, after: Font) -> List<Row> {
  claim every change: Change {
    if change is :spacing(_, _, _) and differ_by(before, after, change) { has_row(result, change) }
  }

  claim every row in result { is_true(row, before, after) }
  claim if result.first() is some(row) { row.topic == :pairs and is_true(row, before, after) }

  pairs = Set.of(before.kerning.keys() + after.kerning.keys())
  var rows = List<Row>()
  for pair in pairs {
    invariant every row in rows { row.topic == :pairs and is_true(row, before, after) }
    invariant every change: Change {
      if change is :spacing(done, _, _)
          and not _rest.has(done)
          and differ_by(before, after, change) {
        has_row(rows, change)
      }
    }

    (was, now) = (before.kern(pair.left, pair.right), after.kern(pair.left, pair.right))
    if was != now and [pair.left, pair.right].all(char => before.has(char) and after.has(char)) {
      (first, second) = (spell(pair.left), spell(pair.right))
      rows.push(Row { id: 0, topic: :pairs, first, second, before: "{was}", after: "{now}" })
      spec change = Change.spacing(pair, was, now)
      prove differ_by(before, after, change) and is_written(change, rows[rows.size - 1])
    }
  }

  rows
}
