// Answers the interview by comparing the old font's file with the new one's.
import ../opentype/font_file { FontFile }
import ../opentype/metrics { MetricSet }
import ../setting/font { Font }
import ./answers { Answers, Row, Topic }
import ./comparing_glyphs { compare_glyphs }
import ./comparing_heights { has_unmeasured_heights, largest_change }
import ./from_file { describe_font, typed_heights }
import ./spelling { spell, spell_all }

// What the files can't tell, such as who the customers are, is kept from the `earlier` answers.
pub fn compare_files(earlier: Answers, before: FontFile, after: FontFile) -> Answers {
  // A width that changed, or a character that's gone, is never overlooked.
  claim every char, width in before.font.widths {
    after.font.widths.get(char) == width
      or result.topics.has(:widths)
      or result.topics.has(:removals)
  }

  // Nor is a difference in any set of line heights.
  claim every set: MetricSet {
    before.metrics.get(set) == after.metrics.get(set)
      or result.topics.has(:heights)
      or result.topics.has(:other)
  }

  var answers = Answers {
    style: earlier.style,
    own_text: earlier.own_text,
    delivery: earlier.delivery,
  }

  describe_font(edit answers, before)
  answers.rows = char_rows(before.font, after.font) + pair_rows(before.font, after.font)
  for at in 0..answers.rows.size { answers.rows[at].id = at + 1 }
  answers.new_heights = answers.old_heights
  if largest_change(before.metrics, after.metrics) is some(change) {
    answers.old_heights = typed_heights(change.before)
    answers.new_heights = typed_heights(change.after)
    answers.height_source = change.source
  }

  answers.missing_width = "{after.font.missing_width}"
  answers.added = spell_all(added(before.font, after.font), limit: 40)
  if after.version != before.version { answers.new_version = after.version }
  if after.family != before.family { answers.new_family = after.family }
  answers.topics = topics(before, after)
  answers
}

fn topics(old_file: FontFile, new_file: FontFile) -> List<Topic> {
  before = old_file.font
  after = new_file.font
  glyphs = compare_glyphs(old_file.glyphs, new_file.glyphs)

  var found = List<Topic>()
  if glyphs.is_redrawn or old_file.outline_sum != new_file.outline_sum { found.push(:shapes) }
  if not added(before, after).is_empty() { found.push(:additions) }
  if before.widths.any((char, width) => after.has(char) and after.advance(char) != width) {
    found.push(:widths)
  }

  if not pair_rows(before, after).is_empty() { found.push(:pairs) }
  if largest_change(old_file.metrics, new_file.metrics) is not none { found.push(:heights) }
  if before.widths.any((char, _) => not after.has(char)) { found.push(:removals) }

  // A difference that can't be put in a row, such as a wider ligature, mustn't pass as harmless.
  // Listed pairs can't be told apart from the rest of their tables, so they stand for it all.
  is_unlisted = glyphs.is_unlisted
    or old_file.layout_sum != new_file.layout_sum
    or (old_file.positioning_sum != new_file.positioning_sum and not found.has(:pairs))
    or has_unmeasured_heights(old_file.metrics, new_file.metrics)
  if is_unlisted { found.push(:other) }
  found
}

fn added(before: Font, after: Font) -> List<Char> {
  after.widths.keys().filter(char => not before.has(char))
}

fn char_rows(before: Font, after: Font) -> List<Row> {
  var rows = List<Row>()
  for char, width in before.widths {
    if after.widths.get(char) == width { continue }

    row = Row { id: 0, topic: :removals, first: spell(char), before: "{width}" }
    rows.push(
      if after.has(char) {
        Row { ..row, topic: :widths, after: "{after.advance(char)}" }
      } else {
        row
      }
    )
  }

  rows
}

// A pair only counts if both versions have both of its characters.
fn pair_rows(before: Font, after: Font) -> List<Row> {
  var rows = List<Row>()
  for pair in Set.of(before.kerning.keys() + after.kerning.keys()) {
    (was, now) = (before.kern(pair.left, pair.right), after.kern(pair.left, pair.right))
    if was != now and [pair.left, pair.right].all(char => before.has(char) and after.has(char)) {
      (first, second) = (spell(pair.left), spell(pair.right))
      rows.push(Row { id: 0, topic: :pairs, first, second, before: "{was}", after: "{now}" })
    }
  }

  rows
}
