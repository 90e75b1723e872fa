// Follows a comparison through the form, which holds only text, to the versions that are judged.
import ../advice/release { Change, Release }
import ../interview/answers { Answers, Row }
import ../interview/assessment { assess, keeps_other_pairs, keeps_other_widths }
import ../interview/interview { Customers }
import ../interview/meaning { is_given, row_says }
import ../interview/spelling { read_char, read_units, spell }
import ../interview/typed_heights { are_written }
import ../opentype/font_file { FontFile }
import ../setting/font { Font, Pair }
import ../setting/stand_ins { Genre }
import ./char_maps { is_removed, keeps_every_map, settle_maps, settling_hides_no_loss }
import ./comparing { compare_files }
import ./line_heights { HeightChange }
import ./rows { differ_by, has_both, has_row, is_true, is_written }

// This rests on Unicode's tables, so it isn't proved. A test in spelling.stet tries every
// character.
spec fn characters_read_back() -> Bool {
  every char: Char { read_char(spell(char)) == char }
}

proof fn units_read_back(units: Int) {
  require -65_535 <= units <= 65_535
  claim read_units("{units}") == units
}

proof fn row_reads_back(change: Change, row: Row) {
  require characters_read_back()
  claim if is_written(change, row) { row_says(row, change) and not row.is_blank() }

  prove every units in -65_535..=65_535 { read_units("{units}") == units } by {
    units_read_back(units)
  }
}

proof fn row_says_its_difference(row: Row, change: Change, before: Font, after: Font) {
  require is_true(row, before, after)
  require every written: Change {
    if is_written(written, row) { row_says(row, written) }
  }

  claim if row_says(row, change) { differ_by(before, after, change) }
}

proof fn gives_the_differences(genre: Genre, before: FontFile, after: FontFile, answers: Answers) {
  require characters_read_back()
  require identical(compare_files(before, after, genre: genre), answers)
  claim every change: Change {
    if change is not :heights(_, _) | :unmeasured {
      is_given(answers, change) == differ_by(before.font, settle_maps(before, after).font, change)
    }
  }

  prove every row in answers.rows {
    every change: Change {
      if is_written(change, row) { row_says(row, change) and not row.is_blank() }
    }
  } by {
    row_reads_back(change, row)
  }

  // A row says just one change, and that's the one that it was written for.
  settled = settle_maps(before, after)
  prove every row in answers.rows {
    every change: Change {
      if row_says(row, change) { differ_by(before.font, settled.font, change) }
    }
  } by {
    row_says_its_difference(row, change, before.font, settled.font)
  }
}

spec fn holds_the_differences(
  answers: Answers,
  release: Release,
  before: Font,
  after: Font,
) -> Bool {
  (every change: Change {
    if is_given(answers, change) { release.holds(change) }
  })
    and (every change: Change {
      if change is not :heights(_, _) | :unmeasured {
        is_given(answers, change) == differ_by(before, after, change)
      }
    })
}

proof fn rebuilds_widths(answers: Answers, release: Release, before: Font, after: Font) {
  require holds_the_differences(answers, release, before, after)
  require keeps_other_widths(release, before, answers)
  claim every char, _ in before.widths { release.after.widths.get(char) == after.widths.get(char) }

  prove every char, width in before.widths {
    if after.widths.get(char) is some(now) {
      now == width or is_given(answers, :width(char, width, now))
    } else {
      is_given(answers, :removal(char, width))
    }
  }
}

proof fn rebuilds_pairs(answers: Answers, release: Release, before: Font, after: Font) {
  require holds_the_differences(answers, release, before, after)
  require keeps_other_pairs(release, before, answers)
  require every char, _ in before.widths {
    release.after.widths.get(char) == after.widths.get(char)
  }

  claim every pair: Pair {
    if has_both(before, pair) and has_both(after, pair) {
      release.after.kern(pair.left, pair.right) == after.kern(pair.left, pair.right)
    }
  }

  prove every pair: Pair {
    (was, now) = (before.kern(pair.left, pair.right), after.kern(pair.left, pair.right))
    if has_both(before, pair) and has_both(after, pair) {
      was == now or is_given(answers, :spacing(pair, was, now))
    }
  }
}

proof fn rebuilds_heights(answers: Answers, release: Release, change: HeightChange) {
  spec typed = Change.heights(change.before, change.after)

  require if is_given(answers, typed) { release.holds(typed) }
  require answers.topics.has(:heights)
  require are_written(change.before, answers.basics.old_heights())
  require are_written(change.after, answers.new_heights)

  claim release.before.heights == change.before and release.after.heights == change.after

  prove every units in -65_535..=65_535 { read_units("{units}") == units } by {
    units_read_back(units)
  }
}

// The harm to rule out: advice and examples that are about some other font than the new file.
pub proof fn judges_the_new_file(
  genre: Genre,
  before: FontFile,
  new_file: FontFile,
  answers: Answers,
  customers: Customers,
  release: Release,
) {
  spec after = settle_maps(before, new_file)

  require characters_read_back()
  require identical(compare_files(before, new_file, genre: genre), answers)
  require assess(answers, customers, before.font).verdict is not none
  require identical(assess(answers, customers, before.font).release, release)

  claim every char, _ in before.font.widths {
    release.after.widths.get(char) == after.font.widths.get(char)
  }

  claim every pair: Pair {
    if has_both(before.font, pair) and has_both(after.font, pair) {
      release.after.kern(pair.left, pair.right) == after.font.kern(pair.left, pair.right)
    }
  }

  claim if answers.topics.has(:heights) {
    any change: HeightChange {
      change.is_largest(before.metrics, after.metrics)
        and release.before.heights == change.before
        and release.after.heights == change.after
    }
  }

  gives_the_differences(genre, before, new_file, answers)
  rebuilds_widths(answers, release, before.font, after.font)
  rebuilds_pairs(answers, release, before.font, after.font)
  prove every change: HeightChange {
    if answers.topics.has(:heights)
        and are_written(change.before, answers.basics.old_heights())
        and are_written(change.after, answers.new_heights) {
      release.before.heights == change.before and release.after.heights == change.after
    }
  } by {
    rebuilds_heights(answers, release, change)
  }
}

// Another: an app can't find a character, or finds it at another width, after a quiet fix.
pub proof fn no_map_loses_quietly(
  genre: Genre,
  before: FontFile,
  after: FontFile,
  answers: Answers,
) {
  require identical(compare_files(before, after, genre: genre), answers)
  claim answers.topics.any(topic => topic.takes_room) or keeps_every_map(before, after)
  claim every char, width in before.font.widths {
    if is_removed(before, after, char) {
      answers.topics.has(:removals) and has_row(answers.rows, :removal(char, width))
    }
  }

  settled = settle_maps(before, after)
  settling_hides_no_loss(before, after, settled)
  prove every char, width in before.font.widths {
    if settled.font.widths.get(char) is some(now) {
      now == width or differ_by(before.font, settled.font, :width(char, width, now))
    } else {
      differ_by(before.font, settled.font, :removal(char, width))
    }
  }

  // So with no such topic ticked, the main map has kept every character at its width.
  prove answers.topics.any(topic => topic.takes_room)
    or (every char, width in before.font.widths { settled.font.widths.get(char) == width })
  prove every char, width in before.font.widths {
    if is_removed(before, after, char) {
      differ_by(before.font, settled.font, :removal(char, width))
    }
  }
}
