// Turns the answers into measurements, and lists whatever is missing or mistyped.
import ../advice/release { Change }
import ../setting/font { Font }
import ../setting/stand_ins { stand_in }
import ./answers { Answers, Topic }
import ./checking_rows { agrees_with, check_against }
import ./fields { Mistake, read_em, read_heights, read_row, read_width }
import ./meaning { is_typed, row_says, says, topic_of }
import ./spelling { read_char }
import ./steps { Step, step_for }

// `style` is the key of the style that it's in, if the answers are a family's.
pub data Problem { step: Step, message: Text, row_id: Int? = none, style: Text? = none }

pub const outdated = Problem {
  step: :changes,
  message: "These answers were filled in for another old file. Open the new file again, or start over.",
}

// `base` and `entries` have all that could be read, so there's something to draw while she types.
pub data Reading { base: Font, entries: List<Change>, problems: List<Problem> }

// `old_font` is what was read from the released font's file, if she has opened that.
pub fn read_answers(answers: Answers, old_font: Font?) -> Reading {
  // A change that she has owned up to is never lost, as by leaving its form empty.
  claim if answers.topics.any(topic => topic.takes_room) { result.has_news() }

  claim if answers.are_outdated() { not result.problems.is_empty() }

  // The entries are just what she gave, and no two of them disagree.
  claim if result.problems.is_empty() { result.lists(answers, answers.topics) }
  claim if old_font is some(font) {
    every entry in result.entries { agrees_with(font, entry) }
  }

  claim if result.problems.is_empty() { is_base(result.base, answers, old_font) }

  var problems = List<Problem>()
  if answers.topics.is_empty() {
    problems.push(Problem { step: :changes, message: "Tick at least one kind of change." })
  }

  if answers.are_outdated() { problems.push(outdated) }

  base = read_base(answers, old_font, edit problems)
  var reading = Reading { base, entries: [], problems }
  for at, topic in answers.topics {
    invariant if reading.problems.is_empty() { reading.lists(answers, answers.topics[..at]) }

    if topic.takes_room { reading.add_topic(answers, old_font, topic) }
  }

  reading
}

spec fn Reading.has_news(self) -> Bool {
  not @problems.is_empty() or @entries.any(entry => entry.is_real())
}

pub spec fn Reading.lists(self, answers: Answers, topics: [Topic]) -> Bool {
  (every change: Change {
    @entries.has(change) == (topics.has(topic_of(change)) and is_typed(answers, change))
  }) and (every topic in topics { is_in_order(answers, topic) })
}

// Each of the topic's rows can be read, no two disagree, and no width is of a removed character.
pub spec fn is_in_order(answers: Answers, topic: Topic) -> Bool {
  if topic is not :widths | :pairs | :removals { return true }

  (every row in answers.rows {
    row.topic != topic or row.is_blank() or (any change: Change { row_says(row, change) })
  })
    and (every change: Change {
      if topic_of(change) == topic and is_typed(answers, change) {
        (every other: Change {
          if topic_of(other) == topic and is_typed(answers, other) { not change.contradicts(other) }
        }) and (if change is :width(char, _, _) { not is_listed_as_removed(answers, char) })
      }
    })
}

spec fn is_listed_as_removed(answers: Answers, char: Char) -> Bool {
  answers.topics.has(:removals)
    and (any row in answers.rows { row.topic == :removals and read_char(row.first) == char })
}

// It's the old file, or else the stand-in for her genre and em. She gives .notdef's width only if
// characters are removed.
pub spec fn is_base(base: Font, answers: Answers, old_font: Font?) -> Bool {
  source = old_font else stand_in(answers.basics.genre, base.em)
  (old_font is not none or says(answers.basics.em, base.em))
    and identical(base, Font { ..source, missing_width: base.missing_width })
    and if answers.topics.has(:removals) {
      says(answers.basics.missing_width.text, base.missing_width)
    } else {
      base.missing_width == source.missing_width
    }
}

fn read_stand_in(answers: Answers, edit problems: List<Problem>) -> Font {
  em = read_em(answers.basics.em) catch mistake {
    problems.push(Problem { step: :font, message: mistake.message })
    1000
  }

  stand_in(answers.basics.genre, em)
}

fn read_base(answers: Answers, old_font: Font?, edit problems: List<Problem>) -> Font {
  claim if problems.is_empty() { is_base(result, answers, old_font) }

  var base = old_font else read_stand_in(answers, edit problems)
  if answers.topics.has(:removals) {
    base.missing_width = read_width(
      answers.basics.missing_width.text,
      "width of .notdef",
    ) catch mistake {
      problems.push(Problem { step: :removals, message: mistake.message })
      base.missing_width
    }
  }

  base
}

fn Reading.add_topic(edit self, answers: Answers, old_font: Font?, topic: Topic) {
  proved require topic.takes_room
  claim @has_news()
  claim identical(@base, old @base)
  claim if old_font is some(font) {
    every entry in @entries { (old @entries).has(entry) or agrees_with(font, entry) }
  }

  claim if @problems.is_empty() { (old @problems).is_empty() and is_in_order(answers, topic) }
  claim if @problems.is_empty() {
    every change: Change {
      @entries.has(change)
        == ((old @entries).has(change) or (topic_of(change) == topic and is_typed(answers, change)))
    }
  }

  var problems = List<Problem>()
  entries: List<Change> = match topic {
    :heights => read_both_heights(answers, edit problems)
    :other => [:unmeasured]
    else => read_rows(answers, old_font, topic, edit problems)
  }

  if problems.is_empty() and not entries.any(entry => entry.is_real()) {
    message = "Give at least one change here, or untick this under Changes."
    problems.push(Problem { step: step_for(topic), message })
  }

  @entries += entries
  @problems += problems
}

spec fn are_all_typed(entries: [Change], answers: Answers, topic: Topic) -> Bool {
  every change: Change {
    entries.has(change) == (topic_of(change) == topic and is_typed(answers, change))
  }
}

fn read_both_heights(answers: Answers, edit problems: List<Problem>) -> List<Change> {
  claim if problems.is_empty() { are_all_typed(result, answers, :heights) }

  change = Change.heights(
    read_heights(answers.basics.old_heights(), "old"),
    read_heights(answers.new_heights, "new"),
  ) catch mistake {
    problems.push(Problem { step: :heights, message: mistake.message })
    return []
  }

  [change]
}

fn read_rows(
  answers: Answers,
  old_font: Font?,
  topic: Topic,
  edit problems: List<Problem>,
) -> List<Change> {
  proved require topic is :widths | :pairs | :removals
  claim if problems.is_empty() { are_all_typed(result, answers, topic) }
  claim if problems.is_empty() { is_in_order(answers, topic) }
  claim if old_font is some(font) {
    every entry in result { agrees_with(font, entry) }
  }

  removed = removed_chars(answers)
  var entries = List<Change>(), seen = Set<List<Char>>()
  for at, row in answers.rows {
    invariant every entry in entries { topic_of(entry) == topic and is_typed(answers, entry) }
    invariant every entry in entries { seen.has(entry.chars()) }
    invariant every entry in entries { not entry.is_disputed(entries) }
    invariant every entry in entries {
      if entry is :width(char, _, _) { not removed.has(char) }
    }

    invariant if problems.is_empty() {
      every done in answers.rows[..at] {
        done.topic != topic or done.is_blank() or (any entry in entries { row_says(done, entry) })
      }
    }

    if row.topic != topic or row.is_blank() { continue }

    {
      entry = read_row(row)
      if not seen.add(entry.chars()) { fail Mistake { message: "This one is listed already." } }
      if topic == :widths and removed.has(entry.chars()[0]) {
        fail Mistake { message: "This one is also listed as removed." }
      }

      if old_font is some(font) { check_against(font, entry) }
      entries.push(entry)
    } catch mistake {
      message = "Row {answers.number_of(row)}: {mistake.message}"
      problems.push(Problem { step: step_for(topic), message, row_id: row.id })
    }
  }

  entries
}

fn removed_chars(answers: Answers) -> Set<Char> {
  claim every char: Char {
    if is_listed_as_removed(answers, char) { result.has(char) }
  }

  if not answers.topics.has(:removals) { return Set() }
  Set.of(answers.rows_of(:removals).filter_map(row => read_char(row.first)))
}
