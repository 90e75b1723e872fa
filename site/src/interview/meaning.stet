// What the answers mean, for the claims. It shares only the reading of one character or one number
// with the code that it judges.
import ../advice/release { Change }
import ../setting/font { Heights }
import ./answers { Answers, Row, Topic }
import ./spelling { read_char, read_units }
import ./typed_heights { TypedHeights }

pub spec fn topic_of(change: Change) -> Topic {
  match change {
    :width(_, _, _) => :widths
    :spacing(_, _, _) => :pairs
    :heights(_, _) => :heights
    :removal(_, _) => :removals
    :unmeasured => :other
  }
}

// She has ticked its topic, and typed it there.
pub spec fn is_given(answers: Answers, change: Change) -> Bool {
  answers.topics.has(topic_of(change)) and is_typed(answers, change)
}

pub spec fn is_typed(answers: Answers, change: Change) -> Bool {
  match change {
    :heights(before, after) =>
      heights_say(answers.basics.old_heights(), before) and heights_say(answers.new_heights, after)
    :unmeasured => true
    else => any row in answers.rows { not row.is_blank() and row_says(row, change) }
  }
}

pub spec fn row_says(row: Row, change: Change) -> Bool {
  row.topic == topic_of(change) and match change {
    :width(char, before, after) =>
      read_char(row.first) == char and says(row.before, before) and says(row.after, after)
    :spacing(pair, before, after) => read_char(row.first) == pair.left
      and read_char(row.second) == pair.right
      and says(row.before, before)
      and says(row.after, after)
    :removal(char, before) => read_char(row.first) == char and says(row.before, before)
    :heights(_, _) | :unmeasured => false
  }
}

pub spec fn heights_say(typed: TypedHeights, heights: Heights) -> Bool {
  says(typed.ascender, heights.ascender)
    and (says(typed.descender, heights.descender) or says(typed.descender, -heights.descender))
    and says(typed.line_gap, heights.line_gap)
}

pub spec fn says(typed: Str, units: Int) -> Bool {
  read_units(typed) is some(read) and read == units
}
