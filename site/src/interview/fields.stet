// Reads what's typed in one row or field, or says what's wrong with it.
import ../advice/release { Change }
import ../setting/font { Em, Heights, Offset, Pair, Width }
import ./answers { Row }
import ./meaning { heights_say, row_says, says }
import ./spelling { read_char, read_units }
import ./typed_heights { TypedHeights }

pub data Mistake { message: Text }

pub fn read_row(row: Row) -> Change fails Mistake {
  claim if succeeds and row.topic is :widths | :pairs | :removals { row_says(row, result) }

  char = character(row.first)
  match row.topic {
    :pairs => :spacing(
      Pair { left: char, right: character(row.second) },
      offset(row.before, "old spacing"),
      offset(row.after, "new spacing"),
    )
    :removals => :removal(char, read_width(row.before, "old width"))
    else => :width(char, read_width(row.before, "old width"), read_width(row.after, "new width"))
  }
}

// Font editors disagree about a descender's sign, so either will do.
pub fn read_heights(typed: TypedHeights, version: Str) -> Heights fails Mistake {
  claim if succeeds { heights_say(typed, result) and result.total() > 0 }

  heights = Heights {
    ascender: read_width(typed.ascender, "{version} ascender"),
    descender: offset(typed.descender, "{version} descender").abs(),
    line_gap: read_width(typed.line_gap, "{version} line gap"),
  }

  if heights.total() == 0 {
    fail Mistake { message: "The {version} line height can't be 0." }
  }

  heights
}

pub fn read_em(typed: Str) -> Em fails Mistake {
  claim if succeeds { says(typed, result) }

  Em.of(whole(typed, "units per em"))
    else fail Mistake { message: "An em has from 16 to 16,384 units." }
}

pub fn read_width(typed: Str, name: Str) -> Width fails Mistake {
  claim if succeeds { says(typed, result) }

  Width.of(whole(typed, name)) else fail Mistake { message: "The {name} must be from 0 to 65,535." }
}

fn offset(typed: Str, name: Str) -> Offset fails Mistake {
  Offset.of(whole(typed, name))
    else fail Mistake { message: "The {name} must be from −32,768 to 32,767." }
}

fn whole(typed: Str, name: Str) -> Int fails Mistake {
  if typed.is_blank() { fail Mistake { message: "Give the {name}." } }
  read_units(typed) else fail Mistake { message: "The {name} must be a whole number." }
}

fn character(typed: Str) -> Char fails Mistake {
  read_char(typed)
    else fail Mistake { message: "Give one character, “space” or a code like U+00A0." }
}
