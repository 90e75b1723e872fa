// Writes a row of the form for each width or pair that changed, and each character that's gone.
import ../advice/release { Change }
import ../interview/answers { Row }
import ../interview/meaning { topic_of }
import ../interview/spelling { spell }
import ../setting/font { Font, Pair }

// It's a difference between the two fonts that belongs in a row.
pub spec fn differ_by(before: Font, after: Font, change: Change) -> Bool {
  match change {
    :width(char, was, now) =>
      before.widths.get(char) == was and after.widths.get(char) == now and was != now
    :removal(char, was) => before.widths.get(char) == was and not after.widths.has(char)
    :spacing(pair, was, now) => has_both(before, pair)
      and has_both(after, pair)
      and before.kern(pair.left, pair.right) == was
      and after.kern(pair.left, pair.right) == now
      and was != now
    :heights(_, _) | :unmeasured => false
  }
}

pub spec fn has_both(font: Font, pair: Pair) -> Bool {
  font.widths.has(pair.left) and font.widths.has(pair.right)
}

pub spec fn is_written(change: Change, row: Row) -> Bool {
  row.topic == topic_of(change) and match change {
    :width(char, was, now) =>
      row.first == spell(char) and row.before == "{was}" and row.after == "{now}"
    :removal(char, was) => row.first == spell(char) and row.before == "{was}"
    :spacing(pair, was, now) => row.first == spell(pair.left)
      and row.second == spell(pair.right)
      and row.before == "{was}"
      and row.after == "{now}"
    :heights(_, _) | :unmeasured => false
  }
}

pub spec fn has_row(rows: [Row], change: Change) -> Bool {
  any row in rows { is_written(change, row) }
}

pub spec fn is_true(row: Row, before: Font, after: Font) -> Bool {
  any change: Change { differ_by(before, after, change) and is_written(change, row) }
}

pub fn numbered_rows(before: Font, after: Font) -> List<Row> {
  claim every change: Change {
    if differ_by(before, after, change) { has_row(result, change) }
  }

  claim every row in result { is_true(row, before, after) }

  var rows = char_rows(before, after) + pair_rows(before, after)
  for at in 0..rows.size { rows[at].id = at + 1 }

  rows
}

fn char_rows(before: Font, after: Font) -> List<Row> {
  claim every change: Change {
    if change is not :spacing(_, _, _) and differ_by(before, after, change) {
      has_row(result, change)
    }
  }

  claim every row in result { is_true(row, before, after) }

  var rows = List<Row>()
  for char, width in before.widths {
    invariant every change: Change {
      if change is :width(done, _, _) | :removal(done, _)
          and not _rest.has(done)
          and differ_by(before, after, change) {
        has_row(rows, change)
      }
    }

    if after.widths.get(char) == width { continue }

    row = Row { id: 0, topic: :removals, first: spell(char), before: "{width}" }
    rows.push(
      if after.has(char) {
        Row { ..row, topic: :widths, after: "{after.advance(char)}" }
      } else {
        row
      }
    )
    spec change: Change = if after.has(char) {
      :width(char, width, after.advance(char))
    } else {
      :removal(char, width)
    }

    prove differ_by(before, after, change) and is_written(change, rows[rows.size - 1])
  }

  rows
}

// A pair only counts if both versions have both of its characters.
pub fn pair_rows(before: Font, after: Font) -> List<Row> {
  claim every change: Change {
    if change is :spacing(_, _, _) and differ_by(before, after, change) { has_row(result, change) }
  }

  claim every row in result { is_true(row, before, after) }
  claim if result.first() is some(row) { row.topic == :pairs and is_true(row, before, after) }

  pairs = Set.of(before.kerning.keys() + after.kerning.keys())
  var rows = List<Row>()
  for pair in pairs {
    invariant every row in rows { row.topic == :pairs and is_true(row, before, after) }
    invariant every change: Change {
      if change is :spacing(done, _, _)
          and not _rest.has(done)
          and differ_by(before, after, change) {
        has_row(rows, change)
      }
    }

    (was, now) = (before.kern(pair.left, pair.right), after.kern(pair.left, pair.right))
    if was != now and [pair.left, pair.right].all(char => before.has(char) and after.has(char)) {
      (first, second) = (spell(pair.left), spell(pair.right))
      rows.push(Row { id: 0, topic: :pairs, first, second, before: "{was}", after: "{now}" })
      spec change = Change.spacing(pair, was, now)
      prove differ_by(before, after, change) and is_written(change, rows[rows.size - 1])
    }
  }

  rows
}
