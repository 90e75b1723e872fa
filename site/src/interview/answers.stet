// The answers about one font, or about one style of a family. They're kept as text, just as she
// typed it or a file filled it in, so that a half-filled form can be saved.
import fields
import json { Json }
import ../comparison/record { Comparison }
import ../older_saves { AnswersV1, upgrade_answers }
import ./basics { Basics }
import ./typed_heights { TypedHeights }

pub table Topic | takes_room: Bool {
  shapes        | false
  additions     | false
  widths        | true
  pairs         | true
  heights       | true
  removals      | true
  other         | true
}

// One width, pair or removed character. Only a pair has a `second`, and a removal has no `after`.
pub data Row {
  key id: Int,
  topic: Topic,
  first: Text = "",
  second: Text = "",
  before: Text = "",
  after: Text = "",
}

pub Row is fields.Fields

pub type Cell = first | second | before | after

pub fn Row.cell(self, cell: Cell) -> edit Text {
  match cell {
    :first => @first
    :second => @second
    :before => @before
    :after => @after
  }
}

pub fn Row.is_blank(self) -> Bool { self == Row { id: @id, topic: @topic } }

pub data Answers {
  topics: List<Topic> = [],
  rows: List<Row> = [],
  new_heights: TypedHeights = TypedHeights {},
  // These three are only for the release notes.
  redrawn: Text = "",
  added: Text = "",
  other: Text = "",
  basics: Basics = Basics {},
  // It's none unless two files filled these answers in.
  comparison: Comparison? = none,
}

pub Answers is Json {
  is_saved = true
  version = 2
  fn upgrade(take old: AnswersV1) -> Answers { upgrade_answers(old) }
}

// What else changed, where nobody has said.
pub const unnamed_change = "features that can affect spacing"

pub const partial_kerning =
  "Only Western European pairs were compared, and others may have changed too."

// A comparison filled them in, and she has opened another old file since.
pub fn Answers.are_outdated(self) -> Bool {
  @comparison?.old_file is some(compared) and compared != @basics.opened_file
}

// They have nothing but what an old file fills in, and the em and genre.
pub fn Answers.are_untouched(self) -> Bool {
  self == Answers { basics: @basics } and not @basics.has_her_measurements()
}

pub fn Answers.rows_of(self, topic: Topic) -> List<Row> { @rows.filter(row => row.topic == topic) }

// She or a comparison has filled in a change of this kind that takes room.
pub fn Answers.has_typed(self, topic: Topic) -> Bool {
  match topic {
    :widths | :pairs | :removals => @rows.any(row => row.topic == topic and not row.is_blank())
    :heights => @new_heights != TypedHeights {} and @new_heights != @basics.old_heights()
    :other => not @other.is_blank()
    :shapes | :additions => false
  }
}

// A row's place in its own table, counting from 1.
pub fn Answers.number_of(self, row: Row) -> Int {
  @rows.count(other => other.topic == row.topic and other.id <= row.id)
}

// A topic that's unticked keeps its rows, in case that was a slip.
pub fn Answers.tick(edit self, topic: Topic, is_ticked: Bool) {
  @topics.retain(other => other != topic)
  if is_ticked { @topics.push(topic) }
  @keep_a_row(topic)
}

pub fn Answers.add_row(edit self, topic: Topic) {
  id = (@rows.map(row => row.id).max() else 0) + 1
  @rows.push(Row { id, topic })
}

pub fn Answers.type_in(edit self, row_id: Int, cell: Cell, text: Str) {
  for edit row in @rows {
    if row.id == row_id { row.cell(cell) = text }
  }
}

pub fn Answers.delete_row(edit self, row: Row) {
  @rows.retain(other => other.id != row.id)
  @keep_a_row(row.topic)
}

// There's always a row to type in.
fn Answers.keep_a_row(edit self, topic: Topic) {
  if topic is :widths | :pairs | :removals and @rows_of(topic).is_empty() { @add_row(topic) }
}
