// All that the advice on a family rests on, and what's missing from it.
import ../advice/verdict { Delivery }
import ../interview/answers { Answers, Topic }
import ../interview/reading { Problem }
import ../opentype/font_file { FontFile }
import ./roster { Roster, Side, in_order, names_of }

// The browser may have lost any of the files or answers, and may still have some of other releases.
pub data Family {
  roster: Roster,
  old_files: Map<Text, FontFile>,
  answers: Map<Text, Answers>,
  own_text: Text = "",
  delivery: Delivery = :by_choice,
}

fn Family.own_answers(self, style: Str) -> read Answers? {
  @answers.get(try @roster.answers_key(style))
}

// The answers that a matched style is judged on.
pub fn Family.answers_of(self, style: Str) -> Answers? {
  Answers { ..(try @own_answers(style)), own_text: @own_text, delivery: @delivery }
}

// The old file that a style was compared with.
pub fn Family.old_file(self, style: Str) -> read FontFile? {
  @old_files.get((try @roster.before.get(style)).file_key())
}

// The styles whose old files the browser didn't keep.
pub fn Family.lost(self) -> List<Text> {
  opened = @roster.opened
  in_order(opened).filter(style => not @old_files.has(opened[style].file_key()))
}

// The old files that she opened last, or none of them if any is lost.
pub fn Family.opened_files(self) -> List<FontFile> {
  if not @lost().is_empty() { return [] }
  @roster.opened.map((_, label) => @old_files[label.file_key()])
}

// The matched styles whose answers are at hand.
pub fn Family.answered(self) -> List<Text> {
  @roster.matched().filter(style => @own_answers(style) is not none)
}

pub fn Family.topics_of(self, style: Str) -> List<Topic> { @own_answers(style)?.topics else [] }

pub fn Family.is_changed(self, style: Str) -> Bool { not @topics_of(style).is_empty() }

// What holds up the advice, apart from any one style's measurements.
pub fn Family.problems(self) -> List<Problem> {
  var messages = List<Text>()
  lost = @lost()
  if not lost.is_empty() { messages.push(lost_message(@roster.opened, lost)) }

  if @roster.after.is_empty() {
    messages.push("A family needs both its old files and its new ones. Open the new files.")
  } else if @roster.opened != @roster.before {
    messages.push(
      "These answers were filled in for other old files. Open the new files again, or start over."
    )
  } else {
    messages += @unanswered()
  }

  messages.map(message => Problem { step: :changes, message })
}

pub fn lost_message(opened: Side, lost: [Text]) -> Text {
  files = if lost.size == 1 { "file" } else { "files" }
  "The browser didn’t keep the old {files} for {names_of(opened, lost)}. "
    + "Open all the old files again."
}

fn Family.unanswered(self) -> List<Text> {
  var messages = List<Text>()
  forgotten = @roster.matched().filter(style => @own_answers(style) is none)
  if not forgotten.is_empty() {
    names = names_of(@roster.before, forgotten)
    messages.push("The browser didn’t keep your answers for {names}. Open the new files again.")
  }

  undecided = @roster.missing().filter(style => not @roster.fates.has(style))
  messages += undecided.map(style => {
    "{@roster.before[style].style} has no new file. Say whether it’s dropped or ships unchanged."
  })

  has_news = @roster.matched().any(style => @is_changed(style))
    or @roster.missing().any(style => @roster.fates.get(style) == :dropped)
    or not @roster.added().is_empty()
  if messages.is_empty() and not has_news {
    messages.push("No style has changed. Tick at least one kind of change.")
  }

  messages
}
