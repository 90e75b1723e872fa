// All that the advice on a family rests on, and what's missing from it.
import ../interview/answers { Answers, Topic }
import ../interview/interview { Customers }
import ../interview/reading { Problem }
import ../opentype/font_file { FontFile }
import ./roster { Roster, Side, answers_key, in_order, names_of }

// The browser may have lost any of the files or answers, and may still have some of other releases.
pub data Family {
  roster: Roster,
  old_files: Map<Text, FontFile>,
  answers: Map<Text, Answers>,
  customers: Customers = Customers {},
}

pub fn Family.answers_of(self, style: Str) -> read Answers? {
  @answers.get(try @roster.answers_key(style))
}

// The old file that a style was compared with.
pub fn Family.old_file(self, style: Str) -> read FontFile? {
  @old_files.get((try @roster.before.get(style)).file_key())
}

// The styles whose old files the browser didn't keep.
pub fn Family.lost(self) -> List<Text> {
  claim if result.is_empty() {
    every _, label in @roster.opened { @old_files.has(label.file_key()) }
  }

  opened = @roster.opened
  in_order(opened).filter(style => not @old_files.has(opened[style].file_key()))
}

// The old files that she opened last, or none of them if any is lost.
pub fn Family.opened_files(self) -> List<FontFile> {
  if not @lost().is_empty() { return [] }
  @roster.opened.map((_, label) => @old_files[label.file_key()])
}

// The matched styles whose answers are at hand.
pub fn Family.answered(self) -> List<Text> {
  @roster.matched().filter(style => @answers_of(style) is not none)
}

pub fn Family.topics_of(self, style: Str) -> List<Topic> { @answers_of(style)?.topics else [] }

pub fn Family.is_changed(self, style: Str) -> Bool { not @topics_of(style).is_empty() }

spec fn Family.is_answered(self) -> Bool {
  every style, label in @roster.before {
    if @roster.after.get(style) is some(after) {
      @answers.has(answers_key(label, after))
    } else {
      @roster.fates.has(style)
    }
  }
}

// The old files that she opened last were compared and are at hand, and each is answered for.
pub spec fn Family.is_complete(self) -> Bool {
  @roster.opened == @roster.before
    and @is_answered()
    and (every _, label in @roster.opened { @old_files.has(label.file_key()) })
}

// What holds up the advice, apart from any one style's measurements.
pub fn Family.problems(self) -> List<Problem> {
  claim if result.is_empty() { @is_complete() }

  var messages = List<Text>()
  lost = @lost()
  if not lost.is_empty() { messages.push(lost_message(@roster.opened, lost)) }

  if @roster.after.is_empty() {
    messages.push("A family needs both its old files and its new ones. Open the new files.")
  } else if @roster.opened != @roster.before {
    messages.push(
      "These answers were filled in for other old files. Open the new files again, or start over."
    )
  } else {
    messages += @unanswered()
  }

  messages.map(message => Problem { step: :changes, message })
}

pub fn lost_message(opened: Side, lost: [Text]) -> Text {
  files = if lost.size == 1 { "file" } else { "files" }
  "The browser didn’t keep the old {files} for {names_of(opened, lost)}. "
    + "Open all the old files again."
}

fn Family.unanswered(self) -> List<Text> {
  claim if result.is_empty() { @is_answered() }

  var messages = List<Text>()
  forgotten = @roster.matched().filter(style => @answers_of(style) is none)
  prove if forgotten.is_empty() {
    every style, _ in @roster.before {
      not @roster.after.has(style) or @answers_of(style) is not none
    }
  }

  if not forgotten.is_empty() {
    names = names_of(@roster.before, forgotten)
    messages.push("The browser didn’t keep your answers for {names}. Open the new files again.")
  }

  undecided = @roster.missing().filter(style => not @roster.fates.has(style))
  messages += undecided.map(style => {
    "{@roster.before[style].style} has no new file. Say whether it’s dropped or ships unchanged."
  })

  has_news = @roster.matched().any(style => @is_changed(style))
    or @roster.missing().any(style => @roster.fates.get(style) == :dropped)
    or not @roster.added().is_empty()
  if messages.is_empty() and not has_news {
    messages.push("No style has changed. Tick at least one kind of change.")
  }

  messages
}
