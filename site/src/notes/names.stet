// What the two versions are called.
import ../advice/verdict { Advice }
import ../family/roster { Label }
import ../interview/answers { Answers }
import ../opentype/font_names { is_same_name }

// A font's version is a decimal with three places.
type Version = Decimal(3)

pub data Names { before: Text, after: Text }

pub fn names(answers: Answers, advice: Advice) -> Names {
  before = "{family(answers)} {answers.version.trim()}"
  given = her_own(answers, advice) else suggestion(answers, advice)
  after = if advice == :new_name { given } else { "{family(answers)} {given}" }
  Names { before: before.trim(), after }
}

// One of a family's styles, which has an old version of its own.
pub fn style_names(shared: Answers, advice: Advice, label: Label) -> Names {
  claim result.before == "{family(shared)} {label.style} {label.version}"

  style = "{family(shared)} {label.style}"
  given = her_own(shared, advice) else suggestion(shared, advice)
  after = if advice == :new_name { "{given} {label.style}" } else { "{style} {given}" }
  Names { before: "{style} {label.version}", after }
}

pub fn family(answers: Answers) -> Text {
  if answers.family.is_blank() { "Untitled" } else { answers.family.trim() }
}

// A new family name if that's the advice, and otherwise a new version.
pub fn suggestion(answers: Answers, advice: Advice) -> Text {
  if advice == :new_name { return "{family(answers)} Next" }

  step = if advice == :quiet_fix { 1 } else { 100 }
  next_version(answers.version.trim(), step) else "(updated)"
}

fn next_version(version: Str, step: Int) -> Text? {
  thousandths = (try Version.read(version)).units
  "{Version.units(try (thousandths - thousandths % step).checked_add(step))}"
}

// Her own name or version is only used if it tells the two releases apart.
fn her_own(answers: Answers, advice: Advice) -> Text? {
  typed = if advice == :new_name { answers.new_family.trim() } else { answers.new_version.trim() }
  if typed.is_empty() or is_reused(answers, advice) { none } else { typed }
}

pub fn is_reused(answers: Answers, advice: Advice) -> Bool {
  if advice == :new_name { return is_same_name(answers.new_family, family(answers)) }

  typed = answers.new_version.trim()
  (not answers.version.is_blank() and typed == answers.version.trim())
    or (answers.roster is some(roster) and roster.before.any((_, it) => it.version == typed))
}
