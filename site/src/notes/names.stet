// What the two versions are called.
import ../advice/verdict { Advice }
import ../family/roster { Label }
import ../interview/interview { Interview, Naming }
import ../opentype/font_names { is_same_name }

// A font's version is a decimal with three places.
type Version = Decimal(3)

pub data Names { before: Text, after: Text }

pub fn names(interview: Interview, advice: Advice) -> Names {
  before = "{family_or_untitled(interview.naming)} {interview.naming.version.trim()}"
  given = her_own(interview, advice) else suggestion(interview.naming, advice)
  after = if advice == :new_name { given } else { "{family_or_untitled(interview.naming)} {given}" }
  Names { before: before.trim(), after }
}

// One of a family's styles, which has an old version of its own.
pub fn style_names(interview: Interview, advice: Advice, label: Label) -> Names {
  claim result.before == "{family_or_untitled(interview.naming)} {label.style} {label.version}"

  style = "{family_or_untitled(interview.naming)} {label.style}"
  given = her_own(interview, advice) else suggestion(interview.naming, advice)
  after = if advice == :new_name { "{given} {label.style}" } else { "{style} {given}" }
  Names { before: "{style} {label.version}", after }
}

fn family_or_untitled(naming: Naming) -> Text {
  if naming.family.is_blank() { "Untitled" } else { naming.family.trim() }
}

// A new family name if that's the advice, and otherwise a new version.
pub fn suggestion(naming: Naming, advice: Advice) -> Text {
  if advice == :new_name { return "{family_or_untitled(naming)} Next" }

  step = if advice == :quiet_fix { 1 } else { 100 }
  next_version(naming.version.trim(), step) else "(updated)"
}

fn next_version(version: Str, step: Int) -> Text? {
  thousandths = (try Version.read(version)).units
  "{Version.units(try (thousandths - thousandths % step).checked_add(step))}"
}

// Her own name or version is only used if it tells the two releases apart.
fn her_own(interview: Interview, advice: Advice) -> Text? {
  typed = if advice == :new_name {
    interview.naming.new_family.trim()
  } else {
    interview.naming.new_version.trim()
  }

  if typed.is_empty() or is_reused(interview, advice) { none } else { typed }
}

pub fn is_reused(interview: Interview, advice: Advice) -> Bool {
  if advice == :new_name {
    return is_same_name(interview.naming.new_family, family_or_untitled(interview.naming))
  }

  typed = interview.naming.new_version.trim()
  (not interview.naming.version.is_blank() and typed == interview.naming.version.trim())
    or (interview.roster is some(roster) and roster.before.any((_, it) => it.version == typed))
}
