// The words for the advice on a family.
import unicode
import ../advice/verdict { Delivery }
import ../family/judging { FamilyVerdict, JudgedStyle }
import ../family/roster { Roster, family_name }
import ../interview/spelling { list_names }
import ../opentype/font_names { is_same_name }
import ./wording

// Every deciding style is named, but the findings of 24 would bury the table.
const most_explained = 3

// The first names the styles that decided the advice.
pub fn reasons(verdict: FamilyVerdict, delivery: Delivery) -> List<Text> {
  deciding =
    verdict.styles.filter(it => it.advice == verdict.advice and it.status is not :unchanged | :kept)
  names = list_names(deciding.map(it => it.label.style))
  lead = if verdict.advice == :quiet_fix {
    "Nothing moves in {names}, and no other style changed."
  } else {
    "This is because of {names}."
  }

  measured = deciding.filter(it => it.status == :changed)
  explained =
    measured[..min(most_explained, measured.size)] + deciding.filter(it => it.status != :changed)
  [lead] + by_style(explained, it => own_reasons(it, delivery))
}

fn own_reasons(style: JudgedStyle, delivery: Delivery) -> List<Text> {
  match style.status {
    :dropped => ["Dropped, so an update would take it out of the documents that use it."]
    :added if style.label.is_bold_or_italic => [
      "Added as bold or italic, so apps that faked that style will switch to it.",
    ]
    :added => ["Added, and no document uses it yet."]
    :changed | :unchanged | :kept => (style.compared?.assessment.verdict?.findings else [])
      .filter(it => style.advice != :new_name or it.needs_new_name(delivery))
      .map(it => wording.explain(it, delivery))
  }
}

pub fn caveats(verdict: FamilyVerdict, roster: Roster) -> List<Text> {
  var found = List<Text>()
  if naming_caveat(verdict, roster) is some(caveat) { found.push(caveat) }
  found + by_style(verdict.styles, it => {
    if it.compared is some(compared) {
      wording.own_caveats(compared.answers, verdict.advice)
    } else {
      []
    }
  })
}

// A style that ships unchanged does so in its old file.
fn naming_caveat(verdict: FamilyVerdict, roster: Roster) -> Text? {
  old_name = Text(unicode.trim(family_name(roster.before)))
  if old_name.is_empty() { return none }

  needs_new_name = verdict.advice == :new_name
  misnamed = verdict.styles.filter(it => {
    name = unicode.trim(roster.after.get(it.style)?.family else it.label.family)
    it.status != :dropped and not name.is_empty() and is_same_name(name, old_name) == needs_new_name
  })

  if misnamed.is_empty() { return none }

  names = list_names(misnamed.map(it => it.label.style))
  (are, they_need) = if misnamed.size == 1 { ("is", "it needs") } else { ("are", "they need") }
  if needs_new_name {
    "{names} {are} still named “{old_name}”, so {they_need} renaming."
  } else {
    "{names} {are} not named “{old_name}”. To install as an update, {they_need} the old name."
  }
}

// Each sentence comes once, after the styles that it's true of.
fn by_style(styles: [JudgedStyle], sentences: fn(JudgedStyle) -> List<Text>) -> List<Text> {
  var named = Map<Text, List<Text>>()
  for style in styles {
    for sentence in sentences(style) { named.get_or_insert(sentence, []).push(style.label.style) }
  }

  named.map((sentence, names) => "{list_names(names)}: {sentence}")
}

// What the table says of a style.
pub fn label(style: JudgedStyle) -> Text {
  match style.status {
    :changed => wording.label(style.advice)
    :unchanged => "Unchanged"
    :kept => "Ships unchanged"
    :dropped | :added => "{wording.label(style.advice)} ({style.status.name})"
  }
}
