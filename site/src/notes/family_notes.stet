// Drafts one set of release notes for a whole family.
import ../advice/release { Release }
import ../advice/verdict { Advice }
import ../examples/choice { Choice, Obstacle, follows }
import ../examples/example { Example }
import ../examples/page_breaks { PageBreak, find_page_break }
import ../examples/search { find_example }
import ../family/judging { FamilyVerdict, JudgedStyle }
import ../family/roster { Label }
import ../interview/interview { Interview }
import ../interview/spelling { list_names }
import ../opentype/kerning { is_kerning_read }
import ./names { names, style_names }
import ./notes { both_counts, both_settings, line_break, list_changes, page_break, quote_choice }
import ./outline { assemble, hers_or_own, introduce }

// An example, and the style that it's set in.
pub data StyleExample { label: Label, release: Release, example: Example }

// There's an `obstacle` if she chose an example that can't be used now, so the page chose instead.
pub data FamilyNotes {
  text: Text,
  example: StyleExample?,
  page_break: (Label, PageBreak)?,
  obstacle: Obstacle?,
}

// It's the style with this label, and these are its two versions.
spec fn is_set_as(style: JudgedStyle, label: Label, release: Release) -> Bool {
  style.label == label and style.compared is some(it) and identical(it.assessment.release, release)
}

spec fn is_as_chosen(found: StyleExample, style: JudgedStyle, choice: Choice) -> Bool {
  style.style == choice.style
    and is_set_as(style, found.label, found.release)
    and style.compared is some(it)
    and follows(found.example, choice, it.assessment.survey)
}

spec fn breaks_a_page(style: JudgedStyle, label: Label, found: PageBreak) -> Bool {
  style.label == label
    and style.compared is some(it)
    and find_page_break(it.assessment.release) == found
}

// What the notes have to end with.
spec fn examples(draft: FamilyNotes, interview: Interview, advice: Advice) -> [u8] {
  lines = if draft.example is some(found) {
    "\n\n".bytes
      + both_settings(found.example, found.release, style_names(interview, advice, found.label))
  } else {
    "".bytes
  }

  pages = if draft.page_break is some((label, found)) {
    "\n\n".bytes + both_counts(found, style_names(interview, advice, label))
  } else {
    "".bytes
  }

  lines + pages
}

pub fn write_family_notes(interview: Interview, verdict: FamilyVerdict) -> FamilyNotes {
  // Each example is printed under the name of a style in which it really breaks differently.
  claim result.text.bytes.ends_with(examples(result, interview, verdict.advice))
  claim if result.example is some(found) {
    found.example.is_true_of(found.release, is_kerning_read)
      and (any style in verdict.styles { is_set_as(style, found.label, found.release) })
  }

  claim if result.page_break is some((label, found)) {
    any style in verdict.styles { breaks_a_page(style, label, found) }
  }

  // All but the example of line breaks is what it would be if she hadn't chosen.
  spec unchosen = Interview { ..interview, example_choice: none }
  claim result.text.bytes
    == preamble(unchosen, verdict).bytes + examples(result, unchosen, verdict.advice)
  claim result.page_break == first_page_break(verdict.styles)

  // The example is hers, or else it's the page's own, and she's told.
  claim if interview.example_choice is some(choice) and result.obstacle is none {
    result.example is some(found)
      and (any style in verdict.styles { is_as_chosen(found, style, choice) })
  } else {
    identical(result.example, first_example(verdict.styles))
  }

  claim (result.obstacle is none)
    == (if interview.example_choice is some(choice) {
      quote_in_style(verdict.styles, choice) succeeds
    })

  (example, obstacle) = hers_or_own(
    interview.example_choice,
    choice => quote_in_style(verdict.styles, choice),
    () => first_example(verdict.styles),
  )

  advice = verdict.advice
  pages = first_page_break(verdict.styles)
  text = assemble(
    preamble(interview, verdict),
    example.map(it => line_break(it.example, it.release, style_names(interview, advice, it.label))),
    pages.map(((label, found)) => page_break(found, style_names(interview, advice, label))),
  )

  FamilyNotes { text, example, page_break: pages, obstacle }
}

fn preamble(interview: Interview, verdict: FamilyVerdict) -> Text {
  introduce(verdict.advice, names(interview, verdict.advice), what_changed(verdict.styles))
}

fn what_changed(styles: [JudgedStyle]) -> Text {
  var sections: List<Text> = ["What changed"]
  for style in styles {
    if style.status == :changed and style.compared is some(it) {
      sections.push("{style.label.style}\n{list_changes(it.answers, it.assessment.release)}")
    }
  }

  others = [
    named(styles.filter(it => it.status == :dropped), "Dropped"),
    named(
      styles.filter(it => it.status == :added and it.label.is_bold_or_italic),
      "Added",
      " (apps that faked such a style will switch to the real one, so that text may reflow)",
    ),
    named(styles.filter(it => it.status == :added and not it.label.is_bold_or_italic), "Added"),
    named(styles.filter(it => it.status is :unchanged | :kept), "Unchanged"),
  ].filter_map(line => line)
  if not others.is_empty() { sections.push(others.join("\n")) }
  sections.join("\n\n")
}

fn named(styles: [JudgedStyle], heading: Str, aside: Str = "") -> Text? {
  if styles.is_empty() { return none }

  noun = if styles.size == 1 { "style" } else { "styles" }
  "{heading} {noun}: {list_names(styles.map(it => it.label.style))}{aside}"
}

fn quote_in_style(styles: [JudgedStyle], choice: Choice) -> StyleExample fails Obstacle {
  style = styles.first_where(it => it.style == choice.style) else fail Obstacle.skipped
  assessment = style.compared?.assessment else fail Obstacle.skipped
  example = quote_choice(assessment.release, assessment.survey, choice, true)
  StyleExample { label: style.label, release: assessment.release, example }
}

fn first_example(styles: [JudgedStyle]) -> StyleExample? {
  for style in styles {
    if example_of(style) is some(found) { return found }
  }

  none
}

// A family always has its old files, so the kerning is known wherever it's read.
fn example_of(style: JudgedStyle) -> StyleExample? {
  if style.status != :changed { return none }

  assessment = (try style.compared).assessment
  example = try find_example(assessment.release, assessment.survey, is_kerning_read)
  StyleExample { label: style.label, release: assessment.release, example }
}

fn first_page_break(styles: [JudgedStyle]) -> (Label, PageBreak)? {
  for style in styles {
    compared = style.compared else continue
    if find_page_break(compared.assessment.release) is some(found) { return (style.label, found) }
  }

  none
}
