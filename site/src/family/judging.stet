// Judges each of a family's styles alone, and gives the family the gravest of their advice.
import unicode
import ../advice/verdict { Advice }
import ../interview/answers { Answers }
import ../interview/assessment { Assessment, assess }
import ../interview/reading { Problem }
import ./family { Family }
import ./roster { Label, in_order }

// A style that's `kept` has no new file, and ships as it was.
pub type Status = changed | unchanged | kept | dropped | added

pub data Compared { answers: Answers, assessment: Assessment }

// The label is its old file's, unless it's added.
pub data JudgedStyle {
  key style: Text,
  label: Label,
  status: Status,
  advice: Advice,
  compared: Compared? = none,
}

// The styles are in the table's order.
pub data FamilyVerdict { advice: Advice, styles: List<JudgedStyle> }

pub data FamilyAssessment { problems: List<Problem>, verdict: FamilyVerdict? }

pub fn assess_family(family: Family) -> FamilyAssessment {
  var problems = family.problems(), styles = List<JudgedStyle>()
  for style in in_order(family.roster.before) {
    if judge_old(family, style, edit problems) is some(judged) { styles.push(judged) }
  }

  if not problems.is_empty() { return FamilyAssessment { problems, verdict: none } }

  for style in family.roster.added() {
    label = family.roster.after[style]
    advice: Advice = if label.is_bold_or_italic { :warning } else { :quiet_fix }
    styles.push(JudgedStyle { style, label, status: :added, advice })
  }

  styles.sort_by(it => (-Int(it.advice), -it.moved(), unicode.name_key(it.label.style)))
  FamilyAssessment { problems, verdict: FamilyVerdict { advice: styles[0].advice, styles } }
}

fn JudgedStyle.moved(self) -> Int { @compared?.assessment.survey.moved() else 0 }

// It's none if something is missing, or if it has added to the `problems`.
fn judge_old(family: Family, style: Str, edit problems: List<Problem>) -> JudgedStyle? {
  label = family.roster.before[style]
  if not family.roster.after.has(style) {
    return match try family.roster.fates.get(style) {
      :dropped => JudgedStyle { style, label, status: :dropped, advice: :new_name }
      :kept => JudgedStyle { style, label, status: :kept, advice: :quiet_fix }
    }
  }

  answers = try family.answers_of(style)
  assessment = assess(answers, (try family.old_file(style)).font)
  compared = Compared { answers, assessment }
  if answers.topics.is_empty() {
    return JudgedStyle { style, label, status: :unchanged, advice: :quiet_fix, compared }
  }

  problems += assessment.problems.map(problem => in_style(problem, style, label))
  JudgedStyle { style, label, status: :changed, advice: (try assessment.verdict).advice, compared }
}

pub fn in_style(problem: Problem, style: Str, label: Label) -> Problem {
  Problem { ..problem, message: "{label.style}: {problem.message}", style }
}
