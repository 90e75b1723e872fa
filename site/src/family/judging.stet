// Judges each of a family's styles alone, and gives the family the gravest of their advice.
import unicode
import ../advice/verdict { Advice }
import ../interview/answers { Answers }
import ../interview/assessment { Assessment, assess }
import ../interview/reading { Problem }
import ./family { Family }
import ./roster { Label, answers_key, in_order }

// A style that's `kept` has no new file, and ships as it was.
pub type Status = changed | unchanged | kept | dropped | added

pub data Compared { answers: Answers, assessment: Assessment }

// The label is its old file's, unless it's added.
pub data JudgedStyle {
  key style: Text,
  label: Label,
  status: Status,
  advice: Advice,
  compared: Compared? = none,
}

// The styles are in the table's order.
pub data FamilyVerdict { advice: Advice, styles: List<JudgedStyle> }

pub data FamilyAssessment { problems: List<Problem>, verdict: FamilyVerdict? }

// What the interview for one style would be given: its own old file and its own answers, with her
// paragraph and the delivery.
pub spec fn own_interview(family: Family, style: Str) -> Compared? {
  (before, after) = (try family.roster.opened.get(style), try family.roster.after.get(style))
  answers = try family.answers.get(answers_key(before, after))
  Compared {
    answers,
    assessment: assess(
      answers,
      family.customers,
      (try family.old_files.get(before.file_key())).font,
    ),
  }
}

// The table in README.md. It's none if the style can't be advised on.
pub spec fn advice_alone(family: Family, style: Str) -> Advice? {
  roster = family.roster
  if not roster.opened.has(style) {
    return if (try roster.after.get(style)).is_bold_or_italic { :warning } else { :quiet_fix }
  }

  if not roster.after.has(style) {
    return if (try roster.fates.get(style)) == :dropped { :new_name } else { :quiet_fix }
  }

  own = try own_interview(family, style)
  if own.answers.topics.is_empty() { :quiet_fix } else { own.assessment.verdict?.advice }
}

pub spec fn JudgedStyle.is_true_of(self, family: Family) -> Bool {
  advice_alone(family, @style) == @advice
    and identical(@compared, own_interview(family, @style))
    and (family.roster.opened.get(@style) else family.roster.after.get(@style)) == @label
}

spec fn is_judged(styles: [JudgedStyle], style: Str) -> Bool {
  any judged in styles { judged.style == style }
}

pub fn assess_family(family: Family) -> FamilyAssessment {
  claim (result.verdict is not none) == result.problems.is_empty()

  // There's no advice without the old files that she opened last, or on a comparison with others.
  claim if result.verdict is not none {
    family.roster.opened == family.roster.before
      and (every _, label in family.roster.opened { family.old_files.has(label.file_key()) })
  }

  // Every style has a row, and every row is as that style would be judged alone.
  claim if result.verdict is some(verdict) {
    (every style, _ in family.roster.opened { is_judged(verdict.styles, style) })
      and (every style, _ in family.roster.after { is_judged(verdict.styles, style) })
  }

  claim if result.verdict is some(verdict) {
    every judged in verdict.styles { judged.is_true_of(family) }
  }

  // The family's advice is the gravest of them.
  claim if result.verdict is some(verdict) {
    (every judged in verdict.styles { Int(judged.advice) <= Int(verdict.advice) })
      and (any judged in verdict.styles { judged.advice == verdict.advice })
  }

  var problems = family.problems()
  old_styles = judge_old_styles(family, edit problems)
  if not problems.is_empty() { return FamilyAssessment { problems, verdict: none } }

  all = old_styles + judge_added_styles(family)
  prove every judged in all { judged.is_true_of(family) }
  styles = in_table_order(all)
  FamilyAssessment { problems, verdict: FamilyVerdict { advice: styles[0].advice, styles } }
}

// The harm to rule out: customers are told less than one of the styles that they have calls for.
pub proof fn is_never_milder(family: Family, verdict: FamilyVerdict) {
  require identical(assess_family(family).verdict, some(verdict))
  claim every style, _ in family.roster.opened {
    advice_alone(family, style) is some(own) and Int(own) <= Int(verdict.advice)
  }

  // After a quiet fix, each of them still ships, and takes the room that it did.
  claim if verdict.advice == :quiet_fix {
    every style, _ in family.roster.opened {
      if family.roster.after.has(style) {
        own_interview(family, style) is some(own)
          and own.answers.topics.all(it => not it.takes_room)
      } else {
        family.roster.fates.get(style) == :kept
      }
    }
  }
}

fn in_table_order(take styles: List<JudgedStyle>) -> List<JudgedStyle> {
  claim is_permutation(result, styles)
  claim every judged in result {
    any given in styles { identical(judged, given) }
  }

  claim every judged in result { Int(judged.advice) <= Int(result[0].advice) }

  styles.sorted_by(it => (-Int(it.advice), -it.moved(), unicode.name_key(it.label.style)))
}

fn judge_added_styles(family: Family) -> List<JudgedStyle> {
  claim every style, _ in family.roster.after {
    family.roster.before.has(style) or is_judged(result, style)
  }

  claim if family.is_complete() {
    every judged in result { judged.is_true_of(family) }
  }

  family.roster.added().map(style => {
    label = family.roster.after[style]
    advice: Advice = if label.is_bold_or_italic { :warning } else { :quiet_fix }
    JudgedStyle { style, label, status: :added, advice }
  })
}

fn judge_old_styles(family: Family, edit problems: List<Problem>) -> List<JudgedStyle> {
  claim if problems.is_empty() { (old problems).is_empty() }
  claim if family.is_complete() {
    every judged in result { judged.is_true_of(family) }
  }

  claim if family.is_complete() and problems.is_empty() {
    every style, _ in family.roster.before { is_judged(result, style) }
  }

  var styles = List<JudgedStyle>()
  keys = in_order(family.roster.before)
  for at, style in keys {
    invariant if family.is_complete() {
      every judged in styles { judged.is_true_of(family) }
    }

    invariant if family.is_complete() and problems.is_empty() {
      every done in keys[..at] { is_judged(styles, done) }
    }

    if judge_old(family, style, edit problems) is some(judged) { styles.push(judged) }
  }

  styles
}

fn JudgedStyle.moved(self) -> Int { @compared?.assessment.survey.moved() else 0 }

// It's none if something is missing, or if it has added to the `problems`.
fn judge_old(family: Family, style: Str, edit problems: List<Problem>) -> JudgedStyle? {
  claim if problems.is_empty() { (old problems).is_empty() }
  claim if family.is_complete() and problems.is_empty() { result is not none }
  claim if family.is_complete() and result is some(judged) {
    judged.style == style and judged.is_true_of(family)
  }

  label = family.roster.before[style]
  if not family.roster.after.has(style) {
    return match try family.roster.fates.get(style) {
      :dropped => JudgedStyle { style, label, status: :dropped, advice: :new_name }
      :kept => JudgedStyle { style, label, status: :kept, advice: :quiet_fix }
    }
  }

  answers = try family.answers_of(style)
  assessment = assess(answers, family.customers, (try family.old_file(style)).font)
  compared = Compared { answers, assessment }
  if answers.topics.is_empty() {
    return JudgedStyle { style, label, status: :unchanged, advice: :quiet_fix, compared }
  }

  problems += assessment.problems.map(problem => in_style(problem, style, label))
  JudgedStyle { style, label, status: :changed, advice: (try assessment.verdict).advice, compared }
}

pub fn in_style(problem: Problem, style: Str, label: Label) -> Problem {
  Problem { ..problem, message: "{label.style}: {problem.message}", style }
}
