// Decides how to ship a release. Each finding calls for some advice, and the gravest one wins.
import unicode
import ../setting/font { Heights }
import ../setting/lines { set_lines }
import ../setting/paragraph { Paragraph }
import ./release { Change, Release }
import ./survey { Survey, Trial }

pub type Advice = quiet_fix | warning | new_name

// How customers get an update. Those who can't put one off can bear less from it. The limits are
// percentages, of layouts that reflow and of line height, and reaching one calls for a new name.
pub table Delivery | reflow_limit: Int | height_limit: Int {
  by_choice        | 30                | 5
  automatic        | 15                | 2
}

pub type Finding =
  | everyday_removed(List<Char>)
  | rare_removed(List<Char>)
  | widths(count: Int)
  | pairs(count: Int)
  | heights(before: Heights, after: Heights)
  | reflow(moved: Int, layouts: Int, leaves_out_own_text: Bool)
  | unmeasured

pub fn Finding.needs_new_name(self, delivery: Delivery) -> Bool {
  match self {
    :everyday_removed(_) => true
    :reflow(moved, layouts, _) => moved * 100 >= layouts * delivery.reflow_limit
    :heights(before, after) =>
      (after.total() - before.total()).abs() * 100 >= before.total() * delivery.height_limit
    :rare_removed(_) | :widths(_) | :pairs(_) | :unmeasured => false
  }
}

pub data Verdict { advice: Advice, findings: List<Finding> }

// The table in README.md, with its own copy of the limits and no word of findings.
pub spec fn calls_for_new_name(changes: [Change], survey: Survey, delivery: Delivery) -> Bool {
  (reflow_limit, height_limit) = if delivery == :automatic { (15, 2) } else { (30, 5) }
  built_in = survey.trials.filter(trial => not trial.is_private)

  (not changes.is_empty() and reaches(survey.trials, reflow_limit))
    or (not changes.is_empty() and reaches(built_in, reflow_limit))
    or (any change in changes { change is :removal(char, _) and is_missed(char, survey) })
    or (any change in changes {
      change is :heights(before, after)
        and (after.total() - before.total()).abs() * 100 >= before.total() * height_limit
    })
}

spec fn reaches(trials: [Trial], limit: Int) -> Bool {
  moved = trials.sum(trial => trial.outcomes.count(outcome => outcome != :same))
  layouts = 100 * trials.size
  layouts > 0 and moved * 100 >= layouts * limit
}

spec fn is_missed(char: Char, survey: Survey) -> Bool {
  is_everyday(char) or (any trial in survey.trials { trial.paragraph.chars.has(char) })
}

// One of the reasons that she's shown stands for this change.
pub spec fn mentions(findings: [Finding], change: Change, changes: [Change]) -> Bool {
  match change {
    :width(_, _, _) => findings.has(:widths(changes.count(it => it is :width(_, _, _))))
    :spacing(_, _, _) => findings.has(:pairs(changes.count(it => it is :spacing(_, _, _))))
    :heights(before, after) => findings.has(:heights(before, after))
    :removal(char, _) => any found in findings { found.names(char) }
    :unmeasured => findings.has(:unmeasured)
  }
}

spec fn Finding.names(self, char: Char) -> Bool {
  self is :everyday_removed(chars) | :rare_removed(chars) and chars.has(char)
}

pub fn judge(release: Release, survey: Survey, delivery: Delivery) -> Verdict {
  // The samples have no say in whether a fix is quiet.
  claim (result.advice == :quiet_fix) == release.changes.is_empty()
  claim (result.advice == :new_name) == calls_for_new_name(release.changes, survey, delivery)

  // The reasons agree with the advice, and no change hides another.
  claim every change in release.changes { mentions(result.findings, change, release.changes) }
  claim (result.advice == :new_name) == result.findings.any(found => found.needs_new_name(delivery))

  if release.changes.is_empty() { return Verdict { advice: :quiet_fix, findings: [] } }

  findings = removals(release, survey) + reflow(survey) + measurements(release.changes)
  is_grave = findings.any(found => found.needs_new_name(delivery))
  Verdict { advice: if is_grave { :new_name } else { :warning }, findings }
}

// The harm to rule out: a customer installs a quiet fix, and a line breaks somewhere new.
pub proof fn quiet_fix_moves_nothing(
  release: Release,
  survey: Survey,
  delivery: Delivery,
  text: Paragraph,
  measure: Int,
) {
  require judge(release, survey, delivery).advice == :quiet_fix
  claim set_lines(release.before, text, measure) == set_lines(release.after, text, measure)
  claim release.before.heights == release.after.heights
  claim every char: Char { release.before.has(char) == release.after.has(char) }
}

// Another: she adds a paragraph of her own, and is told that less will do.
pub proof fn own_text_is_never_milder(
  release: Release,
  without: Survey,
  hers: Trial,
  survey: Survey,
  delivery: Delivery,
) {
  require without.trials.all(trial => not trial.is_private)
  require hers.is_private and survey.trials == [hers] + without.trials
  claim Int(judge(release, survey, delivery).advice)
    >= Int(judge(release, without, delivery).advice)
}

fn removals(release: Release, survey: Survey) -> List<Finding> {
  claim result.any(found => found is :everyday_removed(_))
    == (any change in release.changes { change is :removal(char, _) and is_missed(char, survey) })
  claim every found in result { found is :everyday_removed(_) | :rare_removed(_) }
  claim every change in release.changes {
    if change is :removal(char, _) {
      any found in result { found.names(char) }
    }
  }

  everyday = release.removed().filter(char => is_everyday(char) or survey.uses(char))
  rare = release.removed().filter(char => not everyday.has(char))

  var findings = List<Finding>()
  if not everyday.is_empty() { findings.push(:everyday_removed(everyday)) }
  if not rare.is_empty() { findings.push(:rare_removed(rare)) }
  findings
}

// A letter that's rare in English is an everyday one to somebody.
fn is_everyday(char: Char) -> Bool {
  unicode.is_word_char(char)
    or char is ' '..='~' | '\u{a0}' | '‘'..='„' | '«' | '»' | '–' | '—' | '…' | '¡' | '¿'
    or char is '€' | '£' | '¥'
    // Armenian, Hebrew and Arabic, and then Devanagari, Tibetan, Myanmar, Ethiopic and Khmer.
    or char is '\u{589}' | '\u{5be}' | '\u{60c}' | '\u{61b}' | '\u{61f}' | '\u{6d4}'
    or char is '\u{964}' | '\u{f0b}' | '\u{104b}' | '\u{1362}' | '\u{17d4}'
    or char is '、' | '。' | '「' | '」' | '！' | '（' | '）' | '，' | '：' | '；' | '？'
}

// Her text may be too short to break at all, so it's left out if it would make the share smaller.
fn reflow(survey: Survey) -> List<Finding> {
  spec samples = survey.trials.filter(trial => not trial.is_private)
  claim every found in result { found is :reflow(_, _, _) }
  claim every delivery: Delivery {
    result.any(found => found.needs_new_name(delivery))
      == (reaches(survey.trials, delivery.reflow_limit) or reaches(samples, delivery.reflow_limit))
  }

  if survey.moved() == 0 { return [] }

  built_in = Survey { trials: survey.trials.filter(trial => not trial.is_private) }
  proof larger_share_reaches(survey.moved(), survey.layouts(), built_in.moved(), built_in.layouts())
  proof larger_share_reaches(built_in.moved(), built_in.layouts(), survey.moved(), survey.layouts())
  if built_in.moved() * survey.layouts() > survey.moved() * built_in.layouts() {
    [:reflow(built_in.moved(), built_in.layouts(), true)]
  } else {
    [:reflow(survey.moved(), survey.layouts(), false)]
  }
}

proof fn larger_share_reaches(part: Int, whole: Int, larger_part: Int, larger_whole: Int) {
  claim if whole > 0 and larger_whole > 0 and larger_part * whole >= part * larger_whole {
    every limit in [15, 30] {
      if part * 100 >= whole * limit { larger_part * 100 >= larger_whole * limit }
    }
  }
}

fn measurements(changes: [Change]) -> List<Finding> {
  claim every change in changes {
    change is :removal(_, _) or mentions(result, change, changes)
  }

  claim every found in result {
    found is :widths(_) | :pairs(_) | :unmeasured
      or (found is :heights(before, after) and changes.has(:heights(before, after)))
  }

  widths = changes.count(change => change is :width(_, _, _))
  pairs = changes.count(change => change is :spacing(_, _, _))

  var findings = List<Finding>()
  if widths > 0 { findings.push(:widths(widths)) }
  if pairs > 0 { findings.push(:pairs(pairs)) }
  for change in changes {
    if change is :heights(before, after) { findings.push(:heights(before, after)) }
    if change is :unmeasured { findings.push(:unmeasured) }
  }

  findings
}
