// Goes all the way from the answers to the advice.
import unicode
import ../advice/release { Change, Release }
import ../advice/samples { samples }
import ../advice/survey { Sample, Survey }
import ../advice/verdict { Verdict, calls_for_new_name, judge }
import ../examples/choice { Choice }
import ../opentype/kerning { is_kerning_read }
import ../setting/font { Font, Pair }
import ./answers { Answers }
import ./interview { Customers, Interview }
import ./meaning { is_given, row_says }
import ./reading { Problem, is_base, outdated, read_answers }

pub data Assessment { release: Release, survey: Survey, problems: List<Problem>, verdict: Verdict? }

// The interview about one font. A family that she has left for one old file holds up the advice, as
// a comparison with any other old file does.
pub fn assess_one_font(interview: Interview, old_font: Font?) -> Assessment {
  claim if interview.roster is none {
    identical(result, assess(interview.font, interview.customers, old_font))
  } else {
    result.verdict is none and not result.problems.is_empty()
  }

  var assessment = assess(interview.font, interview.customers, old_font)
  if interview.roster is not none and not interview.font.are_outdated() {
    assessment.verdict = none
    assessment.problems.insert(assessment.problems.count(it => it.step == :changes), outdated)
  }

  assessment
}

// Her choice of an example changes neither the advice nor the figures.
pub proof fn ignores_the_choice(interview: Interview, old_font: Font?, choice: Choice?) {
  claim identical(
    assess_one_font(Interview { ..interview, example_choice: choice }, old_font),
    assess_one_font(interview, old_font),
  )
}

// One font, or one style of a family.
pub fn assess(answers: Answers, customers: Customers, old_font: Font? = none) -> Assessment {
  // No advice is given on answers that are incomplete, and it's always given on the rest.
  claim (result.verdict is not none) == result.problems.is_empty()

  // Nor is it given on a comparison with some other old file.
  claim if answers.comparison?.old_file is some(compared) and result.verdict is not none {
    answers.basics.opened_file == compared
  }

  // Whatever else she types, once she has said that she changed one of these, it's no quiet fix.
  claim if result.verdict is some(verdict) and verdict.advice == :quiet_fix {
    every topic in answers.topics {
      topic is not :widths | :removals | :pairs | :heights | :other
    }
  }

  claim result.survey.is_true_of(result.release, own_sample(customers) + samples)
  claim if result.verdict is some(verdict) {
    (verdict.advice == :quiet_fix) == result.release.changes.is_empty()
      and (verdict.advice == :new_name)
        == calls_for_new_name(result.release.changes, result.survey, customers.delivery)
  }

  // The advice is about two versions that hold every measurement that she gave.
  claim if result.verdict is not none {
    every change: Change {
      if is_given(answers, change) { result.release.holds(change) }
    }
  }

  // No change is made up or left out, and no row is passed over because it can't be read.
  claim if result.verdict is not none {
    every change: Change {
      result.release.changes.has(change) == (is_given(answers, change) and change.is_real())
    }
  }

  claim if result.verdict is not none {
    every row in answers.rows {
      if row.topic is :widths | :pairs | :removals and answers.topics.has(row.topic) {
        row.is_blank() or (any change: Change { row_says(row, change) })
      }
    }
  }

  // All that she didn't give is the old file's, or the stand-in's.
  claim if result.verdict is not none and read_answers(answers, old_font) returns found {
    is_base(found.base, answers, old_font)
      and result.release.is_otherwise(found.base, found.entries)
      and (every entry in found.entries { is_given(answers, entry) })
  }

  // The new version differs from the old file only where she says that it does.
  claim if old_font is some(font) and result.verdict is not none {
    keeps_other_widths(result.release, font, answers)
  }

  claim if old_font is some(font) and result.verdict is not none {
    keeps_other_pairs(result.release, font, answers)
  }

  // Whatever she types, the old version has the widths and pairs that were read from its file.
  claim if old_font is some(font) and result.verdict is not none {
    every char: Char {
      result.release.before.widths.get(char) == font.widths.get(char)
    }
  }

  claim if old_font is some(font) and result.verdict is not none {
    every pair: Pair {
      if is_kerning_read(pair.left) and is_kerning_read(pair.right) {
        result.release.before.kern(pair.left, pair.right) == font.kern(pair.left, pair.right)
      }
    }
  }

  reading = read_answers(answers, old_font)
  prove if reading.problems.is_empty() {
    every entry in reading.entries {
      every other in reading.entries { not entry.contradicts(other) }
    }
  }

  release = Release(reading.base, reading.entries)
  survey = Survey(release, own_sample(customers) + samples)
  verdict = if reading.problems.is_empty() {
    some(judge(release, survey, customers.delivery))
  } else {
    none
  }

  Assessment { release, survey, problems: reading.problems, verdict }
}

pub spec fn keeps_other_widths(release: Release, font: Font, answers: Answers) -> Bool {
  every char: Char {
    release.after.widths.get(char) == font.widths.get(char)
      or (any change: Change { is_given(answers, change) and change.is_about_char(char) })
  }
}

pub spec fn keeps_other_pairs(release: Release, font: Font, answers: Answers) -> Bool {
  every pair: Pair {
    if release.after.widths.has(pair.left) and release.after.widths.has(pair.right) {
      release.after.kerning.get(pair) == font.kerning.get(pair)
        or (any change: Change { is_given(answers, change) and change.is_about_pair(pair) })
    }
  }
}

// An accent that's typed apart from its letter is set as the accented letter.
fn own_sample(customers: Customers) -> List<Sample> {
  if customers.own_text.is_blank() { return [] }
  [Sample { title: "Your text", text: unicode.nfc(customers.own_text), is_private: true }]
}
