// Quotes a sample in a column, whether she chose that or the search did.
import ../advice/release { Release }
import ../advice/survey { Column, Survey, Trial, set_in }
import ../setting/lines { Line }
import ../setting/paragraph { Paragraph }
import ./example { Example, check }

// The example that she picked on the proof sheet. In a family, `style` is that style's key.
pub data Choice { sample: Text, column: Column, style: Text? = none }

// Why a sample in a column can't be the example.
pub type Obstacle = skipped | private | estimated | unmoved

// Its words are a stretch of this paragraph's.
spec fn quotes(example: Example, paragraph: Paragraph) -> Bool {
  any first in 0..paragraph.words.size {
    any last in first..paragraph.words.size {
      example.text == Paragraph(paragraph.quote(first, last))
    }
  }
}

// It's from the sample and the column that she chose, and that isn't her own text.
pub spec fn follows(example: Example, choice: Choice, survey: Survey) -> Bool {
  example.frame == :column(choice.column)
    and (any trial in survey.trials {
      trial.title == choice.sample and not trial.is_private and quotes(example, trial.paragraph)
    })
}

pub fn chosen_example(
  release: Release,
  survey: Survey,
  choice: Choice,
  is_known: fn(Char) -> Bool,
) -> Example fails Obstacle {
  claim if succeeds {
    result.is_true_of(release, is_known) and follows(result, choice, survey)
  }

  trial = survey.trials.first_where(it => it.title == choice.sample) else fail Obstacle.skipped
  quote(release, trial, choice.column, is_known)
}

// Every example in a column comes from here, whoever chose it.
pub fn quote(release: Release, trial: Trial, column: Column, is_known: fn(Char) -> Bool) -> Example
    fails Obstacle {
  claim if succeeds {
    result.is_true_of(release, is_known) and result.frame == :column(column)
  }

  claim if succeeds { quotes(result, trial.paragraph) and not trial.is_private }
  claim if succeeds {
    not trial.paragraph.chars.is_empty()
      and (every char in trial.paragraph.chars { is_known(char) })
  }

  if trial.is_private { fail Obstacle.private }
  if not trial.paragraph.chars.all(is_known) { fail Obstacle.estimated }

  excerpt(release, trial, column, is_known) else fail Obstacle.unmoved
}

// The first line of a sample that ends somewhere new, and the line after it.
fn excerpt(release: Release, trial: Trial, column: Column, is_known: fn(Char) -> Bool) -> Example? {
  claim if result is some(example) {
    example.is_true_of(release, is_known) and not trial.paragraph.chars.is_empty()
  }

  claim if result is some(example) {
    example.frame == :column(column) and quotes(example, trial.paragraph)
  }

  before = set_in(release.before, trial.paragraph, column)
  after = set_in(release.after, trial.paragraph, column)
  at = try before.find_where(line => not after.has(line))
  last = max(line_after(before, at).last, line_after(after, at).last)
  text = Paragraph(trial.paragraph.quote(before[at].first, last))
  check(release, text, :column(column), is_known)
}

fn line_after(lines: [Line], at: Int) -> Line { lines[min(at + 1, lines.size - 1)] }
