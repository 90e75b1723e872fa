// Sets a paragraph in both versions, in a hundred columns, and notes where its line breaks move.
// One column would say little, since a paragraph can survive it by luck.
import ../setting/font { Font }
import ../setting/lines { Line, break_lines, set_lines }
import ../setting/measuring { Points, measure_of, measure_words }
import ../setting/paragraph { Paragraph }
import ./release { Release }

// Breaks depend only on the ratio of the column to the size, so one size is enough.
pub const type_size: Points = 10
pub const column_count = 100

// The position of a column among those that are tried, from the narrowest.
pub type Column = Int where 0 <= it < column_count

pub fn points(column: Column) -> Points { 120 + 2 * column }

pub fn measure(font: Font, column: Column) -> Int { measure_of(points(column), type_size, font.em) }

pub fn set_in(font: Font, paragraph: Paragraph, column: Column) -> List<Line> {
  set_lines(font, paragraph, measure(font, column))
}

// A paragraph that's `resized` has gained or lost a line, which moves all that follows it.
pub type Outcome = same | moved | resized

pub fn compare(before: [Line], after: [Line]) -> Outcome {
  claim (result == :same) == (before == after)
  claim (result == :resized) == (before.size != after.size)

  if before.size != after.size { :resized } else if before != after { :moved } else { :same }
}

pub fn sweep(release: Release, paragraph: Paragraph) -> List<Outcome> {
  claim result.size == column_count
  claim every column in 0..column_count {
    before = set_in(release.before, paragraph, column)
    result[column] == compare(before, set_in(release.after, paragraph, column))
  }

  old_words = measure_words(release.before, paragraph)
  new_words = measure_words(release.after, paragraph)
  var outcomes = List<Outcome>()
  for column in 0..column_count {
    old_lines = break_lines(old_words, measure(release.before, column))
    new_lines = break_lines(new_words, measure(release.after, column))
    outcomes.push(compare(old_lines, new_lines))
  }

  outcomes
}

// A private sample may come from a customer's document, so it must never be quoted in public.
pub data Sample { title: Text, text: Text, is_private: Bool = false }

pub data Trial {
  key title: Text,
  paragraph: Paragraph,
  outcomes: List<Outcome>,
  is_private: Bool = false,
}

pub fn Trial.moved(self) -> Int { @outcomes.count(outcome => outcome != :same) }

// The column that shows the most harm, and of those the nearest to the middle.
pub fn Trial.telling_column(self) -> Column {
  columns = List.filled_by(column_count, column => column)
  columns.min_by(column => (-Int(@outcomes[column]), (column - column_count / 2).abs()))
    else panic("there's always a column")
}

// A sample that the old version can't set is like no customer's document, so it isn't counted.
pub data Skipped { key title: Text, lacking: List<Char> }

pub data Survey { trials: List<Trial> = [], skipped: List<Skipped> = [] }

spec fn can_set(font: Font, sample: Sample) -> Bool {
  every char in Paragraph(sample.text).chars { font.widths.has(char) }
}

spec fn Trial.is_of(self, sample: Sample) -> Bool {
  @title == sample.title
    and @paragraph == Paragraph(sample.text)
    and @is_private == sample.is_private
}

// It has tried just the samples that the old version can set.
pub spec fn Survey.is_true_of(self, release: Release, samples: [Sample]) -> Bool {
  @trials.size + @skipped.size == samples.size
    and (every trial in @trials { trial.outcomes == sweep(release, trial.paragraph) })
    and (every trial in @trials {
      any sample in samples { trial.is_of(sample) and can_set(release.before, sample) }
    })
    and (every sample in samples {
      if can_set(release.before, sample) {
        any trial in @trials { trial.is_of(sample) }
      }
    })
}

pub fn Survey.new(release: Release, samples: [Sample]) -> Survey {
  claim result.is_true_of(release, samples)

  var survey = Survey {}
  for sample in samples {
    paragraph = Paragraph(sample.text)
    lacking = Set.of(paragraph.chars.filter(char => not release.before.has(char))).keys()
    prove lacking.is_empty() == can_set(release.before, sample)
    if lacking.is_empty() {
      outcomes = sweep(release, paragraph)
      trial = Trial { title: sample.title, paragraph, outcomes, is_private: sample.is_private }
      survey.trials.push(trial)
    } else {
      survey.skipped.push(Skipped { title: sample.title, lacking })
    }
  }

  survey
}

// A layout is one sample in one column.
pub fn Survey.layouts(self) -> Int { @trials.size * column_count }

pub fn Survey.moved(self) -> Int { @trials.sum(trial => trial.moved()) }

pub fn Survey.resized(self) -> Int {
  @trials.sum(trial => trial.outcomes.count(outcome => outcome == :resized))
}

pub fn Survey.uses(self, char: Char) -> Bool {
  @trials.any(trial => trial.paragraph.chars.has(char))
}
