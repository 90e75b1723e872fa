import ../advice/release { Change, Release }
import ../advice/samples { samples }
import ../advice/survey { Column, Sample, Survey, column_count, set_in }
import ../setting/fixtures { small_font }
import ../setting/paragraph { Paragraph }
import ../setting/stand_ins { stand_in }
import ./example { Example, Frame }
import ./trying { shown }

fn choose(changes: [Change], sample: Sample, column: Column, is_exact: Bool = true) -> Example {
  release = Release(small_font(), changes)
  choice = Choice { sample: "Sample", column }
  chosen_example(release, Survey(release, [sample]), choice, _ => is_exact)
}

test "she can choose a column, but not one that would make an untrue or a private example" {
  // 18 a's and their spaces grow from 13,250 units to 13,610, so they break in 136 pt.
  sample = Sample { title: "Sample", text: "a ".repeat(18) }
  wider: List<Change> = [:width('a', 500, 520)]
  found = choose(wider, sample, 8)
  expect found.frame == Frame.column(8)
  expect shown(found) == "{"a ".repeat(17)}a → {"a ".repeat(16)}a/a"

  expect choose(wider, sample, 9) fails :unmoved
  expect choose(wider, sample, 8, is_exact: false) fails :estimated
  expect choose(wider, Sample { ..sample, is_private: true }, 8) fails :private
  expect choose(wider, Sample { ..sample, text: "α β" }, 8) fails :skipped
}

// A slow model on the whole paragraph, as the proof sheet sets it. An example runs from the first
// line that differs to the end of the next one, in whichever version that reaches further.
fn from_the_sheet(release: Release, text: Paragraph, column: Column) -> Text {
  (before, after) = (set_in(release.before, text, column), set_in(release.after, text, column))
  if before == after { return "none" }

  var at = 0
  while before[at] == after[at] { at += 1 }
  end = max((before.get(at + 1) else before[at]).last, (after.get(at + 1) else after[at]).last)
  [before, after]
    .map(lines => {
      quoted = lines[at..].filter(line => line.first <= end)
      quoted.map(line => text.quote(line.first, min(line.last, end))).join("/")
    })
    .join(" → ")
}

test "any column that moves can be chosen, and its example has the proof sheet's lines" {
  change = each(
    Change.width('e', 444, 464),
    :width('e', 444, 300),
    :width('e', 444, 9000),
    :width(' ', 250, 251),
    :removal('a', 444),
  )

  release = Release(stand_in(:serif, 1000), [change])
  survey = Survey(release, samples)
  expect survey.moved() > 0
  for trial in survey.trials {
    for column in 0..column_count {
      choice = Choice { sample: trial.title, column }
      found = some(chosen_example(release, survey, choice, _ => true)) catch :unmoved { none }
      expect shown(found) == from_the_sheet(release, trial.paragraph, column)
    }
  }
}
