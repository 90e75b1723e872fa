// The interview's screens. Only those that the first answer calls for are asked.
import ./answers { Answers, Topic }

pub table Step | label: Str    | question: Str {
  changes      | "Changes"     | "What did you change?"
  font         | "Font"        | "Which font is this?"
  widths       | "Widths"      | "Which widths changed?"
  pairs        | "Pairs"       | "Which pairs are spaced differently?"
  heights      | "Line height" | "How did the line height change?"
  removals     | "Removed"     | "Which characters are gone?"
  customers    | "Customers"   | "Who has the old version?"
  verdict      | "Advice"      | "How should it ship?"
}

pub table step_for(topic: Topic) -> Step {
  :widths                         => :widths
  :pairs                          => :pairs
  :heights                        => :heights
  :removals                       => :removals
  :shapes or :additions or :other => :font
}

pub fn steps(answers: Answers) -> List<Step> {
  Step.all.filter(step => match step {
    :changes | :font | :verdict => true
    :customers => answers.topics.any(topic => step_for(topic) != :font)
    else => answers.topics.any(topic => step_for(topic) == step)
  })
}

expect steps(Answers { topics: [:shapes, :other] }) == [:changes, :font, :verdict]

expect steps(Answers { topics: [:removals, :widths] })
  == [:changes, :font, :widths, :removals, :customers, :verdict]
