import ../advice/verdict { Advice }
import ../family/roster { Roster }
import ./answers { Row, Topic }
import ./basics { Basics }
import ./fillable { Fillable }

fn width(id: Int, first: Str, before: Str, after: Str) -> Row {
  Row { id, topic: :widths, first, before, after }
}

fn advice(answers: Answers, customers: Customers = Customers {}) -> Advice? {
  assess(answers, customers).verdict?.advice
}

fn problems(answers: Answers) -> List<Text> {
  assess(answers, Customers {}).problems
    .map(it => "{it.step.name} {it.row_id else 0}: {it.message}")
}

expect advice(Answers {}) is none
expect advice(Answers { topics: [:shapes, :additions] }) == Advice.quiet_fix
expect advice(Answers { topics: [:other] }) == Advice.warning

test "a width that no sample uses still needs a warning" {
  answers = Answers { topics: [:widths], rows: [width(1, "¤", "500", "501"), width(2, "", "", "")] }
  expect assess(answers, Customers {}).survey.moved() == 0
  expect advice(answers) == Advice.warning
}

test "a topic that's ticked needs a real change" {
  topic: Topic = each(Topic.widths, Topic.pairs, Topic.heights, Topic.removals)
  expect advice(Answers { topics: [topic], rows: [width(1, "e", "444", "444")] }) is none
}

test "the rows of a topic that isn't ticked are left out" {
  expect advice(Answers { topics: [:shapes], rows: [width(1, "e", "4", "5")] }) == Advice.quiet_fix
}

test "every problem is listed, with its place" {
  answers = Answers {
    topics: [:widths, :removals],
    basics: Basics { em: "7" },
    rows: [width(1, " ", "250", "260"), width(2, "space", "250", "250"), width(3, "a", "1", "")],
  }

  expect problems(answers) == [
    "font 0: An em has from 16 to 16,384 units.",
    "removals 0: Give the width of .notdef.",
    "widths 2: Row 2: This one is listed already.",
    "widths 3: Row 3: Give the new width.",
    "removals 0: Give at least one change here, or untick this under Changes.",
  ]
}

test "her own text is the first sample" {
  survey = assess(Answers {}, Customers { own_text: "cafe\u{301}" }).survey
  expect survey.layouts() == 500
  expect survey.trials[0].paragraph.quote(0, 0) == "café"
}

test "a character can't both have a new width and be gone" {
  answers = Answers {
    topics: [:removals, :widths],
    basics: Basics { missing_width: Fillable { text: "500" } },
    rows: [width(1, "e", "444", "450"), Row { id: 2, topic: :removals, first: "e", before: "444" }],
  }

  expect problems(answers) == ["widths 1: Row 1: This one is also listed as removed."]
}

// The widths lie around both limits on reflow, and her text is any part of a sample.
test "a paragraph of her own never makes the advice milder" (
  growth: u8,
  start: u8,
  size: u8,
  is_automatic: Bool,
) {
  answers = Answers { topics: [:widths], rows: [width(1, "e", "444", "{455 + Int(growth % 32)}")] }

  customers = Customers { delivery: if is_automatic { :automatic } else { :by_choice } }
  own_text = samples[3].text[start..].first_bytes(size)
  (some(without), some(hers)) = (
    advice(answers, customers: customers),
    advice(answers, customers: Customers { ..customers, own_text }),
  ) else panic("an answer is missing")
  expect Int(hers) >= Int(without)
}

test "a family that she has left holds up the advice, ahead of any mistake in the form" {
  topics: List<Topic> = each(List<Topic>(), [Topic.shapes].list())
  font = Answers { topics, basics: Basics { em: "7" } }
  assessment = assess_one_font(Interview { font, roster: Roster { opened: Map() } }, none)
  messages: List<Text> = [
    "Tick at least one kind of change.",
    "These answers were filled in for another old file. Open the new file again, or start over.",
    "An em has from 16 to 16,384 units.",
  ]

  expect assessment.problems.map(it => it.message) == messages[topics.size..]
}
