// Fills in the answers that the old file can give.
import ../opentype/font_file { FontFile }
import ./answers { Answers }
import ./basics { Basics }

// All that there is to say before a comparison. What the files can't tell, such as who the
// customers are, is kept from the `earlier` answers.
pub fn blank_answers(earlier: Answers, old_file: FontFile) -> Answers {
  var answers = Answers {
    basics: Basics { genre: earlier.basics.genre },
    own_text: earlier.own_text,
    delivery: earlier.delivery,
    example_choice: none,
  }

  describe_font(edit answers, old_file)
  answers
}

pub fn describe_font(edit answers: Answers, file: FontFile) {
  answers.family = file.names.family
  answers.version = file.version
  answers.basics.fill_from(file)
}
