// The whole interview, as it's saved. The files, and the answers of a family's styles, are large,
// so they're saved apart from it.
import json { Json }
import ../advice/verdict { Delivery }
import ../examples/choice { Choice }
import ../family/roster { Roster }
import ../older_saves { AnswersV1, upgrade_interview }
import ../opentype/font_file { FontFile }
import ./answers { Answers }
import ./basics { Basics }

// What the notes call the two versions.
pub data Naming {
  family: Text = "",
  version: Text = "1.000",
  new_family: Text = "",
  new_version: Text = "",
}

pub data Customers { own_text: Text = "", delivery: Delivery = :by_choice }

pub data Interview {
  // These three are asked once, whether for one font or for a family.
  naming: Naming = Naming {},
  customers: Customers = Customers {},
  example_choice: Choice? = none,
  // One font's answers. They don't count in a family, where each style has its own.
  font: Answers = Answers {},
  // A family's files. They're kept if she leaves it for one old file, in case that was a slip.
  roster: Roster? = none,
}

pub Interview is Json {
  is_saved = true
  version = 2
  fn upgrade(take old: AnswersV1) -> Interview { upgrade_interview(old) }
}

// It's none while the interview is about one font.
pub fn Interview.open_family(self) -> Roster? {
  if @roster?.opened.is_empty() == false { @roster } else { none }
}

// All that outlasts a comparison, which is what no file can tell.
pub fn Interview.cleared(self) -> Interview {
  Interview {
    customers: @customers,
    font: Answers { basics: Basics { genre: @font.basics.genre } },
  }
}

pub fn Interview.describe_font(edit self, file: FontFile) {
  // It names the font, and touches nothing else but the answers that `fill_from` can fill in.
  spec was = old self
  claim identical(self, Interview {
    ..was,
    naming: Naming { ..was.naming, family: file.names.family, version: file.version },
    font: Answers { ..was.font, basics: @font.basics },
  })

  claim @font.basics.is_filled_from(file, was.font.basics)

  @naming.family = file.names.family
  @naming.version = file.version
  @font.basics.fill_from(file)
}

// A comparison of one font would replace more than what its old file filled in.
pub fn Interview.has_more_than(self, old_file: FontFile) -> Bool {
  var blank = @cleared()
  blank.describe_font(old_file)
  self != blank
}
