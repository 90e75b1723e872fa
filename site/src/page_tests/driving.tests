// Steps that the page tests share.
import test_tabs { BrowserTab, css, open_tab }
import ../family/families { four_styles, liberation, widened }
import ../opentype/designs { Design, serif }
import ../opentype/made_fonts { file_of, quay }

// Ticks these kinds of change, and goes to a step.
pub fn begin(topics: [Str], step: Str) -> BrowserTab {
  tab = open_tab("/")
  for topic in topics { tab.click(topic) }
  tab.click("Go to {step}")
  tab
}

pub fn type_width(tab: BrowserTab, row: Int, char: Str, before: Str, after: Str) {
  tab.type("Character {row}", char)
  tab.type("Old width {row}", before)
  tab.type("New width {row}", after)
}

pub fn type_pair(tab: BrowserTab, left: Str, right: Str, before: Str, after: Str) {
  tab.type("Left 1", left)
  tab.type("Right 1", right)
  tab.type("Old 1", before)
  tab.type("New 1", after)
}

// The files are called a.ttf, b.ttf and so on. A test can only choose several by dropping them.
pub fn choose_files(tab: BrowserTab, button: Str, files: [List<u8>]) {
  names = List.filled_by(files.size, at => "{Char('a' + u8(at))}.ttf")
  for at, name in names { tab.add_file(name, "font/ttf", files[at]) }
  if names is [only] {
    tab.type(button, only)
  } else {
    tab.drop_files(button, names.map(name => name[..]))
  }
}

pub fn choose_file(tab: BrowserTab, button: Str, file: List<u8>) {
  choose_files(tab, button, [file])
}

pub fn choose_fonts(tab: BrowserTab, button: Str, designs: [Design]) {
  choose_files(tab, button, designs.map(design => design.file()))
}

// Goes back to the first step for it.
pub fn choose_again(tab: BrowserTab, button: Str, designs: [Design]) {
  tab.click("Go to Changes")
  choose_fonts(tab, button, designs)
}

// A fresh page that has compared these files. The new ones come first, here and below.
fn with_files(new_files: [List<u8>], old_files: [List<u8>]) -> BrowserTab {
  tab = open_tab("/")
  expect tab.is_disabled("New file")
  choose_files(tab, "Old file", old_files)
  choose_files(tab, "New file", new_files)
  tab
}

pub fn with_one_font(after: Design, before: Design) -> BrowserTab {
  with_files([after.file()], [before.file()])
}

pub fn against_serif(after: Design) -> BrowserTab { with_one_font(after, serif()) }

pub fn against_quay(new_file: List<u8>) -> BrowserTab { with_files([new_file], [file_of(quay())]) }

pub fn with_family(after: [Design], before: [Design] = four_styles()) -> BrowserTab {
  expect after.size > 1 or before.size > 1
  with_files(after.map(design => design.file()), before.map(design => design.file()))
}

// The Advice step for Liberation Serif Regular alone, whose e goes from 909 to 949.
pub fn with_wider_e() -> BrowserTab {
  tab = with_one_font(widened("Regular", 'e', 909, 949), liberation("Regular"))
  tab.click("Go to Advice")
  tab
}

pub fn ticks(tab: BrowserTab) -> List<Text> {
  tab.texts(css(".topic b")).filter(title => tab.is_checked(title))
}

// The advice, or nothing if there's none.
pub fn advice(tab: BrowserTab) -> Text {
  tab.click("Go to Advice")
  tab.texts(css(".scale [aria-current=true]")).join("")
}

pub fn caveats(tab: BrowserTab) -> List<Text> { tab.texts(css(".caveat")) }

pub fn style_table(tab: BrowserTab) -> List<Text> {
  tab.texts(css(".style-table tbody td")).chunks(5).map(row => Text(row.join("|").trim()))
}

pub fn notes(tab: BrowserTab) -> Text {
  tab.click("Copy")
  tab.copied() else ""
}

// The list under "What changed" in the notes.
pub fn noted(tab: BrowserTab) -> List<Text> {
  notes(tab).lines().filter(line => line.starts_with("- ")).map(line => "{line[2..]}")
}

// The notes as the Advice step shows them, or nothing if there's no advice.
pub fn draft(tab: BrowserTab) -> Text {
  tab.click("Go to Advice")
  tab.texts(css(".draft")).join("")
}

// The Font step, with Quay as the old file and "Letter widths" ticked.
pub fn with_old_file() -> BrowserTab {
  tab = begin(["Letter widths"], "Font")
  choose_file(tab, "Open the old file", file_of(quay()))
  tab
}

pub const lost_file = "The browser didn’t keep the old file that you opened last. Open it again."

// What the Advice step says is missing.
pub fn problems(tab: BrowserTab) -> List<Text> {
  tab.click("Go to Advice")
  tab.texts(css(".unfinished li div"))
}

// Shows this sample on the proof sheet, in a column that's `width` points wide.
pub fn look_at(tab: BrowserTab, sample: Str, width: Int) {
  tab.click(sample)
  tab.type("Column width", "{(width - 120) / 2}")
}

pub fn use_example(tab: BrowserTab, sample: Str, width: Int) {
  look_at(tab, sample, width)
  tab.click("Use in the notes")
}

// What the page says that she chose for the notes.
pub fn choice(tab: BrowserTab) -> List<Text> { tab.texts(css(".chosen-example b")) }
