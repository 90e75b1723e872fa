// Steps that the page tests share.
import test_tabs { BrowserTab, css, open_tab }
import ./family/families { four_styles, liberation, widened }
import ./opentype/designs { Design }

// Ticks these kinds of change, and goes to a step.
pub fn begin(topics: [Str], step: Str) -> BrowserTab {
  tab = open_tab("/")
  for topic in topics { tab.click(topic) }
  tab.click("Go to {step}")
  tab
}

pub fn type_width(tab: BrowserTab, row: Int, char: Str, before: Str, after: Str) {
  tab.type("Character {row}", char)
  tab.type("Old width {row}", before)
  tab.type("New width {row}", after)
}

pub fn type_pair(tab: BrowserTab, left: Str, right: Str, before: Str, after: Str) {
  tab.type("Left 1", left)
  tab.type("Right 1", right)
  tab.type("Old 1", before)
  tab.type("New 1", after)
}

// The files are called a.ttf, b.ttf and so on. A test can only choose several by dropping them.
pub fn choose_files(tab: BrowserTab, button: Str, files: [List<u8>]) {
  names = List.filled_by(files.size, at => "{Char('a' + u8(at))}.ttf")
  for at, name in names { tab.add_file(name, "font/ttf", files[at]) }
  tab.drop_files(button, names.map(name => name[..]))
}

pub fn choose_fonts(tab: BrowserTab, button: Str, designs: [Design]) {
  choose_files(tab, button, designs.map(design => design.file()))
}

pub fn with_family(new_designs: [Design], old_designs: [Design] = four_styles()) -> BrowserTab {
  tab = open_tab("/")
  choose_fonts(tab, "Old file", old_designs)
  choose_fonts(tab, "New file", new_designs)
  tab
}

// The Advice step for Liberation Serif Regular alone, whose e goes from 909 to 949.
pub fn with_wider_e() -> BrowserTab {
  tab = with_family([widened("Regular", 'e', 909, 949)], [liberation("Regular")])
  tab.click("Go to Advice")
  tab
}

// The advice, or nothing if there's none.
pub fn advice(tab: BrowserTab) -> Text {
  tab.click("Go to Advice")
  tab.texts(css(".scale [aria-current=true]")).join("")
}

pub fn style_table(tab: BrowserTab) -> List<Text> {
  tab.texts(css(".style-table tbody td")).chunks(5).map(row => Text(row.join("|").trim()))
}

pub fn notes(tab: BrowserTab) -> Text {
  tab.click("Copy")
  tab.copied() else ""
}
