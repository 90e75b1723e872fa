// Steps that the page tests share.
import test_tabs { BrowserTab, open_tab }

// Ticks these kinds of change, and goes to a step.
pub fn begin(topics: [Str], step: Str) -> BrowserTab {
  tab = open_tab("/")
  for topic in topics { tab.click(topic) }
  tab.click("Go to {step}")
  tab
}

pub fn type_width(tab: BrowserTab, row: Int, char: Str, before: Str, after: Str) {
  tab.type("Character {row}", char)
  tab.type("Old width {row}", before)
  tab.type("New width {row}", after)
}

pub fn type_pair(tab: BrowserTab, left: Str, right: Str, before: Str, after: Str) {
  tab.type("Left 1", left)
  tab.type("Right 1", right)
  tab.type("Old 1", before)
  tab.type("New 1", after)
}
