// The first screen, and moving from step to step.
import test_tabs { css, open_tab }

with test_tabs

test "the first screen's example really gains a line" {
  tab = open_tab("/")
  expect tab.texts(css(".galley figcaption span")) == ["2 lines", "3 lines"]
}

test "only the steps that she needs are asked" {
  tab = open_tab("/")
  tab.click("Letter shapes")
  expect tab.texts(css(".step-label")) == ["Changes", "Font", "Advice"]
  tab.click("Line height")
  tab.click("Letter widths")
  tab.click("Line height")
  expect tab.texts(css(".step-label")) == ["Changes", "Font", "Widths", "Customers", "Advice"]
}

test "she can't go on without saying what changed" {
  tab = open_tab("/")
  expect not tab.is_visible("Tick at least one kind of change.")
  tab.click("Continue")
  expect tab.is_visible("Tick at least one kind of change.")
  tab.click("Letter shapes")
  tab.click("Continue")
  expect tab.is_focused(css("h2", text: "Which font is this?"))
}

test "a reload and the browser's Back button keep her answers" {
  tab = open_tab("/")
  tab.click("Letter shapes")
  tab.click("Continue")
  tab.type("Family name", "Quay")
  tab.reload()
  expect tab.value("Family name") == "Quay"
  tab.back()
  expect tab.is_checked("Letter shapes")
}

test "an address for a step that isn't asked shows the first one" {
  tab = open_tab("/?step={each("widths", "nonsense")}")
  expect tab.is_visible("What did you change?")
}

test "starting over asks first" {
  tab = open_tab("/")
  tab.click("Letter shapes")
  tab.click("Start over")
  tab.click("Cancel")
  expect tab.is_checked("Letter shapes")
  tab.click("Start over")
  tab.click("Clear them")
  expect not tab.is_checked("Letter shapes")
}

test "there's a worked case for each kind of advice" {
  tab = open_tab("/")
  for (title, advice) in [
    ("A tidier g", "Quiet fix"),
    ("A roomier e", "Update with a warning"),
    ("An overhaul", "New family name"),
  ] {
    tab.click(title)
    expect tab.texts(css(".scale [aria-current=true]")) == [advice]
    tab.back()
  }
}

test "a worked case doesn't replace her own answers unasked" {
  tab = open_tab("/")
  tab.click("Pair spacing")
  tab.click("A tidier g")
  tab.click("Cancel")
  expect tab.is_checked("Pair spacing")
  tab.click("A tidier g")
  tab.click("Replace them")
  expect tab.is_visible("Ship it as a quiet fix.")
}

test "every step fits a phone" {
  set_time_limit(120s)
  tab = open_tab("/")
  tab.resize(360, 800)
  tab.click("An overhaul")
  tab.click("Go to Changes")
  tab.click("Pair spacing")
  for step in [
    "Changes", "Font", "Widths", "Pairs", "Line height", "Removed", "Customers", "Advice",
  ] {
    tab.click("Go to {step}")
    expect not tab.overflows_horizontally(css("html"))
  }
}

test "two tabs share one interview, and neither loses the other's answers" {
  (first, second) = (open_tab("/"), open_tab("/"))
  first.click("Letter shapes")
  first.click("Go to Advice")
  expect first.is_visible("Ship it as a quiet fix.")
  second.click("Letter widths")
  expect second.is_checked("Letter shapes") and first.is_visible("A few answers are missing")
}

test "the interview works even if the browser can't save it" {
  tab = open_tab("/")
  tab.set_storage_full(true)
  tab.click("Something else")
  tab.click("Letter shapes")
  tab.click("Go to Advice")
  expect tab.is_visible("Ship an update, with a warning.")
}

test "random use never breaks the page" {
  set_time_limit(120s)
  tab = open_tab("/")
  tab.click(each("A roomier e", "An overhaul"))
  tab.run_random_steps(60)
}
