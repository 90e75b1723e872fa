// The example under "Try it" in README.md, step by step.
import test_tabs { css, open_tab }
import ./driving { notes, type_width }

with test_tabs

test "a wider e in Quay gets the advice and the notes that README.md shows" {
  tab = open_tab("/")
  tab.click("Letter widths")
  tab.click("Continue")
  tab.type("Family name", "Quay")
  tab.click("Continue")
  type_width(tab, 1, "e", "444", "464")
  tab.click("Continue")
  expect tab.is_checked("They install it when they choose")
  tab.click("See the advice")

  expect tab.texts(css("h1")) == ["Ship an update, with a warning."]
  expect tab.texts(css(".figures dd")) == ["400", "86", "14"]
  expect tab.texts(css(".findings li"))[0]
    == "Breaks move in 21.5% of the layouts. For an optional update, 30% calls for a new name."
  expect notes(tab) == """
    Quay 1.100

    Before you update: documents that are set in Quay 1.000 may reflow. Keep a copy of it for finished layouts, and check any work in progress after you install this one.

    What changed
    - Width of e: 444 → 464 units

    Example
    These words are 80 units longer, at 1000 to the em. In a frame that just held them, without hyphenation or ligatures:

    Quay 1.000
        every week;

    Quay 1.100
        every
        week;
    """
}
