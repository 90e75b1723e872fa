// Comparing two files' line heights.
import test_tabs { BrowserTab, css }
import ../opentype/designs { Design, serif }
import ./driving { advice, against_serif, choose_file, noted, ticks, with_one_font }

with test_tabs

test "a taller Windows ascent calls for a new name, though a width changed too" {
  var design = Design { ..serif(), windows: [2225, 443] }
  design.glyph('Q').width = 1480
  tab = against_serif(design)
  expect ticks(tab) == ["Letter widths", "Line height"]
  expect advice(tab) == "New family name"
  expect tab.is_visible("Lines are 17.6% taller. For an optional update, 5% calls for a new name.")
  expect noted(tab) == [
    "Width of Q: 1479 → 1480 units",
    "Ascender: 1825 → 2225 units",
    "Line height: 2268 → 2668 units",
  ]

  expect tab.has_text(css(".draft"), "holds 40 lines of Quay 2.500 can hold 34 of Quay Next")
}

test "of two sets of heights, the one that changed most is weighed" {
  tab = against_serif(Design { ..serif(), hhea: [1855, -443, 87], typo: [1420, -442, 367] })
  expect ticks(tab) == ["Line height"]
  expect advice(tab) == "Update with a warning"
  expect tab.is_visible("Lines are 2.7% taller. For an optional update, 5% calls for a new name.")
  expect noted(tab) == ["Line gap: 307 → 367 units", "Line height: 2169 → 2229 units"]
  tab.click("Go to Customers")
  tab.click("It arrives by itself, as a web font or a subscription does")
  expect advice(tab) == "New family name"
}

test "a baseline that moves inside the same Windows height needs a warning" {
  tab = against_serif(Design { ..serif(), windows: [1845, 423] })
  expect ticks(tab) == ["Line height"]
  expect advice(tab) == "Update with a warning"
  expect tab.is_visible("Lines are as tall as before, but text will sit differently in its frame.")
}

fn filled_in(design: Design) -> List<Text> {
  tab = against_serif(design)
  tab.click("Go to Line height")
  tab.texts(css(".question .alert, .question .hint"))
}

test "the Line height step names the set that was taken" {
  (design, set, was, now) = each(
    (Design { ..serif(), windows: [2225, 443] }, "Windows", "2,268", "2,668"),
    (
      Design { ..serif(), hhea: [1855, -443, 87], typo: [1420, -442, 367] },
      "typo",
      "2,169",
      "2,229",
    ),
    (Design { ..serif(), hhea: [1855, -443, 87] }, "hhea", "2,355", "2,385"),
  )

  expect filled_in(design) == [
    "Filled in from the {set} set, which changed most. You can type over it.",
    "Old line height: {was} units",
    "New line height: {now} units",
  ]
}

test "both sets are named if only the new file asks for typo" {
  expect filled_in(Design { ..serif(), prefers_typo: true }) == [
    "Filled in from the old file’s hhea set and the new file’s typo set, since each asks for a "
      + "different one. You can type over it.",
    "Old line height: 2,355 units",
    "New line height: 2,169 units",
  ]
}

// The new file has a redrawn g, and "use typo metrics" the other way.
fn with_flipped_bit(before: Design) -> BrowserTab {
  var after = Design { ..before, prefers_typo: not before.prefers_typo }
  after.glyph('g').move_right(6)
  with_one_font(after, before)
}

test "turning off the typo metrics gives Windows apps the Windows heights" {
  set = [792, -208, 200].list()
  tab = with_flipped_bit(Design {
    ..serif(),
    hhea: set,
    typo: set,
    windows: [2408, 1858],
    prefers_typo: true,
  })

  expect ticks(tab) == ["Letter shapes", "Line height"]
  expect advice(tab) == "New family name" and noted(tab).has("Line height: 1200 → 4266 units")
  expect tab.is_visible("Lines are 255.5% taller. For an optional update, 5% calls for a new name.")
  tab.click("Go to Line height")
  expect tab.texts(css(".question .alert")) == [
    "Filled in from the old file’s typo set and the new file’s Windows set, since many Windows apps "
      + "take typo only if “use typo metrics” is on. You can type over it.",
  ]
}

test "turning them on gives Windows apps the line gap" {
  tab = with_flipped_bit(Design { ..serif(), typo: [1825, -443, 87] })
  expect ticks(tab) == ["Letter shapes", "Line height"]
  expect advice(tab) == "Update with a warning" and noted(tab).has("Line height: 2268 → 2355 units")
  expect tab.is_visible("Lines are 3.8% taller. For an optional update, 5% calls for a new name.")
  tab.click("Go to Customers")
  tab.click("It arrives by itself, as a web font or a subscription does")
  expect advice(tab) == "New family name"
}

test "it's a quiet fix if every app gets the heights that it did" {
  (set, prefers_typo) = ([1825, -443, 0].list(), each(false, true))
  tab = with_flipped_bit(Design { ..serif(), hhea: set, typo: set, prefers_typo })
  expect ticks(tab) == ["Letter shapes"] and advice(tab) == "Quiet fix"
}

test "she can type over the heights that were filled in" {
  tab = against_serif(Design { ..serif(), windows: [2225, 443] })
  tab.click("Go to Line height")
  tab.type("New ascender", "1850")
  expect advice(tab) == "Update with a warning"
  expect noted(tab) == ["Ascender: 1825 → 1850 units", "Line height: 2268 → 2293 units"]
}

test "a Windows descent that was written as a negative number is pointed out" {
  tab = against_serif(Design { ..serif(), windows: [1825, -443] })
  tab.click("Go to Advice")
  expect tab.is_visible("The new descender must be from −32,768 to 32,767.")
}

test "opening the old file again doesn't mix two sets of heights" {
  tab = against_serif(Design { ..serif(), typo: [1420, -442, 367] })
  tab.reload()
  choose_file(tab, "Old file", serif().file())
  tab.click("Go to Advice")
  expect noted(tab) == ["Line gap: 307 → 367 units", "Line height: 2169 → 2229 units"]
}
