// Pairs that are filled in from the old file, or listed by a comparison.
import test_tabs { BrowserTab, open_tab }
import ../opentype/designs { Design, Drawing, serif }
import ../opentype/made_fonts { glyph, words }
import ./driving { advice, begin, caveats, choose_file, noted, type_pair, with_one_font }

with test_tabs

fn with_kerned_old_file() -> BrowserTab {
  var design = serif()
  design.glyphs.push(Drawing { char: 'Ж', width: 1800 })
  design.more_tables["kern"] = words([0, 1, 0, 20, 1, 1, 0, 0, 0, glyph('A'), glyph('U'), -120])
  tab = begin(["Pair spacing"], "Changes")
  choose_file(tab, "Old file", design.file())
  tab.click("Go to Pairs")
  tab
}

test "a pair that's typed by its code doesn't keep the spacing of its first letter" {
  tab = with_kerned_old_file()
  tab.type("Left 1", "A")
  tab.type("Right 1", "U")
  expect tab.value("Old 1") == "-120"
  tab.type("Right 1", "U+0416")
  expect tab.value("Old 1") == ""
}

test "an old spacing is the file's for the pair that's there now, or else what she typed" {
  set_time_limit(120s)
  tab = with_kerned_old_file()
  typed = each("", "7")
  tab.type("Old 1", typed)
  var left = "", right = "", was_read = false
  for (field, text) in [
    ("Left 1", "Ж"), ("Right 1", "U"), ("Left 1", "A"), ("Left 1", ""), ("Left 1", "V"),
    ("Right 1", "Ж"), ("Left 1", "A"), ("Right 1", "U"), ("Left 1", "Ж"),
  ] {
    tab.type(field, text)
    if field == "Left 1" { left = text } else { right = text }
    is_read = left is "A" | "V" and right == "U"
    was_read = was_read or is_read
    expect tab.value("Old 1")
      == if is_read {
        if left == "A" { "-120" } else { "0" }
      } else if was_read {
        ""
      } else {
        typed
      }
  }
}

// It kerns A V, and the Russian Г А, whose glyphs are 98 and 99.
fn kerned(latin: Int, russian: Int) -> Design {
  var design = serif()
  design.glyphs += [Drawing { char: 'Г', width: 1184 }, Drawing { char: 'А', width: 1479 }]
  design.more_tables["kern"] =
    words([0, 1, 0, 26, 1, 2, 0, 0, 0, glyph('A'), glyph('V'), latin, 98, 99, russian])
  design
}

const only_western = "Only Western European pairs were compared, and others may have changed too."

test "pairs from a comparison aren't passed off as a full list" {
  tab = with_one_font(kerned(-263, -20), kerned(-264, -200))
  tab.reload()
  expect advice(tab) == "Update with a warning" and caveats(tab) == [only_western]
  expect noted(tab) == ["Spacing of A V: −264 → −263 units", only_western]
}

test "a pair that she types herself isn't said to be compared" {
  tab = open_tab("/")
  choose_file(tab, "Old file", kerned(-264, -200).file())
  if each(false, true) { choose_file(tab, "New file", kerned(-264, -200).file()) }
  tab.click("Pair spacing")
  tab.click("Go to Pairs")
  type_pair(tab, "A", "V", "-264", "-263")
  expect advice(tab) == "Update with a warning" and caveats(tab) == []
  expect noted(tab) == ["Spacing of A V: −264 → −263 units"]
}
