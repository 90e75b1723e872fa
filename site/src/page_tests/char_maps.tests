// Files that have several character maps.
import test_tabs { css, open_tab }
import ../family/families { liberation, redrawn }
import ../opentype/made_maps { made_map, with_maps, with_two_maps }
import ./driving { advice, choose_fonts, notes, style_table, ticks, with_one_font }

with test_tabs

test "a character that's gone from either map alone is removed" {
  set_time_limit(120s)
  (unicode_lacks, windows_lacks): (Char?, Char?) = each((none, some('é')), (some('é'), none))
  var before = liberation("Regular"), after = redrawn("Regular")

  // The figures depend on .notdef, which is this wide in the real font.
  before.glyphs[0].width = 748
  after.glyphs[0].width = 748
  tab = with_one_font(
    with_two_maps(after, unicode_lacks, windows_lacks),
    with_two_maps(before, none, none),
  )

  expect tab.is_checked("Removed characters") and not tab.is_checked("Something else")
  expect advice(tab) == "New family name"
  expect tab.texts(css(".figures dd")) == ["400", "6", "0"]
  expect notes(tab).contains("\n- Removed: é (")
}

test "it's removed from a family's style too, after a reload of the old files" {
  set_time_limit(120s)
  tab = open_tab("/")
  old_designs = ["Regular", "Bold"].map(style => with_two_maps(liberation(style), none, none))
  choose_fonts(tab, "Old file", old_designs)
  tab.reload()
  choose_fonts(tab, "New file", [redrawn("Regular"), with_two_maps(redrawn("Bold"), none, 'é')])
  expect advice(tab) == "New family name" and style_table(tab)[1] == "Regular|Quiet fix|400|0|0"
  expect notes(tab).contains("\nBold\n- Redrawn: some outlines\n- Removed: é (")
}

test "maps that disagree alike, or a dropped map that another repeats, are quiet" {
  set_time_limit(120s)
  (before, after) = (liberation("Regular"), redrawn("Regular"))
  (old_design, new_design) = each(
    (with_two_maps(before, none, 'é'), with_two_maps(after, none, 'é')),
    (with_two_maps(before, none, none), with_maps(after, [made_map(after, 3, 1)])),
  )

  tab = open_tab("/")
  choose_fonts(tab, "Old file", [old_design])
  tab.reload()
  choose_fonts(tab, "New file", [new_design])
  expect advice(tab) == "Quiet fix"
  expect notes(tab).ends_with("What changed\n- Redrawn: some outlines")
}

test "an old file that differs in just one map is another old file" {
  set_time_limit(120s)
  slipped_design = with_two_maps(liberation("Regular"), none, 'é')
  tab = with_one_font(slipped_design, with_two_maps(liberation("Regular"), none, none))
  choose_fonts(tab, "Old file", [slipped_design])
  expect advice(tab) == ""
}

test "a wider glyph in the Windows map alone is something else, and has no example" {
  design = liberation("Regular")
  var windows = made_map(design, 3, 1)
  windows.glyphs['é'] = windows.glyphs['o']
  tab = with_one_font(
    with_maps(design, [made_map(design, 0, 3), windows]),
    with_two_maps(design, none, none),
  )

  expect ticks(tab) == ["Something else"] and advice(tab) == "Update with a warning"
  expect tab.texts(css(".figures dd")) == ["400", "0", "0"] and not notes(tab).contains("Example")
}
