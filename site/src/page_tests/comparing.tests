// Comparing one old file with one new one.
import test_tabs { css, open_tab }
import ../opentype/designs { Design, Drawing, serif }
import ../opentype/made_fonts { file_of, glyph, quay, quay_with, words }
import ../opentype/made_rules { adjustment_table, class_table, kern_table, ligature_table }
import ../opentype/real_fonts { Measured, by_harfbuzz, real_font }
import ../setting/font { Pair }
import ./driving {
  advice, against_quay, against_serif, begin, caveats, choose_file, draft, noted, ticks,
}

with test_tabs

test "a file can be dropped on its button" {
  set_time_limit(120s)
  tab = open_tab("/")
  for (button, e_width) in [("Old file", 600), ("New file", 610)] {
    tab.add_file("quay.ttf", "font/ttf", file_of(quay(e_width: e_width)))
    tab.drop_files(button, ["quay.ttf"])
  }

  tab.reload()
  expect ticks(tab) == ["Letter widths"] and advice(tab) == "Update with a warning"
}

test "two files answer the whole interview" {
  tab = against_quay(file_of(quay(e_width: 610, last_char: '}')))
  tab.click("Go to Widths")
  expect tab.value("Character 1") == "e" and tab.texts(css(".difference")) == ["+10"]
  tab.click("Go to Advice")
  expect tab.is_visible("Give it a new family name.")
  expect tab.is_visible("Ordinary text would be left with holes where it uses ~")
}

test "a second comparison asks before it replaces the first" {
  tab = against_quay(file_of(quay(e_width: 610)))
  choose_file(tab, "New file", file_of(quay()))
  tab.click("Cancel")
  expect tab.is_checked("Letter widths")
  choose_file(tab, "New file", file_of(quay()))
  tab.click("Replace them")
  expect not tab.is_checked("Letter widths")
  expect tab.is_visible("No difference was found between the two files.")
}

test "files with different ems aren't compared" {
  tab = against_quay(quay_with("head", words(List.filled(10, 2048))))
  expect tab.is_visible("The new file has 2048 units to the em, but the old has 1000.")
}

test "a letter that moves inside its width is a quiet fix" {
  var design = serif()
  design.glyph('g').move_right(6)
  tab = against_serif(design)
  expect ticks(tab) == ["Letter shapes"]
  expect advice(tab) == "Quiet fix" and noted(tab) == ["Redrawn: some outlines"]
}

test "an added character is a quiet fix, and nothing is said to be redrawn" {
  var design = serif()
  design.glyphs.push(Drawing { char: '₿', width: 1024 })
  tab = against_serif(design)
  expect ticks(tab) == ["Added characters"]
  expect advice(tab) == "Quiet fix"
  expect caveats(tab) == ["Text that borrowed an added character from another font may shift."]
  expect noted(tab) == ["Added: ₿ (text that borrowed these from another font may shift)"]
}

test "a letter that moves and widens needs a warning" {
  var design = serif()
  design.glyph('g').move_right(6)
  design.glyph('g').width = 1025
  tab = against_serif(design)
  expect ticks(tab) == ["Letter shapes", "Letter widths"]
  expect advice(tab) == "Update with a warning"
}

test "a wider ligature is still reported when a letter is wider too" {
  var design = serif()
  design.glyphs[96].width += 200
  design.glyph('Q').width = 1480
  tab = against_serif(design)
  expect ticks(tab) == ["Letter widths", "Something else"]
  expect advice(tab) == "Update with a warning"
  expect tab.has_text(css(".findings"), "Something else changed that this page can’t set")
  expect noted(tab)
    == ["Width of Q: 1479 → 1480 units", "Also changed: features that can affect spacing"]
}

// Its last glyph, number 98, has no character.
fn with_spare_glyph(ligature: Int) -> Design {
  var design = serif()
  design.glyphs.push(Drawing { char: none, width: 700, size: 500 })
  design.more_tables = Map.of_pairs([
    ("GSUB", ligature_table(ligature)),
    ("GPOS", adjustment_table(97)),
    ("GDEF", class_table(97)),
    ("kern", kern_table(glyph('A'), glyph('V'))),
  ])

  design
}

test "a character that's added ahead of a glyph that no rule names is a quiet fix" {
  (ligature, last_width, is_quiet) = each((96, 700, true), (96, 701, false), (98, 700, false))
  var design = with_spare_glyph(ligature)
  design.glyphs[98].width = last_width
  design.glyphs.insert(98, Drawing { char: '₿', width: 1024 })

  tab = open_tab("/")
  choose_file(tab, "Old file", with_spare_glyph(ligature).file())
  tab.reload()
  choose_file(tab, "New file", design.file())
  expect ticks(tab)
    == if is_quiet { ["Added characters"] } else { ["Added characters", "Something else"] }
  expect advice(tab) == if is_quiet { "Quiet fix" } else { "Update with a warning" }
}

test "the advice says so if she unticks a wider ligature that the files showed" {
  var design = serif()
  design.glyph('g').move_right(6)
  design.glyphs[96].width += 200
  tab = against_serif(design)
  tab.click("Something else")
  expect advice(tab) == "Quiet fix"
  expect caveats(tab)
    == ["You entered other changes and then unticked them. This only holds if they’re undone."]
}

test "a comparison asks before it replaces rows, even if they're unticked" {
  tab = begin(["Letter widths"], "Widths")
  tab.type("Character 1", "e")
  tab.click("Go to Changes")
  tab.click("Letter widths")
  choose_file(tab, "Old file", file_of(quay()))
  choose_file(tab, "New file", file_of(quay()))
  expect tab.is_visible("Replace your answers with what the files show?")
}

test "a comparison asks before it replaces any answer" {
  (topic, step, field) = each(
    ("Letter shapes", "Font", "Released version"),
    ("Letter shapes", "Font", "What did you redraw?"),
    ("Letter shapes", "Advice", "New version"),
    ("Line height", "Line height", "Old ascender"),
    ("Pair spacing", "Pairs", "Left 1"),
    ("Removed characters", "Removed", "Width of .notdef"),
  )

  tab = open_tab("/")
  choose_file(tab, "Old file", file_of(quay()))
  tab.click(topic)
  tab.click("Go to {step}")
  tab.type(field, "7")
  tab.click("Go to Changes")
  tab.click(topic)
  choose_file(tab, "New file", file_of(quay()))
  expect tab.is_visible("Replace your answers with what the files show?")
}

test "a comparison with the wrong old file gives no advice about the right one" {
  tab = against_quay(quay_with("glyf", "curves"))
  choose_file(tab, "Old file", file_of(quay(e_width: 500)))
  expect advice(tab) == ""
  expect tab.is_visible(
    "These answers were filled in for another old file. Open the new file again, or start over."
  )

  tab.click("Open Changes")
  choose_file(tab, "New file", quay_with("glyf", "curves"))
  tab.click("Replace them")
  expect ticks(tab) == ["Letter shapes", "Letter widths"]
  expect advice(tab) == "New family name"
}

// The first is the one that's compared, and each of the others differs from it in one way.
fn old_files() -> List<List<u8>> {
  [
    file_of(quay()),
    file_of(quay(e_width: 500)),
    file_of(quay(last_char: 'z')),
    quay_with("GSUB", "rules"),
    quay_with("OS/2", words(List.filled(39, 1))),
  ]
}

test "whichever old files she opens afterward, a comparison only advises on its own" {
  set_time_limit(120s)
  files = old_files()
  tab = against_quay(quay_with("glyf", "curves"))
  first_draft = draft(tab)
  expect first_draft.contains("A maintenance update")

  for number in [each(0..files.size), each(0, 3)] {
    tab.click("Go to Font")
    tab.click("Forget this file")
    choose_file(tab, "Open the old file", files[number])
    tab.reload()
    expect draft(tab) == if number == 0 { first_draft } else { "" }
  }
}

// Sets text without any of the page's code. It has to be text that breaks only at spaces.
fn typeset(text: Str, font: Measured, measure: Int) -> List<Text> {
  var lines = List<Text>()
  for word in text.words() {
    if lines.last() is some(line) and width_of("{line} {word}", font) <= measure {
      lines[lines.size - 1].add(" {word}")
    } else {
      lines.push(word)
    }
  }

  lines
}

fn width_of(text: Str, font: Measured) -> Int {
  var width = 0, previous: Char? = none
  for right in text.chars {
    width += font.widths[right]
    if previous is some(left) { width += font.kerning.get(Pair { left, right }) else 0 }
    previous = right
  }

  width
}

test "the example for two .otf files breaks as printed, by HarfBuzz's measurements" {
  set_time_limit(120s)
  tab = open_tab("/")
  choose_file(tab, "Old file", real_font("wharf.otf"))
  choose_file(tab, "New file", real_font("wharf-heavier.otf"))
  tab.click("Go to Advice")
  expect tab.is_visible("Give it a new family name.")
  tab.click("Copy")

  example = (tab.copied() else "").cut_text("Example\nAt 10 pt in a ").1 else panic("no example")
  [frame, before, after] = example.split_text("\n\n").list() else panic("not two settings")
  measure = 100 * (frame.cut(' ').0.to_int() else panic("no column"))
  printed = [before, after].map(setting => setting.lines()[1..].map(line => Text(line.trim())))
  text = printed[0].join(" ")
  expect printed[0] != printed[1]
  expect printed[0] == typeset(text, by_harfbuzz("wharf.otf"), measure)
  expect printed[1] == typeset(text, by_harfbuzz("wharf-heavier.otf"), measure)
}

test "the notes list the first 40 added characters, and count the rest" {
  letters = List.filled_by(45, at => Char.of(u32(0x410 + at)) else panic("not a character"))
  var design = serif()
  design.glyphs += letters.map(char => Drawing { char, width: 1024 })
  tab = against_serif(design)
  expect ticks(tab) == ["Added characters"] and advice(tab) == "Quiet fix"
  listed = letters[..40].map(char => "{char}").join(" ")
  expect noted(tab)
    == ["Added: {listed} and 5 more (text that borrowed these from another font may shift)"]
}
