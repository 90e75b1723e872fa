// Opening one old file, and what it fills in and checks.
import test_tabs { BrowserTab, css, open_tab }
import ./driving {
  advice, against_quay, against_serif, begin, caveats, choose_file, draft, noted, notes, ticks,
  type_pair, type_width, with_one_font,
}
import ../opentype/designs { Design, Drawing, serif }
import ../opentype/made_fonts { file_of, glyph, quay, quay_with, words }
import ../opentype/made_rules { adjustment_table, class_table, kern_table, ligature_table }
import ../opentype/real_fonts { Measured, by_harfbuzz, real_font }
import ../setting/font { Pair }

with test_tabs

fn with_old_file() -> BrowserTab {
  tab = begin(["Letter widths"], "Font")
  choose_file(tab, "Open the old file", file_of(quay()))
  tab
}

test "the old file names the font, and is kept until she forgets it" {
  tab = with_old_file()
  tab.reload()
  expect (tab.value("Family name"), tab.value("Released version")) == ("Quay", "2.500")
  expect tab.is_visible("Using 95 widths and 0 pairs from Quay 2.500.")
  expect tab.is_disabled("Units per em")
  tab.click("Forget this file")
  expect not tab.is_disabled("Units per em") and not tab.is_visible(lost_file)
  tab.reload()
  expect not tab.is_disabled("Units per em") and not tab.is_visible(lost_file)
}

test "an old width is filled in from the file, and can't contradict it" {
  tab = with_old_file()
  tab.click("Continue")
  tab.type("Character 1", "e")
  expect tab.value("Old width 1") == "600"
  tab.type("Old width 1", "590")
  tab.type("New width 1", "650")
  tab.click("Continue")
  expect tab.is_visible("Row 1: In the old file, this is 600 and not 590.")
  tab.type("Character 1", "é")
  expect tab.is_visible("Row 1: The old file has no é.")
}

test "with the file, the notes quote lines in a column" {
  tab = with_old_file()
  tab.click("Continue")
  tab.type("Character 1", "T")
  tab.type("New width 1", "601")
  tab.click("Go to Advice")
  tab.click("Copy")

  // The first line has 41 characters of 600 units, so it filled its column exactly.
  expect (tab.copied() else "").ends_with("""
    At 10 pt in a 246 pt column, flush left, without hyphenation or ligatures:

    Quay 2.500
        These results suggest that planting along
        the banks would do more for young salmon

    Quay 2.600
        These results suggest that planting
        along the banks would do more for young
        salmon
    """)
}

test "a file can be dropped on its button" {
  set_time_limit(120s)
  tab = open_tab("/")
  for (button, e_width) in [("Old file", 600), ("New file", 610)] {
    tab.add_file("quay.ttf", "font/ttf", file_of(quay(e_width: e_width)))
    tab.drop_files(button, ["quay.ttf"])
  }

  tab.reload()
  expect ticks(tab) == ["Letter widths"] and advice(tab) == "Update with a warning"
}

test "a file that isn't a font is refused, and changes nothing" {
  tab = begin(["Letter widths"], "Font")
  tab.type("Family name", "Jetty")
  choose_file(tab, "Open the old file", "Dear Sir")
  expect tab.is_visible("a.ttf can’t be used. It isn’t a single .ttf or .otf font.")
  expect tab.value("Family name") == "Jetty"
}

test "two files answer the whole interview" {
  tab = against_quay(file_of(quay(e_width: 610, last_char: '}')))
  tab.click("Go to Widths")
  expect tab.value("Character 1") == "e" and tab.texts(css(".difference")) == ["+10"]
  tab.click("Go to Advice")
  expect tab.is_visible("Give it a new family name.")
  expect tab.is_visible("Ordinary text would be left with holes where it uses ~")
}

test "a second comparison asks before it replaces the first" {
  tab = against_quay(file_of(quay(e_width: 610)))
  choose_file(tab, "New file", file_of(quay()))
  tab.click("Cancel")
  expect tab.is_checked("Letter widths")
  choose_file(tab, "New file", file_of(quay()))
  tab.click("Replace them")
  expect not tab.is_checked("Letter widths")
  expect tab.is_visible("No difference was found between the two files.")
}

test "files with different ems aren't compared" {
  tab = against_quay(quay_with("head", words(List.filled(10, 2048))))
  expect tab.is_visible("The new file has 2048 units to the em, but the old has 1000.")
}

test "a taller Windows ascent calls for a new name, though a width changed too" {
  var design = Design { ..serif(), windows: [2225, 443] }
  design.glyph('Q').width = 1480
  tab = against_serif(design)
  expect ticks(tab) == ["Letter widths", "Line height"]
  expect advice(tab) == "New family name"
  expect tab.is_visible("Lines are 17.6% taller. For an optional update, 5% calls for a new name.")
  expect noted(tab) == [
    "Width of Q: 1479 → 1480 units",
    "Ascender: 1825 → 2225 units",
    "Line height: 2268 → 2668 units",
  ]

  expect tab.has_text(css(".draft"), "holds 40 lines of Quay 2.500 can hold 34 of Quay Next")
}

test "of two sets of heights, the one that changed most is weighed" {
  tab = against_serif(Design { ..serif(), hhea: [1855, -443, 87], typo: [1420, -442, 367] })
  expect ticks(tab) == ["Line height"]
  expect advice(tab) == "Update with a warning"
  expect tab.is_visible("Lines are 2.7% taller. For an optional update, 5% calls for a new name.")
  expect noted(tab) == ["Line gap: 307 → 367 units", "Line height: 2169 → 2229 units"]
  tab.click("Go to Customers")
  tab.click("It arrives by itself, as a web font or a subscription does")
  expect advice(tab) == "New family name"
}

test "a baseline that moves inside the same Windows height needs a warning" {
  tab = against_serif(Design { ..serif(), windows: [1845, 423] })
  expect ticks(tab) == ["Line height"]
  expect advice(tab) == "Update with a warning"
  expect tab.is_visible("Lines are as tall as before, but text will sit differently in its frame.")
}

fn filled_in(design: Design) -> List<Text> {
  tab = against_serif(design)
  tab.click("Go to Line height")
  tab.texts(css(".question .alert, .question .hint"))
}

test "the Line height step names the set that was taken" {
  (design, set, was, now) = each(
    (Design { ..serif(), windows: [2225, 443] }, "Windows", "2,268", "2,668"),
    (
      Design { ..serif(), hhea: [1855, -443, 87], typo: [1420, -442, 367] },
      "typo",
      "2,169",
      "2,229",
    ),
    (Design { ..serif(), hhea: [1855, -443, 87] }, "hhea", "2,355", "2,385"),
  )

  expect filled_in(design) == [
    "Filled in from the {set} set, which changed most. You can type over it.",
    "Old line height: {was} units",
    "New line height: {now} units",
  ]
}

test "both sets are named if only the new file asks for typo" {
  expect filled_in(Design { ..serif(), prefers_typo: true }) == [
    "Filled in from the old file’s hhea set and the new file’s typo set, since each asks for a "
      + "different one. You can type over it.",
    "Old line height: 2,355 units",
    "New line height: 2,169 units",
  ]
}

// The new file has a redrawn g, and "use typo metrics" the other way.
fn with_flipped_bit(before: Design) -> BrowserTab {
  var after = Design { ..before, prefers_typo: not before.prefers_typo }
  after.glyph('g').move_right(6)
  with_one_font(after, before)
}

test "turning off the typo metrics gives Windows apps the Windows heights" {
  set = [792, -208, 200].list()
  tab = with_flipped_bit(Design {
    ..serif(),
    hhea: set,
    typo: set,
    windows: [2408, 1858],
    prefers_typo: true,
  })

  expect ticks(tab) == ["Letter shapes", "Line height"]
  expect advice(tab) == "New family name" and noted(tab).has("Line height: 1200 → 4266 units")
  expect tab.is_visible("Lines are 255.5% taller. For an optional update, 5% calls for a new name.")
  tab.click("Go to Line height")
  expect tab.texts(css(".question .alert")) == [
    "Filled in from the old file’s typo set and the new file’s Windows set, since many Windows apps "
      + "take typo only if “use typo metrics” is on. You can type over it.",
  ]
}

test "turning them on gives Windows apps the line gap" {
  tab = with_flipped_bit(Design { ..serif(), typo: [1825, -443, 87] })
  expect ticks(tab) == ["Letter shapes", "Line height"]
  expect advice(tab) == "Update with a warning" and noted(tab).has("Line height: 2268 → 2355 units")
  expect tab.is_visible("Lines are 3.8% taller. For an optional update, 5% calls for a new name.")
  tab.click("Go to Customers")
  tab.click("It arrives by itself, as a web font or a subscription does")
  expect advice(tab) == "New family name"
}

test "it's a quiet fix if every app gets the heights that it did" {
  (set, prefers_typo) = ([1825, -443, 0].list(), each(false, true))
  tab = with_flipped_bit(Design { ..serif(), hhea: set, typo: set, prefers_typo })
  expect ticks(tab) == ["Letter shapes"] and advice(tab) == "Quiet fix"
}

test "she can type over the heights that were filled in" {
  tab = against_serif(Design { ..serif(), windows: [2225, 443] })
  tab.click("Go to Line height")
  tab.type("New ascender", "1850")
  expect advice(tab) == "Update with a warning"
  expect noted(tab) == ["Ascender: 1825 → 1850 units", "Line height: 2268 → 2293 units"]
}

test "a Windows descent that was written as a negative number is pointed out" {
  tab = against_serif(Design { ..serif(), windows: [1825, -443] })
  tab.click("Go to Advice")
  expect tab.is_visible("The new descender must be from −32,768 to 32,767.")
}

test "opening the old file again doesn't mix two sets of heights" {
  tab = against_serif(Design { ..serif(), typo: [1420, -442, 367] })
  tab.reload()
  choose_file(tab, "Old file", serif().file())
  tab.click("Go to Advice")
  expect noted(tab) == ["Line gap: 307 → 367 units", "Line height: 2169 → 2229 units"]
}

test "a letter that moves inside its width is a quiet fix" {
  var design = serif()
  design.glyph('g').move_right(6)
  tab = against_serif(design)
  expect ticks(tab) == ["Letter shapes"]
  expect advice(tab) == "Quiet fix" and noted(tab) == ["Redrawn: some outlines"]
}

test "an added character is a quiet fix, and nothing is said to be redrawn" {
  var design = serif()
  design.glyphs.push(Drawing { char: '₿', width: 1024 })
  tab = against_serif(design)
  expect ticks(tab) == ["Added characters"]
  expect advice(tab) == "Quiet fix"
  expect caveats(tab) == ["Text that borrowed an added character from another font may shift."]
  expect noted(tab) == ["Added: ₿ (text that borrowed these from another font may shift)"]
}

test "a letter that moves and widens needs a warning" {
  var design = serif()
  design.glyph('g').move_right(6)
  design.glyph('g').width = 1025
  tab = against_serif(design)
  expect ticks(tab) == ["Letter shapes", "Letter widths"]
  expect advice(tab) == "Update with a warning"
}

test "a wider ligature is still reported when a letter is wider too" {
  var design = serif()
  design.glyphs[96].width += 200
  design.glyph('Q').width = 1480
  tab = against_serif(design)
  expect ticks(tab) == ["Letter widths", "Something else"]
  expect advice(tab) == "Update with a warning"
  expect tab.has_text(css(".findings"), "Something else changed that this page can’t set")
  expect noted(tab)
    == ["Width of Q: 1479 → 1480 units", "Also changed: features that can affect spacing"]
}

// These are as the page's first version saved them.
const first_answers = `{"topics":["widths"],"family":"Quay","version":"2.500","em":"1000",`
  + `"style":"serif","rows":[{"id":1,"topic":"widths","first":"e","second":"","before":"600",`
  + `"after":"610"}],"old_heights":{"ascender":"800","descender":"-200","line_gap":"90"},`
  + `"new_heights":{"ascender":"800","descender":"-200","line_gap":"90"},"missing_width":"700",`
  + `"own_text":"","delivery":"by_choice","redrawn":"","added":"","other":"","new_version":"",`
  + `"new_family":""}`

const first_file = `{"family":"Quay","version":"2.500","font":{"em":1000,`
  + `"widths":[[" ",600],["e",600]],"kerning":[],`
  + `"heights":{"ascender":800,"descender":200,"line_gap":90},"missing_width":700},`
  + `"outline_sum":0,"layout_sum":1197167824}`

test "what an earlier page saved still opens, but its file has to be read again to compare it" {
  tab = open_tab("/")
  tab.store(:local, "answers", first_answers)
  tab.store(:local, "old-file", first_file)
  tab.reload()
  choose_file(tab, "New file", file_of(quay(last_char: 'z')))
  expect tab.is_visible(
    "Open the old file again first. The page now reads more of it than it saved."
  )
  expect advice(tab) == "Update with a warning" and noted(tab) == ["Width of e: 600 → 610 units"]
  tab.click("Go to Font")
  expect tab.is_visible("Using 2 widths and 0 pairs from Quay 2.500.")

  tab.click("Go to Changes")
  choose_file(tab, "Old file", file_of(quay()))
  choose_file(tab, "New file", file_of(quay(last_char: 'z')))
  tab.click("Replace them")
  expect ticks(tab) == ["Removed characters"]
}

// Sets text without any of the page's code. It has to be text that breaks only at spaces.
fn typeset(text: Str, font: Measured, measure: Int) -> List<Text> {
  var lines = List<Text>()
  for word in text.words() {
    if lines.last() is some(line) and width_of("{line} {word}", font) <= measure {
      lines[lines.size - 1].add(" {word}")
    } else {
      lines.push(word)
    }
  }

  lines
}

fn width_of(text: Str, font: Measured) -> Int {
  var width = 0, previous: Char? = none
  for right in text.chars {
    width += font.widths[right]
    if previous is some(left) { width += font.kerning.get(Pair { left, right }) else 0 }
    previous = right
  }

  width
}

test "the example for two .otf files breaks as printed, by HarfBuzz's measurements" {
  set_time_limit(120s)
  tab = open_tab("/")
  choose_file(tab, "Old file", real_font("wharf.otf"))
  choose_file(tab, "New file", real_font("wharf-heavier.otf"))
  tab.click("Go to Advice")
  expect tab.is_visible("Give it a new family name.")
  tab.click("Copy")

  example = (tab.copied() else "").cut_text("Example\nAt 10 pt in a ").1 else panic("no example")
  [frame, before, after] = example.split_text("\n\n").list() else panic("not two settings")
  measure = 100 * (frame.cut(' ').0.to_int() else panic("no column"))
  printed = [before, after].map(setting => setting.lines()[1..].map(line => Text(line.trim())))
  text = printed[0].join(" ")
  expect printed[0] != printed[1]
  expect printed[0] == typeset(text, by_harfbuzz("wharf.otf"), measure)
  expect printed[1] == typeset(text, by_harfbuzz("wharf-heavier.otf"), measure)
}

test "a comparison with the wrong old file gives no advice about the right one" {
  tab = against_quay(quay_with("glyf", "curves"))
  choose_file(tab, "Old file", file_of(quay(e_width: 500)))
  expect advice(tab) == ""
  expect tab.is_visible(
    "These answers were filled in for another old file. Open the new file again, or start over."
  )

  tab.click("Open Changes")
  choose_file(tab, "New file", quay_with("glyf", "curves"))
  tab.click("Replace them")
  expect ticks(tab) == ["Letter shapes", "Letter widths"]
  expect advice(tab) == "New family name"
}

// The first is the one that's compared, and each of the others differs from it in one way.
fn old_files() -> List<List<u8>> {
  [
    file_of(quay()),
    file_of(quay(e_width: 500)),
    file_of(quay(last_char: 'z')),
    quay_with("GSUB", "rules"),
    quay_with("OS/2", words(List.filled(39, 1))),
  ]
}

test "whichever old files she opens afterward, a comparison only advises on its own" {
  set_time_limit(120s)
  files = old_files()
  tab = against_quay(quay_with("glyf", "curves"))
  first_draft = draft(tab)
  expect first_draft.contains("A maintenance update")

  for number in [each(0..files.size), each(0, 3)] {
    tab.click("Go to Font")
    tab.click("Forget this file")
    choose_file(tab, "Open the old file", files[number])
    tab.reload()
    expect draft(tab) == if number == 0 { first_draft } else { "" }
  }
}

test "opening the old file keeps the heights that she typed" {
  tab = begin(["Line height"], "Line height")
  for (version, ascender) in [("Old", "1825"), ("New", "1845")] {
    tab.type("{version} ascender", ascender)
    tab.type("{version} descender", "443")
  }

  tab.click("Go to Font")
  choose_file(tab, "Open the old file", serif().file())
  tab.click("Go to Advice")
  expect noted(tab) == ["Ascender: 1825 → 1845 units", "Line height: 2268 → 2288 units"]
}

test "opening the old file again keeps the new file's .notdef" {
  var design = serif()
  design.glyph('|').char = none
  design.glyphs[0].width = 500
  tab = against_serif(design)
  choose_file(tab, "Old file", serif().file())
  expect draft(tab).contains("These words are 1,048 units shorter")
}

test "a comparison asks before it replaces rows, even if they're unticked" {
  tab = begin(["Letter widths"], "Widths")
  tab.type("Character 1", "e")
  tab.click("Go to Changes")
  tab.click("Letter widths")
  choose_file(tab, "Old file", file_of(quay()))
  choose_file(tab, "New file", file_of(quay()))
  expect tab.is_visible("Replace your answers with what the files show?")
}

test "a comparison asks before it replaces any answer" {
  (topic, step, field) = each(
    ("Letter shapes", "Font", "Released version"),
    ("Letter shapes", "Font", "What did you redraw?"),
    ("Letter shapes", "Advice", "New version"),
    ("Line height", "Line height", "Old ascender"),
    ("Pair spacing", "Pairs", "Left 1"),
    ("Removed characters", "Removed", "Width of .notdef"),
  )

  tab = open_tab("/")
  choose_file(tab, "Old file", file_of(quay()))
  tab.click(topic)
  tab.click("Go to {step}")
  tab.type(field, "7")
  tab.click("Go to Changes")
  tab.click(topic)
  choose_file(tab, "New file", file_of(quay()))
  expect tab.is_visible("Replace your answers with what the files show?")
}

test "a second old file replaces what the first one filled in" {
  tab = begin(["Line height", "Removed characters"], "Changes")
  choose_file(tab, "Old file", file_of(quay()))
  choose_file(tab, "Old file", serif().file())
  tab.click("Go to Line height")
  expect tab.value("Old ascender") == "1825"
  tab.click("Go to Removed")
  expect tab.value("Width of .notdef") == "1593"
}

test "the advice says so if she unticks a wider ligature that the files showed" {
  var design = serif()
  design.glyph('g').move_right(6)
  design.glyphs[96].width += 200
  tab = against_serif(design)
  tab.click("Something else")
  expect advice(tab) == "Quiet fix"
  expect caveats(tab)
    == ["You entered other changes and then unticked them. This only holds if they’re undone."]
}

fn with_kerned_old_file() -> BrowserTab {
  var design = serif()
  design.glyphs.push(Drawing { char: 'Ж', width: 1800 })
  design.more_tables["kern"] = words([0, 1, 0, 20, 1, 1, 0, 0, 0, glyph('A'), glyph('U'), -120])
  tab = begin(["Pair spacing"], "Changes")
  choose_file(tab, "Old file", design.file())
  tab.click("Go to Pairs")
  tab
}

test "a pair that's typed by its code doesn't keep the spacing of its first letter" {
  tab = with_kerned_old_file()
  tab.type("Left 1", "A")
  tab.type("Right 1", "U")
  expect tab.value("Old 1") == "-120"
  tab.type("Right 1", "U+0416")
  expect tab.value("Old 1") == ""
}

test "an old spacing is the file's for the pair that's there now, or else what she typed" {
  set_time_limit(120s)
  tab = with_kerned_old_file()
  typed = each("", "7")
  tab.type("Old 1", typed)
  var left = "", right = "", was_read = false
  for (field, text) in [
    ("Left 1", "Ж"), ("Right 1", "U"), ("Left 1", "A"), ("Left 1", ""), ("Left 1", "V"),
    ("Right 1", "Ж"), ("Left 1", "A"), ("Right 1", "U"), ("Left 1", "Ж"),
  ] {
    tab.type(field, text)
    if field == "Left 1" { left = text } else { right = text }
    is_read = left is "A" | "V" and right == "U"
    was_read = was_read or is_read
    expect tab.value("Old 1")
      == if is_read {
        if left == "A" { "-120" } else { "0" }
      } else if was_read {
        ""
      } else {
        typed
      }
  }
}

test "she's only sent to Customers if that step is asked" {
  topic = each("Something else", "Line height")
  tab = begin([topic], "Changes")
  choose_file(tab, "Old file", file_of(quay(last_char: 'Z')))
  if topic == "Line height" {
    tab.click("Go to Line height")
    tab.type("New ascender", "810")
    tab.type("New descender", "200")
  }

  tab.click("Go to Advice")
  expect tab.has_text(css(".findings"), "No sample could be set, so reflow wasn’t measured.")
  expect tab.has_text(css(".findings"), "under Customers") == tab.is_visible("Go to Customers")
}

test "losing the Arabic comma calls for a new name, and losing the dagger for a warning" {
  (char, expected, harm) = each(
    ('،', "New family name", "Ordinary text would be left with holes"),
    ('†', "Update with a warning", "The occasional document would be left with a hole"),
  )

  var design = serif()
  design.glyphs.push(Drawing { char, width: 661 })
  tab = with_one_font(serif(), design)
  expect advice(tab) == expected and tab.is_visible("{harm} where it uses {char}")
}

// These letters are as wide as DejaVu Sans's.
const arabic: List<Drawing> = [
  Drawing { char: 'ا', width: 569 },
  Drawing { char: 'ب', width: 1928 },
]

const hebrew: List<Drawing> = [
  Drawing { char: '\u{5d0}', width: 1369 },
  Drawing { char: '\u{5d1}', width: 1184 },
]

// The old file has these letters too, if she opens it.
fn with_letters(letters: [Drawing], topic: Str, step: Str, has_file: Bool = true) -> BrowserTab {
  var design = serif()
  design.glyphs += letters
  tab = begin([topic], "Changes")
  if has_file { choose_file(tab, "Old file", design.file()) }
  tab.click("Go to {step}")
  tab
}

test "an Arabic pair is listed, but gets no example in which its letters would join" {
  tab = with_letters(arabic, "Pair spacing", "Pairs")
  type_pair(tab, "ب", "ا", "0", "−80")
  expect advice(tab) == "Update with a warning"
  expect noted(tab) == ["Spacing of ب ا: 0 → −80 units"]
  expect not draft(tab).contains("Example")
}

test "a wider Arabic letter gets an example in which it stands alone" {
  tab = with_letters(arabic, "Letter widths", "Widths")
  type_width(tab, 1, "ب", "1928", "2028")
  expect draft(tab).contains("These words are 200 units longer") and draft(tab).contains("ب ب")
}

test "a Hebrew pair is listed, but gets no example that would be set the other way round" {
  tab = with_letters(hebrew, "Pair spacing", "Pairs", has_file: each(true, false))
  type_pair(tab, "U+05D0", "U+05D1", "0", "−80")
  expect advice(tab) == "Update with a warning"
  expect noted(tab) == ["Spacing of \u{5d0} \u{5d1}: 0 → −80 units"]
  expect not draft(tab).contains("Example")
}

test "a wider Hebrew letter gets an example" {
  tab = with_letters(hebrew, "Letter widths", "Widths", has_file: each(true, false))
  type_width(tab, 1, "U+05D0", "1369", "1469")
  expect draft(tab).contains("These words are 200 units longer")
  expect notes(tab).contains("\n    \u{5d0} \u{5d0}\n")
}

fn serif_named(family: Str, e_width: Int) -> Design {
  var design = Design { ..serif(), family }
  design.glyph('e').width = e_width
  design
}

const lost_file = "The browser didn’t keep the old file that you opened last. Open it again."

test "a reload doesn't bring back the old file that she had replaced" {
  tab = begin(["Letter widths"], "Changes")
  choose_file(tab, "Old file", serif_named("Liberation Serif", 909).file())
  tab.set_storage_full(true)
  choose_file(tab, "Old file", serif_named("DejaVu Serif", 1212).file())
  tab.set_storage_full(false)
  tab.click("Go to Widths")
  type_width(tab, 1, "e", "1212", "1213")
  tab.reload()
  expect (tab.value("Old width 1"), tab.value("New width 1")) == ("1212", "1213")
  expect advice(tab) == "Update with a warning"
  expect draft(tab).starts_with("DejaVu Serif 2.600") and not draft(tab).contains("pt column")
  expect tab.is_visible(lost_file)

  choose_file(tab, "Open it again", serif_named("DejaVu Serif", 1212).file())
  expect draft(tab).contains("Width of e: 1212 → 1213 units") and not tab.is_visible(lost_file)
}

// The file that the Font step says is open, or nothing.
fn file_in_use(tab: BrowserTab) -> Text {
  tab.click("Go to Font")
  tab.texts(css(".file-box .hint")).join("").cut_text("pairs from ").1 else ""
}

test "whichever saves fail, the only old file in use is the one that she opened last" {
  set_time_limit(120s)
  tab = begin(["Letter shapes"], "Changes")
  var is_full = false
  for family in ["Quay", "Jetty"] {
    is_full = each(false, true)
    tab.set_storage_full(is_full)
    tab.click("Go to Changes")
    choose_file(tab, "Old file", serif_named(family, 909).file())
    expect file_in_use(tab) == "{family} 2.500."
  }

  tab.set_storage_full(false)
  types_more = each(false, true)
  if types_more { tab.type("What did you redraw?", "g") }
  tab.reload()
  expect file_in_use(tab) == if is_full { "" } else { "Jetty 2.500." }
  if types_more { expect tab.is_visible(lost_file) == is_full }
}

test "a saved file is only used if the answers name it, however it got there" {
  tab = begin(["Letter shapes"], "Changes")
  choose_file(tab, "Old file", serif_named("Quay", 909).file())
  stale = tab.stored(:local, "old-file") else panic("nothing was saved")
  choose_file(tab, "Old file", serif_named("Quay", 910).file())
  tab.store(:local, "old-file", stale)
  if each(false, true) { tab.reload() }
  expect tab.is_visible(lost_file) and tab.is_disabled("New file")
  expect file_in_use(tab) == ""
  tab.click("Go on without it")
  expect not tab.is_visible(lost_file)
}

test "starting over forgets the old file, even if the storage is full" {
  tab = with_old_file()
  tab.set_storage_full(true)
  tab.click("Start over")
  tab.click("Clear them")
  tab.set_storage_full(false)
  tab.click("Letter shapes")
  tab.reload()
  expect file_in_use(tab) == "" and not tab.is_visible(lost_file)
}

test "a comparison doesn't go on with an old file that another tab has replaced" {
  (first, second) = (begin(["Letter widths"], "Changes"), open_tab("/"))
  choose_file(first, "Old file", file_of(quay()))
  choose_file(first, "New file", quay_with("glyf", "curves"))
  choose_file(second, "Old file", serif_named("Jetty", 909).file())
  first.click("Replace them")
  expect ticks(first) == ["Letter widths"]
  expect file_in_use(second) == "Jetty 2.500."
}

// The new file has a redrawn g, and the old one an e of 909.
fn compared_with_names(old_family: Str, new_family: Str, e_width: Int) -> BrowserTab {
  var design = serif_named(new_family, e_width)
  design.glyph('g').size += 1
  with_one_font(design, serif_named(old_family, 909))
}

const needs_the_old_name = "The new file is named “Liberation Trial”, but the old one is "
  + "“Liberation Serif”. To install as an update, the new file needs the old name."

const needs_renaming =
  "The new file is named “Liberation Serif”, as the old one is, so it still " + "needs renaming."

test "a caveat says if the files' names don't suit the advice, whatever she types" {
  set_time_limit(120s)
  (family, e_width, expected, said): (Str, Int, Str, List<Text>) = each(
    ("Liberation Trial", 909, "Quiet fix", [needs_the_old_name]),
    ("Liberation Serif", 1009, "New family name", [needs_renaming]),
    ("Liberation Trial", 1009, "New family name", []),
  )

  tab = compared_with_names("Liberation Serif", family, e_width)
  expect advice(tab) == expected and caveats(tab) == said
  for typed in ["Liberation Serif", "Jetty"] {
    tab.type(if e_width == 909 { "New version" } else { "New family name" }, typed)
    tab.reload()
    expect caveats(tab) == said
  }
}

test "under each advice, names are only spoken of if both files have one and it doesn't suit" {
  set_time_limit(120s)
  (old_family, new_family, are_same): (Str, Str, Bool?) = each(
    ("Quay", "Quay Text", some(false)),
    ("Étier", "éTIER", some(true)),
    ("", "Quay", none),
    ("Quay", " ", none),
    ("", "", none),
  )

  (e_width, expected) =
    each((909, "Quiet fix"), (910, "Update with a warning"), (1009, "New family name"))
  tab = compared_with_names(old_family, new_family, e_width)

  // The names are the files' own, and not the one that she gives the notes.
  tab.click("Go to Font")
  tab.type("Family name", "Quay Text")
  expect advice(tab) == expected

  is_update = expected != "New family name"
  said = caveats(tab).join(" ")
  expect said.contains("needs the old name") == (is_update and are_same == false)
  expect said.contains("still needs renaming") == (not is_update and are_same == true)
  expect caveats(tab).size == if are_same == not is_update { 1 } else { 0 }
}

test "a typed interview has no caveat about names, even with the old file" {
  tab = with_old_file()
  tab.type("Family name", each("Quay", "Jetty"))
  tab.click("Continue")
  type_width(tab, 1, "e", "600", each("601", "700"))
  expect advice(tab) != "" and caveats(tab) == []
}

// It kerns A V, and the Russian Г А, whose glyphs are 98 and 99.
fn kerned(latin: Int, russian: Int) -> Design {
  var design = serif()
  design.glyphs += [Drawing { char: 'Г', width: 1184 }, Drawing { char: 'А', width: 1479 }]
  design.more_tables["kern"] =
    words([0, 1, 0, 26, 1, 2, 0, 0, 0, glyph('A'), glyph('V'), latin, 98, 99, russian])
  design
}

const only_western = "Only Western European pairs were compared, and others may have changed too."

test "pairs from a comparison aren't passed off as a full list" {
  tab = with_one_font(kerned(-263, -20), kerned(-264, -200))
  tab.reload()
  expect advice(tab) == "Update with a warning" and caveats(tab) == [only_western]
  expect noted(tab) == ["Spacing of A V: −264 → −263 units", only_western]
}

test "a pair that she types herself isn't said to be compared" {
  tab = open_tab("/")
  choose_file(tab, "Old file", kerned(-264, -200).file())
  if each(false, true) { choose_file(tab, "New file", kerned(-264, -200).file()) }
  tab.click("Pair spacing")
  tab.click("Go to Pairs")
  type_pair(tab, "A", "V", "-264", "-263")
  expect advice(tab) == "Update with a warning" and caveats(tab) == []
  expect noted(tab) == ["Spacing of A V: −264 → −263 units"]
}

// Its last glyph, number 98, has no character.
fn with_spare_glyph(ligature: Int) -> Design {
  var design = serif()
  design.glyphs.push(Drawing { char: none, width: 700, size: 500 })
  design.more_tables = Map.of_pairs([
    ("GSUB", ligature_table(ligature)),
    ("GPOS", adjustment_table(97)),
    ("GDEF", class_table(97)),
    ("kern", kern_table(glyph('A'), glyph('V'))),
  ])

  design
}

test "a character that's added ahead of a glyph that no rule names is a quiet fix" {
  (ligature, last_width, is_quiet) = each((96, 700, true), (96, 701, false), (98, 700, false))
  var design = with_spare_glyph(ligature)
  design.glyphs[98].width = last_width
  design.glyphs.insert(98, Drawing { char: '₿', width: 1024 })

  tab = open_tab("/")
  choose_file(tab, "Old file", with_spare_glyph(ligature).file())
  tab.reload()
  choose_file(tab, "New file", design.file())
  expect ticks(tab)
    == if is_quiet { ["Added characters"] } else { ["Added characters", "Something else"] }
  expect advice(tab) == if is_quiet { "Quiet fix" } else { "Update with a warning" }
}
