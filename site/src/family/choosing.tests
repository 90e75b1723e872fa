import ../opentype/designs { Design, serif }
import ../opentype/font_file { read_font_file }
import ./roster { highest_version }

fn file(file_name: Str, style: Str, family: Str = "Quay", em: Int = 2048) -> PickedFile {
  PickedFile {
    file_name,
    font_file: read_font_file(Design { ..serif(), family, style, em }.file()),
  }
}

test "styles go by the names in the files" {
  side = old_side([file("Regular.ttf", "Bold-Italic"), file("Bold.ttf", "Regular", "QUAY")], none)
  expect side.map((style, label) => "{style}: {label.style}")
    == ["bolditalic: Bold-Italic", "regular: Regular"]
}

test "24 files are allowed, and 25 aren't" {
  expect check_count(24) succeeds
  expect check_count(25) fails Refusal {
    message: "Those 25 files can’t be used. Choose 24 at most.",
  }
}

test "a file with no style name is refused" {
  files = [file("a.ttf", "Bold"), file("b.ttf", each("", " ", "-"))]
  expect old_side(files, none) fails Refusal {
    message: "b.ttf can’t be used. It has no style name.",
  }
}

test "two files of one style are refused, however it's spelled" {
  files = [file("a.ttf", "Bold"), file("b.ttf", "Semi Bold"), file("c.ttf", "semibold")]
  expect new_side(files, Map()) fails Refusal {
    message: "c.ttf can’t be used. It’s semibold, and so is b.ttf.",
  }
}

test "the old file of another family is the one at fault, wherever it comes" {
  var files = [file("a.ttf", "Regular"), file("b.ttf", "Italic")].list()
  files.insert(each(0..3), file("odd.ttf", "Bold", each("Jetty", "")))
  said = {
    _ = old_side(files, none)
    ""
  } catch refused {
    refused.message
  }

  expect said.starts_with("odd.ttf can’t be used. Its family is “") and said.ends_with("“Quay”.")
  expect new_side(files, Map()).size == 3
}

test "only a style's own two files need the same em" {
  opened = old_side([file("a.ttf", "Regular"), file("b.ttf", "Italic", em: 1000)], none)
  expect new_side([file("c.ttf", "Regular"), file("d.ttf", "Bold", em: 16)], opened).size == 2
  expect new_side([file("c.ttf", "Regular"), file("d.ttf", "italic")], opened) fails Refusal {
    message: "d.ttf can’t be used. It has 2048 units to the em, but the old Italic has 1000.",
  }
}

test "old files need the ems of the new ones, unless they're another family's" {
  side = old_side([file("a.ttf", "Regular"), file("b.ttf", "Italic")], none)
  roster = Roster { opened: side, before: side, after: side }
  expect old_side([file("c.ttf", "Italic", "Jetty", em: 1000)], roster).size == 1
  expect old_side([file("c.ttf", "Italic", em: 1000)], roster) fails Refusal {
    message: "c.ttf can’t be used. It has 1000 units to the em, but the new Italic has 2048.",
  }
}

test "the highest version is the largest number" {
  var side = old_side([file("a", "Regular"), file("b", "Italic"), file("c", "Bold")], none)
  side["regular"].version = "9.900"
  side["italic"].version = "10.010"
  side["bold"].version = "10.002"
  expect highest_version(side) == "10.010"
}
