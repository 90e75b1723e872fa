// Reads a file's names, and says when two names are the same.
import unicode
import ./tables { Unreadable, follow, from, part, uint16 }

// One that the file lacks is blank.
pub data FontNames {
  // Name ID 16, or else 1.
  family: Text = "",
  // Name ID 17, or else 2. A family's files are matched by this.
  typographic_style: Text = "",
  // Name IDs 1, 2 and 6.
  menu: Text = "",
  style: Text = "",
  postscript: Text = "",
}

const family_name_id = 1
const style_name_id = 2
const postscript_name_id = 6
const typographic_family_name_id = 16
const typographic_style_name_id = 17

// Case doesn't count, and nor does space at either end. Two blank names are the same.
pub fn is_same_name(one: Str, other: Str) -> Bool {
  unicode.name_key(one) == unicode.name_key(other)
}

// A file that lacks a name says nothing about it, so this needs both.
pub fn is_renamed(before: Str, after: Str) -> Bool {
  [before, after].all(it => not unicode.trim(it).is_empty()) and not is_same_name(before, after)
}

pub fn read_names(names: [u8]) -> FontNames fails Unreadable {
  style = name_or_blank(names, style_name_id)
  typographic_style = name_or_blank(names, typographic_style_name_id)
  FontNames {
    family: name(names, typographic_family_name_id) else name(names, family_name_id) else "",
    typographic_style: if typographic_style.is_blank() { style } else { typographic_style },
    menu: name_or_blank(names, family_name_id),
    style,
    postscript: name_or_blank(names, postscript_name_id),
  }
}

// A file in which one of these names is damaged can still be used.
fn name_or_blank(names: [u8], id: Int) -> Text {
  found = name(names, id) catch _ { none }
  (found else "").trim()
}

// Reads the name that's meant for Windows in US English, which is in UTF-16.
fn name(names: [u8], id: Int) -> Text? fails Unreadable {
  if names.is_empty() { return none }

  for number in 0..Int(uint16(names, 2)) {
    record = from(names, 6 + 12 * number)
    if uint16(record, 0) != 3 or uint16(record, 4) != 0x409 or uint16(record, 6) != id { continue }

    var text = ""
    for unit in part(follow(names, 4), uint16(record, 10), uint16(record, 8)).chunks(2) {
      if Char.of(uint16(unit, 0)) is some(char) { text.push_char(char) }
    }

    return text
  }

  none
}

expect is_same_name("Étier ", "éTIER") and is_same_name("", " ") and not is_same_name("", "Quay")

expect is_renamed("Quay", "Jetty")
  and not is_renamed("Quay", "QUAY ")
  and not is_renamed(" ", "Quay")
