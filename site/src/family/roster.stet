// Which files a family's release has. The files and each style's answers are large, so they're kept
// apart from this, which says what there has to be.
import unicode
import ../interview/spelling { list_names }
import ../opentype/font_file { FontFile }
import ../setting/font { Em }

pub data Label {
  style: Text,
  is_bold_or_italic: Bool = false,
  family: Text,
  version: Text,
  em: Em,
  fingerprint: u32,
}

// The old files or the new ones, each under its `style_key`.
pub type Side = Map<Text, Label>

// What she says of an old style that has no new file.
pub type Fate = dropped | kept

pub data Roster {
  // The old files that she opened last. It's empty if she has left the family for one file.
  opened: Side,
  // The files that were compared. Both are empty until then.
  before: Side = Map(),
  after: Side = Map(),
  fates: Map<Text, Fate> = Map(),
}

// What's kept is filed under its files' fingerprints, so it's never taken for another release's.
pub fn Label.file_key(self) -> Text { "{@fingerprint} {@style}" }

pub fn answers_key(before: Label, after: Label) -> Text {
  "{after.fingerprint} {before.file_key()}"
}

pub fn Roster.answers_key(self, style: Str) -> Text? {
  answers_key(try @before.get(style), try @after.get(style))
}

// The keys of the styles, in the order of their names.
pub fn in_order(side: Side) -> List<Text> {
  claim every style: Text { result.has(style) == side.has(style) }

  side.keys().sorted_by(style => unicode.name_key(side[style].style))
}

pub fn Roster.matched(self) -> List<Text> {
  claim every style: Text {
    result.has(style) == (@before.has(style) and @after.has(style))
  }

  in_order(@before).filter(style => @after.has(style))
}

pub fn Roster.missing(self) -> List<Text> {
  in_order(@before).filter(style => not @after.has(style))
}

pub fn Roster.added(self) -> List<Text> { in_order(@after).filter(style => not @before.has(style)) }

pub fn names_of(side: Side, styles: [Text]) -> Text {
  list_names(styles.map(style => side[style].style))
}

pub fn style_key(name: Str) -> Text {
  var kept = ""
  for char in name.chars {
    if not char.is_space() and char is not '-' | '\u{2010}' | '\u{2011}' { kept.push_char(char) }
  }

  unicode.name_key(kept)
}

// It's none if the file has no style name.
pub fn label_of(file: FontFile) -> Label? {
  style = file.names.typographic_style
  if style_key(style).is_empty() { return none }

  Label {
    style,
    is_bold_or_italic: file.is_bold_or_italic,
    family: file.names.family,
    version: file.version,
    em: file.font.em,
    fingerprint: file.fingerprint(),
  }
}

// The old files' names may differ in case, and the order that they came in mustn't choose.
pub fn family_name(side: Side) -> Text { side.values().map(it => it.family).min() else "" }

// A file's version always has three places, so a longer one is higher.
fn version_order(version: Str) -> (Int, Text) { (version.size, version) }

pub fn is_later(version: Str, other: Str) -> Bool { version_order(version) > version_order(other) }

pub fn highest_version(side: Side) -> Text {
  side.values().map(it => it.version).max_by(it => version_order(it)) else ""
}

expect ["Bold Italic", "BoldItalic", "bold-ITALIC", " Bold\u{a0}\u{2010}Italic"].all(
  name => style_key(name) == "bolditalic"
)

expect style_key("Étroit") == style_key("e\u{301}troit") and style_key("Étroit") != "etroit"
