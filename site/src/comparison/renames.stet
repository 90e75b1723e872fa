// Compares the names that a document may ask for a font by, apart from its family's.
import ../opentype/font_names { FontNames, is_renamed }

pub table NameKind  | label: Str {
  menu              | "menu name"
  style             | "style name"
  typographic_style | "typographic style name"
  postscript        | "PostScript name"
}

pub data Rename { kind: NameKind, before: Text, after: Text }

pub fn renames(before: FontNames, after: FontNames) -> List<Rename> {
  var found = List<Rename>()
  for kind in NameKind.all {
    rename = Rename { kind, before: name_in(before, kind), after: name_in(after, kind) }

    // The two style names are usually the same, and then one caveat does for both.
    is_repeat = kind == :typographic_style and found.has(Rename { ..rename, kind: :style })
    if is_renamed(rename.before, rename.after) and not is_repeat { found.push(rename) }
  }

  found
}

fn name_in(names: FontNames, kind: NameKind) -> Text {
  match kind {
    :menu => names.menu
    :style => names.style
    :typographic_style => names.typographic_style
    :postscript => names.postscript
  }
}
