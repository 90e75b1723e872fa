// Compares the names that a document may ask for a font by, apart from its family's.
import unicode
import ../opentype/font_file { FontFile }

pub table NameKind  | label: Str {
  menu              | "menu name"
  style             | "style name"
  typographic_style | "typographic style name"
  postscript        | "PostScript name"
}

pub data Rename { kind: NameKind, before: Text, after: Text }

pub fn renames(before: FontFile, after: FontFile) -> List<Rename> {
  var found = List<Rename>()
  for kind in NameKind.all {
    rename = Rename { kind, before: name_in(before, kind), after: name_in(after, kind) }

    // The two style names are usually the same, and then one caveat does for both.
    is_repeat = kind == :typographic_style and found.has(Rename { ..rename, kind: :style })
    if names_differ(rename.before, rename.after) and not is_repeat { found.push(rename) }
  }

  found
}

fn name_in(file: FontFile, kind: NameKind) -> Text {
  found: Text? = match kind {
    :menu => file.names?.menu
    :style => file.names?.style
    :typographic_style => file.face?.name
    :postscript => file.names?.postscript
  }

  found else ""
}

// Both files have the name, and it differs in more than its case.
pub fn names_differ(before: Str, after: Str) -> Bool {
  (was, now) = (unicode.trim(before), unicode.trim(after))
  not was.is_empty() and not now.is_empty() and unicode.name_key(was) != unicode.name_key(now)
}
