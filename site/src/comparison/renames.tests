import unicode
import ../advice/verdict { Advice }
import ../opentype/font_file { read_font_file }
import ../opentype/made_fonts { name_table, quay_with }
import ../result/wording
import ./comparing { compare_files }

const may_lose = "Documents may lose the font unless the new file has the old"

const name_ids = [1, 2, 6, 16, 17]

// Each choice gives its ID one of a few names, or leaves it out.
fn drawn_names(choices: [u8]) -> Map<Int, Text> {
  var names = Map<Int, Text>()
  for at, id in name_ids {
    names[id] = ["Étier", "éTIER", "Book"].get(choices[at] % 4) else continue
  }

  names
}

fn differ(before: Text?, after: Text?) -> Bool {
  before is some(was) and after is some(now) and unicode.lower(was) != unicode.lower(now)
}

test "an update's caveats give each name that documents ask for, just if it has changed" (
  old_choices: [u8; 5],
  new_choices: [u8; 5],
  shipped_as: Advice,
) {
  (before, after) = (drawn_names(old_choices), drawn_names(new_choices))
  files = [before, after].map(names => {
    read_font_file(quay_with("name", name_table(names.map((id, name) => (id, name[..])))))
  })

  said = wording.caveats(compare_files(files[0], files[1]), shipped_as)
    .filter(it => it.contains(may_lose))
  are_agreed = not differ(before.get(16) else before.get(1), after.get(16) else after.get(1))
  changed = [(1, 1), (2, 2), (17, 2), (6, 6)]
    .map(
      ((id, spare)) => (before.get(id) else before.get(spare), after.get(id) else after.get(spare))
    )
    .filter(((was, now)) => differ(was, now) and are_agreed and shipped_as != :new_name)
    .map(((was, now)) => "was “{was else ""}”, and is now “{now else ""}”")

  for names in changed { expect said.any(it => it.contains(names)) }
  for caveat in said { expect changed.any(names => caveat.contains(names)) }
}

test "a file whose menu name is damaged is still read, and nothing is said of that name" {
  names = name_table([(16, "Quay"), (1, "Quay Light")])
  files = [names[..], names[..names.size - 2]].map(it => read_font_file(quay_with("name", it)))
  expect renames(files[0].names, files[1].names) == []
}
