import ../interview/answers { Answers }
import ../opentype/designs { Design, Drawing }
import ../opentype/font_file { read_font_file }
import ../opentype/made_maps { MadeMap, made_map, with_maps }
import ../opentype/made_rules { kern_table }
import ./comparing { compare_files }

const few_chars: List<Char> = ['é', 'Ж', '😀']

// The last two glyphs have no character. One is as wide as the three before it, and one isn't.
fn with_spares() -> Design {
  var design = Design { glyphs: [Drawing { char: none, width: 748 }] }
  for char in ['A'] + few_chars { design.glyphs.push(Drawing { char, width: 909 }) }
  for width in [909, 1009] { design.glyphs.push(Drawing { char: none, width }) }
  design.more_tables["kern"] = kern_table(1, 2)
  design
}

const wider_glyph = 6

// These are in the order of a cmap's records.
const places = [(0, 3, 4), (0, 4, 12), (3, 1, 4), (3, 10, 12)]

fn whole_map(place: u8) -> MadeMap {
  (platform, encoding, format) = places[place % 4]
  made_map(with_spares(), platform, encoding, format)
}

type Slip = lose(map: u8, char: u8) | widen(map: u8, char: u8) | drop(map: u8) | rebuild(place: u8)

fn Slip.apply(self, edit maps: List<MadeMap>) {
  match self {
    :lose(map, char) => maps[map % maps.size].glyphs.swap_remove(few_chars[char % 3])
    :widen(map, char) => {
      edit edited = maps[map % maps.size]
      if edited.could_hold(few_chars[char % 3]) { edited.glyphs[few_chars[char % 3]] = wider_glyph }
    }
    :drop(map) => if maps.size > 1 { maps.remove(map % maps.size) }
    :rebuild(place) => {
      maps.retain(it => it.id() != whole_map(place).id())
      maps.push(whole_map(place))
      maps.sort_by(it => it.id())
    }
  }
}

fn slipped(take maps: List<MadeMap>, slips: [Slip]) -> List<MadeMap> {
  for slip in slips { slip.apply(edit maps) }
  maps
}

fn compared(before: [MadeMap], after: [MadeMap]) -> Answers {
  (old_file, new_file) = (with_maps(with_spares(), before), with_maps(with_spares(), after))
  compare_files(read_font_file(old_file.file()), read_font_file(new_file.file()))
}

// An app that goes from one map to the other finds each character that it did, at the same width.
fn finds_as_much(was: MadeMap, now: MadeMap) -> Bool {
  was.glyphs.all((char, glyph) => now.glyphs.get(char) == glyph)
}

// HarfBuzz's order.
fn read_by_browsers(maps: [MadeMap]) -> MadeMap {
  maps.min_by(it => [(3, 10), (0, 4), (3, 1), (0, 3)].find(it.id()) else 4) else panic("no map")
}

// A slow model on the maps as they were made. A character is removed if all the old maps have it
// and a new one lacks it, no app loses one quietly, and dropping a repeated map is no change.
fn expect_as_apps_find(before: [MadeMap], after: [MadeMap]) {
  answers = compared(before, after)
  removed = answers.rows_of(:removals).map(row => row.first)
  for char in few_chars {
    (was, now) = (before.filter(it => it.could_hold(char)), after.filter(it => it.could_hold(char)))
    if not was.is_empty()
        and was.all(it => it.glyphs.has(char))
        and now.any(it => not it.glyphs.has(char)) {
      expect removed.has("{char}") and answers.topics.has(:removals)
    }

    if not now.is_empty() and now.all(it => it.glyphs.has(char)) {
      expect not removed.has("{char}")
    }
  }

  is_kept = finds_as_much(read_by_browsers(before), read_by_browsers(after)) and before.all(was => {
    if after.first_where(it => it.id() == was.id()) is some(now) {
      finds_as_much(was, now)
    } else {
      after.any(now => finds_as_much(was, now))
    }
  })

  if not is_kept {
    expect answers.topics.any(topic => topic.takes_room)
  } else if after.all(it => before.has(it)) and before.all(it => repeats_one_of(it, after)) {
    expect answers.topics == []
  }
}

fn repeats_one_of(map: MadeMap, maps: [MadeMap]) -> Bool { maps.any(it => it.glyphs == map.glyphs) }

fn all_four() -> List<MadeMap> { List.filled_by(4, place => whole_map(u8(place))) }

test "no map loses a character or changes its width quietly, and maps that stay are no change" (
  old_slips: List<Slip>,
  new_slips: List<Slip>,
) {
  set_time_limit(120s)
  for old_count in 0..=min(old_slips.size, 4) {
    before = slipped(all_four(), old_slips[..old_count])
    for count in 0..=min(new_slips.size, 3) {
      expect_as_apps_find(before, slipped(before, new_slips[..count]))
    }
  }
}

// Without the emoji, a map of either format can repeat another.
test "whichever maps lack é or have a wider one, any that another repeats can be dropped" {
  (odd_ones, is_wider) = (each(0..16), each(false, true))
  var before = all_four().map(it => it.without('😀'))
  for at in 0..4 {
    if (odd_ones >> at) % 2 == 0 { continue }
    (if is_wider { Slip.widen(u8(at), 0) } else { Slip.lose(u8(at), 0) }).apply(edit before)
  }

  for at in 0..4 {
    expect_as_apps_find(before, slipped(before, [:drop(u8(at))]))
  }
}

test "an emoji isn't added by dropping the one map that lacked it, but is by mending that map" {
  before = [whole_map(1).without('😀'), whole_map(2), whole_map(3)]
  expect compared(before, before[1..]).topics == []
  expect compared(before, all_four()[1..]).topics == [:additions]
}

test "a map in any format is read, and only counts for the characters that it could hold" {
  format = each(0, 4, 6, 10, 12, 13)
  second = made_map(with_spares(), 0, 3, format)
  expect compared([whole_map(3)], [second, whole_map(3)]).topics == []
  for char in few_chars {
    expect_as_apps_find([second, whole_map(3)], [second.without(char), whole_map(3)])
  }
}

test "a map that can't be read is something else, unless the cmap hasn't changed" {
  // The first is in a format that the page doesn't know, and the second has its place twice.
  odd = each(MadeMap { ..whole_map(0), format: 8 }, whole_map(2))
  expect compared([whole_map(2), odd], [whole_map(2), odd]).topics == []
  expect compared([whole_map(2), odd], [whole_map(2), odd.without('é')]).topics == [:other]
}
