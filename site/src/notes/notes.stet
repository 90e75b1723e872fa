// Drafts the release notes, as plain text for the font's customers.
import ../advice/release { Change, Release }
import ../advice/survey { Survey, points, type_size }
import ../advice/verdict { Advice }
import ../examples/choice { Choice, Obstacle, chosen_example, follows }
import ../examples/example { Example, counts_a_pair, growth, has_removed_char }
import ../examples/page_breaks { PageBreak, find_page_break }
import ../examples/search { find_example, needs_no_guess, shows_in_a_run }
import ../interview/answers { Answers, partial_kerning, unnamed_change }
import ../interview/interview { Interview }
import ../interview/spelling { signed, spell, spell_all }
import ../older_saves { has_compared_pairs }
import ../opentype/kerning { is_kerning_read }
import ../setting/font { Heights }
import ../setting/lines { Line }
import ./names { Names, names }
import ./outline { assemble, hers_or_own, introduce }

const most_listed = 12

// There's an `obstacle` if she chose an example that can't be used now, so the page chose instead.
pub data Notes { text: Text, example: Example?, obstacle: Obstacle? }

// `has_file` says whether the old version's measurements come from its file.
pub fn write_notes(
  interview: Interview,
  release: Release,
  survey: Survey,
  advice: Advice,
  has_file: Bool,
) -> Notes {
  // The example that's printed is one that was checked against this release.
  claim result.text.bytes.ends_with(examples(result.example, release, names(interview, advice)))
  claim if result.example is some(found) {
    found.is_true_of(release, char => was_read(char, has_file))
  }

  claim every change in release.changes {
    if shows_in_a_run(change, release)
        and needs_no_guess(change, release, char => was_read(char, has_file)) {
      result.example is not none
    }
  }

  // Customers are never shown a column that was set in stand-in widths.
  claim if result.example is some(found) { has_file or found.frame == :snug }

  // All but the example of line breaks is what it would be if she hadn't chosen.
  spec unchosen = Interview { ..interview, example_choice: none }
  claim result.text.bytes
    == preamble(unchosen, release, advice).bytes
      + examples(result.example, release, names(unchosen, advice))

  // The example is hers, or else it's the page's own, and she's told.
  claim if interview.example_choice is some(choice) and result.obstacle is none {
    result.example is some(found) and follows(found, choice, survey)
  } else {
    result.example == own_example(release, survey, has_file)
  }

  claim (result.obstacle is none)
    == (if interview.example_choice is some(choice) {
      quote_choice(release, survey, choice, has_file) succeeds
    })

  (example, obstacle) = hers_or_own(
    interview.example_choice,
    choice => quote_choice(release, survey, choice, has_file),
    () => own_example(release, survey, has_file),
  )

  called = names(interview, advice)
  text = assemble(
    preamble(interview, release, advice),
    example.map(found => line_break(found, release, called)),
    find_page_break(release).map(found => page_break(found, called)),
  )

  Notes { text, example, obstacle }
}

// The page has this character's true width and pairs.
fn is_known(char: Char, has_file: Bool) -> Bool { has_file and is_kerning_read(char) }

// The claims' own word for that, so that a slip in `is_known` can't change them too.
spec fn was_read(char: Char, has_file: Bool) -> Bool { has_file and is_kerning_read(char) }

fn own_example(release: Release, survey: Survey, has_file: Bool) -> Example? {
  find_example(release, survey, char => is_known(char, has_file))
}

pub fn quote_choice(release: Release, survey: Survey, choice: Choice, has_file: Bool) -> Example
    fails Obstacle {
  chosen_example(release, survey, choice, char => is_known(char, has_file))
}

// What the notes have to end with.
spec fn examples(example: Example?, release: Release, called: Names) -> [u8] {
  lines = if example is some(found) {
    "\n\n".bytes + both_settings(found, release, called)
  } else {
    "".bytes
  }

  pages = if find_page_break(release) is some(found) {
    "\n\n".bytes + both_counts(found, called)
  } else {
    "".bytes
  }

  lines + pages
}

pub spec fn both_settings(example: Example, release: Release, called: Names) -> [u8] {
  "Example\n{describe_frame(example, release)}, {conditions(example, release)}:\n\n".bytes
    + "{called.before}\n".bytes
    + setting(example, example.before)
    + "\n\n{called.after}\n".bytes
    + setting(example, example.after)
}

spec fn setting(example: Example, lines: [Line]) -> [u8] {
  last = lines.last() else return []
  printed = "    {example.text.quote(last.first, last.last)}".bytes
  if lines.size == 1 {
    printed
  } else {
    setting(example, lines[..lines.size - 1]) + "\n".bytes + printed
  }
}

pub spec fn both_counts(found: PageBreak, called: Names) -> [u8] {
  "Example of a page break\nWhere the font sets the line spacing, a frame that holds ".bytes
    + "{found.before} lines of {called.before} can hold {found.after} of {called.after}.".bytes
}

fn preamble(interview: Interview, release: Release, advice: Advice) -> Text {
  introduce(
    advice,
    names(interview, advice),
    "What changed\n{list_changes(interview.font, release)}",
  )
}

pub fn list_changes(answers: Answers, release: Release) -> Text {
  var items = List<Text>()
  if answers.topics.has(:shapes) {
    items.push("Redrawn: {or_else(answers.redrawn, "some outlines")}")
  }

  if answers.topics.has(:additions) {
    added = or_else(answers.added, "new characters")
    items.push("Added: {added} (text that borrowed these from another font may shift)")
  }

  // Every removed character is named, however many there are.
  removed = release.removed()
  if not removed.is_empty() {
    spelled = spell_all(removed, limit: removed.size)
    items.push("Removed: {spelled} (now set as an empty box, or in another font)")
  }

  measurements = release.changes.filter(change => change is :width(_, _, _) | :spacing(_, _, _))
  items += measurements[..min(most_listed, measurements.size)].filter_map(measurement)
  if measurements.size > most_listed {
    items.push("And {measurements.size - most_listed} more in widths or pair spacing")
  }

  if answers.topics.has(:pairs) and has_compared_pairs(answers) { items.push(partial_kerning) }
  items += height_changes(release.before.heights, release.after.heights)
  if answers.topics.has(:other) {
    items.push("Also changed: {or_else(answers.other, unnamed_change)}")
  }

  "- {items.join("\n- ")}"
}

fn or_else(typed: Str, fallback: Str) -> Text {
  if typed.is_blank() { fallback } else { typed.trim() }
}

fn measurement(change: Change) -> Text? {
  match change {
    :width(char, before, after) => "Width of {spell(char)}: {before} → {after} units"
    :spacing(_, before, after) =>
      "Spacing of {spell_all(change.chars())}: {signed(before)} → {signed(after)} units"
    else => none
  }
}

fn height_changes(before: Heights, after: Heights) -> List<Text> {
  [
    ("Ascender", Int(before.ascender), Int(after.ascender)),
    ("Descender", Int(before.descender), Int(after.descender)),
    ("Line gap", Int(before.line_gap), Int(after.line_gap)),
    ("Line height", before.total(), after.total()),
  ]
    .filter(((_, was, now)) => was != now)
    .map(((name, was, now)) => "{name}: {was} → {now} units")
}

pub fn line_break(example: Example, release: Release, called: Names) -> Text {
  claim result.bytes == both_settings(example, release, called)

  """
    Example
    {describe_frame(example, release)}, {conditions(example, release)}:

    {called.before}
    {indented(example, example.before)}

    {called.after}
    {indented(example, example.after)}
    """
}

fn describe_frame(example: Example, release: Release) -> Text {
  spec more = growth(release, example.text)
  spec way = if more > 0 { "longer" } else { "shorter" }
  claim match example.frame {
    :column(column) => result.starts_with("At {type_size} pt in a {points(column)} pt column")
    :snug => result.starts_with("These words are {more.abs().with_noun("unit", "units")} {way}")
  }

  if example.frame is :column(column) {
    return "At {type_size} pt in a {points(column)} pt column, flush left"
  }

  units = growth(release, example.text)
  amount = units.abs().with_noun("unit", "units")
  direction = if units > 0 { "longer" } else { "shorter" }
  holds = if units > 0 { "just held them" } else { "now just holds them" }
  "These words are {amount} {direction}, at {release.before.em} to the em. In a frame that {holds}"
}

// How a customer has to set the example. A removed character, or one whose kerning isn't read, may
// have pairs that the page doesn't know, and with kerning off those can't spoil it.
fn conditions(example: Example, release: Release) -> Text {
  claim if has_removed_char(release, example.text) and not counts_a_pair(release, example.text) {
    result.starts_with("without hyphenation, ligatures or kerning")
  }

  has_box = has_removed_char(release, example.text)
  may_lack_pairs = has_box or not example.text.chars.all(is_kerning_read)
  without = if may_lack_pairs and not counts_a_pair(release, example.text) {
    "without hyphenation, ligatures or kerning"
  } else {
    "without hyphenation or ligatures"
  }

  if has_box { "{without}, and with an empty box for a removed character" } else { without }
}

fn indented(example: Example, lines: [Line]) -> Text {
  claim result.bytes == setting(example, lines)

  lines.map(line => "    {example.text.quote(line.first, line.last)}").join("\n")
}

pub fn page_break(found: PageBreak, called: Names) -> Text {
  "Example of a page break\nWhere the font sets the line spacing, a frame that holds "
    + "{found.before} lines of {called.before} can hold {found.after} of {called.after}."
}

// A stretch of the notes. One that `is_setting` is an example's lines in one version.
pub data Passage { text: Text, is_setting: Bool }

// Only an example's lines are indented. The newlines around them go with the other passages.
pub fn passages(notes: Str) -> List<Passage> {
  var found = List<Passage>(), open = Passage { text: "", is_setting: false }
  for at, line in notes.split('\n').list() {
    (newline, is_setting) = (if at == 0 { "" } else { "\n" }, line.starts_with("    "))
    if is_setting == open.is_setting {
      open.text.add("{newline}{line}")
    } else if is_setting {
      found.push(Passage { ..open, text: "{open.text}{newline}" })
      open = Passage { text: line, is_setting }
    } else {
      found.push(open)
      open = Passage { text: "{newline}{line}", is_setting }
    }
  }

  found + [open]
}
