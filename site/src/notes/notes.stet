// Drafts the release notes, as plain text for the font's customers.
import ../advice/example { Example, PageBreak, find_page_break, growth }
import ../advice/release { Change, Release }
import ../advice/survey { points, type_size }
import ../advice/verdict { Advice }
import ../interview/answers { Answers }
import ../interview/spelling { signed, spell, spell_all }
import ../setting/font { Heights }
import ../setting/lines { Line }
import ./names { Names, names }

const most_listed = 12

pub fn draft(answers: Answers, release: Release, advice: Advice, example: Example?) -> Text {
  called = names(answers, advice)
  var parts: List<Text> = [called.after, opening(advice, called), what_changed(answers, release)]
  if example is some(found) { parts.push(line_break(found, release, called)) }
  if find_page_break(release) is some(found) { parts.push(page_break(found, called)) }
  parts.join("\n\n")
}

fn opening(advice: Advice, called: Names) -> Text {
  match advice {
    :quiet_fix =>
      "A maintenance update. No width, pair spacing or line height has changed, so text that's set "
        + "in {called.before} keeps its line breaks."
    :warning =>
      "Before you update: documents that are set in {called.before} may reflow. Keep a copy of it "
        + "for finished layouts, and check any work in progress after you install this one."
    :new_name =>
      "This is a new family, which installs beside {called.before} and leaves your documents as "
        + "they are. Use it for new work. If you switch a layout to it, expect the text to move."
  }
}

fn what_changed(answers: Answers, release: Release) -> Text {
  var items = List<Text>()
  if answers.topics.has(:shapes) {
    items.push("Redrawn: {or_else(answers.redrawn, "some outlines")}")
  }

  if answers.topics.has(:additions) {
    added = or_else(answers.added, "new characters")
    items.push("Added: {added} (text that borrowed these from another font may shift)")
  }

  // Every removed character is named, however many there are.
  removed = release.removed()
  if not removed.is_empty() {
    spelled = spell_all(removed, limit: removed.size)
    items.push("Removed: {spelled} (now set as an empty box, or in another font)")
  }

  measurements = release.changes.filter_map(measurement)
  items += measurements[..min(most_listed, measurements.size)]
  if measurements.size > most_listed {
    items.push("And {measurements.size - most_listed} more in widths or pair spacing")
  }

  items += height_changes(release.before.heights, release.after.heights)
  if answers.topics.has(:other) {
    items.push("Also changed: {or_else(answers.other, "features that can affect spacing")}")
  }

  "What changed\n- {items.join("\n- ")}"
}

fn or_else(typed: Str, fallback: Str) -> Text {
  if typed.is_blank() { fallback } else { typed.trim() }
}

fn measurement(change: Change) -> Text? {
  match change {
    :width(char, before, after) => "Width of {spell(char)}: {before} → {after} units"
    :spacing(_, before, after) =>
      "Spacing of {spell_all(change.chars())}: {signed(before)} → {signed(after)} units"
    else => none
  }
}

fn height_changes(before: Heights, after: Heights) -> List<Text> {
  [
    ("Ascender", Int(before.ascender), Int(after.ascender)),
    ("Descender", Int(before.descender), Int(after.descender)),
    ("Line gap", Int(before.line_gap), Int(after.line_gap)),
    ("Line height", before.total(), after.total()),
  ]
    .filter(((_, was, now)) => was != now)
    .map(((name, was, now)) => "{name}: {was} → {now} units")
}

fn line_break(example: Example, release: Release, called: Names) -> Text {
  """
    Example
    {describe_frame(example, release)}, without hyphenation or ligatures:

    {called.before}
    {indented(example, example.before)}

    {called.after}
    {indented(example, example.after)}
    """
}

fn describe_frame(example: Example, release: Release) -> Text {
  if example.frame is :column(column) {
    return "At {type_size} pt in a {points(column)} pt column, flush left"
  }

  units = growth(release, example.text)
  amount = units.abs().with_noun("unit", "units")
  direction = if units > 0 { "longer" } else { "shorter" }
  holds = if units > 0 { "just held them" } else { "now just holds them" }
  "These words are {amount} {direction}, at {release.before.em} to the em. In a frame that {holds}"
}

fn indented(example: Example, lines: [Line]) -> Text {
  lines.map(line => "    {example.text.quote(line.first, line.last)}").join("\n")
}

fn page_break(found: PageBreak, called: Names) -> Text {
  "Example of a page break\nWhere the font sets the line spacing, a frame that holds "
    + "{found.before} lines of {called.before} can hold {found.after} of {called.after}."
}
