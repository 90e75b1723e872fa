// The words for the advice and its reasons.
import unicode
import ../advice/verdict { Advice, Delivery, Finding }
import ../comparison/record { Families }
import ../interview/answers { Answers, Topic, partial_kerning }
import ../interview/spelling { spell_all }
import ../older_saves { has_compared_pairs }
import ../opentype/font_names { is_renamed, is_same_name }
import ../setting/font { Heights }

pub table label(advice: Advice) -> Str {
  :quiet_fix => "Quiet fix"
  :warning   => "Update with a warning"
  :new_name  => "New family name"
}

pub table headline(advice: Advice) -> Str {
  :quiet_fix => "Ship it as a quiet fix."
  :warning   => "Ship an update, with a warning."
  :new_name  => "Give it a new family name."
}

pub table summary(advice: Advice) -> Str {
  :quiet_fix => "Every character takes just the room that it did, so text keeps its breaks."
  :warning   => "Keep the name, and tell customers to check their layouts. Keep the old files on offer."
  :new_name  => "An update would disturb too much finished work. Let the two be installed side by side."
}

pub fn explain(finding: Finding, delivery: Delivery) -> Text {
  match finding {
    :everyday_removed(chars) =>
      "Ordinary text would be left with holes where it uses {spell_all(chars)}"
    :rare_removed(chars) =>
      "The occasional document would be left with a hole where it uses {spell_all(chars)}"
    :widths(count) => "You changed {count.with_noun("width", "widths")}. "
      + "Even one unit can move a break in a line that only just fits."
    :pairs(count) => "You respaced {count.with_noun("pair", "pairs")}. "
      + "Wherever kerning is on, that changes a line’s length."
    :heights(before, after) => explain_heights(before, after, delivery)
    :reflow(moved, layouts, leaves_out_own_text) => {
      aside = if leaves_out_own_text { ", leaving out your text" } else { "" }
      "Breaks move in {percent(moved, layouts)} of the layouts{aside}. "
        + limit(delivery.reflow_limit, delivery)
    }
    :unmeasured =>
      "Something else changed that this page can’t set, so it can’t be called harmless."
  }
}

// What the advice takes for granted.
pub fn caveats(answers: Answers, advice: Advice) -> List<Text> {
  var found = List<Text>()
  if answers.comparison is some(compared)
      and naming_caveat(compared.families, advice) is some(caveat) {
    found.push(caveat)
  }

  found + own_caveats(answers, advice)
}

// Those that each of a family's styles has for itself. The `advice` is the family's.
pub fn own_caveats(answers: Answers, advice: Advice) -> List<Text> {
  var found = List<Text>()
  if advice != :new_name
      and answers.comparison is some(compared)
      and not is_renamed(compared.families.before, compared.families.after) {
    found += compared.renames.map(it => {
      "The {it.kind.label} was “{it.before}”, and is now “{it.after}”. "
        + "Documents may lose the font unless the new file has the old name."
    })
  }

  for topic in Topic.all {
    if answers.has_typed(topic) and not answers.topics.has(topic) {
      changes = if topic == :other { "other changes" } else { topic.name }
      found.push("You entered {changes} and then unticked them. This only holds if they’re undone.")
    }
  }

  // Undoing the pairs that she was shown wouldn't undo the others, so this stays if they're
  // unticked.
  if has_compared_pairs(answers) { found.push(partial_kerning) }
  if answers.topics.has(:additions) {
    found.push("Text that borrowed an added character from another font may shift.")
  }

  found
}

// It's the name in the file that decides whether a font replaces the old one or installs beside it.
fn naming_caveat(families: Families, advice: Advice) -> Text? {
  (before, after) = (unicode.trim(families.before), unicode.trim(families.after))
  if before.is_empty() or after.is_empty() { return none }

  are_same = is_same_name(before, after)
  match advice {
    :quiet_fix | :warning if not are_same =>
      "The new file is named “{after}”, but the old one is “{before}”. "
        + "To install as an update, the new file needs the old name."
    :new_name if are_same =>
      "The new file is named “{after}”, as the old one is, so it still needs renaming."
    else => none
  }
}

fn explain_heights(before: Heights, after: Heights, delivery: Delivery) -> Text {
  growth = after.total() - before.total()
  if growth == 0 {
    return "Lines are as tall as before, but text will sit differently in its frame."
  }

  amount = "{percent(growth.abs(), before.total())} {if growth > 0 { "taller" } else { "shorter" }}"
  "Lines are {amount}. {limit(delivery.height_limit, delivery)}"
}

fn limit(share: Int, delivery: Delivery) -> Text {
  kind = if delivery == :automatic { "an automatic" } else { "an optional" }
  "For {kind} update, {share}% calls for a new name."
}

// It's rounded down, so that a share that's just under a limit never reads as the limit.
fn percent(part: Int, whole: Int) -> Text {
  tenths = part * 1000 / whole
  if tenths == 0 { return "under 0.1%" }
  if tenths % 10 == 0 { "{tenths / 10}%" } else { "{tenths / 10}.{tenths % 10}%" }
}

expect [percent(119, 400), percent(120, 400), percent(1, 2400)] == ["29.7%", "30%", "under 0.1%"]
