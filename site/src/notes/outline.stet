// What the notes on one font and on a family have in common: their parts, and whose example it is.
import ../advice/verdict { Advice }
import ../examples/choice { Choice, Obstacle }
import ./names { Names }

// The example that she chose. If she chose none, or an obstacle rules hers out, it's the page's
// own.
pub fn hers_or_own<T>(
  choice: Choice?,
  quote_hers: fn(Choice) -> T fails Obstacle,
  find_own: fn() -> T?,
) -> (T?, Obstacle?) {
  chosen = choice else return (find_own(), none)
  hers = quote_hers(chosen) catch obstacle { return (find_own(), some(obstacle)) }
  (some(hers), none)
}

// The notes end with an example of line breaks and one of a page break, if there are any.
pub fn assemble(take preamble: Text, lines: Text?, pages: Text?) -> Text {
  if lines is some(example) { preamble.add("\n\n{example}") }
  if pages is some(example) { preamble.add("\n\n{example}") }
  preamble
}

// All that comes before the examples.
pub fn introduce(advice: Advice, called: Names, what_changed: Str) -> Text {
  "{called.after}\n\n{opening(advice, called)}\n\n{what_changed}"
}

fn opening(advice: Advice, called: Names) -> Text {
  match advice {
    :quiet_fix =>
      "A maintenance update. No width, pair spacing or line height has changed, so text that's set "
        + "in {called.before} keeps its line breaks."
    :warning =>
      "Before you update: documents that are set in {called.before} may reflow. Keep a copy of it "
        + "for finished layouts, and check any work in progress after you install this one."
    :new_name =>
      "This is a new family, which installs beside {called.before} and leaves your documents as "
        + "they are. Use it for new work. If you switch a layout to it, expect the text to move."
  }
}
