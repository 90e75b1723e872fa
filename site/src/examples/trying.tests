// Helpers that the examples' tests share.
import ../advice/release { Change, Release }
import ../advice/survey { Sample, Survey }
import ../setting/fixtures { small_font }
import ./example { Example }
import ./search { find_example }

// The page's own example for these changes to a small font, if `text` is the only sample.
pub fn example_for(changes: [Change], text: Str, is_exact: Bool = false) -> Example? {
  release = Release(small_font(), changes)
  find_example(release, Survey(release, [Sample { title: "Sample", text }]), _ => is_exact)
}

// Its lines in both versions, with a slash where one ends.
pub fn shown(found: Example?) -> Text {
  it = found else return "none"
  [it.before, it.after]
    .map(lines => lines.map(line => it.text.quote(line.first, line.last)).join("/"))
    .join(" → ")
}
