// The steps that ask for old and new measurements.
import ../comparison/line_heights { HeightSource }
import ../interview/fields { read_heights }
import ../interview/typed_heights { Height, TypedHeights }
import ../state
import ./rows { Rows }

pub view WidthsStep() {
  <p class="muted">
    "Give each advance width in font units, side bearings included. Type “space” for the word space."
  </p>
  <Rows topic={:widths} label="Widths" add_label="Add a character"/>
}

pub view PairsStep() {
  <p class="muted">
    "Give each kerning value in font units. Tighter is negative, and a pair with no kerning is 0."
  </p>
  <Rows topic={:pairs} label="Pairs" add_label="Add a pair"/>
}

pub view RemovalsStep() {
  <p class="muted">"Give each character, and how wide it was in font units."</p>
  <Rows topic={:removals} label="Removed characters" add_label="Add a character"/>
  <label>
    "Width of .notdef"
    <input
      inputmode="numeric"
      value={state.answers.basics.missing_width.text}
      on.input={state.update_answers(it => it.basics.missing_width.type_in(value))}
    />
  </label>
  <p class="hint">
    "That’s the empty box that takes a missing character’s place. Some apps borrow from another "
    "font instead, whose widths nobody can foresee."
  </p>
}

pub view HeightsStep() {
  <p class="muted">
    "Give the vertical metrics in font units. If hhea and OS/2 disagree, use the set that changed most."
  </p>
  if state.answers.comparison?.height_source is some(source) {
    <p class="alert">"Filled in from {describe(source)}. You can type over it."</p>
  }
  <HeightFields
    version="Old"
    typed={state.answers.basics.old_heights()}
    on.change={state.update_answers(it => it.basics.type_height(value.0, value.1))}
  />
  <HeightFields
    version="New"
    typed={state.answers.new_heights}
    on.change={state.update_answers(it => it.new_heights.field(value.0) = copy value.1)}
  />
}

fn describe(source: HeightSource) -> Text {
  if source.before == source.after { return "the {source.before.label} set, which changed most" }

  reason = if source.before == :windows or source.after == :windows {
    "many Windows apps take typo only if “use typo metrics” is on"
  } else {
    "each asks for a different one"
  }

  "the old file’s {source.before.label} set and the new file’s {source.after.label} set, "
    + "since {reason}"
}

view HeightFields(version: Str, typed: TypedHeights, on.change: (Height, Text)) {
  <div class="fields">
    for height in Height.all {
      <label>
        "{version} {height.label}"
        <input value={typed.field(height)} on.input={on.change((height, value))}/>
      </label>
    }
  </div>
  <p class="hint">"{version} line height: {total(typed)}"</p>
}

fn total(typed: TypedHeights) -> Text {
  heights = read_heights(typed, "") catch _ { return "–" }
  "{heights.total().with_commas()} units"
}
