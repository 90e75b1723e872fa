// Switches between a family's styles, and asks about those that have no new file.
import ../family/family { Family }
import ../family/roster { Fate, in_order, names_of }
import ../navigation
import ../state

table describe(fate: Fate) -> Str {
  :dropped => "is dropped"
  :kept    => "ships unchanged"
}

pub view StylePicker() {
  if state.roster is some(roster) and state.style is some(shown) {
    <label class="style-picker">
      "Style"
      <select value={shown} on.change={navigation.show_style(value)}>
        for style in state.styles {
          <option value={style}>{roster.before[style].style}</option>
        }
      </select>
    </label>
  }
}

pub view FamilyStyles(family: Family) {
  live roster = family.roster

  <ul class="family-summary hint" aria-label="Styles">
    for line in summary(family) { <li>{line}</li> }
  </ul>
  if @roster.opened == @roster.before {
    <div class="fates">
      for style in @roster.missing() {
        name = @roster.before[style].style
        <fieldset>
          <legend>"{name} has no new file."</legend>
          for fate in Fate.all {
            <label>
              <input
                type="radio"
                name="fate-{style}"
                checked={@roster.fates.get(style) == fate}
                on.change={state.update_interview(it => if edit it.roster is some(saved) {
                  saved.fates[style] = fate
                })}
              />
              "{name} {describe(fate)}"
            </label>
          }
        </fieldset>
      }
    </div>
  }
}

fn summary(family: Family) -> List<Text> {
  roster = family.roster
  if roster.opened != roster.before {
    return [
      "Old files: {names_of(roster.opened, in_order(roster.opened))}.",
      "Now open the new files.",
    ]
  }

  answered = family.answered()
  [
    ("Changed", names_of(roster.before, answered.filter(style => family.is_changed(style)))),
    ("Unchanged", names_of(roster.before, answered.filter(style => not family.is_changed(style)))),
    ("Added", names_of(roster.after, roster.added())),
  ]
    .filter(((_, names)) => not names.is_empty())
    .map(((heading, names)) => "{heading}: {names}.")
}
