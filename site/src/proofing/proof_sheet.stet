// Shows a sample in both versions, in whichever column she picks.
import widgets/tabs
import ../advice/release { Release }
import ../advice/survey { Column, Survey, Trial, column_count, points, type_size }
import ../interview/spelling { spell_all }
import ../setting/stand_ins { Genre }
import ./galley { Galley }
import ./galley_view { GalleyView }

// `footer` is drawn under the two versions, with the title of the sample and the column.
pub view ProofSheet(
  release: Release,
  survey: Survey,
  genre: Genre,
  has_file: Bool,
  footer: view(Text, Column),
) {
  var chosen_title: Text? = none

  // Until she picks a sample, the sheet shows the first one that moves.
  live shown = survey.trials.find_where(trial => @chosen_title == trial.title)
    else survey.trials.find_where(trial => trial.moved() > 0)
    else 0

  <section class="sheet proof" aria-label="Proof">
    if survey.trials.get(@shown) is some(trial) {
      <tabs.Tabs
        id="samples"
        aria-label="Samples"
        items={survey.trials.map(it => it.title)}
        selected={trial.title}
        on.select={@chosen_title = value}
      >
        view label(title) { {title} }
      </tabs.Tabs>
      <tabs.Panel id="samples">
        <BothVersions key={trial.title} release={release} trial={trial} genre={genre}>
          view footer(column) { footer(trial.title, column) }
        </BothVersions>
      </tabs.Panel>
      <ul class="legend">
        <li class="is-changed">"Changed"</li>
        <li class="is-moved">"On a different line"</li>
        if not release.removed().is_empty() { <li class="is-missing">"Missing"</li> }
      </ul>
      <p class="hint">
        "Each line’s width is beside it, in font units. "
        if has_file {
          "The boxes have your font’s own widths and Western European kerning. The letters are only labels."
        } else {
          "Stand-ins fill in the widths that you haven’t given, so your own font may break in other places."
        }
      </p>
    }
    for skipped in survey.skipped {
      <p class="alert warning">
        "“{skipped.title}” isn’t counted, since there’s no old width for {spell_all(skipped.lacking)}"
      </p>
    }
  </section>
}

view BothVersions(release: Release, trial: Trial, genre: Genre, footer: view(Column)) {
  var chosen_column: Column? = none

  live column = @chosen_column else trial.telling_column()
  live before = Galley(release, :before, trial.paragraph, @column)
  live after = Galley(release, :after, trial.paragraph, @column)

  <div class="comparison">
    <div>
      <p class="strip-title">
        <span class="tally">"Breaks move in {trial.moved()} of {column_count} column widths"</span>
        <span class="measure">
          "{type_size} pt type in {points(@column)} pt: {@before.measure.with_commas()} units"
        </span>
      </p>
      <ColumnStrip trial={trial} column={@column} on.pick={@chosen_column = value}/>
    </div>
    <p class="outcome" role="status">{describe(@before, @after)}</p>
    <div class="galleys">
      <GalleyView galley={@before} title="Old" genre={genre}/>
      <GalleyView galley={@after} title="New" genre={genre}/>
    </div>
    footer(@column)
  </div>
}

// A bar for each column, under a slider that can't be seen but takes the pointer and the keys.
view ColumnStrip(trial: Trial, column: Column, on.pick: Column) {
  <div class="strip">
    for at, outcome in trial.outcomes key at {
      <span class="bar is-{outcome.name}" class.current={at == column}></span>
    }
    <input
      type="range"
      aria-label="Column width"
      aria-valuetext="{points(column)} points"
      min="0"
      max={column_count - 1}
      value={column}
      on.input={on.pick(value)}
    />
  </div>
  <p class="strip-scale">
    <span>"{points(0)} pt"</span>
    <span>"Drag to try a column. The tallest bars gain or lose a line."</span>
    <span>"{points(column_count - 1)} pt"</span>
  </p>
}

fn describe(before: Galley, after: Galley) -> Text {
  shared = min(before.lines.size, after.lines.size)
  for at in 0..shared {
    if before.lines[at].text == after.lines[at].text { continue }

    gain = after.lines.size - before.lines.size
    start = "The breaks first differ on line {at + 1}"
    if gain == 0 { return "{start}." }

    verb = if gain > 0 { "gains" } else { "loses" }
    return "{start}, and the paragraph {verb} {gain.abs().with_noun("line", "lines")}."
  }

  "In this column, every line breaks where it did."
}
