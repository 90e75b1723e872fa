// The advice on a family, with a table of its styles, and the reasons of the one that she chooses.
import fields
import extra/data_table { Column, Query }
import ../advice/survey { Survey }
import ../family/choosing { most_files }
import ../family/family { Family }
import ../family/judging { FamilyVerdict, JudgedStyle }
import ../navigation
import ../state
import ./advice_view { FamilyAdviceView, StyleReasons }
import ./family_wording

data StyleRow {
  key style: Text,
  name: Text,
  advice: Text,
  layouts: Int?,
  moved: Int?,
  resized: Int?,
}

StyleRow is fields.Fields

fn row_of(judged: JudgedStyle) -> StyleRow {
  survey: read Survey? = judged.compared?.assessment.survey
  StyleRow {
    style: judged.style,
    name: judged.label.style,
    advice: family_wording.label(judged),
    layouts: survey?.layouts(),
    moved: survey?.moved(),
    resized: survey?.resized(),
  }
}

// The order is the one that the notes follow, so she can't sort it.
fn columns() -> List<Column> {
  [
    data_table.column("name", "Style", sortable: false),
    data_table.column("advice", "Advice", sortable: false),
    data_table.column("layouts", "Sample layouts", sortable: false, numeric: true),
    data_table.column("moved", "Break differently", sortable: false, numeric: true),
    data_table.column("resized", "Gain or lose a line", sortable: false, numeric: true),
  ]
}

pub view FamilyView(verdict: FamilyVerdict, family: Family) {
  <FamilyAdviceView verdict={verdict} family={family}/>
  <StyleTable styles={verdict.styles}/>
  if verdict.styles.first_where(it => it.style == state.style) is some(shown) {
    <StyleReasons style={shown} delivery={family.customers.delivery}/>
  }
}

view StyleTable(styles: List<JudgedStyle>) {
  live rows = styles.map(row_of)
  live table =
    data_table.table(@rows, row => row.style, columns(), Query { page_size: 2 * most_files })

  action choose(style: Text) {
    restart if running

    navigation.show_style(style)
    await next_draw()
    Window.focus("style-reasons")
  }

  <section class="sheet stack">
    <h2>"Styles"</h2>
    <p class="hint">
      "Each is judged alone. Choose one that was compared, to see its reasons and proof."
    </p>
    <data_table.Table
      table={@table}
      label="Advice for each style"
      cards={false}
      class="style-table"
    >
      view cell(row, field) {
        if field == "name" and row.layouts is not none {
          <button class="link" aria-current={row.style == state.style} on.click={choose(row.style)}>
            {row.name}
          </button>
        } else {
          "{@table.cell_text(row, field)}"
        }
      }
    </data_table.Table>
  </section>
}
