// The table in which she types widths, pairs or removed characters.
import icons { Icon }
import extra/data_table { Column }
import ../interview/answers { Cell, Row, Topic }
import ../interview/checking_rows { retype_char }
import ../interview/fields { read_row }
import ../interview/spelling { signed }
import ../navigation
import ../state

fn columns(topic: Topic) -> List<Column> {
  typed: List<(Str, Str)> = match topic {
    :pairs => [("first", "Left"), ("second", "Right"), ("before", "Old"), ("after", "New")]
    :removals => [("first", "Character"), ("before", "Old width")]
    else => [("first", "Character"), ("before", "Old width"), ("after", "New width")]
  }

  // Sorting would move a row while she types in it.
  var all = typed.map(((field, label)) => data_table.column(field, label, sortable: false))
  if topic != :removals {
    all.push(data_table.column("change", "Change", numeric: true, has_data: false))
  }

  all + [data_table.actions_column("Delete", width: 48)]
}

pub view Rows(topic: Topic, label: Str, add_label: Str) {
  live rows = state.answers.rows_of(topic)
  live table = data_table.table(@rows, row => "{row.id}", columns(topic))

  // The row that she has just added, which takes the focus.
  var added_id: Int? = none

  fn add_row() {
    row_topic = topic
    state.update_answers(it => it.add_row(row_topic))
    @added_id = @rows.last()?.id
    @table.show(@table.shown_query.with_page(@table.page_count))
  }

  task show_wanted_row {
    run while navigation.wanted_row is some(id)

    if @rows.find_where(row => row.id == id) is some(at) and @table.page_size is some(size) {
      @table.show(@table.shown_query.with_page(at / size + 1))
      await next_draw()
      Window.focus("first-{id}")
    }

    navigation.reach_row()
  }

  <data_table.Table table={@table} label={label} cards={false} class="rows">
    view cell(row, field) {
      number = state.answers.number_of(row)
      match field {
        "change" => <span class="difference">{difference(row)}</span>
        "actions" => <button
          type="button"
          class="ghost icon small"
          aria-label="Delete row {number}"
          on.click={state.update_answers(it => it.delete_row(row))}
        >
          <Icon name={icons.x}/>
        </button>
        else => <input
          id={if field == "first" { "first-{row.id}" }}
          aria-label="{@table.column_for(field)?.label else ""} {number}"
          aria-invalid={navigation.problems.any(problem => problem.row_id == row.id)}
          autocapitalize="none"
          spellcheck="false"
          autofocus={field == "first" and @added_id == row.id}
          value={row.cell(cell_named(field))}
          on.input={type_in(row.id, cell_named(field), value)}
        />
      }
    }
  </data_table.Table>
  if @table.page_count > 1 { <data_table.Footer table={@table}/> }
  <div>
    <button type="button" class="small" on.click={add_row()}>
      <Icon name={icons.plus}/>{add_label}
    </button>
  </div>
}

fn type_in(row_id: Int, cell: Cell, text: Str) {
  if cell is :first | :second and state.old_file is some(file) {
    state.update_answers(it => retype_char(edit it, row_id, cell, text, file.font))
  } else {
    state.update_answers(it => it.type_in(row_id, cell, text))
  }
}

fn cell_named(field: Str) -> Cell { Cell.from_name(field) else panic("no such cell") }

fn difference(row: Row) -> Text {
  change = read_row(row) catch _ { return "" }
  match change {
    :width(_, before, after) => signed(Int(after) - before)
    :spacing(_, before, after) => signed(Int(after) - before)
    else => ""
  }
}
