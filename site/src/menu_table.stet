// The table that compares every menu that fits. The cook can choose any of them.
import extra/data_table { Query }
import ../../src/comparison
import ../../src/days { Day, Vote }

fn columns(may_choose: Bool) -> List<data_table.Column> {
  var all: List<data_table.Column> = [
    data_table.column("dishes", "Menu", cell_class: "wrap"),
    data_table.column("covered", "People covered", searchable: false),
    data_table.column("minutes", "Minutes", searchable: false),
    data_table.column(
      "uncovered",
      "Not covered",
      sortable: false,
      cell_class: "wrap",
      searchable: false,
    ),
  ]
  if may_choose { all.push(data_table.actions_column("Choose", width: 104)) }
  all
}

pub view MenuTable(day: Day, vote: Vote, on.choose: List<Text>) {
  var query = Query { page_size: 5 }
  live rows = Server.comparison.for_day(day.date)
  live shown_columns = columns(day.may_cook)
  live table = data_table.table(
    @rows,
    row => row.dish_ids.join(" "),
    @shown_columns,
    @query,
    on.query: @query = value,
  )
  live suggested_ids = vote.suggestion.dishes.map(dish => dish.id)

  <section class="stack">
    <div class="row spread">
      <hgroup>
        <h2>"Compare the menus"</h2>
        <p>"All that fit in {vote.minutes} min. More people come first, and then fewer minutes."</p>
      </hgroup>
      <data_table.Search table={@table}/>
    </div>
    <data_table.Table table={@table} label="Menus" empty="No dish fits in the cook's time.">
      view cell(row, field) {
        match field {
          "dishes" => {
            <span class="dish-names">{row.dishes}</span>
            if row.dish_ids == @suggested_ids { <span class="badge success">"Suggested"</span> }
          }
          "uncovered" if row.uncovered.is_empty() => <span class="muted">"Nobody"</span>
          "actions" => <button
            class="small"
            aria-label="Choose {row.dishes}"
            on.click={on.choose(row.dish_ids)}
          >
            "Choose"
          </button>
          else => "{@table.cell_text(row, field)}"
        }
      }
    </data_table.Table>
    <data_table.Footer table={@table}/>
  </section>
}
