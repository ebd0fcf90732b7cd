// The past month's lunches, and how often each person was covered.
import avatar { Avatar }
import fields
import extra/data_table { DataTable }
import ../../src/history { PastLunch, Tally }
import ./layout { Shell }
import ./words

view HistoryScreen() at "/history" in Shell {
  live month = await Server.history.past_month()

  <title>"Past lunches"</title>
  <header><hgroup><h1>"Past lunches"</h1><p>"The last 30 days"</p></hgroup></header>
  if @month.lunches.is_empty() {
    <p class="empty">"Each confirmed lunch is listed here once its day comes."</p>
  } else {
    <h2>"Is anyone being left out?"</h2>
    <ul class="tallies">
      for tally in @month.tallies { <TallyCard tally={tally}/> }
    </ul>
    <h2>"What was cooked"</h2>
    <LunchTable lunches={@month.lunches}/>
  }
}

view TallyCard(tally: Tally) {
  <li class="card">
    <Avatar name={tally.name}/>
    <div>
      <b>{tally.name}</b>
      <small>"Covered on {tally.covered} of {tally.tins.with_noun("day", "days")}"</small>
      <small>"{tally.stand_ins} with a stand-in"</small>
      <small>"{tally.empty} with an empty tin"</small>
      <progress aria-label="Days covered" value={tally.covered} max={tally.tins}></progress>
    </div>
  </li>
}

// The search only reads a row's fields, so these hold the words that its cells are drawn with.
data LunchRow { lunch: PastLunch, day: Text, uncovered: Text }

LunchRow is fields.Fields

fn LunchRow.new(lunch: PastLunch) -> LunchRow {
  uncovered = if lunch.uncovered.is_empty() { "Nobody" } else { lunch.uncovered }
  LunchRow { lunch, day: words.full_date(lunch.date), uncovered }
}

view LunchTable(lunches: List<PastLunch>) {
  live columns = [
    data_table.column("lunch.date", "Day", also_shows: ["day"]),
    data_table.column("lunch.dishes", "Menu", cell_class: "wrap"),
    data_table.column("lunch.minutes", "Minutes"),
    data_table.column("lunch.tins", "Tins"),
    data_table.column("lunch.uncovered", "Not covered", cell_class: "wrap", also_shows: [
      "uncovered",
    ]),
  ]
  live rows = lunches.map(lunch => LunchRow(lunch))
  live table = data_table.table(@rows, row => "{row.lunch.date}", @columns)

  <DataTable table={@table} label="Past lunches">
    view cell(row, field) {
      match field {
        "lunch.date" => <a class="row-link" href="/days/{row.lunch.date}">{row.day}</a>
        "lunch.uncovered" => <span class.muted={row.lunch.uncovered.is_empty()}>
          {row.uncovered}
        </span>
        else => "{@table.cell_text(row, field)}"
      }
    }
  </DataTable>
}
