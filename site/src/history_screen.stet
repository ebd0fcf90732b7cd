// The past month's lunches, and how often each person was covered.
import avatar { Avatar }
import extra/data_table { DataTable }
import ../../src/history { PastLunch, Tally }
import ./layout { Shell }
import ./words

view HistoryScreen() at "/history" in Shell {
  live month = await Server.history.past_month()

  <title>"Past lunches"</title>
  <header><hgroup><h1>"Past lunches"</h1><p>"The last 30 days"</p></hgroup></header>
  if @month.lunches.is_empty() {
    <p class="empty">"Each confirmed lunch is listed here once its day comes."</p>
  } else {
    <h2>"Is anyone being left out?"</h2>
    <ul class="tallies">
      for tally in @month.tallies { <TallyCard tally={tally}/> }
    </ul>
    <h2>"What was cooked"</h2>
    <LunchTable lunches={@month.lunches}/>
  }
}

view TallyCard(tally: Tally) {
  <li class="card">
    <Avatar name={tally.name}/>
    <div>
      <b>{tally.name}</b>
      <small>"Covered on {tally.covered} of {tally.tins.with_noun("day", "days")}"</small>
      <progress aria-label="Days covered" value={tally.covered} max={tally.tins}></progress>
    </div>
  </li>
}

view LunchTable(lunches: List<PastLunch>) {
  live columns = [
    data_table.column("date", "Day"),
    data_table.column("dishes", "Menu", cell_class: "wrap"),
    data_table.column("minutes", "Minutes"),
    data_table.column("tins", "Tins"),
    data_table.column("uncovered", "Not covered", cell_class: "wrap"),
  ]
  live table = data_table.table(lunches, lunch => "{lunch.date}", @columns)

  <DataTable table={@table} label="Past lunches">
    view cell(lunch, field) {
      match field {
        "date" => <a class="row-link" href="/days/{lunch.date}">{words.full_date(lunch.date)}</a>
        "uncovered" if lunch.uncovered.is_empty() => <span class="muted">"Nobody"</span>
        else => "{@table.cell_text(lunch, field)}"
      }
    }
  </DataTable>
}
