// Shows the cook what a menu would put in each tin, and confirms it.
import calls
import widgets/dialog
import ../../share/lunch { Lunch, total_minutes }
import ../../src/days { Day, Vote }
import ../../src/kitchen
import ./note_views { NoteList }
import ./words

// The dishes stay as they were chosen, even if new ticks change the suggestion meanwhile.
pub view ConfirmMenuDialog(day: Day, vote: Vote, dish_ids: List<Text>, on.close) {
  live preview = Lunch(vote.dishes.filter(dish => dish_ids.has(dish.id)), vote.eaters)
  live decision = calls.deciding_on(@preview)
  live best = vote.suggestion

  <dialog.Dialog aria-label="Review the tins" on.close={on.close()}>
    <form on.submit={await Server.kitchen.confirm(day.date, @decision.seen)}>
      <hgroup>
        <h2>{words.menu(@preview.menu)}</h2>
        <p>
          "{total_minutes(@preview.menu)} of your {vote.minutes} min, for {words.full_date(day.date)}"
        </p>
      </hgroup>
      <ul class="list preview">
        for tin in @preview.tins {
          <li>
            <b>{tin.name}</b>
            <span class.danger={tin.dishes.is_empty()}>{words.tin_contents(tin)}</span>
          </li>
        }
      </ul>
      if not vote.without_tin.is_empty() {
        <p class="no-tin"><b>"No tin:"</b>" {words.list(vote.without_tin)}"</p>
      }
      <NoteList notes={day.notes}/>
      if not @best.dishes.is_empty() and @best.dishes != @preview.menu {
        <p class="alert warning">
          "The suggested menu is {words.menu(@best.dishes)}, which covers {@best.covered} in {@best.minutes} min."
        </p>
      }
      <p class="muted">"This is final. Ticks close, and the menu can't be changed afterwards."</p>
      <footer>
        <button type="button" on.click={on.close()}>"Not yet"</button>
        <button class="primary">"Confirm the menu"</button>
      </footer>
    </form>
  </dialog.Dialog>
}
