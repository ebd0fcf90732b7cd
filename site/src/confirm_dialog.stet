// Shows the cook what a menu would put in each tin, and confirms it.
import calls
import widgets/dialog
import ../../share/lunch { Lunch, total_minutes }
import ../../src/days { Day, Vote }
import ../../src/kitchen
import ./note_views { NoteList }
import ./stand_in_picker { Gap, Pick, StandInPicker }
import ./words

// The dishes stay as they were chosen, even if new ticks change the suggestion meanwhile.
pub view ConfirmMenuDialog(day: Day, vote: Vote, dish_ids: List<Text>, on.close) {
  var picks = Map<Text, Pick>()  // by person's id
  live ticked = Lunch(vote.dishes.filter(dish => dish_ids.has(dish.id)), vote.eaters)
  live gaps = Map.of(
    @ticked.tins.filter(tin => tin.is_uncovered()),
    tin => (tin.person_id, Gap(tin, @ticked.menu, vote)),
  )
  live preview = @ticked.with_stand_ins(tin => {
    gap = try @gaps.get(tin.person_id)
    gap.stand_in(gap.standing(@picks.get(tin.person_id)))
  })

  live decision = calls.deciding_on(@preview)
  live best = vote.suggestion

  fn check_picks() {
    for id, gap in @gaps {
      if gap.objection(gap.standing(@picks.get(id))) is some(reason) { fail calls.invalid(reason) }
    }
  }

  <dialog.Dialog aria-label="Review the tins" on.close={on.close()}>
    <div class="stack" data-never-store="">
      <hgroup>
        <h2>{words.menu(@preview.menu)}</h2>
        <p>
          "{total_minutes(@preview.menu)} of your {vote.minutes} min, for {words.full_date(day.date)}"
        </p>
      </hgroup>
      <ul class="list preview" inert={not Server.kitchen.confirm.pending.is_empty()}>
        for tin in @ticked.tins {
          <li>
            <b>{tin.name}</b>
            <span class.danger={tin.is_uncovered()}>{words.tin_contents(tin)}</span>
            if @gaps.get(tin.person_id) is some(gap) {
              <StandInPicker
                gap={gap}
                vote={vote}
                chosen={@picks.get(tin.person_id)}
                on.pick={@picks[tin.person_id] = value}
              />
            }
          </li>
        }
      </ul>
      if not vote.without_tin.is_empty() {
        <p class="no-tin"><b>"No tin:"</b>" {words.list(vote.without_tin)}"</p>
      }
      <NoteList notes={day.notes}/>
      if not @best.dishes.is_empty() and @best.dishes != @preview.menu {
        <p class="alert warning">
          "The suggested menu is {words.menu(@best.dishes)}, which covers {@best.covered} in {@best.minutes} min."
        </p>
      }
      <p class="muted">"This is final. Ticks close, and the menu can't be changed afterwards."</p>

      // No field may go in this form, since Enter in that would confirm the menu.
      <form
        on.submit={
          check_picks()
          await Server.kitchen.confirm(day.date, @decision.seen)
        }
      >
        <footer>
          <button type="button" on.click={on.close()}>"Not yet"</button>
          <button class="primary">"Confirm the menu"</button>
        </footer>
      </form>
    </div>
  </dialog.Dialog>
}
