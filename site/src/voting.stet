// A day that's open for ticks.
import icons { Icon }
import ../../src/days { Day, Vote }
import ./ballot { Ballots }
import ./chat_message
import ./confirm_dialog { ConfirmMenuDialog }
import ./menu_table { MenuTable }
import ./note_views { NoteList }
import ./suggestion { Suggestion }

pub view Voting(day: Day, vote: Vote) {
  var chosen_ids: List<Text>? = none

  if @chosen_ids is some(ids) {
    <ConfirmMenuDialog day={day} vote={vote} dish_ids={ids} on.close={@chosen_ids = none}/>
  }
  <div class="two-columns">
    <div class="stack" class.cooks-side={day.may_cook}>
      if day.may_cook {
        <div class="row card cooks-bar">
          <Icon name={icons.chef_hat}/>
          <p>
            "You're offering {vote.dishes.size.with_noun("dish", "dishes")}, with {vote.minutes} min to cook."
          </p>
          <a class="button small" href="/days/{day.date}/offer">"Change the offer"</a>
          <chat_message.CopyButton message={chat_message.asking_for_ticks(day, vote)}/>
        </div>
        <NoteList notes={day.notes}/>
      }
      <Ballots day={day} vote={vote}/>
    </div>
    <Suggestion day={day} vote={vote} on.choose={@chosen_ids = value}/>
  </div>
  <MenuTable day={day} vote={vote} on.choose={@chosen_ids = value}/>
}
