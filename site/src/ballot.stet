// The dishes that someone ticks, for themselves or for a person whom they help.
import icons { Icon }
import widgets/menus
import widgets/tabs
import ../../share/lunch { Dish }
import ../../share/taste { Mark }
import ../../src/days { Day, Voice, Vote }
import ../../src/tastes
import ../../src/ticks { TickBox }
import ./dish_picture { DishPicture }
import ./note_views { TinNote }
import ./words

pub view Ballots(day: Day, vote: Vote) {
  var chosen_id: Text =
    day.voices.first_where(voice => vote.eaters.any(eater => eater.id == voice.id))?.id else ""
  live chosen = day.voices.first_where(voice => voice.id == @chosen_id) else day.voices.first()

  voice = @chosen else return

  if day.voices.size == 1 {
    <Ballot day={day} vote={vote} voice={voice}/>
  } else {
    <tabs.Tabs
      id="voices"
      aria-label="Ticking for"
      items={day.voices}
      selected={voice}
      on.select={@chosen_id = value.id}
    >
      view label(tab) {
        if tab.is_me { "For me" } else { "For {tab.name}" }
      }
    </tabs.Tabs>
    <tabs.Panel id="voices">
      <Ballot key={voice.id} day={day} vote={vote} voice={voice}/>
    </tabs.Panel>
  }
}

view Ballot(day: Day, vote: Vote, voice: Voice) {
  live is_eater = vote.eaters.any(eater => eater.id == voice.id)
  live wants_tiffin =
    Server.ticks.set_wants_tiffin.pending_for(voice.id)?.wants_tiffin else @is_eater

  <div class="stack">
    <div class="row spread">
      <h2>
        if voice.is_me { "What would you enjoy?" } else { "What would {voice.name} enjoy?" }
      </h2>
      <label>
        <input
          type="checkbox"
          role="switch"
          checked={@wants_tiffin}
          on.change={Server.ticks.set_wants_tiffin(voice.id, day.date, checked)}
        />
        "Taking a tiffin"
      </label>
    </div>
    <ul class="dishes" class.skipping={not @wants_tiffin}>
      for dish in vote.dishes {
        <DishCard
          dish={dish}
          vote={vote}
          box={TickBox { date: day.date, person_id: voice.id, dish_id: dish.id }}
          person_name={voice.name}
        />
      }
    </ul>
    <p class="muted">
      if @wants_tiffin {
        "Tick every dish that would do. The more ticks, the easier it is to please everyone."
      } else {
        "No tiffin on this day. Ticking a dish asks for one."
      }
    </p>
    <TinNote day={day} person_id={voice.id}/>
  </div>
}

view DishCard(dish: Dish, vote: Vote, box: TickBox, person_name: Str) {
  live fans = vote.eaters.filter(eater => eater.likes.has(dish.id))
  live is_ticked =
    Server.ticks.set.pending_for(box)?.is_ticked else @fans.any(fan => fan.id == box.person_id)
  live fan_names = @fans.map(fan => {
    if mark_on(dish, vote, fan.id) == :usually { "{fan.name} (usual)" } else { fan.name }
  })

  live mark = mark_on(dish, vote, box.person_id)

  <li class="dish" class.ticked={@is_ticked}>
    <label>
      <DishPicture name={dish.name}/>
      <span class="title">
        <b>{dish.name}</b>
        <small class.warning={dish.minutes > vote.minutes}>
          "{dish.minutes} min"
          if dish.minutes > vote.minutes { ", too long to fit" }
        </small>
        <small class="fans muted">
          if @fans.is_empty() { "No ticks yet" } else { {@fan_names.join(", ")} }
        </small>
        if @mark == :never {
          <small class="danger">"Marked “never” for {person_name}"</small>
        }
      </span>
      <input
        type="checkbox"
        aria-label={dish.name}
        checked={@is_ticked}
        on.change={Server.ticks.set(box, checked)}
      />
    </label>
    <MarkMenu dish={dish} person_id={box.person_id} mark={@mark}/>
  </li>
}

fn mark_on(dish: Dish, vote: Vote, person_id: Str) -> Mark? {
  marks = try vote.marks.get(person_id)
  Mark.all.first_where(mark => marks.has(dish.name, mark))
}

view MarkMenu(dish: Dish, person_id: Text, mark: Mark?) {
  <menus.Menu class="ghost icon" aria-label="Remember a taste for {dish.name}">
    view label() { <Icon name={icons.ellipsis_vertical}/> }
    for choice in Mark.all {
      <menus.RadioItem
        checked={mark == choice}
        on.click={await Server.tastes.set(person_id, dish.name, choice)}
      >
        {words.mark(choice)}
      </menus.RadioItem>
    }
    <menus.RadioItem
      checked={mark is none}
      on.click={if mark is some(shown) { await Server.tastes.clear(person_id, dish.name, shown) }}
    >
      "No mark"
    </menus.RadioItem>
  </menus.Menu>
}
