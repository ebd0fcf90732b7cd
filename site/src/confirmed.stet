// A day whose menu is confirmed: what to cook, and what goes in each tin.
import icons { Icon }
import ../../share/lunch { Lunch, StandIn, Tin, total_minutes }
import ../../share/names
import ../../src/days { Day, Warning }
import ../../src/kitchen
import ./chat_message
import ./dish_picture { DishPicture }
import ./note_views { NoteList, TinNote }
import ./tiffin { Tiffin }
import ./words

pub view Confirmed(day: Day, confirmed: Lunch, packed_ids: List<Text>, warnings: List<Warning>) {
  live uncovered = confirmed.uncovered_names()
  live to_pack = confirmed.tins.count(tin => not tin.is_empty())
  live my_id = day.voices.first_where(voice => voice.is_me)?.id

  <CookingList day={day} confirmed={confirmed}/>
  if not @uncovered.is_empty() {
    <p class="alert warning">
      <Icon name={icons.triangle_alert}/>
      "Not covered: {words.list(@uncovered)} ticked nothing on this menu."
    </p>
  }
  <h2>
    "What goes in each tin " <small>"{packed_ids.size} of {@to_pack} packed"</small>
  </h2>
  if confirmed.tins.is_empty() {
    <p class="empty">"Nobody is taking a tiffin on this day."</p>
  }
  <ul class="tins">
    for tin in confirmed.tins.sorted_by(it => it.person_id != @my_id) {
      <TinCard
        day={day}
        tin={tin}
        is_packed={packed_ids.has(tin.person_id)}
        unwanted={warnings.filter(it => it.person_id == tin.person_id).map(it => it.dish_name)}
        is_mine={tin.person_id == @my_id}
      />
    }
  </ul>
  <WithoutTins day={day} confirmed={confirmed}/>
}

// Someone who has no tin can still leave a note, until the day has passed.
view WithoutTins(day: Day, confirmed: Lunch) {
  live voices =
    day.voices.filter(voice => not confirmed.has_tin(voice.id) and day.date >= day.today)
  live other_notes = day.notes.filter(note => {
    not confirmed.has_tin(note.person_id) and not @voices.any(voice => voice.id == note.person_id)
  })

  <div class="stack">
    <NoteList notes={@other_notes}/>
    for voice in @voices {
      <p class="muted">
        if voice.is_me {
          "You have no tin on this day."
        } else {
          "{voice.name} has no tin on this day."
        }
      </p>
      <TinNote day={day} person_id={voice.id}/>
    }
  </div>
}

view CookingList(day: Day, confirmed: Lunch) {
  <section class="card stack menu" aria-label="Confirmed menu">
    <div class="row">
      <h2>"The menu is confirmed"</h2>
      <span class="badge success">"{total_minutes(confirmed.menu)} min in all"</span>
      <chat_message.CopyButton message={chat_message.listing_tins(day, confirmed)}/>
    </div>
    <ul>
      for dish in confirmed.menu {
        portions =
          confirmed.tins.count(tin => tin.dishes.has(dish) or tin.stand_in == StandIn.dish(dish))
        <li>
          <DishPicture name={dish.name}/>
          <div>
            <b>{dish.name}</b>
            <small>"{dish.minutes} min · for {portions.with_noun("tin", "tins")}"</small>
          </div>
        </li>
      }
      for _, item in shelf_items(confirmed) {
        <li>
          <DishPicture name={item.name}/>
          <div>
            <b>{item.name}</b>
            <small>"From the shelf · for {words.list(item.owners)}"</small>
          </div>
        </li>
      }
    </ul>
  </section>
}

data ShelfItem { name: Text, owners: List<Text> = [] }

// Names that count as the same are listed once.
fn shelf_items(confirmed: Lunch) -> Map<Text, ShelfItem> {
  var items = Map<Text, ShelfItem>()
  for tin in confirmed.tins {
    if tin.stand_in is some(:shelf(name)) {
      items.get_or_insert(names.key(name), ShelfItem { name }).owners.push(tin.name)
    }
  }

  items
}

view TinCard(day: Day, tin: Tin, is_packed: Bool, unwanted: List<Text>, is_mine: Bool) {
  live shows_packed = Server.kitchen.set_packed.pending_for(tin.person_id)?.is_packed else is_packed

  <li class="card tin" class.packed={@shows_packed}>
    <div class="row">
      <h3>{tin.name}</h3>
      if is_mine { <span class="badge">"Yours"</span> }
      if day.may_cook and not tin.is_empty() {
        <label class="end">
          <input
            type="checkbox"
            aria-label="Packed for {tin.name}"
            checked={@shows_packed}
            on.change={Server.kitchen.set_packed(tin.person_id, day.date, checked)}
          />
          "Packed"
        </label>
      } else if is_packed {
        <span class="badge success end">"Packed"</span>
      }
    </div>
    <Tiffin dishes={tin.dishes} stand_in={tin.stand_in}/>
    if tin.is_uncovered() { <p class="warning">"Not covered by this menu"</p> }
    if not unwanted.is_empty() {
      <p class="alert danger">
        <Icon name={icons.triangle_alert}/>
        "{tin.name} now has {words.list(unwanted)} marked “never”."
      </p>
    }
    <TinNote day={day} person_id={tin.person_id}/>
  </li>
}
