// Where the cook says how much time there is, and which dishes are on offer.
import calls
import editing { Draft }
import icons { Icon }
import time { Date }
import widgets/dialog
import ../../share/lunch { Dish, Minutes, max_offered }
import ../../src/days { Vote }
import ../../src/favourites { Favourite }
import ../../src/offers
import ./dish_picker { DishPicker }
import ./dish_picture { DishPicture }
import ./layout { Field, Shell }
import ./words

view OfferScreen(date: Date) at "/days/{date}/offer" in Shell {
  live day = await Server.days.day(date)
  live usual = await Server.favourites.for_day(date)

  <title>"Offer dishes"</title>
  <header>
    <hgroup><h1>"Offer dishes"</h1><p>"For {words.full_date(date)}"</p></hgroup>
    <a class="button" href="/days/{date}">"See the ticks"<Icon name={icons.arrow_right}/></a>
  </header>
  match @day.stage {
    :unplanned if @day.may_cook => <StartForm date={date} usual_minutes={@usual.minutes}/>
    :voting(vote) if @day.may_cook => <OfferEditor
      date={date}
      vote={vote}
      favourites={@usual.dishes}
    />
    else => <p class="empty">
      "Only the cook can offer dishes, for a day in the coming week that isn't confirmed yet."
    </p>
  }
}

view StartForm(date: Date, usual_minutes: Minutes) {
  // allow(unchecked-edit): the minutes are only a suggestion, and `start` never replaces an offer.
  <form class="card short-form" on.submit={await Server.offers.start(date, form)}>
    <h2>"How much time will you have?"</h2>
    <p class="muted">"A menu's dishes have to fit in this, one after another."</p>
    <Field
      label="Minutes to cook"
      name="minutes"
      inputmode="numeric"
      value={usual_minutes}
      required
    />
    <button class="primary">"Choose dishes"</button>
  </form>
}

view OfferEditor(date: Date, vote: Vote, favourites: List<Favourite>) {
  <div class="two-columns">
    <div class="card stack">
      <h2>"On offer " <small>"{vote.dishes.size} of {max_offered}"</small></h2>
      <div class="row time">
        <Icon name={icons.alarm_clock}/>
        <b>"Your time to cook"</b>
        <MinutesEditor subject="cooking" minutes={vote.minutes} date={date} dish_id={none}/>
      </div>
      if vote.dishes.is_empty() { <p class="empty">"Add your first dish."</p> }
      <ul class="list offered">
        for dish in vote.dishes {
          <OfferedDish date={date} dish={dish} limit={vote.minutes}/>
        }
      </ul>
    </div>
    <div class="card stack">
      <h2>"Add a dish"</h2>
      if vote.dishes.size < max_offered {
        <DishPicker date={date} favourites={favourites}/>
      } else {
        <p class="muted">"That's all eight. Remove one to offer another."</p>
      }
    </div>
  </div>
}

view OfferedDish(date: Date, dish: Dish, limit: Minutes) {
  live decision = calls.deciding_on(dish)

  <li>
    <DishPicture name={dish.name}/>
    <div>
      <b>{dish.name}</b>
      if dish.minutes > limit { <small class="warning">"Takes longer than you have"</small> }
    </div>
    <MinutesEditor subject={dish.name} minutes={dish.minutes} date={date} dish_id={dish.id}/>
    <button
      class="ghost icon"
      aria-label="Remove {dish.name}"
      on.click={
        detail = "Any ticks for it will no longer count."
        if await dialog.confirm(
          "Remove {dish.name}?",
          detail,
          accept: "Remove",
          is_destructive: true,
        ) {
          await Server.offers.remove_dish(date, @decision.seen)
        }
      }
    >
      <Icon name={icons.x}/>
    </button>
  </li>
}

// Shows a dish's minutes, or with no dish the whole day's, as a button that opens a form.
view MinutesEditor(subject: Str, minutes: Minutes, date: Date, dish_id: Text?) {
  var is_editing = false
  var draft = Draft<Minutes>.of(minutes)

  if @is_editing {
    <form
      class="row minutes"
      edits={edit @draft}
      key={subject}
      on.submit={
        if dish_id is some(id) {
          await Server.offers.set_dish_minutes(date, id, form)
        } else {
          await Server.offers.set_minutes(date, form)
        }
        @is_editing = false
      }
    >
      <div>
        <input
          aria-label="Minutes for {subject}"
          inputmode="numeric"
          value={edit @draft}
          autofocus
        />
      </div>
      <button class="primary">"Save"</button>
      <button type="button" class="ghost" on.click={@is_editing = false}>"Cancel"</button>
    </form>
  } else {
    <button
      class="small minutes"
      aria-label="Change the {minutes} min for {subject}"
      on.click={@is_editing = true}
    >
      "{minutes} min"<Icon name={icons.pencil}/>
    </button>
  }
}
