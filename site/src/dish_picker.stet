// The two ways to add a dish: typing it, or tapping a favourite.
import text_search
import time { Date }
import widgets/combobox
import ../../share/lunch { Minutes }
import ../../src/favourites { Favourite }
import ../../src/offers
import ./layout { Field }

const quick_picks = 12

pub view DishPicker(date: Date, favourites: List<Favourite>) {
  <NewDishForm date={date} favourites={favourites}/>
  <small class="muted">"Or tap a favourite"</small>
  <div class="row favourites">
    for favourite in favourites[..min(quick_picks, favourites.size)] {
      <button
        class="small"
        aria-label="Offer {favourite.name}"
        on.click={await Server.offers.add_dish(date, favourite.name, favourite.minutes)}
      >
        {favourite.name}
        <span class="muted">" {favourite.minutes} min"</span>
      </button>
    }
  </div>
}

view NewDishForm(date: Date, favourites: List<Favourite>) {
  var name = ""
  var minutes: Minutes? = none
  live matches = favourites.filter(favourite => text_search.contains(favourite.name, @name))

  <form
    class="new-dish"
    on.submit={
      // allow(unchecked-edit): this adds a dish, and a favourite only suggests its fields.
      await Server.offers.add_dish(date, form)
      (@name, @minutes) = ("", none)
      Window.focus("new-dish")
    }
  >
    <div>
      <label>
        "Dish"
        <combobox.Combobox
          id="new-dish"
          name="name"
          required
          text={@name}
          options={@matches}
          no_options=""
          on.input={@name = value}
          on.pick={(@name, @minutes) = (value.name, some(value.minutes))}
        >
          view row(favourite) { "{favourite.name}, {favourite.minutes} min" }
        </combobox.Combobox>
      </label>
    </div>
    <Field label="Minutes" name="minutes" inputmode="numeric" value={edit @minutes} required/>
    <button class="primary">"Add dish"</button>
  </form>
}
