// The cook says how much time there is on a day, and which dishes could be made in it.
import calls { Edit, Seen }
import time { Date }
import server/backend { Tx, User }
import ../share/lunch { Dish, DishName, Minutes, max_offered }
import ../share/names
import ./access
import ./calendar
import ./day_checks
import ./state { Offer, State }

export mutation start(user: User, edit db: State, edit tx: Tx, date: Date, minutes: Minutes) {
  access.permit(user, :offer)
  day_checks.check_is_open(db, date, tx.now)
  if calendar.is_too_far_to_plan(date, tx.now) {
    fail calls.invalid("You can only plan the coming week.")
  }

  if db.offers.has(date) {
    fail calls.invalid("That day's offer has already been started.")
  }

  db.offers.insert(date, Offer { minutes })
}

export mutation set_minutes(
  user: User,
  edit db: State,
  edit tx: Tx,
  date: Date,
  minutes: Edit<Minutes>,
) -> Minutes {
  var offer = offer_to_change(db, user, date, tx.now)
  offer.minutes = minutes.over(offer.minutes)
  db.offers.put(date, offer)
  offer.minutes
}

export mutation add_dish(
  user: User,
  edit db: State,
  edit tx: Tx,
  date: Date,
  name: DishName,
  minutes: Minutes,
) {
  offer = offer_to_change(db, user, date, tx.now)
  tidy = DishName.of(names.tidy(name)) else fail calls.invalid("Name the dish.", field: "name")
  if offer.dishes.first_where(dish => names.are_same(dish.name, tidy)) is some(twin) {
    fail calls.invalid("{twin.name} is already on offer.", field: "name")
  }

  if offer.dishes.size >= max_offered {
    fail calls.invalid("You can offer up to eight dishes. Remove one first.")
  }

  var dishes = copy offer.dishes
  dishes.push(Dish { id: tx.new_id(), name: tidy, minutes })
  db.offers.put(date, Offer { ..offer, dishes })
}

// A dish can't be renamed, since that would change what people have ticked.
export mutation set_dish_minutes(
  user: User,
  edit db: State,
  edit tx: Tx,
  date: Date,
  id: Text,
  minutes: Edit<Minutes>,
) -> Minutes {
  var offer = offer_to_change(db, user, date, tx.now)
  at = offer.dishes.find_where(dish => dish.id == id) else fail no_such_dish()
  offer.dishes[at].minutes = minutes.over(offer.dishes[at].minutes)
  db.offers.put(date, offer)
  offer.dishes[at].minutes
}

export mutation remove_dish(user: User, edit db: State, edit tx: Tx, date: Date, seen: Seen<Dish>) {
  offer = offer_to_change(db, user, date, tx.now)
  saved = offer.dishes.first_where(dish => dish.id == seen.value.id) else return
  seen.check_unchanged(saved)
  db.offers.put(date, Offer { ..offer, dishes: offer.dishes.filter(dish => dish.id != saved.id) })
}

pub fn no_such_dish() -> calls.CallError { calls.invalid("That dish is no longer on offer.") }

fn offer_to_change(db: State, user: User, date: Date, now: Moment) -> Offer {
  access.permit(user, :offer)
  day_checks.open_offer(db, date, now)
}
