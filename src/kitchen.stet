// The cook confirms a day's menu, and then packs its tins.
import calls { Seen }
import time { Date }
import server/backend { Tx, User }
import ../share/lunch { Dish, Lunch, Tin, tiers, total_minutes }
import ../share/names
import ../share/stand_ins
import ./access
import ./day_checks
import ./state { Offer, State }

// The browser's lunch only says which dishes and stand-ins were chosen. The tins are worked out
// again here, and have to be the ones that the cook was looking at.
// allow(mass-assignment): only the stand-ins are taken from the Lunch that's sent, and each is checked.
export mutation confirm(user: User, edit db: State, edit tx: Tx, date: Date, seen: Seen<Lunch>) {
  // The cook is never refused a menu that fits, if the tins that they saw are up to date and
  // their stand-ins are allowed.
  claim if access.is_cook(user)
      and (old db).is_voting(date, old tx.now)
      and is_fair(seen.value, old db, date) {
    succeeds
  }

  // What's saved is what the cook saw.
  claim if succeeds { db.lunches.row(date) == seen.value }

  // Nobody who wants a tiffin goes without a tin.
  claim if succeeds {
    every id: Text {
      if (old db).wants_tiffin(date, id) {
        any tin in seen.value.tins { tin.person_id == id }
      }
    }
  }

  // A tin's dishes are just those on the menu for which its owner's ticks count.
  claim if succeeds {
    (old db).offers.row(date) is some(offer)
      and (every tin in seen.value.tins {
        every dish: Dish {
          tin.dishes.has(dish)
            == (seen.value.menu.has(dish)
              and (old db).tick_counts(date, offer, tin.person_id, dish.id))
        }
      })
  }

  // Nobody opens their tin to find something that they never eat.
  claim if succeeds {
    every tin in seen.value.tins {
      every name: Text {
        if tin.holds(name) { not (old db).has_marked(tin.person_id, name, :never) }
      }
    }
  }

  access.permit(user, :confirm)
  offer = day_checks.open_offer(db, date, tx.now)
  menu = chosen_menu(offer, seen.value.menu.map(dish => dish.id))
  confirmed = fill_tins(db, date, offer, menu, seen.value)
  check_stand_ins(db, confirmed.tins, seen.value.menu, offer)
  seen.check_unchanged(
    confirmed,
    "The tins have changed since you looked. Check them, and confirm again.",
  )
  db.lunches.insert(date, confirmed)
}

// The page builds a lunch like this, from the ids of the dishes that the cook chose.
spec fn is_fair(shown: Lunch, db: State, date: Date) -> Bool {
  offer = db.offers.row(date) else return false
  ids = shown.menu.map(dish => dish.id)
  shown.menu == offer.dishes.filter(dish => ids.has(dish.id))
    and 1 <= shown.menu.size <= 3
    and shown.menu.sum(dish => dish.minutes) <= offer.minutes
    and shown.without_stand_ins() == Lunch(shown.menu, db.eaters(date, offer))
    and (every tin in shown.tins { has_fair_stand_in(tin, shown.menu, offer, db) })
}

spec fn has_fair_stand_in(tin: Tin, menu: [Dish], offer: Offer, db: State) -> Bool {
  match tin.stand_in {
    none => true
    some(:dish(dish)) => tin.dishes.size == 0
      and menu.has(dish)
      and not db.has_marked(tin.person_id, dish.name, :never)
    some(:shelf(name)) => tin.dishes.size == 0
      and names.tidy(name) == name
      and (every dish in offer.dishes { names.key(dish.name) != names.key(name) })
      and not db.has_marked(tin.person_id, name, :never)
  }
}

fn chosen_menu(offer: Offer, dish_ids: [Text]) -> List<Dish> {
  if not dish_ids.all(id => offer.has_dish(id)) {
    fail calls.invalid("One of those dishes is no longer on offer.")
  }

  menu = offer.dishes.filter(dish => dish_ids.has(dish.id))
  if menu.is_empty() or menu.size > tiers { fail calls.invalid("Choose one to three dishes.") }
  needed = total_minutes(menu)
  if needed > offer.minutes {
    fail calls.invalid("That menu takes {needed} min, and you have only {offer.minutes}.")
  }

  menu
}

// Fills the tins by the ticks that count now, and adds the stand-ins that the cook was shown.
fn fill_tins(db: State, date: Date, offer: Offer, menu: [Dish], shown: Lunch) -> Lunch {
  claim result.menu == menu and result.without_stand_ins() == Lunch(menu, db.eaters(date, offer))
  claim if shown.without_stand_ins() == Lunch(menu, db.eaters(date, offer)) { result == shown }
  claim every tin in result.tins {
    every dish: Dish {
      tin.dishes.has(dish)
        == (menu.has(dish) and db.tick_counts(date, offer, tin.person_id, dish.id))
    }
  }

  ticked = Lunch(menu, db.eaters(date, offer))
  prove ticked.tins.all_distinct(tin => tin.person_id)
  ticked.with_stand_ins_of(shown)
}

// The page only sends stand-ins that it saw were allowed, so one that isn't means that something
// has changed. The code tells it so, or it would stop the cook's next press as well.
fn check_stand_ins(db: State, tins: [Tin], menu: [Dish], offer: Offer) {
  claim succeeds == (every tin in tins { has_fair_stand_in(tin, menu, offer, db) })

  for at, tin in tins {
    invariant every earlier in tins[..at] { has_fair_stand_in(earlier, menu, offer, db) }

    if stand_ins.objection(tin, db.marks(tin.person_id), menu, offer.dishes) is some(reason) {
      fail calls.invalid(reason).with_code("changed_elsewhere")
    }
  }
}

export mutation set_packed(
  user: User,
  edit db: State,
  edit tx: Tx,
  person_id: Text,
  date: Date,
  is_packed: Bool,
) {
  access.permit(user, :pack)
  day_checks.check_has_not_passed(date, tx.now)
  confirmed = db.lunches.get(date) else fail calls.invalid("Confirm a menu first.")
  tin = confirmed.tin(person_id) else fail calls.invalid("They have no tin on that day.")
  if is_packed and tin.is_empty() {
    fail calls.invalid("{tin.name}'s tin is empty, so there's nothing to pack.")
  }

  db.packed.put((date, person_id), is_packed)
}
