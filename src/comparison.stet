// Every menu that fits an open day's minutes, side by side.
import fields
import time { Date }
import server/backend { Now, User }
import ./calendar
import ./menus { Choice }
import ./state { State }

pub data ComparedMenu {
  dish_ids: List<Text>,
  dishes: Text,
  covered: Int,
  minutes: Int,
  uncovered: Text,
}

pub ComparedMenu is fields.Fields

export query for_day(_user: User, db: State, now: Now, date: Date) -> List<ComparedMenu> {
  // The rows come from the household as it is now, so they'd be wrong for any other day.
  claim if not db.is_voting(date, now) { succeeds and result.is_empty() }

  if db.lunches.has(date) or calendar.has_passed(date, now) { return [] }
  offer = db.offers.get(date) else return []
  eaters = db.eaters(date, offer)
  menus.best_first(offer.dishes, offer.minutes, eaters)
    .map(menu => ComparedMenu(Choice(menu, eaters)))
}

fn ComparedMenu.new(choice: Choice) -> ComparedMenu {
  ComparedMenu {
    dish_ids: choice.dishes.map(dish => dish.id),
    dishes: menus.title(choice.dishes),
    covered: choice.covered,
    minutes: choice.minutes,
    uncovered: choice.uncovered.map(eater => eater.name).join(", "),
  }
}
