// Every menu that fits a day's minutes, side by side.
import fields
import time { Date }
import server/backend { User }
import ./menus { Choice }
import ./state { State }

pub data ComparedMenu {
  dish_ids: List<Text>,
  dishes: Text,
  covered: Int,
  minutes: Int,
  uncovered: Text,
}

pub ComparedMenu is fields.Fields

export query for_day(_user: User, db: State, date: Date) -> List<ComparedMenu> {
  offer = db.offers.get(date) else return []
  eaters = db.eaters(date, offer)
  menus.best_first(offer.dishes, offer.minutes, eaters)
    .map(menu => ComparedMenu(Choice(menu, eaters)))
}

fn ComparedMenu.new(choice: Choice) -> ComparedMenu {
  ComparedMenu {
    dish_ids: choice.dishes.map(dish => dish.id),
    dishes: menus.title(choice.dishes),
    covered: choice.covered,
    minutes: choice.minutes,
    uncovered: choice.uncovered.map(eater => eater.name).join(", "),
  }
}
