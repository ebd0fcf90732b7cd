// What the cook is likely to offer, so that an evening's offer takes a few taps.
import time { Date }
import server/backend { User }
import ../share/lunch { DishName, Minutes }
import ../share/names
import ./state { State }

pub data Favourite { key name: DishName, minutes: Minutes }

// `minutes` is the time that the cook had on the latest day.
pub data Favourites { minutes: Minutes, dishes: List<Favourite> }

const days_remembered = 60
const first_minutes = 45

// These give a new household something to start from.
const classics: List<Favourite> = [
  Favourite { name: "Kanda poha", minutes: 15 },
  Favourite { name: "Poli bhaji", minutes: 30 },
  Favourite { name: "Methi thepla", minutes: 25 },
  Favourite { name: "Bombay sandwich", minutes: 10 },
  Favourite { name: "Lemon rice", minutes: 15 },
  Favourite { name: "Aloo paratha", minutes: 30 },
  Favourite { name: "Sabudana khichdi", minutes: 20 },
  Favourite { name: "Paneer frankie", minutes: 20 },
  Favourite { name: "Varan bhaat", minutes: 25 },
  Favourite { name: "Idli chutney", minutes: 20 },
  Favourite { name: "Matki usal", minutes: 20 },
  Favourite { name: "Rajma chawal", minutes: 45 },
]

// Gives the latest dishes first, with their latest minutes, but none that this day already offers.
export query for_day(_user: User, db: State, date: Date) -> Favourites {
  recent = db.offers.all().reversed().limit(days_remembered).values()
  offered_before = recent
    .flat_map(offer => offer.dishes)
    .map(dish => Favourite { name: dish.name, minutes: dish.minutes })

  on_offer = db.offers.get(date)?.dishes else []
  var listed = Set.of(on_offer.map(dish => names.key(dish.name))), dishes = List<Favourite>()
  for favourite in offered_before + classics {
    if listed.add(names.key(favourite.name)) { dishes.push(favourite) }
  }

  Favourites { minutes: recent.first()?.minutes else first_minutes, dishes }
}
