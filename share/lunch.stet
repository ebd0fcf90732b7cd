// What the server and the page both know about a lunch. A form shows the message after a `where`.
import json { Json }

// Nothing that's cooked for one day can take longer than the day.
pub type Minutes = Int where 1 <= it <= 1_440, "Enter a number of minutes from 1 to 1,440."

pub const max_offered = 8

pub type DishName = Text
  where not it.is_blank() and it.char_count() <= 40, "Name the dish in up to 40 characters."

pub data Dish { key id: Text, name: DishName, minutes: Minutes }

// A tiffin has this many tiers, so a menu has at most this many dishes.
pub const tiers = 3

// Someone who wants a tiffin on a day, with the ids of the dishes for which their ticks count.
pub data Eater { key id: Text, name: Text, likes: List<Text> }

// One cook makes one dish after another.
pub fn total_minutes(menu: [Dish]) -> Int { menu.sum(dish => dish.minutes) }

pub fn Eater.is_covered(self, menu: [Dish]) -> Bool {
  claim result == (any dish in menu {
    any id in @likes { id == dish.id }
  })

  menu.any(dish => @likes.has(dish.id))
}

pub fn covered_count(menu: [Dish], eaters: [Eater]) -> Int {
  eaters.count(eater => eater.is_covered(menu))
}

// One person's tiffin. It has no dishes if they're uncovered.
pub data Tin { key person_id: Text, name: Text, dishes: List<Dish> }

// A menu, and what goes in each tin. It holds its own copy of every name and dish.
pub data Lunch { menu: List<Dish>, tins: List<Tin> }

// The whole household may see all of a saved Lunch.
pub Lunch is Json

pub fn Lunch.new(menu: [Dish], eaters: [Eater]) -> Lunch {
  // Everyone gets one tin, which holds just the menu's dishes that they ticked.
  claim result.menu == menu and result.tins.size == eaters.size
  claim every i in 0..eaters.size {
    (tin, eater) = (result.tins[i], eaters[i])
    (tin.person_id, tin.name) == (eater.id, eater.name)
      and (every dish: Dish {
        tin.dishes.has(dish) == (menu.has(dish) and eater.likes.has(dish.id))
      })
  }

  // Nobody who was counted as covered opens an empty tin.
  claim every i in 0..eaters.size {
    result.tins[i].dishes.is_empty() != eaters[i].is_covered(menu)
  }

  Lunch { menu, tins: eaters.map(eater => eater.tin(menu)) }
}

fn Eater.tin(self, menu: [Dish]) -> Tin {
  Tin { person_id: @id, name: @name, dishes: menu.filter(dish => @likes.has(dish.id)) }
}

pub fn Lunch.uncovered_names(self) -> List<Text> {
  // Just the owners of empty tins are named.
  claim every name: Text {
    result.has(name) == (any tin in @tins { tin.name == name and tin.dishes.size == 0 })
  }

  @tins.filter(tin => tin.dishes.is_empty()).map(tin => tin.name)
}

pub fn Lunch.has_tin(self, person_id: Str) -> Bool { @tins.any(tin => tin.person_id == person_id) }
