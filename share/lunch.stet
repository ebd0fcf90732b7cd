// What the server and the page both know about a lunch. A form shows the message after a `where`.
import json { Json }

// Nothing that's cooked for one day can take longer than the day.
pub type Minutes = Int where 1 <= it <= 1_440, "Enter a number of minutes from 1 to 1,440."

pub const max_offered = 8

pub type DishName = Text
  where not it.is_blank() and it.char_count() <= 40, "Name the dish in up to 40 characters."

pub data Dish { key id: Text, name: DishName, minutes: Minutes }

// A tiffin has this many tiers, so a menu has at most this many dishes.
pub const tiers = 3

// Someone who wants a tiffin on a day, with the ids of the dishes for which their ticks count.
pub data Eater { key id: Text, name: Text, likes: List<Text> }

// One cook makes one dish after another.
pub fn total_minutes(menu: [Dish]) -> Int { menu.sum(dish => dish.minutes) }

pub fn Eater.is_covered(self, menu: [Dish]) -> Bool {
  claim result == (any dish in menu {
    any id in @likes { id == dish.id }
  })

  menu.any(dish => @likes.has(dish.id))
}

pub fn covered_count(menu: [Dish], eaters: [Eater]) -> Int {
  eaters.count(eater => eater.is_covered(menu))
}

// What the cook puts in an uncovered tin: one of the menu's dishes, or something from the shelf.
pub type StandIn = dish(Dish) | shelf(DishName)

pub fn StandIn.dish_name(self) -> DishName {
  match self {
    :dish(dish) => dish.name
    :shelf(name) => name
  }
}

// One person's tiffin. `dishes` has just what they ticked, so it's empty if they're uncovered.
pub data Tin { key person_id: Text, name: Text, dishes: List<Dish>, stand_in: StandIn? = none }

// The menu has nothing that its owner ticked, though the tin may still hold a stand-in.
pub fn Tin.is_uncovered(self) -> Bool { @dishes.is_empty() }

// There's nothing in it at all, not even a stand-in.
pub fn Tin.is_empty(self) -> Bool { @dishes.is_empty() and @stand_in is none }

pub fn Tin.contents(self) -> List<Text> {
  claim every name: Text { result.has(name) == @holds(name) }

  var contents = @dishes.map(dish => Text(dish.name))
  if @stand_in is some(stand_in) { contents.push(stand_in.dish_name()) }
  contents
}

pub spec fn Tin.holds(self, name: Str) -> Bool {
  (any dish in @dishes { dish.name == name })
    or (@stand_in is some(:dish(dish)) and dish.name == name)
    or (@stand_in is some(:shelf(item)) and item == name)
}

// A menu, and what goes in each tin. It holds its own copy of every name and dish.
pub data Lunch { menu: List<Dish>, tins: List<Tin> }

// The whole household may see all of a saved Lunch.
pub Lunch is Json

pub fn Lunch.new(menu: [Dish], eaters: [Eater]) -> Lunch {
  // Everyone gets one tin, which holds just the menu's dishes that they ticked.
  claim result.menu == menu and result.tins.size == eaters.size
  claim every i in 0..eaters.size {
    (tin, eater) = (result.tins[i], eaters[i])
    (tin.person_id, tin.name) == (eater.id, eater.name)
      and tin.stand_in is none
      and (every dish: Dish {
        tin.dishes.has(dish) == (menu.has(dish) and eater.likes.has(dish.id))
      })
  }

  // Nobody who was counted as covered opens an empty tin.
  claim every i in 0..eaters.size {
    result.tins[i].dishes.is_empty() != eaters[i].is_covered(menu)
  }

  Lunch { menu, tins: eaters.map(eater => eater.tin(menu)) }
}

fn Eater.tin(self, menu: [Dish]) -> Tin {
  Tin { person_id: @id, name: @name, dishes: menu.filter(dish => @likes.has(dish.id)) }
}

pub fn Lunch.with_stand_ins(self, stand_in_for: fn(Tin) -> StandIn?) -> Lunch {
  Lunch { ..self, tins: @tins.map(tin => Tin { ..tin, stand_in: stand_in_for(tin) }) }
}

pub fn Lunch.without_stand_ins(self) -> Lunch {
  claim result.menu == @menu and result.tins.size == @tins.size
  claim every i in 0..@tins.size { result.tins[i] == Tin { ..@tins[i], stand_in: none } }

  @with_stand_ins(_ => none)
}

// Gives each tin the stand-in that its owner has in the other lunch.
pub fn Lunch.with_stand_ins_of(self, other: Lunch) -> Lunch {
  claim result.menu == @menu and result.tins.size == @tins.size
  claim every i in 0..@tins.size {
    result.tins[i] == Tin { ..@tins[i], stand_in: result.tins[i].stand_in }
  }

  claim if other.without_stand_ins() == self and @tins.all_distinct(tin => tin.person_id) {
    result == other
  }

  @with_stand_ins(tin => other.tin(tin.person_id)?.stand_in)
}

pub fn Lunch.tin(self, person_id: Str) -> Tin? {
  @tins.first_where(tin => tin.person_id == person_id)
}

pub fn Lunch.uncovered_names(self) -> List<Text> {
  // Just those whose tins have nothing that they ticked are named, with or without a stand-in.
  claim every name: Text {
    result.has(name) == (any tin in @tins { tin.name == name and tin.dishes.size == 0 })
  }

  @tins.filter(tin => tin.is_uncovered()).map(tin => tin.name)
}

pub fn Lunch.has_tin(self, person_id: Str) -> Bool { @tins.any(tin => tin.person_id == person_id) }
