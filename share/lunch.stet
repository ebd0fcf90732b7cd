// What the server and the page both know about a lunch. A form shows the message after a `where`.

// Nothing that's cooked for one day can take longer than the day.
pub type Minutes = Int where 1 <= it <= 1_440, "Enter a number of minutes from 1 to 1,440."

pub const max_offered = 8

pub type DishName = Text
  where not it.is_blank() and it.char_count() <= 40, "Name the dish in up to 40 characters."

pub data Dish { key id: Text, name: DishName, minutes: Minutes }

// A tiffin has this many tiers, so a menu has at most this many dishes.
pub const tiers = 3

// Someone who wants a tiffin on a day, with the ids of the dishes that they've ticked.
pub data Eater { key id: Text, name: Text, likes: List<Text> }

// One cook makes one dish after another.
pub fn total_minutes(menu: [Dish]) -> Int { menu.sum(dish => dish.minutes) }

pub fn Eater.is_covered(self, menu: [Dish]) -> Bool {
  claim result == (any dish in menu {
    any id in @likes { id == dish.id }
  })

  menu.any(dish => @likes.has(dish.id))
}

pub fn covered_count(menu: [Dish], eaters: [Eater]) -> Int {
  eaters.count(eater => eater.is_covered(menu))
}
