// What someone lastingly thinks of a dish. It goes by name alone, and knows nothing of ingredients.
import json { Json }
import ./lunch { Dish, DishName }
import ./names

pub type Mark = usually | never

pub data Taste { key name: DishName, mark: Mark }

// The whole household may see all of a saved Taste.
pub Taste is Json

pub const max_tastes = 50

// One person's list as it's saved, with each name as it was spelled. Use this to show or change it.
pub type Tastes = List<Taste> where it.size <= max_tastes

// The same list, for asking whether a dish is marked. Working out a name's key is slow, and a day
// asks about every dish for every person, so this has the keys ready. It's never saved.
pub data Marks { usual_keys: List<Text> = [], never_keys: List<Text> = [] }

pub fn Marks.new(tastes: [Taste]) -> Marks {
  Marks { usual_keys: keys_marked(tastes, :usually), never_keys: keys_marked(tastes, :never) }
}

fn keys_marked(tastes: [Taste], mark: Mark) -> List<Text> {
  tastes.filter(taste => taste.mark == mark).map(taste => names.key(taste.name))
}

pub fn Marks.has(self, name: Str, mark: Mark) -> Bool {
  keys = if mark is :usually { @usual_keys } else { @never_keys }
  not keys.is_empty() and keys.has(names.key(name))
}

pub fn Marks.ids_marked(self, dishes: [Dish], mark: Mark) -> List<Text> {
  claim every id: Text {
    result.has(id) == (any dish in dishes { dish.id == id and @has(dish.name, mark) })
  }

  dishes.filter(dish => @has(dish.name, mark)).map(dish => dish.id)
}
