// What someone lastingly thinks of a dish. It goes by name alone, and knows nothing of ingredients.
import json { Json }
import ./lunch { DishName }

pub type Mark = usually | never

pub data Taste { key name: DishName, mark: Mark }

// The whole household may see all of a saved Taste.
pub Taste is Json

pub const max_tastes = 50

pub type Tastes = List<Taste> where it.size <= max_tastes
