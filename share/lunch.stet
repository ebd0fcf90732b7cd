// What the server and the page both know about a lunch. A form shows the message after a `where`.

// Nothing that's cooked for one day can take longer than the day.
pub type Minutes = Int where 1 <= it <= 1_440, "Enter a number of minutes from 1 to 1,440."

pub const max_offered = 8

pub type DishName = Text
  where not it.is_blank() and it.char_count() <= 40, "Name the dish in up to 40 characters."

pub data Dish { key id: Text, name: DishName, minutes: Minutes }
