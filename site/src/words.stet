// How the screens put things into words.
import locale
import time { Date }
import ../../share/lunch { Dish, StandIn, Tin }
import ../../share/taste { Mark }

pub fn weekday(date: Date, short: Bool = false) -> Text {
  locale.weekday_name(date.weekday(), short: short)
}

// Gives "Tuesday, 2 March".
pub fn full_date(date: Date) -> Text {
  "{weekday(date)}, {date.day} {locale.month_name(date.month)}"
}

pub fn day_name(date: Date, today: Date) -> Text {
  match time.days_between(today, date) {
    -1 => "Yesterday"
    0 => "Today"
    1 => "Tomorrow"
    else => weekday(date)
  }
}

// Gives "Poha, Thepla and Pulao".
pub fn list(items: [Text]) -> Text {
  if items.size <= 1 { return items.join("") }
  "{items[..items.size - 1].join(", ")} and {items[items.size - 1]}"
}

pub fn menu(dishes: [Dish]) -> Text { list(dishes.map(dish => "{dish.name}")) }

pub table mark(kind: Mark) -> Str {
  :usually => "Usually"
  :never   => "Never"
}

pub fn stand_in(filler: StandIn) -> Text { "{filler.dish_name()} (stand-in)" }

pub fn tin_contents(tin: Tin) -> Text {
  if tin.stand_in is some(filler) { return stand_in(filler) }
  if tin.dishes.is_empty() { "Not covered" } else { menu(tin.dishes) }
}
