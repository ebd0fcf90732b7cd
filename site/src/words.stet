// How the screens put things into words.
import locale
import time { Date }
import ../../share/lunch { Dish, StandIn, Tin }
import ../../share/taste { Mark }

pub fn weekday(date: Date, short: Bool = false) -> Text {
  locale.weekday_name(date.weekday(), short: short)
}

fn day_and_month(date: Date) -> Text { "{date.day} {locale.month_name(date.month)}" }

// Gives "Tuesday, 2 March".
pub fn full_date(date: Date) -> Text { "{weekday(date)}, {day_and_month(date)}" }

// Gives "2 March to 4 March, 8 March", for days that are in order.
pub fn dates(days: [Date]) -> Text {
  var runs = List<(Date, Date)>()
  for day in days {
    if runs.last() is some((_, last)) and time.days_between(last, day) == 1 {
      runs[runs.size - 1].1 = day
    } else {
      runs.push((day, day))
    }
  }

  runs.map(((first, last)) => span(first, last)).join(", ")
}

fn span(first: Date, last: Date) -> Text {
  if first == last { return day_and_month(first) }
  "{day_and_month(first)} to {day_and_month(last)}"
}

pub fn day_name(date: Date, today: Date) -> Text {
  match time.days_between(today, date) {
    -1 => "Yesterday"
    0 => "Today"
    1 => "Tomorrow"
    else => weekday(date)
  }
}

// Gives "Poha, Thepla and Pulao".
pub fn list(items: [Text]) -> Text {
  if items.size <= 1 { return items.join("") }
  "{items[..items.size - 1].join(", ")} and {items[items.size - 1]}"
}

pub fn menu(dishes: [Dish]) -> Text { list(dishes.map(dish => "{dish.name}")) }

pub table mark(kind: Mark) -> Str {
  :usually => "Usually"
  :never   => "Never"
}

pub fn stand_in(filler: StandIn) -> Text { "{filler.dish_name()} (stand-in)" }

pub fn tin_contents(tin: Tin) -> Text {
  if tin.stand_in is some(filler) { return stand_in(filler) }
  if tin.is_uncovered() { "Not covered" } else { menu(tin.dishes) }
}
