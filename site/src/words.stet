// How the screens put things into words.
import locale
import time { Date }

pub fn weekday(date: Date, short: Bool = false) -> Text {
  locale.weekday_name(date.weekday(), short: short)
}

// Gives "Tuesday, 2 March".
pub fn full_date(date: Date) -> Text {
  "{weekday(date)}, {date.day} {locale.month_name(date.month)}"
}

pub fn day_name(date: Date, today: Date) -> Text {
  match time.days_between(today, date) {
    -1 => "Yesterday"
    0 => "Today"
    1 => "Tomorrow"
    else => weekday(date)
  }
}
