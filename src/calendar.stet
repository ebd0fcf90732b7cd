// The household's days, which follow Mumbai's clock.
import time
import time { Date }

// India has one time zone and no daylight saving.
const ahead_of_utc = 330m

// The cook can plan today and this many days after it.
pub const days_ahead_to_plan = 6

pub fn today(now: Moment) -> Date { time.date(now + ahead_of_utc) }

pub fn has_passed(date: Date, now: Moment) -> Bool {
  // Midnight in Mumbai is 18:30 UTC. Dates stop in 9999, so that year's last day never passes.
  claim if date.year < 9999 { result == (now >= date.start_of_day() + 18h + 30m) }

  date < today(now)
}

pub fn is_too_far_to_plan(date: Date, now: Moment) -> Bool {
  time.days_between(today(now), date) > days_ahead_to_plan
}

pub fn tomorrow(now: Moment) -> Date { today(now + 24h) }

pub fn is_morning(now: Moment) -> Bool { time.time_of_day(now + ahead_of_utc).hour < 12 }

pub fn coming_week(now: Moment) -> List<Date> {
  today(now).through(today(now + 24h * days_ahead_to_plan))
}
