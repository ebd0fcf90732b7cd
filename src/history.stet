// The past month's lunches. The best menu for the household can miss the same person day after
// day, and this is where that shows.
import fields
import time { Date }
import server/backend { Now, User }
import ../share/lunch { Lunch, total_minutes }
import ./calendar
import ./menus
import ./state { State }

pub data PastLunch { date: Date, dishes: Text, minutes: Int, tins: Int, uncovered: Text }

pub PastLunch is fields.Fields

// How many tins someone had, and how many of those held a dish that they'd ticked, a stand-in or
// nothing.
pub data Tally {
  key person_id: Text,
  name: Text,
  tins: Int,
  covered: Int,
  stand_ins: Int,
  empty: Int,
}

pub data History { lunches: List<PastLunch>, tallies: List<Tally> }

const days_shown = 30

export query past_month(_user: User, db: State, now: Now) -> History {
  (too_old, today) = (calendar.today(now - 24h * days_shown), calendar.today(now))
  recent = db.lunches.all().after(too_old).through(today).to_list().reversed()
  History {
    lunches: recent.map(((date, confirmed)) => PastLunch(date, confirmed)),
    tallies: tallies(db, recent.map(((_, confirmed)) => confirmed)),
  }
}

fn PastLunch.new(date: Date, confirmed: Lunch) -> PastLunch {
  PastLunch {
    date,
    dishes: menus.title(confirmed.menu),
    minutes: total_minutes(confirmed.menu),
    tins: confirmed.tins.size,
    uncovered: confirmed.uncovered_names().join(", "),
  }
}

// Whoever was missed most often comes first.
fn tallies(db: State, lunches: [Lunch]) -> List<Tally> {
  all_tins = lunches.flat_map(confirmed => confirmed.tins)
  db.people_by_name()
    .filter_map(((person_id, person)) => {
      theirs = all_tins.filter(tin => tin.person_id == person_id)
      if person.has_left or theirs.is_empty() { return none }
      some(Tally {
        person_id,
        name: person.name,
        tins: theirs.size,
        covered: theirs.count(tin => not tin.is_uncovered()),
        stand_ins: theirs.count(tin => tin.stand_in is not none),
        empty: theirs.count(tin => tin.is_empty()),
      })
    })
    .sorted_by(tally => tally.covered - tally.tins)
}
