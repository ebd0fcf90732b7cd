// What the household sees of a day, and of the coming week.
import time { Date }
import server/backend { Now, User }
import ../share/lunch { Dish, Eater, Lunch, Minutes, Tin }
import ../share/taste { Marks }
import ./access
import ./calendar
import ./menus { Choice }
import ./notes { Note }
import ./state { Offer, State }

pub data Vote {
  minutes: Minutes,
  dishes: List<Dish>,
  eaters: List<Eater>,
  without_tin: List<Text>,  // These are names.
  marks: Map<Text, Marks>,  // This has everyone in the household, by id.
  suggestion: Choice,       // This has no dishes until someone can be covered.
  with_more_time: Choice?,
}

fn Vote.new(
  offer: Offer,
  eaters: List<Eater>,
  without_tin: List<Text>,
  marks: Map<Text, Marks>,
) -> Vote {
  claim result.is_outcome_of(offer, eaters) and result.without_tin == without_tin

  Offer { minutes, dishes } = offer
  suggestion = Choice(menus.suggest(dishes, minutes, eaters) else [], eaters)
  slower = menus.quickest_that_covers_more(dishes, eaters, suggestion.covered)
  Vote {
    minutes,
    dishes,
    eaters,
    without_tin,
    marks,
    suggestion,
    with_more_time: slower.map(it => Choice(it, eaters)),
  }
}

// The vote shows this offer and these ticks, and its suggestion and its hint are right for them.
spec fn Vote.is_outcome_of(self, offer: Offer, eaters: [Eater]) -> Bool {
  (@minutes, @dishes) == (offer.minutes, offer.dishes)
    and @eaters == eaters
    and menus.is_the_suggestion(@suggestion.dishes, offer.dishes, offer.minutes, eaters)
    and @suggestion.is_true_for(eaters)
    and menus.is_quickest_that_covers_more(
      @with_more_time?.dishes,
      offer.dishes,
      eaters,
      @suggestion.covered,
    )
    and (if @with_more_time is some(slower) { slower.is_true_for(eaters) })
}

// Something in a confirmed tin that its owner has since marked "never".
pub data Warning { person_id: Text, dish_name: Text }

pub data Packing { lunch: Lunch, packed_ids: List<Text>, warnings: List<Warning> }

fn Packing.new(db: State, date: Date, confirmed: Lunch, now: Moment) -> Packing {
  // Earlier releases let an empty tin be marked as packed.
  ids = confirmed.tins.filter(tin => not tin.is_empty()).map(tin => tin.person_id)
  Packing {
    lunch: confirmed,
    packed_ids: ids.filter(id => db.packed.get((date, id)) == true),
    warnings: warnings_for(db, date, confirmed, now),
  }
}

fn warnings_for(db: State, date: Date, confirmed: Lunch, now: Moment) -> List<Warning> {
  claim are_warnings_for(result, db, date, confirmed, now)

  if calendar.has_passed(date, now) { return [] }
  confirmed.tins.flat_map(tin => warnings_on(db, tin))
}

fn warnings_on(db: State, tin: Tin) -> List<Warning> {
  claim every warning: Warning {
    result.has(warning)
      == (warning.person_id == tin.person_id
        and tin.holds(warning.dish_name)
        and db.has_marked(tin.person_id, warning.dish_name, :never))
  }

  marks = db.marks(tin.person_id)
  tin.contents()
    .filter(name => marks.has(name, :never))
    .map(dish_name => Warning { person_id: tin.person_id, dish_name })
}

// Until its day has passed, a lunch warns of just what its tins hold against a "never".
spec fn are_warnings_for(
  warnings: [Warning],
  db: State,
  date: Date,
  saved: Lunch,
  now: Moment,
) -> Bool {
  if calendar.has_passed(date, now) { return warnings.size == 0 }
  every warning: Warning {
    Warning { person_id, dish_name } = warning
    warnings.has(warning)
      == (db.has_marked(person_id, dish_name, :never)
        and (any tin in saved.tins { tin.person_id == person_id and tin.holds(dish_name) }))
  }
}

// A day that passed unconfirmed is `unplanned`, whatever was offered.
pub type Stage = unplanned | voting(Vote) | confirmed(Packing)

// Someone whom the user may answer for.
pub data Voice { key id: Text, name: Text, is_me: Bool }

pub data Day {
  date: Date,
  today: Date,
  stage: Stage,
  voices: List<Voice>,
  notes: List<Note>,
  may_cook: Bool,
}

// With no date, this gives the day that the household is thinking about now.
export query day(user: User, db: State, now: Now, date: Date?) -> Day {
  claim succeeds and is_stage_of(result.stage, db, result.date, now)
  claim if date is some(asked) { succeeds and result.date == asked }

  // A day that passed without a lunch never shows a menu.
  claim if succeeds
      and calendar.has_passed(result.date, now)
      and db.lunches.row(result.date) is none {
    result.stage is :unplanned
  }

  // The cook gets the note of everyone who is in the household, or has a tin on that day.
  claim if succeeds and access.is_cook(user) {
    every id: Text {
      if db.has_note(result.date, id)
          and (db.people.row(id) is not none or db.has_tin(result.date, id)) {
        any note in result.notes {
          note.person_id == id and access.note(db, user, result.date, id) == note.text
        }
      }
    }
  }

  shown = date else current_date(db, now)
  can_be_planned =
    not calendar.has_passed(shown, now) and not calendar.is_too_far_to_plan(shown, now)
  Day {
    date: shown,
    today: calendar.today(now),
    stage: stage_of(db, shown, now),
    voices: voices_of(db, user),
    notes: notes.readable_by(user, db, shown),
    may_cook: access.is_cook(user) and can_be_planned,
  }
}

fn current_date(db: State, now: Moment) -> Date {
  today = calendar.today(now)
  if calendar.is_morning(now) and db.offers.has(today) { today } else { calendar.tomorrow(now) }
}

fn voices_of(db: State, user: User) -> List<Voice> {
  db.people_by_name()
    .filter(((id, person)) => access.speaks_for(user, id, person))
    .map(((id, person)) => Voice { id, name: person.name, is_me: id == user.id })
    .sorted_by(voice => not voice.is_me)
}

fn stage_of(db: State, date: Date, now: Moment) -> Stage {
  claim is_stage_of(result, db, date, now)

  if db.lunches.get(date) is some(confirmed) {
    return :confirmed(Packing(db, date, confirmed, now))
  }

  if calendar.has_passed(date, now) { return :unplanned }
  offer = db.offers.get(date) else return :unplanned
  marks = Map.of(db.people.all().keys(), id => (id, db.marks(id)))
  :voting(Vote(offer, db.eaters(date, offer), db.names_without_tin(date), marks))
}

// Once a day is confirmed it shows the saved lunch, whatever the other tables say by then. Only an
// open day is worked out from the household as it is now.
spec fn is_stage_of(stage: Stage, db: State, date: Date, now: Moment) -> Bool {
  match (db.lunches.row(date), db.offers.row(date)) {
    (some(saved), _) => stage is :confirmed(packing)
      and packing.lunch == saved
      and are_warnings_for(packing.warnings, db, date, saved, now)
    (none, some(offer)) if db.is_voting(date, now) => stage is :voting(vote)
      and vote.is_outcome_of(offer, db.eaters(date, offer))
      and vote.without_tin == db.names_without_tin(date)
    (none, _) => stage is :unplanned
  }
}

pub type Progress = unplanned | voting | confirmed
pub data WeekDay { key date: Date, progress: Progress }

export query week(_user: User, db: State, now: Now) -> List<WeekDay> {
  calendar.coming_week(now).map(date => WeekDay { date, progress: progress_of(db, date) })
}

fn progress_of(db: State, date: Date) -> Progress {
  if db.lunches.has(date) { return :confirmed }
  has_dishes = db.offers.get(date) is some(offer) and not offer.dishes.is_empty()
  if has_dishes { :voting } else { :unplanned }
}
