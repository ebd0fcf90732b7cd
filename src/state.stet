// What the server saves. Rows are held in memory, and each change is synced to a log on disk before
// the reply is sent.
import time { Date }
import unicode
import server/members
import server/saved_state
import server/store
import ../share/lunch { Dish, Eater, Minutes, max_offered }
import ./calendar
import ./roles { Role }

// A form shows the message that follows each `where`.
pub type PersonName = Text
  where not it.is_blank() and it.char_count() <= 40, "Enter a name of up to 40 characters."

pub data Person {
  name: PersonName,
  helper_id: Text? = none,    // This is who ticks for someone who has no account.
  takes_tiffin: Bool = true,  // This is their habit, which they can depart from on any day.
  has_left: Bool = false,
}

// What the cook can make for one day. `minutes` is all the time that there is.
pub data Offer { minutes: Minutes, dishes: List<Dish> = [] } where dishes.size <= max_offered

pub fn Offer.has_dish(self, id: Str) -> Bool { @dishes.any(dish => dish.id == id) }

// One person's answer for one day. `likes` has the ids of dishes, some of which may have been
// removed since.
pub data Ballot { wants_tiffin: Bool, likes: List<Text> = [] }

pub type State {
  pub people: store.Table<Text, Person> = store.Table(),  // by account id, if they have one
  pub offers: store.Table<Date, Offer> = store.Table(),
  pub ballots: store.Table<(Date, Text), Ballot> = store.Table(),  // by day and person
}

pub State is store.Tables

pub fn State.people_by_name(self) -> List<(Text, Person)> {
  @people.all().to_list().sorted_by(((_, person)) => unicode.name_key(person.name))
}

// Someone who hasn't answered keeps to their habit.
pub fn State.ballot(self, date: Date, id: Str, person: Person) -> Ballot {
  @ballots.get((date, id)) else Ballot { wants_tiffin: person.takes_tiffin }
}

// Everyone who wants a tiffin on this day, in the order of their names.
pub fn State.eaters(self, date: Date, offer: Offer) -> List<Eater> {
  @people_by_name().filter_map(((id, person)) => {
    ballot = @ballot(date, id, person)
    if person.has_left or not ballot.wants_tiffin { return none }
    some(Eater { id, name: person.name, likes: ballot.likes.filter(it => offer.has_dish(it)) })
  })
}

pub const database = saved_state.Database<State>.new()

// Users sign in with an email address that they've shown is theirs. Their session is in a cookie.
pub const store_options: saved_state.Options = saved_state.Options {
  members: members.Options {
    token_transport: :cookie,
    names: :confirmed_emails,
    top_role: Role.cook.rank(),  // A cook who leaves can then be removed by another.
  },
}

pub State is saved_state.Stored {
  keeps_members = true
  keeps_jobs = true
  staff_role = Role.cook.rank()

  // This runs after every change, whichever mutation made it. If a rule is broken, nothing is
  // saved. Each `proved require` has `stet prove` show that no mutation can break that rule.
  fn rules(before: State, after: State, edit tx: saved_state.Tx) {
    State { people, offers, ballots } = after
    is_cook = roles.is_cook(tx.role)

    cook_keeps_house = people.all_changes(before.people, (id, old_person, new_person) => {
      is_cook
        or (before.speaks_for(tx, id)
          and old_person is some(was)
          and new_person is some(now)
          and (now.helper_id, now.has_left) == (was.helper_id, was.has_left))
    })

    kept_household =
      tx.keeps_rule("only the cook changes who is in the household", cook_keeps_house)
    proved require kept_household

    no_takeovers = people.all_changes(before.people, (_, old_person, new_person) => {
      was = old_person else return true
      now = new_person else return true
      was.helper_id is not none or now.helper_id is none
    })

    kept_voices = tx.keeps_rule("nobody who has an account is given a helper", no_takeovers)
    proved require kept_voices

    cook_offers = offers.all_changes(before.offers, (date, _, _) => {
      is_cook and not calendar.has_passed(date, tx.now)
    })

    kept_offers =
      tx.keeps_rule("only the cook changes an offer, while its day is open", cook_offers)
    proved require kept_offers

    own_ticks = ballots.all_changes(before.ballots, ((date, person_id), _, _) => {
      before.speaks_for(tx, person_id) and not calendar.has_passed(date, tx.now)
    })

    kept_ticks =
      tx.keeps_rule("people change only their own ticks, while the day is open", own_ticks)
    proved require kept_ticks
  }
}

// Whether the user who makes a change may answer for this person. access.stet decides that for the
// mutations, and the rules keep their own copy so that they can catch a slip there.
fn State.speaks_for(self, tx: saved_state.Tx, person_id: Str) -> Bool {
  person = @people.get(person_id) else return false
  match person.helper_id {
    some(helper_id) => tx.user_id == helper_id or roles.is_cook(tx.role)
    none => tx.user_id == person_id
  }
}
