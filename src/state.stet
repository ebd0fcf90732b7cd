// What the server saves. Rows are held in memory, and each change is synced to a log on disk before
// the reply is sent.
import time { Date }
import server/members
import server/private_rows { Private }
import server/saved_state
import server/store
import ../share/lunch { Dish, Eater, Lunch, Minutes, max_offered }
import ../share/names
import ../share/taste { Mark, Marks, Tastes }
import ./calendar
import ./house_rules
import ./roles { Role }

// A form shows the message that follows each `where`.
pub type PersonName = Text
  where not it.is_blank() and it.char_count() <= 40, "Enter a name of up to 40 characters."

pub type NoteText = Text where it.char_count() <= 200, "Keep the note to 200 characters."

pub data Person {
  name: PersonName,
  helper_id: Text? = none,    // This is who ticks for someone who has no account.
  takes_tiffin: Bool = true,  // This is their habit, which they can depart from on any day.
  has_left: Bool = false,

  // The cook who sent their latest invitation. Earlier releases didn't save this.
  invited_by: Text? = none,
}

// What the cook can make for one day. `minutes` is all the time that there is.
pub data Offer { minutes: Minutes, dishes: List<Dish> = [] } where dishes.size <= max_offered

pub fn Offer.has_dish(self, id: Str) -> Bool { @dishes.any(dish => dish.id == id) }

// One person's answer for one day. `likes` and `unticks` have the ids of dishes, some of which may
// have been removed since. `wants_tiffin` is none while they follow their habit.
pub data Ballot { wants_tiffin: Bool?, likes: List<Text> = [], unticks: List<Text> = [] }

// A day that only follows someone's habit isn't a skip.
pub fn Ballot.is_skip(self) -> Bool { @wants_tiffin == false }

// A person's id is their account's, if they have one. A key that's a pair has a day and such an id.
pub type State {
  pub people: store.Table<Text, Person> = store.Table(),
  pub offers: store.Table<Date, Offer> = store.Table(),
  pub ballots: store.Table<(Date, Text), Ballot> = store.Table(),
  pub lunches: store.Table<Date, Lunch> = store.Table(),  // A day is here once it's confirmed.
  pub packed: store.Table<(Date, Text), Bool> = store.Table(),
  pub notes: store.Table<(Date, Text), Private<NoteText>> = store.Table(),
  pub tastes: store.Table<Text, Tastes> = store.Table(),
}

pub State is store.Tables

pub fn State.people_by_name(self) -> List<(Text, Person)> {
  // Each saved person is listed once, just as they were saved.
  claim every id: Text {
    if @people.row(id) is some(person) { result.has((id, person)) }
  }

  claim every (id, person) in result { @people.row(id) == person }
  claim result.all_distinct(((id, _)) => id)

  @people.all().to_list().sorted_by(((_, person)) => names.key(person.name))
}

// Whether nobody has this name, apart from the person with this id.
pub spec fn State.is_name_free(self, id: Str, name: Str) -> Bool {
  every other_id: Text {
    if other_id != id and @people.row(other_id) is some(other) {
      names.key(other.name) != names.key(name)
    }
  }
}

pub fn State.tastes_of(self, id: Str) -> Tastes { @tastes.get(id) else [] }

pub fn State.marks(self, id: Str) -> Marks {
  claim every name: Text {
    every mark: Mark { result.has(name, mark) == @has_marked(id, name, mark) }
  }

  Marks(@tastes_of(id))
}

pub fn State.ballot(self, date: Date, id: Str) -> Ballot {
  @ballots.get((date, id)) else Ballot { wants_tiffin: none }
}

// Someone who hasn't said keeps to their habit.
fn Ballot.asks_for_tin(self, person: Person) -> Bool { @wants_tiffin else person.takes_tiffin }

// Gives the ids of the dishes that count as ticked. Marks are never written into a ballot, so a
// tick is still there when a "never" is cleared.
fn State.ticks_that_count(self, date: Date, offer: Offer, person_id: Str) -> List<Text> {
  claim every id: Text { result.has(id) == @tick_counts(date, offer, person_id, id) }

  (ballot, marks) = (@ballot(date, person_id), @marks(person_id))
  usual_ids = marks.ids_marked(offer.dishes, :usually)
  never_ids = marks.ids_marked(offer.dishes, :never)
  offer.dishes.map(dish => dish.id).filter(id => {
    is_usual = usual_ids.has(id) and not ballot.unticks.has(id)
    (ballot.likes.has(id) or is_usual) and not never_ids.has(id)
  })
}

// Everyone who wants a tiffin on this day, in the order of their names.
pub fn State.eaters(self, date: Date, offer: Offer) -> List<Eater> {
  // Everyone who wants a tiffin is listed once, and nobody else is.
  claim every id: Text {
    if @wants_tiffin(date, id) {
      any eater in result { eater.id == id }
    }
  }

  claim every eater in result { @wants_tiffin(date, eater.id) }
  claim result.all_distinct(eater => eater.id)

  // Each has their own name, and just their own ticks that count.
  claim every eater in result { @people.row(eater.id)?.name == eater.name }
  claim every eater in result {
    every id: Text {
      eater.likes.has(id) == @tick_counts(date, offer, eater.id, id)
    }
  }

  @people_by_name().filter_map(((id, person)) => {
    if person.has_left or not @ballot(date, id).asks_for_tin(person) { return none }
    some(Eater { id, name: person.name, likes: @ticks_that_count(date, offer, id) })
  })
}

// The names of everyone else who hasn't left, in order.
pub fn State.names_without_tin(self, date: Date) -> List<Text> {
  // Just those who are in the household, and aren't among the eaters, are named.
  claim every id: Text {
    if @people.row(id) is some(person) and not person.has_left and not @wants_tiffin(date, id) {
      result.has(person.name)
    }
  }

  claim every name in result {
    any id: Text {
      @people.row(id) is some(person)
        and person.name == name
        and not person.has_left
        and not @wants_tiffin(date, id)
    }
  }

  @people_by_name()
    .filter(((id, person)) => not person.has_left and not @ballot(date, id).asks_for_tin(person))
    .map(((_, person)) => Text(person.name))
}

// The claims read the tables for themselves, so that they'd catch a slip in the code above.
pub spec fn State.wants_tiffin(self, date: Date, id: Str) -> Bool {
  person = @people.row(id) else return false
  not person.has_left and (@ballots.row((date, id))?.wants_tiffin else person.takes_tiffin)
}

pub spec fn State.has_ticked(self, date: Date, person_id: Str, dish_id: Str) -> Bool {
  @ballots.row((date, person_id)) is some(ballot) and ballot.likes.has(dish_id)
}

pub spec fn State.has_marked(self, person_id: Str, name: Str, mark: Mark) -> Bool {
  @tastes.row(person_id) is some(tastes)
    and (any taste in tastes {
      taste.mark == mark and names.key(taste.name) == names.key(name)
    })
}

pub spec fn State.has_unticked(self, date: Date, person_id: Str, dish_id: Str) -> Bool {
  @ballots.row((date, person_id)) is some(ballot) and ballot.unticks.has(dish_id)
}

pub spec fn State.has_marked_dish(self, offer: Offer, person_id: Str, id: Str, mark: Mark) -> Bool {
  any dish in offer.dishes { dish.id == id and @has_marked(person_id, dish.name, mark) }
}

// A dish on offer counts as ticked if they've ticked it, or it's a usual one that they haven't
// unticked. One that they never eat doesn't count either way.
pub spec fn State.tick_counts(self, date: Date, offer: Offer, person_id: Str, id: Str) -> Bool {
  is_usual = @has_marked_dish(offer, person_id, id, :usually)
  (any dish in offer.dishes { dish.id == id })
    and not @has_marked_dish(offer, person_id, id, :never)
    and (@has_ticked(date, person_id, id) or (is_usual and not @has_unticked(date, person_id, id)))
}

pub spec fn State.has_note(self, date: Date, person_id: Str) -> Bool {
  @notes.row((date, person_id))?.owner == person_id
}

pub spec fn State.has_tin(self, date: Date, person_id: Str) -> Bool {
  @lunches.row(date) is some(confirmed)
    and (any tin in confirmed.tins { tin.person_id == person_id })
}

pub spec fn State.is_voting(self, date: Date, now: Moment) -> Bool {
  @offers.row(date) is not none
    and @lunches.row(date) is none
    and not calendar.has_passed(date, now)
}

pub const database = saved_state.Database<State>.new()

// Users sign in with an email address that they've shown is theirs. Their session is in a cookie.
pub const store_options: saved_state.Options = saved_state.Options {
  members: members.Options {
    token_transport: :cookie,
    names: :confirmed_emails,
    top_role: Role.cook.rank(),  // A cook who leaves can then be removed by another.
  },
}

pub State is saved_state.Stored {
  keeps_members = true
  keeps_jobs = true
  staff_role = Role.cook.rank()

  // This runs after every change, whichever mutation made it. If a rule is broken, nothing is
  // saved. Each `proved require` has `stet prove` show that no mutation can break that rule.
  fn rules(before: State, after: State, edit tx: saved_state.Tx) {
    // A new table won't compile until it's listed here, as a reminder to give it a rule.
    State { people: _, offers: _, ballots: _, lunches: _, packed: _, notes: _, tastes: _ } = after

    kept_household = tx.keeps_rule(
      "only the cook changes who is in the household",
      house_rules.cook_keeps_house(before, after, tx),
    )
    proved require kept_household

    // A proof doesn't know that a change starts with no roles set, so see `access.over_accounts`.
    tx.guard_rule("only a cook gives or takes a role", house_rules.cook_gives_roles(tx))

    // These aren't proved, since a proof doesn't know what an account holds.
    tx.guard_rule(
      "only someone who has accepted, and hasn't left, is made a cook",
      house_rules.new_cooks_are_here(tx),
    )
    tx.guard_rule(
      "whoever leaves or comes back does so as family",
      house_rules.leavers_are_family(before, after, tx),
    )
    tx.guard_rule(
      "an invitation lasts only while its sender is a cook",
      house_rules.senders_are_cooks(after, tx),
    )

    kept_voices = tx.keeps_rule(
      "nobody gains a helper, or is left without one",
      house_rules.keeps_their_voice(before, after),
    )
    proved require kept_voices

    // This one isn't proved, since a proof doesn't know which ids have accounts.
    tx.guard_rule(
      "just those who have accounts answer for themselves",
      house_rules.voices_match_accounts(before, after, tx),
    )

    kept_names =
      tx.keeps_rule("no two people share a name", house_rules.no_namesakes(before, after))
    proved require kept_names

    kept_offers = tx.keeps_rule(
      "only the cook changes an offer, while its day is open",
      house_rules.cook_offers(before, after, tx),
    )
    proved require kept_offers

    kept_dishes = tx.keeps_rule(
      "no two of a day's dishes share a name",
      house_rules.no_twin_dishes(before, after),
    )
    proved require kept_dishes

    // This one isn't proved, since a proof doesn't know that a new id has never been used.
    tx.guard_rule(
      "a tick always stands for the same dish",
      house_rules.ticks_keep_their_meaning(before, after),
    )

    kept_ticks = tx.keeps_rule(
      "people change only their own ticks, while the day is open",
      house_rules.own_ticks(before, after, tx),
    )
    proved require kept_ticks

    kept_tastes = tx.keeps_rule(
      "people change only their own tastes",
      house_rules.own_tastes(before, after, tx),
    )
    proved require kept_tastes

    kept_confirmer = tx.keeps_rule(
      "only the cook confirms a menu, while its day is open",
      house_rules.cook_confirms(before, after, tx),
    )
    proved require kept_confirmer

    kept_lunches =
      tx.keeps_rule("a confirmed lunch never changes", house_rules.lunches_are_final(before, after))
    proved require kept_lunches

    kept_menus = tx.keeps_rule(
      "a confirmed menu is one to three offered dishes that fit the minutes",
      house_rules.menus_fit(before, after),
    )
    proved require kept_menus

    kept_tins =
      tx.keeps_rule("confirmed tins follow the ticks", house_rules.tins_follow_ticks(before, after))
    proved require kept_tins

    kept_stand_ins = tx.keeps_rule(
      "a stand-in is for someone uncovered, and is on the menu or else isn't on offer",
      house_rules.stand_ins_fill_gaps(before, after),
    )
    proved require kept_stand_ins

    kept_nevers = tx.keeps_rule(
      "no tin is confirmed holding what its owner never eats",
      house_rules.tins_respect_never(before, after),
    )
    proved require kept_nevers

    kept_packing = tx.keeps_rule(
      "only the cook packs a confirmed tin, and never an empty one",
      house_rules.cook_packs(before, after, tx),
    )
    proved require kept_packing

    kept_notes = tx.keeps_rule(
      "people change only their own notes, until the day has passed",
      house_rules.own_notes(before, after, tx),
    )
    proved require kept_notes
  }
}
