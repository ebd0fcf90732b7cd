// What each rule in `State.rules` means. Each compares the State before a change with the one after
// it. They don't ask access.stet or day_checks.stet what's allowed, so they can catch a slip there.
import time { Date }
import server/saved_state { Tx }
import ../share/lunch { Dish, Lunch }
import ../share/names
import ./access
import ./calendar
import ./roles { is_cook }
import ./state { State }

// Anyone else can only change the name and the habit of someone whom they speak for.
pub fn cook_keeps_house(before: State, after: State, tx: Tx) -> Bool {
  after.people.all_changes(before.people, (id, old_person, new_person) => {
    is_cook(tx.role)
      or (speaks_for(before, tx, id)
        and old_person is some(was)
        and new_person is some(now)
        and (now.helper_id, now.has_left, now.invited_by)
          == (was.helper_id, was.has_left, was.invited_by))
  })
}

pub fn cook_gives_roles(tx: Tx) -> Bool { tx.members.new_roles().is_empty() or is_cook(tx.role) }

pub fn new_cooks_are_here(tx: Tx) -> Bool {
  tx.members.new_roles()
    .all(given => not is_cook(given.role) or access.can_sign_in(tx.members, given.id))
}

// Coming back counts too, since earlier releases left a cook's role with someone who had left.
pub fn leavers_are_family(before: State, after: State, tx: Tx) -> Bool {
  after.people.all_changes(before.people, (id, old_person, new_person) => {
    (old_person?.has_left == true) == (new_person?.has_left == true)
      or not access.has_cooks_role(tx.members, id)
  })
}

// This looks at everyone, since a change can end a cook's role without touching any row.
pub fn senders_are_cooks(after: State, tx: Tx) -> Bool {
  for row in after.people.all() {
    sender = row.value().invited_by else continue
    if access.is_invited(tx.members, row.key()) and not access.is_serving_cook(tx.members, sender) {
      return false
    }
  }

  true
}

// With no helper and no account, a person would have nobody who could tick for them.
pub fn keeps_their_voice(before: State, after: State) -> Bool {
  after.people.all_changes(before.people, (_, old_person, new_person) => {
    was = old_person else return true
    now = new_person else return true
    (was.helper_id is none) == (now.helper_id is none)
  })
}

// This covers those who are added or removed. Only access.stet may look up an account.
pub fn voices_match_accounts(before: State, after: State, tx: Tx) -> Bool {
  after.people.all_changes(before.people, (id, old_person, new_person) => {
    if old_person is not none and new_person is not none { return true }
    speaks_for_themselves = new_person is some(now) and now.helper_id is none
    speaks_for_themselves == access.has_account(tx.members, id)
  })
}

pub fn no_namesakes(before: State, after: State) -> Bool {
  after.people.all_changes(before.people, (id, old_person, new_person) => {
    name = new_person?.name else return true
    old_person?.name == name or not has_namesake(after, id, name)
  })
}

fn has_namesake(db: State, id: Str, name: Str) -> Bool {
  claim result != db.is_name_free(id, name)

  for (other_id, other) in db.people.all().to_list() {
    prove db.people.row(other_id) is some(saved) and identical(saved, other)
    if other_id != id and names.key(other.name) == names.key(name) { return true }
  }

  false
}

pub fn cook_offers(before: State, after: State, tx: Tx) -> Bool {
  after.offers.all_changes(before.offers, (date, _, _) => {
    is_cook(tx.role) and is_open(before, tx, date)
  })
}

// A proof starts from any rows at all, so this only blames the change that brings in a twin.
pub fn no_twin_dishes(before: State, after: State) -> Bool {
  after.offers.all_changes(before.offers, (_, old_offer, new_offer) => {
    now = new_offer else return true
    has_no_twins(now.dishes) or (old_offer is some(was) and not has_no_twins(was.dishes))
  })
}

fn has_no_twins(dishes: [Dish]) -> Bool {
  every i in 0..dishes.size {
    every j in 0..i { names.key(dishes[i].name) != names.key(dishes[j].name) }
  }
}

// A tick holds only an id, so that id has to stand for the same dish for as long as it's offered.
// Ticks outlast a removed dish, so nor can a new dish take an id that someone has ticked or
// unticked.
pub fn ticks_keep_their_meaning(before: State, after: State) -> Bool {
  after.offers.all_changes(before.offers, (date, old_offer, new_offer) => {
    (old_dishes, new_dishes) = (old_offer?.dishes else [], new_offer?.dishes else [])
    dishes = old_dishes + new_dishes
    ticked =
      before.ballots.all().under(date).values().flat_map(ballot => ballot.likes + ballot.unticks)
    dishes.all(dish => dishes.all(other => other.id != dish.id or other.name == dish.name))
      and new_dishes.all(dish => not ticked.has(dish.id) or old_dishes.any(it => it.id == dish.id))
  })
}

pub fn own_ticks(before: State, after: State, tx: Tx) -> Bool {
  after.ballots.all_changes(before.ballots, ((date, person_id), _, _) => {
    speaks_for(before, tx, person_id) and is_open(before, tx, date)
  })
}

pub fn own_tastes(before: State, after: State, tx: Tx) -> Bool {
  after.tastes.all_changes(before.tastes, (person_id, _, _) => speaks_for(before, tx, person_id))
}

pub fn cook_confirms(before: State, after: State, tx: Tx) -> Bool {
  after.lunches.all_changes(before.lunches, (date, _, _) => {
    is_cook(tx.role) and is_open(before, tx, date)
  })
}

pub fn lunches_are_final(before: State, after: State) -> Bool {
  after.lunches.all_old_rows(before.lunches, _ => false)
}

// A menu may take each offered dish once.
pub fn menus_fit(before: State, after: State) -> Bool {
  after.lunches.all_changes(before.lunches, (date, _, confirmed) => {
    menu = confirmed?.menu else return true
    offer = after.offers.get(date) else return false
    1 <= menu.size <= 3
      and menu.all(dish => offer.dishes.has(dish))
      and menu.all(dish => menu.count(it => it == dish) <= offer.dishes.count(it => it == dish))
      and menu.sum(dish => dish.minutes) <= offer.minutes
  })
}

// This reads the ticks that are saved along with the lunch, since one change could edit both.
pub fn tins_follow_ticks(before: State, after: State) -> Bool {
  after.lunches.all_changes(before.lunches, (date, _, new_lunch) => {
    confirmed = new_lunch else return true
    offer = after.offers.get(date) else return false
    confirmed.without_stand_ins() == Lunch(confirmed.menu, after.eaters(date, offer))
  })
}

pub fn stand_ins_fill_gaps(before: State, after: State) -> Bool {
  after.lunches.all_changes(before.lunches, (date, _, new_lunch) => {
    confirmed = new_lunch else return true
    offer = after.offers.get(date) else return false
    confirmed.tins.all(tin => match tin.stand_in {
      none => true
      some(:dish(dish)) => tin.dishes.is_empty() and confirmed.menu.has(dish)
      some(:shelf(name)) =>
        tin.dishes.is_empty() and offer.dishes.all(dish => names.key(dish.name) != names.key(name))
    })
  })
}

// This looks at what's in each tin, and not at the ticks that put it there.
pub fn tins_respect_never(before: State, after: State) -> Bool {
  after.lunches.all_changes(before.lunches, (_, _, new_lunch) => {
    confirmed = new_lunch else return true
    confirmed.tins.all(
      tin => tin.dishes.all(dish => not never_eats(after, tin.person_id, dish.name))
        and not (tin.stand_in is some(it) and never_eats(after, tin.person_id, it.dish_name()))
    )
  })
}

fn never_eats(db: State, person_id: Str, name: Str) -> Bool {
  claim result == db.has_marked(person_id, name, :never)

  tastes = db.tastes.get(person_id) else return false
  tastes.any(taste => taste.mark is :never and names.key(taste.name) == names.key(name))
}

pub fn cook_packs(before: State, after: State, tx: Tx) -> Bool {
  after.packed.all_changes(before.packed, ((date, person_id), _, is_packed) => {
    is_cook(tx.role)
      and not calendar.has_passed(date, tx.now)
      and before.lunches.get(date) is some(confirmed)
      and confirmed.tins.any(tin => {
        has_food = tin.dishes.size > 0 or tin.stand_in is not none
        tin.person_id == person_id and (has_food or is_packed != true)
      })
  })
}

// A note that was saved with any other owner could never be opened.
pub fn own_notes(before: State, after: State, tx: Tx) -> Bool {
  after.notes.all_changes(before.notes, ((date, person_id), _, new_note) => {
    speaks_for(before, tx, person_id)
      and not calendar.has_passed(date, tx.now)
      and (new_note is none or new_note?.owner == person_id)
  })
}

fn is_open(db: State, tx: Tx, date: Date) -> Bool {
  not db.lunches.has(date) and not calendar.has_passed(date, tx.now)
}

fn speaks_for(db: State, tx: Tx, person_id: Str) -> Bool {
  person = db.people.get(person_id) else return false
  match person.helper_id {
    some(helper_id) => tx.user_id == helper_id or is_cook(tx.role)
    none => tx.user_id == person_id
  }
}
