// What the server saves. Rows are held in memory, and each change is synced to a log on disk before
// the reply is sent.
import time { Date }
import server/private_rows { Private }
import server/store
import ../share/lunch { Dish, Lunch, Minutes, max_offered }
import ../share/taste { Tastes }

part state/eaters    // who wants a tiffin, and which of their ticks count
part state/specs     // the words that claims use
part state/rules     // what every change has to pass
part state/database  // the store and its options

// A form shows the message that follows each `where`.
pub type PersonName = Text
  where not it.is_blank() and it.char_count() <= 40, "Enter a name of up to 40 characters."

pub type NoteText = Text where it.char_count() <= 200, "Keep the note to 200 characters."

pub data Person {
  name: PersonName,
  helper_id: Text? = none,    // This is who ticks for someone who has no account.
  takes_tiffin: Bool = true,  // This is their habit, which they can depart from on any day.
  has_left: Bool = false,

  // The cook who sent their latest invitation. Earlier releases didn't save this.
  invited_by: Text? = none,
}

// What the cook can make for one day. `minutes` is all the time that there is.
pub data Offer { minutes: Minutes, dishes: List<Dish> = [] } where dishes.size <= max_offered

pub fn Offer.has_dish(self, id: Str) -> Bool { @dishes.any(dish => dish.id == id) }

// One person's answer for one day. `likes` and `unticks` have the ids of dishes, some of which may
// have been removed since. `wants_tiffin` is none while they follow their habit.
pub data Ballot { wants_tiffin: Bool?, likes: List<Text> = [], unticks: List<Text> = [] }

// A day that only follows someone's habit isn't a skip.
pub fn Ballot.is_skip(self) -> Bool { @wants_tiffin == false }

// A person's id is their account's, if they have one. A key that's a pair has a day and such an id.
pub type State {
  pub people: store.Table<Text, Person> = store.Table(),
  pub offers: store.Table<Date, Offer> = store.Table(),
  pub ballots: store.Table<(Date, Text), Ballot> = store.Table(),
  pub lunches: store.Table<Date, Lunch> = store.Table(),  // A day is here once it's confirmed.
  pub packed: store.Table<(Date, Text), Bool> = store.Table(),
  pub notes: store.Table<(Date, Text), Private<NoteText>> = store.Table(),
  pub tastes: store.Table<Text, Tastes> = store.Table(),
}

pub State is store.Tables
