// What the server saves. Rows are held in memory, and each change is synced to a log on disk before
// the reply is sent.
import time { Date }
import server/members
import server/saved_state
import server/store
import ../share/lunch { Dish, Minutes, max_offered }
import ./calendar
import ./roles { Role }

// A form shows the message that follows each `where`.
pub type UserName = Text
  where not it.is_blank() and it.char_count() <= 100, "Enter a name of up to 100 characters."

// What the cook can make for one day. `minutes` is all the time that there is.
pub data Offer { minutes: Minutes, dishes: List<Dish> = [] } where dishes.size <= max_offered

pub type State {
  // By user id. Show these to others, and not email addresses.
  pub names: store.Table<Text, UserName> = store.Table(),
  pub offers: store.Table<Date, Offer> = store.Table(),
}

pub State is store.Tables

pub const database = saved_state.Database<State>.new()

// Users sign in with an email address that they've shown is theirs. Their session is in a cookie.
pub const store_options: saved_state.Options = saved_state.Options {
  members: members.Options {
    token_transport: :cookie,
    names: :confirmed_emails,
    top_role: Role.cook.rank(),  // A cook who leaves can then be removed by another.
  },
}

pub State is saved_state.Stored {
  keeps_members = true
  keeps_jobs = true
  staff_role = Role.cook.rank()

  // This runs after every change, whichever mutation made it. If a rule is broken, nothing is
  // saved. Each `proved require` has `stet prove` show that no mutation can break that rule.
  fn rules(before: State, after: State, edit tx: saved_state.Tx) {
    State { names, offers } = after
    is_cook = roles.is_cook(tx.role)

    only_own_name = names.all_changes(before.names, (member_id, _, _) => member_id == tx.user_id)
    tx.guard_rule("only the cook can set someone else's name", only_own_name or is_cook)

    cook_offers = offers.all_changes(before.offers, (date, _, _) => {
      is_cook and not calendar.has_passed(date, tx.now)
    })

    kept_offers =
      tx.keeps_rule("only the cook changes an offer, while its day is open", cook_offers)
    proved require kept_offers
  }
}
