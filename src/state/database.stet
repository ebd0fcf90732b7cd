// The store that keeps the State, and how it keeps accounts.
part of state

import server/members
import server/saved_state
import ../roles { Role }

pub const database = saved_state.Database<State>.new()

// Users sign in with an email address that they've shown is theirs. Their session is in a cookie.
pub const store_options: saved_state.Options = saved_state.Options {
  members: members.Options {
    token_transport: :cookie,
    names: :confirmed_emails,
    top_role: Role.cook.rank(),  // A cook who leaves can then be removed by another.
  },
}
