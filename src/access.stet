// Who may see and do what. Queries and mutations ask these functions, and don't test the user
// themselves. Every account belongs to the household, since only the cook's invitation makes one.
import calls
import server/backend { User }
import ./roles

pub table CooksJob | refusal: Str {
  offer            | "Only the cook can change the dishes or the minutes."
}

pub fn is_cook(user: User) -> Bool { roles.is_cook(user.role) }

pub fn permit(user: User, job: CooksJob) {
  if not is_cook(user) { fail calls.forbidden(job.refusal) }
}
