// Each account has one role, which is saved as its rank (`user.role`). An export that takes `Staff`
// in place of `User` refuses everyone but a cook.

pub type Role = family | cook

// The gap is for roles that are added later, since a saved rank can't change its meaning.
pub table Role.rank(self) -> Int {
  :family => 0
  :cook   => 5
}

pub fn is_cook(rank: Int) -> Bool { rank >= Role.cook.rank() }

claim is_cook(Role.cook.rank()) and not is_cook(Role.family.rank())
