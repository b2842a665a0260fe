// Each account has one role, which is saved as its rank (`user.role`). An export that takes `Staff`
// in place of `User` refuses anyone below a stage manager. Leading a section isn't a role, since
// each section names its own leaders.

// The gap is for roles that are added later, since a saved rank can't change its meaning.
pub table Role  | rank: Int | label: Str      | with_article: Str {
  player        | 0         | "Player"        | "a player"
  stage_manager | 1         | "Stage manager" | "a stage manager"
  admin         | 5         | "Admin"         | "an admin"
}

pub fn with_rank(rank: Int) -> Role {
  Role.all.filter(role => role.rank <= rank).max_by(role => role.rank) else :player
}
