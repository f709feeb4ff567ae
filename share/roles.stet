// Each account has one role, which is saved as its rank (`user.role`). An export that takes `Staff`
// in place of `User` refuses anyone below a coach.

// A saved rank can't change its meaning, so the gaps leave room for roles that are added later.
pub table Role | rank: Int | label: Str {
  newcomer     | 0         | "Newcomer"
  supporter    | 10        | "Supporter"
  runner       | 20        | "Runner"
  coach        | 30        | "Coach"
  head_coach   | 40        | "Head coach"
}

pub fn with_rank(rank: Int) -> Role {
  Role.all.filter(role => role.rank <= rank).max_by(role => role.rank) else :newcomer
}

pub fn Role.is_coach(self) -> Bool { @rank >= Role.coach.rank }
