// Each account has one role, which is saved as its rank (`user.role`). The board are what Stet
// calls staff, so an export that takes `Staff` in place of `User` refuses anyone below them.
import calls

// Whoever joins by themselves is an applicant. Otherwise one person with ten addresses would have
// ten proposals.
pub table Role | label: Str {
  applicant    | "Applicant"
  member       | "Member"
  board        | "Board"
  admin        | "Admin"
}

// The gaps are for roles that are added later, since a saved rank can't change its meaning.
pub table Role.rank(self) -> Int {
  :applicant => 0
  :member    => 10
  :board     => 20
  :admin     => 30
}

// The rules go by rank, and a new account's is 0.
claim 0 == Role.applicant.rank() and 0 < Role.member.rank() < Role.board.rank() < Role.admin.rank()

// The page has no ranks, and goes by the order that the roles are listed in.
claim every a: Role {
  every b: Role { (Int(a) < Int(b)) == (a.rank() < b.rank()) }
}

pub fn with_rank(rank: Int) -> Role {
  Role.all.filter(role => role.rank() <= rank).max_by(role => role.rank()) else :applicant
}

pub fn is_at_least(rank: Int, least: Role) -> Bool { rank >= least.rank() }

pub fn check_at_least(rank: Int, least: Role) {
  if not is_at_least(rank, least) { fail calls.forbidden("You aren't allowed to do that.") }
}
