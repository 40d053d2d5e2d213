// What someone is to the magazine. A role may call the routes of those with a lower rank, but only
// a subscriber can enter a contest.
import json { Json }

// The rank is what server/members stores, so a role has to keep its number.
pub table Role | rank: Int {
  visitor      | 0
  subscriber   | 1
  setter       | 2
  editor       | 3
  publisher    | 4
}

pub Role is Json

pub fn Role.of_rank(rank: Int) -> Role {
  Role.all.first_where(role => role.rank == rank) else panic("only a role's rank is ever stored")
}
