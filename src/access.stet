// Who may do what. A route that takes `Staff` is for mentors and admins.
import error
import json { Json }
import server/http { Staff }

// The rank is the member's role in server/members, where a higher role includes the lower ones.
pub table Role | rank: Int {
  student      | 0
  mentor       | 1
  admin        | 2
}

pub Role is Json

pub fn role_with_rank(rank: Int) -> Role {
  Role.all.first_where(role => role.rank == rank) else panic("a member only gets a Role's rank")
}

pub fn require_admin(caller: Staff<Text>) {
  if caller.role < Role.admin.rank { fail error.forbidden("only an admin may do this") }
}
