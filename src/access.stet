// Who may do what.

// The value is the member's role in server/members, where a higher role includes the lower ones.
pub table Role | rank: Int {
  student      | 0
  mentor       | 1
  admin        | 2
}
