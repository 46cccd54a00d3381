// What an accepted project owes each student, added up from its stored shares and wins.
part of project

// There are none until the project is accepted.
pub fn Project.shares(self) -> [Share] {
  if @stage is :accepted(acceptance) { acceptance.shares } else { [] }
}

// Nor is any reward paid until then.
pub fn Project.paid_wins(self) -> [Win] {
  if @stage is :accepted(acceptance) { acceptance.wins } else { [] }
}

pub fn Project.share_and_rewards_for(self, student: Str) -> Int {
  claim result == @owes(student)

  @share_for(student) + @rewards_for(student)
}

pub fn Project.share_for(self, student: Str) -> Int {
  claim result == @owes_of_fee(student)

  @shares().sum(share => if share.student == student { share.amount } else { 0 })
}

pub fn Project.rewards_for(self, student: Str) -> Int {
  claim result == @owes_in_rewards(student)

  @paid_wins().sum(win => if win.student == student { Int(win.amount) } else { 0 })
}

// What the project owes the student, for claims. It shares no code with `share_and_rewards_for`.
pub spec fn Project.owes(self, student: Str) -> Int {
  @owes_of_fee(student) + @owes_in_rewards(student)
}

pub spec fn Project.owes_of_fee(self, student: Str) -> Int {
  :accepted(acceptance) = @stage else return 0
  acceptance.shares.filter(share => share.student == student).sum(share => share.amount)
}

pub spec fn Project.owes_in_rewards(self, student: Str) -> Int {
  :accepted(acceptance) = @stage else return 0
  acceptance.wins.filter(win => win.student == student).sum(win => win.amount)
}

// Whether the check's earner, if it has one, was paid for it.
pub fn Acceptance.pays_for(self, check: CheckNumber, project: Project) -> Bool {
  @passing.has(check) or @waived.has(check) or project.is_dropped(check)
}

pub fn Acceptance.whole_weight(self) -> Int { @shares.sum(share => share.weight) }

pub fn Acceptance.weight_for(self, student: Str) -> Int {
  @shares.sum(share => if share.student == student { share.weight } else { 0 })
}
