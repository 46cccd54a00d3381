// Proves that a student learns nothing of who worked on a project, or of what it paid them, unless
// they worked on it too. Each function makes a reply, swaps a project for one that only differs in
// what's hidden, and makes the reply again. Nothing calls them, so add one for each new route.
import error
import server/http { Response, SignedIn }
import server/members { Member, Members }
import server/saved_state { Tx }
import ./acceptance
import ./access { Role, Viewer }
import ./claims
import ./handovers
import ./people
import ./project { Project, Status }
import ./projects
import ./queue
import ./records { Note }
import ./reward { Reward }
import ./state { State }
import ./views

// This doesn't call access.stet, or a mistake there would change the rule along with the code.
spec fn is_outsider(student: Str, project: Project) -> Bool {
  (every handover in project.history { handover.student != student }) and match project.stage {
    :in_progress(worker) | :handed_in(worker, _) => worker != student
    :accepted(acceptance) => (every share in acceptance.shares { share.student != student })
      and every win in acceptance.wins { win.student != student }
    :open | :claimed(_) | :complete | :canceled(_) => true
  }
}

// All that an outsider may know of a project is the same in both. Its workers, its other claimants,
// its other judges, its notes, the checks that were waived, every share and every win may differ.
spec fn look_alike(student: Str, a: Project, b: Project) -> Bool {
  is_outsider(student, a)
    and is_outsider(student, b)
    and a.has_judge(student) == b.has_judge(student)
    and a.terms == b.terms
    and (every check: Int {
      records.has_drop(a.drops, check) == records.has_drop(b.drops, check)
    })
    and a.history.size == b.history.size
    and (every turn, handover in a.history {
      handover.passing == b.history[turn].passing and every check: Int {
        handover.is_sent_back(check) == b.history[turn].is_sent_back(check)
      }
    })
    and have_same_terms(a.rewards, b.rewards)
    and match a.stage {
      :open => b.stage is :open
      :claimed(these) => b.stage is :claimed(those)
        and these.close_at == those.close_at
        and these.students.size == those.students.size
        and these.students.count(each => each == student)
          == those.students.count(each => each == student)
      :in_progress(_) => b.stage is :in_progress(_)
      :handed_in(_, _) => b.stage is :handed_in(_, _)
      :complete => b.stage is :complete
      :accepted(this) => b.stage is :accepted(that) and this.passing == that.passing
      :canceled(_) => b.stage is :canceled(_)
    }
}

// It's opaque because only `same_rewards` needs to look inside, and the other proofs here are
// quicker if they don't.
spec fn have_same_terms(these: [Reward], those: [Reward]) -> Bool {
  opaque

  these.size == those.size and every index, this in these {
    that = those[index]
    this.check == that.check
      and this.amount == that.amount
      and this.after == that.after
      and this.follows_reopening == that.follows_reopening
      and (this.withdrawal is none) == (that.withdrawal is none)
  }
}

// Whether a student mustn't notice if the project `secret_id` is swapped for `other`.
spec fn is_hidden_swap(
  state: State,
  student: Str,
  role: Int,
  secret_id: Str,
  other: Project,
) -> Bool {
  role == Role.student.rank
    and state.projects.row(secret_id) is some(secret)
    and look_alike(student, secret, other)
}

type Outcome<T> = replied(T) | refused(error.Error)

inline fn outcome<T>(reply: fn() -> T fails error.Error) -> Outcome<T> {
  :replied(reply() catch refusal { return :refused(refusal) })
}

inline fn trial(
  state: State,
  write: fn(edit State) -> Response fails error.Error,
) -> Outcome<Response> {
  var draft = copy state

  // allow(lost-edit): only the reply is compared
  outcome(() => write(edit draft))
}

pub fn showing_a_project_tells_nothing(
  edit state: State,
  everyone: Members,
  caller: SignedIn<Text>,
  id: Str,
  secret_id: Str,
  other: Project,
) -> ProofOnly<Bool> fails nothing {
  claim result

  spec is_hidden = is_hidden_swap(state, caller.id, caller.role, secret_id, other)
  proof {
    if is_hidden and state.projects.row(secret_id) is some(secret) {
      // A project's reply is its terms, its checks and its summary.
      same_check_views(access.viewer_for(state, caller), secret, other)
      same_summary(everyone, access.viewer_for(state, caller), secret_id, secret, other)
    }
  }

  before = outcome(() => projects.view_for(state, everyone, caller, id))
  state.projects.put(secret_id, other)
  after = outcome(() => projects.view_for(state, everyone, caller, id))
  proof_only(not is_hidden or identical(before, after))
}

pub fn a_history_tells_nothing(
  edit state: State,
  everyone: Members,
  caller: SignedIn<Text>,
  id: Str,
  secret_id: Str,
  other: Project,
) -> ProofOnly<Bool> fails nothing {
  claim result

  spec is_hidden = is_hidden_swap(state, caller.id, caller.role, secret_id, other)
  before = outcome(() => handovers.history_for(state, everyone, caller, id))
  state.projects.put(secret_id, other)
  after = outcome(() => handovers.history_for(state, everyone, caller, id))
  proof_only(not is_hidden or identical(before, after))
}

pub fn a_statement_tells_nothing(
  edit state: State,
  everyone: Members,
  caller: SignedIn<Text>,
  id: Str,
  secret_id: Str,
  other: Project,
) -> ProofOnly<Bool> fails nothing {
  claim result

  spec is_hidden = is_hidden_swap(state, caller.id, caller.role, secret_id, other)
  before = outcome(() => acceptance.statement_for(state, everyone, caller, id))
  state.projects.put(secret_id, other)
  after = outcome(() => acceptance.statement_for(state, everyone, caller, id))
  proof_only(not is_hidden or identical(before, after))
}

// A proof can't follow a page through a table that has changed, so this is about one row of it.
pub fn a_listing_tells_nothing(
  state: State,
  everyone: Members,
  caller: SignedIn<Text>,
  wanted: Status?,
  id: Str,
  secret: Project,
  other: Project,
) -> ProofOnly<Bool> {
  claim result

  spec is_hidden = caller.role == Role.student.rank and look_alike(caller.id, secret, other)
  proof {
    if is_hidden { same_rewards(caller.id, secret, other) }
  }

  viewer = access.viewer_for(state, caller)
  before = projects.listing(everyone, viewer, wanted, id, secret)
  after = projects.listing(everyone, viewer, wanted, id, other)
  proof_only(not is_hidden or identical(before, after))
}

pub fn my_earnings_tell_nothing(
  edit state: State,
  member: Member,
  secret_id: Str,
  other: Project,
) -> ProofOnly<Bool> {
  claim result

  spec is_hidden = is_hidden_swap(state, member.id, member.role, secret_id, other)
  proof {
    if is_hidden and state.projects.row(secret_id) is some(secret) {
      owes_an_outsider_nothing(member.id, secret)
      owes_an_outsider_nothing(member.id, other)
    }
  }

  before = people.view(state, member)
  state.projects.put(secret_id, other)
  after = people.view(state, member)
  proof_only(not is_hidden or identical(before, after))
}

pub fn a_claim_tells_nothing(
  edit state: State,
  tx: Tx,
  id: Str,
  secret_id: Str,
  other: Project,
) -> ProofOnly<Bool> fails nothing {
  claim result

  spec is_hidden = is_hidden_swap(state, tx.user_id, tx.role, secret_id, other)
  proof {
    if is_hidden and state.projects.row(secret_id) is some(secret) {
      prove secret.claimants().has(tx.user_id) == other.claimants().has(tx.user_id)
      prove not secret.was_worked_on_by(tx.user_id) and not other.was_worked_on_by(tx.user_id)
      same_rewards(tx.user_id, secret, other)
    }
  }

  before = trial(state, draft => claims.add_in(edit draft, tx, id))
  state.projects.put(secret_id, other)
  after = trial(state, draft => claims.add_in(edit draft, tx, id))
  proof_only(not is_hidden or identical(before, after))
}

pub fn withdrawing_a_claim_tells_nothing(
  edit state: State,
  tx: Tx,
  id: Str,
  secret_id: Str,
  other: Project,
) -> ProofOnly<Bool> fails nothing {
  claim result

  spec is_hidden = is_hidden_swap(state, tx.user_id, tx.role, secret_id, other)
  proof {
    if is_hidden
        and state.projects.row(secret_id)?.stage is some(:claimed(these))
        and other.stage is :claimed(those) {
      prove these.students.has(tx.user_id) == those.students.has(tx.user_id)
      prove these.students.filter(each => each != tx.user_id).size
        == these.students.size - these.students.count(each => each == tx.user_id)
      prove those.students.filter(each => each != tx.user_id).size
        == those.students.size - those.students.count(each => each == tx.user_id)
    }
  }

  proof {
    if is_hidden and state.projects.row(secret_id) is some(secret) {
      same_rewards(tx.user_id, secret, other)
    }
  }

  before = trial(state, draft => claims.withdraw_in(edit draft, tx, id))
  state.projects.put(secret_id, other)
  after = trial(state, draft => claims.withdraw_in(edit draft, tx, id))
  proof_only(not is_hidden or identical(before, after))
}

pub fn a_hand_in_tells_nothing(
  edit state: State,
  tx: Tx,
  id: Str,
  note: Note,
  secret_id: Str,
  other: Project,
) -> ProofOnly<Bool> fails nothing {
  claim result

  spec is_hidden = is_hidden_swap(state, tx.user_id, tx.role, secret_id, other)
  before = trial(state, draft => handovers.hand_in_to(edit draft, tx, id, note))
  state.projects.put(secret_id, other)
  after = trial(state, draft => handovers.hand_in_to(edit draft, tx, id, note))
  proof_only(not is_hidden or identical(before, after))
}

// Who is given the work does depend on earnings, but only on who has earned less than whom.
pub proof fn giving_out_tells_no_amount(a: State, b: State, everyone: Members, project: Project) {
  spec students = project.claimants()

  require identical(a.skills, b.skills)
  require every student in students {
    a.projects.count_by(it => it.worker, student) == b.projects.count_by(it => it.worker, student)
  }

  require every x in students {
    every y in students {
      (a.total_owed(x) < a.total_owed(y)) == (b.total_owed(x) < b.total_owed(y))
    }
  }

  claim if claims.next_worker(a, everyone, project) returns first
      and claims.next_worker(b, everyone, project) returns second {
    first == second
  }

  if claims.contenders(a, everyone, project) returns these
      and claims.contenders(b, everyone, project) returns those {
    same_qualified(a, b, everyone, project, students)
    prove every i, each in these {
      each.student == those[i].student and students.has(each.student)
    }

    queue.only_the_order_counts(these, those)
  }
}

proof fn same_qualified(a: State, b: State, everyone: Members, project: Project, students: [Text]) {
  require identical(a.skills, b.skills)

  claim students.filter(student => a.qualifies(everyone, student, project))
    == students.filter(student => b.qualifies(everyone, student, project))
}

proof fn owes_an_outsider_nothing(student: Str, project: Project) {
  require is_outsider(student, project)

  claim project.owes(student) == 0
}

// Whether a reward is open doesn't depend on who took the turns.
proof fn same_rewards(student: Str, a: Project, b: Project) {
  require look_alike(student, a, b)

  claim every check: Int {
    reward.open_amount(a.rewards, a.history, a.drops, check)
      == reward.open_amount(b.rewards, b.history, b.drops, check)
  }

  claim reward.open_total(a.rewards, a.history, a.drops, a.terms.checks.size)
    == reward.open_total(b.rewards, b.history, b.drops, b.terms.checks.size)

  prove every index, each in a.rewards {
    each.is_unsettled(a.history) == b.rewards[index].is_unsettled(b.history)
  }
}

proof fn same_check_views(viewer: Viewer, a: Project, b: Project) {
  require not viewer.is_insider(a), look_alike(viewer.id, a, b)

  claim if projects.check_views(viewer, a) returns these
      and projects.check_views(viewer, b) returns those {
    identical(these, those)
  }

  same_rewards(viewer.id, a, b)
}

proof fn same_summary(everyone: Members, viewer: Viewer, id: Str, a: Project, b: Project) {
  require not viewer.is_insider(a), look_alike(viewer.id, a, b)

  claim viewer.may_see(a) == viewer.may_see(b)
  claim if views.summary(everyone, viewer, id, a) returns this
      and views.summary(everyone, viewer, id, b) returns that {
    identical(this, that)
  }

  same_rewards(viewer.id, a, b)
  prove a.claimants().has(viewer.id) == b.claimants().has(viewer.id)
}
