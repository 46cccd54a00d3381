// Who may do what. A route that takes `Staff` is for mentors and admins.
import error
import json { Json }
import server/http { SignedIn, Staff }
import server/saved_state { Tx }
import ./project { Project }
import ./reward { Amount }
import ./state { Skills, State }

// The rank is the member's role in server/members, where a higher role includes the lower ones.
pub table Role | rank: Int {
  student      | 0
  mentor       | 1
  admin        | 2
}

pub Role is Json

pub fn role_with_rank(rank: Int) -> Role {
  Role.all.first_where(role => role.rank == rank) else panic("a member only gets a Role's rank")
}

pub fn require_admin(caller: Staff<Text>) {
  if caller.role < Role.admin.rank { fail error.forbidden("only an admin may do this") }
}

// Who is asking. A handler finds a project through one of these, and not in the table.
pub check Viewer { pub readonly id: Text, is_mentor: Bool, skills: Skills }

pub fn viewer_for(state: State, caller: SignedIn<Text>) -> Viewer {
  viewer_with(state, caller.id, caller.role)
}

// Use this inside a change, so that a proof of the rules knows who it's for.
pub fn writer_for(state: State, tx: Tx) -> Viewer { viewer_with(state, tx.user_id, tx.role) }

fn viewer_with(state: State, id: Str, rank: Int) -> Viewer {
  Viewer { id, is_mentor: rank >= Role.mentor.rank, skills: state.skills_of(id) }
}

// An insider may also see who worked on the project, and what they did.
pub fn Viewer.is_insider(self, project: Project) -> Bool {
  @is_mentor or project.was_worked_on_by(@id)
}

pub fn Viewer.may_see(self, project: Project) -> Bool {
  @is_insider(project) or project.terms.is_met_by(@skills) or project.claimants().has(@id)
}

// Returns each check's open reward, unless the viewer is a student who's already barred from it.
pub fn Viewer.offers_in(self, project: Project) -> List<Amount?> {
  claim result.size == project.terms.checks.size and every index, offer in result {
    offer == if @is_barred(project, index + 1) { none } else { project.open_amount(index + 1) }
  }

  offers = List.filled_by(project.terms.checks.size, index => project.reward_on(index + 1))

  // Only someone who has had a turn can be barred.
  if @is_mentor or not project.was_worked_on_by(@id) { return offers }
  reward.without_barred(offers, @id, project.history)
}

pub spec fn Viewer.is_barred(self, project: Project, check: Int) -> Bool {
  not @is_mentor and reward.has_bar(@id, check, project.history.size, project.history)
}

pub fn Viewer.total_offered(self, project: Project) -> Int {
  claim if not project.was_worked_on_by(@id) {
    result
      == if project.stage is :accepted(_) | :canceled(_) {
        0
      } else {
        reward.open_total(
          project.rewards, project.history, project.drops, project.terms.checks.size,
        )
      }
  }

  @offers_in(project).sum(offer => offer else 0)
}

// A project that the viewer may not see gets 404, as if it didn't exist.
pub fn find_project(state: State, viewer: Viewer, id: Str) -> Project {
  project = error.found(state.projects.get(id))
  if not viewer.may_see(project) { fail error.not_found() }
  project
}

pub fn find_as_insider(state: State, viewer: Viewer, id: Str) -> Project {
  project = find_project(state, viewer, id)
  if not viewer.is_insider(project) {
    fail error.forbidden("only mentors and those who worked on the project may see this")
  }

  project
}

pub fn Viewer.require_qualified_student(self, project: Project) {
  if @is_mentor or not project.terms.is_met_by(@skills) {
    fail error.forbidden("this takes a student who has the project's skills", code: "not_qualified")
  }

  // A former mentor could be paid for the checks that they left out of someone's handover.
  if project.was_judged_by(@id) {
    fail error.forbidden("you can't work on a project that you judged", code: "not_qualified")
  }
}

// A former student may become a mentor, and mustn't then judge a project that could pay them.
pub fn Viewer.require_impartial_mentor(self, project: Project) {
  if not @is_mentor or project.was_worked_on_by(@id) {
    fail error.forbidden("this takes a mentor who hasn't worked on the project", code: "own_work")
  }
}
