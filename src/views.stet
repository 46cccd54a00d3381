// What several routes send about a project.
import json { Json }
import server/members { Members }
import ./access { Viewer }
import ./project { Project, Status }
import ./terms { Fee }

pub data Person is Json { id: Text, name: Text }

pub fn person(everyone: Members, id: Str) -> Person {
  member = everyone.get(id) else panic("an account is never deleted")
  Person { id, name: member.name }
}

// A project in a list, or in the reply to a step. It doesn't say who else has claimed, and only
// tells insiders who has the work, since that shows who has earned less.
pub data Summary {
  id: Text,
  title: Text,
  fee: Fee,
  on_offer: Int,  // The sum of the rewards that the caller is shown.
  status: Status,
  worker: Person?,
  claims: Int,
  claimed_by_you: Bool,
  claims_close_at: Moment?,
}

pub Summary is Json { writes_null = true }

pub fn summary(everyone: Members, viewer: Viewer, id: Str, project: Project) -> Summary {
  claimants = project.claimants()
  worker = if viewer.is_insider(project) { project.worker() } else { none }
  Summary {
    id,
    title: project.terms.title,
    fee: project.terms.fee,
    on_offer: viewer.total_offered(project),
    status: project.status(),
    worker: worker.map(student => person(everyone, student)),
    claims: claimants.size,
    claimed_by_you: claimants.has(viewer.id),
    claims_close_at: project.claims_close_at(),
  }
}
