// The routes that post and show projects.
import format { Flat }
import json { Json }
import server/http { Created, Reply, Request, Response, SignedIn, Staff }
import server/members { Members }
import server/verbs { Verbs }
import ./access { Viewer }
import ./credit
import ./paging { Wanted }
import ./project { Project, Status }
import ./records
import ./reward { Amount }
import ./state { database, State }
import ./terms { Terms, Weight }
import ./views { Summary }

pub fn add_routes(edit router: http.Router<Text>) {
  router.read("GET /projects", list)
  router.read("GET /projects/:id", show)

  // The longest terms fit in this even if every byte is escaped.
  router.with(http.Options { max_body: 400_000 }, group => group.write("POST /projects", post))
}

// `earned` tells a student, before they claim, that making this check pass would pay them no part
// of the fee.
pub data CheckView {
  number: Int,
  name: Text,
  weight: Weight,
  dropped: Bool,
  passing: Bool,
  earned: Bool,
  reward: Amount?,
}

pub CheckView is Json { writes_null = true }

pub data ProjectView is Json {
  summary: Flat<Summary>,
  description: Text,
  skills: List<Text>,
  claim_window_seconds: Int,
  checks: List<CheckView>,
}

pub fn view(everyone: Members, viewer: Viewer, id: Str, project: Project) -> ProjectView {
  terms = project.terms
  ProjectView {
    summary: Flat(views.summary(everyone, viewer, id, project)),
    description: terms.description,
    skills: terms.skills.map(skill => skill),
    claim_window_seconds: terms.claim_window_seconds,
    checks: check_views(viewer, project),
  }
}

pub fn check_views(viewer: Viewer, project: Project) -> List<CheckView> {
  claim result.size == project.terms.checks.size
  claim every index, check in project.terms.checks {
    result[index].number == index + 1
      and result[index].name == check.name
      and result[index].weight == check.weight
      and result[index].dropped == records.has_drop(project.drops, index + 1)
      and result[index].earned == credit.has_ever_passed(project.history, index + 1)
  }

  // An accepted project agrees with its statement, which shows the acceptance's own list.
  claim every index, shown in result {
    shown.passing
      == if project.stage is :accepted(acceptance) {
        acceptance.passing.has(index + 1)
      } else {
        project.history.last() is some(latest) and latest.still_passes(index + 1)
      }
  }

  claim every index, shown in result {
    shown.reward
      == if viewer.is_barred(project, index + 1) { none } else { project.open_amount(index + 1) }
  }

  offers = viewer.offers_in(project)
  var checks = List<CheckView>()
  for index, check in project.terms.checks {
    number = index + 1
    (passing, earned) = (project.passes(number), project.is_earned(number))
    checks.push(CheckView {
      number,
      name: check.name,
      weight: check.weight,
      dropped: project.is_dropped(number),
      passing,
      earned,
      reward: offers[index],
    })
  }

  checks
}

fn post(mentor: Staff<Text>, request: Request, terms: Terms) -> Response {
  database.write(request, mentor, (state, tx) => {
    (id, project) = (tx.new_id(), Project { terms })
    state.projects.insert(id, project)
    Created(view(tx.members, access.writer_for(state, tx), id, project)).respond()
  })
}

fn show(caller: SignedIn<Text>, request: Request, id: Str) -> ProjectView {
  claim if succeeds { view_for returned result }

  everyone = database.members()
  database.read(request, state => view_for(state, everyone, caller, id))
}

pub fn view_for(state: State, everyone: Members, caller: SignedIn<Text>, id: Str) -> ProjectView {
  viewer = access.viewer_for(state, caller)
  view(everyone, viewer, id, access.find_project(state, viewer, id))
}

data Filter is http.Query { status: Status? }

data ProjectPage { projects: List<Summary>, next: Text? }
ProjectPage is Json { writes_null = true }

fn list(caller: SignedIn<Text>, request: Request, wanted: Wanted, filter: Filter) -> ProjectPage {
  everyone = database.members()
  database.read(request, state => {
    viewer = access.viewer_for(state, caller)
    page = state.projects.all().reversed().page(wanted.from, wanted.limit, (id, project) => {
      listing(everyone, viewer, filter.status, id, project)
    })

    ProjectPage { projects: page.items, next: page.next }
  })
}

// Returns none if the project is left out of the viewer's list.
pub fn listing(
  everyone: Members,
  viewer: Viewer,
  wanted: Status?,
  id: Str,
  project: Project,
) -> Summary? {
  if wanted is some(status) and project.status() != status { return none }
  if viewer.may_see(project) { views.summary(everyone, viewer, id, project) } else { none }
}
