// The routes that post and show projects.
import json { Json }
import server/http { Created, Reply, Request, Response, SignedIn, Staff }
import server/verbs { Verbs }
import ./access
import ./paging { Wanted }
import ./project { Project }
import ./state { database }
import ./terms { Fee, Terms, Weight }

pub fn add_routes(edit router: http.Router<Text>) {
  router.read("GET /projects", list)
  router.read("GET /projects/:id", show)

  // The longest terms fit in this even if every byte is escaped.
  router.with(http.Options { max_body: 400_000 }, group => group.write("POST /projects", post))
}

data CheckView is Json { number: Int, name: Text, weight: Weight }

data ProjectView is Json {
  id: Text,
  title: Text,
  description: Text,
  fee: Fee,
  skills: List<Text>,
  claim_window_seconds: Int,
  checks: List<CheckView>,
}

fn view(id: Str, project: Project) -> ProjectView {
  terms = project.terms
  var checks = List<CheckView>()
  for index, check in terms.checks {
    checks.push(CheckView { number: index + 1, name: check.name, weight: check.weight })
  }

  ProjectView {
    id,
    title: terms.title,
    description: terms.description,
    fee: terms.fee,
    skills: terms.skills.map(skill => skill),
    claim_window_seconds: terms.claim_window_seconds,
    checks,
  }
}

fn post(mentor: Staff<Text>, request: Request, terms: Terms) -> Response {
  database.write(request, mentor, (state, tx) => {
    (id, project) = (tx.new_id(), Project { terms })
    state.projects.insert(id, project)
    Created(view(id, project)).respond()
  })
}

fn show(caller: SignedIn<Text>, request: Request, id: Str) -> ProjectView {
  database.read(request, state => {
    view(id, access.find_project(state, access.viewer_for(state, caller), id))
  })
}

data Summary is Json { id: Text, title: Text, fee: Fee }

data ProjectPage { projects: List<Summary>, next: Text? }
ProjectPage is Json { writes_null = true }

fn list(caller: SignedIn<Text>, request: Request, wanted: Wanted) -> ProjectPage {
  database.read(request, state => {
    viewer = access.viewer_for(state, caller)
    page = state.projects.all().reversed().page(wanted.from, wanted.limit, (id, project) => {
      if not viewer.may_see(project) { return none }
      some(Summary { id, title: project.terms.title, fee: project.terms.fee })
    })

    ProjectPage { projects: page.items, next: page.next }
  })
}
