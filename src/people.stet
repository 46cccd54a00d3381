// The routes for members' roles, skills and earnings.
import error
import json { Json }
import server/http { Request, Response, SignedIn, Staff }
import server/members { Member }
import server/verbs { Verbs }
import ./access { Role }
import ./paging { Wanted }
import ./state { database, Skills, State }

pub fn add_routes(edit router: http.Router<Text>) {
  router.read("GET /me", show_self)
  router.read("GET /members", list)
  router.write("PUT /members/:id/skills", set_skills)
  router.write("PUT /members/:id/role", set_role)
}

pub data MemberView is Json { id: Text, name: Text, role: Role, skills: Skills, earned: Int }

pub fn view(state: State, member: Member) -> MemberView {
  claim result.id == member.id and result.earned == state.total_owed(member.id)

  MemberView {
    id: member.id,
    name: member.name,
    role: access.role_with_rank(member.role),
    skills: state.skills_of(member.id),
    earned: state.earned_by(member.id),
  }
}

fn show_self(caller: SignedIn<Text>, request: Request) -> MemberView {
  claim before view(_, member) { member.id == caller.id }
  claim if succeeds { view returned result }

  member = error.found(database.members().get(caller.id))
  database.read(request, state => view(state, member))
}

data MemberPage { members: List<MemberView>, next: Text? }
MemberPage is Json { writes_null = true }

fn list(_: Staff<Text>, request: Request, wanted: Wanted) -> MemberPage {
  page = database.members().list(wanted.from, wanted.limit)
  database.read(request, state => {
    MemberPage { members: page.items.map(member => view(state, member)), next: page.next }
  })
}

data NewSkills is Json { skills: Skills }

fn set_skills(mentor: Staff<Text>, request: Request, id: Str, new: NewSkills) -> Response {
  database.write(request, mentor, (state, tx) => {
    member = error.found(tx.members.get(id))
    state.skills.put(id, new.skills)
    http.json_of(200, view(state, member))
  })
}

data NewRole is Json { role: Role }

fn set_role(caller: Staff<Text>, request: Request, id: Str, new: NewRole) -> Response {
  access.require_admin(caller)
  database.write(request, caller, (state, tx) => {
    members.set_role(edit tx, id, new.role.rank, members.as_staff(caller), database)
    http.json_of(200, view(state, error.found(tx.members.get(id))))
  })
}
