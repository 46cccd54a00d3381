// What the tests share. Most of it is a school for scenario tests, with an admin called head.
import json { Json }
import server/scenarios { Reply, TestClient, anonymous, as_user, wait }
import ./records { Handover, Review }

pub const settings: List<Text> = ["ADMIN_NAME=head", "ADMIN_PASSWORD=head password"]

// A review and a handover, for tests that need no server.
pub const review = Review { mentor: "maha", at: Moment.epoch() }

pub fn turn(student: Str, take passing: List<Int>) -> Handover {
  Handover { student, passing, review }
}

data NewCheck { name: Text, weight: Int }

// Unlike the server's `Terms`, this can hold values that have to be refused.
data NewProject is Json {
  title: Text,
  fee: Int,
  skills: List<Text>,
  claim_window_seconds: Int,
  checks: List<NewCheck>,
}

// Returns a project's terms as JSON. Its checks are named "Check 1", "Check 2" and so on.
pub fn shop(
  weights: [Int] = [3, 2, 1],
  fee: Int = 1000,
  window: Duration = 5s,
  take skills: List<Text> = ["web"],
  title: Str = "Shop",
) -> Text {
  checks = List.filled_by(weights.size, i => NewCheck { name: "Check {i + 1}", weight: weights[i] })
  json.encode(NewProject { title, fee, skills, claim_window_seconds: window.seconds(), checks })
}

pub data Person { id: Text, client: TestClient }

fn enter(path: Str, name: Str) -> Person {
  reply = anonymous().post(path, "name={name}&password={name}+password", :form)
  Person { id: reply.text_at("id"), client: as_user(name).with_login(reply) }
}

pub fn sign_up(name: Str) -> Person { enter("/join", name) }

pub fn log_in(name: Str) -> Person { enter("/login", name) }

pub fn Person.with_key(self, key: Str) -> Person {
  Person { id: @id, client: @client.with_header("idempotency-key", key) }
}

pub fn Person.get(self, path: Str) -> Reply { @client.get(path) }

pub fn Person.post(self, path: Str, body: Str = "") -> Reply { @client.post(path, body) }

pub fn Person.set_skills(self, member: Person, skills: Str) -> Reply {
  @client.put("/members/{member.id}/skills", "\{\"skills\":{skills}}")
}

pub fn Person.set_role(self, member: Person, role: Str) -> Reply {
  @client.put("/members/{member.id}/role", "\{\"role\":\"{role}\"}")
}

// Signs up a student who qualifies for the shop.
pub fn Person.enroll(self, name: Str) -> Person {
  student = sign_up(name)
  expect @set_skills(student, `["web"]`).status() == 200
  student
}

// Returns the new project's path.
pub fn Person.post_project(self, terms: Str) -> Text {
  "/projects/{@post("/projects", terms).text_at("id")}"
}

pub fn Person.add_claim(self, project: Str) -> Reply { @client.put("{project}/claim", "") }

pub fn Person.withdraw_claim(self, project: Str) -> Reply { @client.delete("{project}/claim") }

// Claims the project, and waits for its window to end.
pub fn Person.begin_turn(self, project: Str) {
  expect @add_claim(project).status() == 200
  wait(6s)
}

data NewHandover is Json { student: Text, passing: List<Int>, number: Int? }

pub fn Person.record(
  self,
  project: Str,
  student: Person,
  take passing: List<Int>,
  number: Int? = none,
) -> Reply {
  @post("{project}/handovers", json.encode(NewHandover { student: student.id, passing, number }))
}

// Has the student take a whole turn, which ends with these checks passing.
pub fn Person.oversee_turn(self, project: Str, student: Person, take passing: List<Int>) {
  student.begin_turn(project)
  number = @get("{project}/handovers").int_at("handovers.size") + 1
  expect @record(project, student, passing, number).status() == 200
}

pub fn Person.accept(
  self,
  project: Str,
  take passing: List<Int>,
  take waived: List<Int> = [],
) -> Reply {
  body = json.object().put("passing", passing).put("waived", waived).finish()
  @post("{project}/acceptance", body)
}

pub fn Person.correct(self, project: Str, number: Int, take passing: List<Int>) -> Reply {
  @client.put("{project}/handovers/{number}", json.object().put("passing", passing).finish())
}

// The amounts in an accepted project's statement, in the order that their students began.
pub fn Person.amounts(self, project: Str) -> List<Int> {
  statement = @get("{project}/shares")
  List.filled_by(statement.int_at("shares.size"), i => statement.int_at("shares.{i}.amount"))
}

// A reply's status and error code, such as "409 final".
pub fn refusal(reply: Reply) -> Text { "{reply.status()} {reply.text_at("error")}" }

data NewReopening is Json { failing: List<Int>, number: Int? }

pub fn Person.reopen(self, project: Str, take failing: List<Int>, number: Int? = none) -> Reply {
  @post("{project}/reopening", json.encode(NewReopening { failing, number }))
}

pub fn Person.offer(self, project: Str, check: Int, amount: Int) -> Reply {
  @post("{project}/rewards", json.object().put("check", check).put("amount", amount).finish())
}

pub fn Person.withdraw_reward(self, project: Str, number: Int) -> Reply {
  @client.delete("{project}/rewards/{number}")
}

pub fn Person.drop_check(self, project: Str, number: Int) -> Reply {
  @client.delete("{project}/checks/{number}")
}

// Each reward's status in the history, with any winner, such as "closed" or "won by dana".
pub fn Person.outcomes(self, project: Str) -> List<Text> {
  history = @get("{project}/handovers")
  List.filled_by(history.int_at("rewards.size"), i => {
    status = history.text_at("rewards.{i}.status")
    if history.json_at("rewards.{i}.winner") == "null" { return status }
    "{status} by {history.text_at("rewards.{i}.winner.name")}"
  })
}

// The usual start of a test: the admin, three qualified students and a project that's just posted.
pub data Scene { head: Person, amal: Person, bilal: Person, dana: Person, project: Text }

pub fn new_scene(weights: [Int] = [3, 2, 1], fee: Int = 1000) -> Scene {
  head = log_in("head")
  (amal, bilal, dana) = (head.enroll("amal"), head.enroll("bilal"), head.enroll("dana"))
  Scene { head, amal, bilal, dana, project: head.post_project(shop(weights, fee)) }
}

pub fn Scene.turn(self, student: Person, take passing: List<Int>) {
  @head.oversee_turn(@project, student, passing)
}
