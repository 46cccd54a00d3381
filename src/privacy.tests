// Most of these tests run the server in two worlds that differ in what Amal has earned, and fail if
// any route tells another student something different.
import json
import server/scenarios { anonymous, wait }
import server/two_worlds
import ./main
import ./testing { Person, log_in, shop, sign_up }

with scenarios

const pages: List<Text> = [
  "/projects?limit=1", "/projects?status=accepted&limit=1", "/members?limit=1",
]

// Returns a project whose work the student has done, and that only they and mentors can see.
fn hidden_work(head: Person, student: Person, fee: Int) -> Text {
  expect head.set_skills(student, `["web","rare"]`).status() == 200
  project = head.post_project(shop(fee: fee, skills: ["rare"]))
  head.oversee_turn(project, student, [1])
  expect head.set_skills(student, `["web"]`).status() == 200
  project
}

// Enrolls a student who has used each route that a student writes by, since the comparison makes up
// its writes from those that it has seen.
fn enroll_outsider(head: Person, name: Str) -> Person {
  password = "{name} password"
  body = json.object().put("password", password).put("new_password", password).finish()
  expect head.enroll(name).post("/password", body).status() == 200

  student = log_in(name)
  (current, waiting) = (head.post_project(shop()), head.post_project(shop(window: 24h)))
  _ = (student.add_claim(waiting), student.withdraw_claim(waiting), student.add_claim(waiting))
  student.begin_turn(current)
  expect student.post("{current}/hand-in", `{"note":"Done"}`).status() == 200
  student
}

test "nobody can tell what Amal earned on a project that they can't see, even a past co-worker" {
  set_time_limit(5m)
  two_worlds.run(main.with_server, worlds => {
    head = log_in("head")
    (amal, bilal, stranger) =
      (head.enroll("amal"), enroll_outsider(head, "bilal"), sign_up("stranger"))
    together = head.post_project(shop())
    head.oversee_turn(together, amal, [1])
    head.oversee_turn(together, bilal, [1, 2])
    expect head.accept(together, [1, 2]).status() == 200

    hidden = hidden_work(head, amal, 700)
    outsiders = [bilal.client, stranger.client, anonymous()]
    _ = worlds.secretly(owner: amal.client, outsiders, () => head.accept(hidden, [1]))

    // Amal has earned more than Bilal in both worlds, and he can't tell how much more.
    (contested, waiting) = (head.post_project(shop()), head.post_project(shop(window: 24h)))
    for student in [amal, bilal] { _ = student.add_claim(contested) }
    _ = amal.add_claim(waiting)
    wait(6s)
    expect bilal.get(contested).text_at("worker.name") == "bilal"
    worlds.also_get(pages)
  })
}

// The first two students earn a check each, and then the third claims the project.
fn two_turns(head: Person, project: Str, first: Person, second: Person, third: Person) {
  head.oversee_turn(project, first, [1])
  head.oversee_turn(project, second, [1, 2])
  _ = third.add_claim(project)
}

test "a student who can see a project, but didn't work on it, can't tell how its fee was divided" {
  set_time_limit(5m)
  two_worlds.run(main.with_server, worlds => {
    head = log_in("head")
    (amal, bilal, dana) = (head.enroll("amal"), head.enroll("bilal"), enroll_outsider(head, "dana"))
    project = head.post_project(shop())
    _ = worlds.secretly_either(
      owner: amal.client,
      outsiders: [dana.client],
      () => {
        two_turns(head, project, amal, bilal, dana)
        head.accept(project, [2], waived: [1, 3])
      },
      () => {
        two_turns(head, project, bilal, amal, dana)
        head.accept(project, [2], waived: [1])
      },
    )

    worlds.also_get(pages)
  })
}

// Bilal breaks Amal's check, a reward is offered on it, and the third student repairs it.
fn rewarded_repair(head: Person, project: Str, amal: Person, bilal: Person, third: Person) {
  head.oversee_turn(project, amal, [1])
  head.oversee_turn(project, bilal, [2])
  expect head.offer(project, 1, 150).status() == 200
  head.oversee_turn(project, third, [1, 2])
}

test "a student who didn't work on a project can't tell whether anyone won its reward" {
  set_time_limit(5m)
  two_worlds.run(main.with_server, worlds => {
    head = log_in("head")
    (amal, bilal, dana) = (head.enroll("amal"), head.enroll("bilal"), enroll_outsider(head, "dana"))
    (unfinished, accepted) = (head.post_project(shop()), head.post_project(shop()))
    _ = worlds.secretly_either(
      owner: amal.client,
      outsiders: [dana.client],
      () => {
        for project in [unfinished, accepted] { rewarded_repair(head, project, amal, bilal, amal) }
        head.accept(accepted, [1, 2])
      },
      () => {
        for project in [unfinished, accepted] { rewarded_repair(head, project, amal, bilal, bilal) }
        head.accept(accepted, [1, 2])
      },
    )

    worlds.also_get(pages)
  })
}

test "a claimant who loses can't tell which of the others has earned least" {
  set_time_limit(5m)
  two_worlds.run(main.with_server, worlds => {
    head = log_in("head")
    (amal, bilal, dana) = (head.enroll("amal"), head.enroll("bilal"), enroll_outsider(head, "dana"))
    expect head.accept(hidden_work(head, bilal, 500), [1]).status() == 200
    expect head.accept(hidden_work(head, dana, 600), [1]).status() == 200
    hidden = hidden_work(head, amal, 700)
    _ = worlds.secretly(owner: amal.client, outsiders: [dana.client], () => head.accept(hidden, [
      1,
    ]))

    // The work goes to Bilal in one world, and to Amal in the other.
    project = head.post_project(shop())
    for student in [dana, amal, bilal] { _ = student.add_claim(project) }
    wait(6s)
    winner = if amal.get("/me").int_at("earned") == 0 { "amal" } else { "bilal" }
    expect head.get(project).text_at("worker.name") == winner
    worlds.also_get(pages)
  })
}

test "a claimant who loses is only told who won if they've worked on the project" {
  main.with_server(() => {
    head = log_in("head")
    (amal, bilal, dana) = (head.enroll("amal"), head.enroll("bilal"), head.enroll("dana"))
    project = head.post_project(shop())
    head.oversee_turn(project, bilal, [1])
    for student in [amal, bilal, dana] { _ = student.add_claim(project) }
    expect not bilal.get(project).contains(amal.id)

    wait(6s)
    expect bilal.get(project).text_at("worker.name") == "amal"
    expect dana.get(project).json_at("worker") == "null"
  })
}
