// These tests run the real server on a simulated network, disk and clock.
import json
import server/access_test { Customer }
import server/request_search
import server/scenarios { Reply, wait }
import ./model
import ./testing { Person, log_in, shop, sign_up }

with scenarios

pub fn with_server(scene: fn()) { scenarios.run(main, settings: testing.settings, scene) }

test "the server agrees with a plain model" (rounds: model.Rounds, fee: model.SmallFee) {
  set_time_limit(5m)
  with_drops = each(false, true)
  with_server(() => model.compare(rounds, fee, with_drops))
}

test "the server agrees with the plain model over 150 turns" {
  set_time_limit(2m)
  with_drops = each(false, true)
  with_server(() => model.compare(model.many_rounds(150), 29, with_drops))
}

// This runs many times, each with another crash, power loss, full disk or failed sync.
test "whatever fails, an acknowledged step is kept, and a retry pays nobody twice" {
  set_time_limit(5m)
  with_server(() => {
    head = log_in("head")
    (amal, bilal, project) = (head.enroll("amal"), head.enroll("bilal"), head.post_project(shop()))
    head.oversee_turn(project, amal, [1])
    bilal.begin_turn(project)
    (recording, accepting) = (head.with_key("record"), head.with_key("accept"))
    (recorded, accepted) = simulate(() => {
      (recording.record(project, bilal, [1, 2]), accepting.accept(project, [1, 2]))
    })

    if recorded.end is :status(200) { expect head.get(project).json_at("worker") == "null" }
    if accepted.end is :status(200) { expect head.get(project).text_at("status") == "accepted" }

    expect recording.record(project, bilal, [1, 2]).status() == 200
    expect accepting.accept(project, [1, 2]).status() == 200
    expect head.get("{project}/handovers").int_at("handovers.size") == 2
    expect amal.get("/me").int_at("earned") == 600 and bilal.get("/me").int_at("earned") == 400
  })
}

test "whatever fails, an acknowledged offer is kept, and a retry doesn't offer it twice" {
  set_time_limit(5m)
  with_server(() => {
    head = log_in("head")
    (amal, dana, project) = (head.enroll("amal"), head.enroll("dana"), head.post_project(shop()))
    head.oversee_turn(project, amal, [1, 2, 3])
    expect head.reopen(project, [1]).status() == 200 and head.offer(project, 1, 50).status() == 200
    (withdrawing, offering) = (head.with_key("withdraw"), head.with_key("offer"))
    (withdrawn, offered) =
      simulate(() => (withdrawing.withdraw_reward(project, 1), offering.offer(project, 1, 80)))

    if withdrawn.end is :status(200) { expect head.outcomes(project)[0] == "closed" }
    if offered.end is :status(200) { expect head.outcomes(project) == ["closed", "open"] }

    expect withdrawing.withdraw_reward(project, 1).status() == 200
    expect offering.offer(project, 1, 80).status() == 200
    head.oversee_turn(project, dana, [1, 2, 3])
    expect head.accept(project, [1, 2, 3]).status() == 200
    expect head.outcomes(project) == ["closed", "won by dana"]
    expect dana.get("/me").int_at("earned") == 80
  })
}

// Makes each kind of write to a project, under a key of its own, and returns the replies' bodies.
fn keyed_writes(head: Person, amal: Person) -> List<Text> {
  posts = ["post", "post another"].map(key => head.with_key(key).post("/projects", shop()))
  paths = posts.map(posted => "/projects/{posted.text_at("id")}")
  (done, canceled) = (paths[0], paths[1])
  var replies = posts
  replies.push(amal.with_key("claim another").add_claim(canceled))
  replies.push(amal.with_key("withdraw").withdraw_claim(canceled))
  replies.push(head.with_key("drop").drop_check(canceled, 3))
  replies.push(head.with_key("cancel").post("{canceled}/cancellation", `{}`))
  replies.push(amal.with_key("claim").add_claim(done))
  wait(6s)
  replies.push(amal.with_key("hand in").post("{done}/hand-in", `{}`))
  replies.push(head.with_key("record").record(done, amal, [1]))
  replies.push(head.with_key("correct").correct(done, 1, [1, 2, 3]))
  replies.push(head.with_key("reopen").reopen(done, [3]))
  replies.push(head.with_key("offer").offer(done, 3, 50))
  replies.push(head.with_key("withdraw reward").withdraw_reward(done, 1))
  replies.push(head.with_key("accept").accept(done, [1, 2], waived: [3]))
  expect replies.all(reply => reply.status() is 200 | 201)
  replies.map(reply => reply.body)
}

test "for as long as its token works, a retry gets the first reply and isn't done again" {
  set_time_limit(2m)
  with_server(() => {
    head = log_in("head")
    amal = head.enroll("amal")
    first = keyed_writes(head, amal)
    while head.get("/me").status() == 200 {
      expect keyed_writes(head, amal) == first
      expect head.get("/projects").int_at("projects.size") == 2
      wait(23h)
    }
  })
}

// A customer here is one student, whose skill nobody else has. They have a project at each stage.
fn set_up_customer(name: Str) -> Customer {
  password = "{name} password"
  _ = sign_up(name).post(
    "/password",
    json.object().put("password", password).put("new_password", password).finish(),
  )
  (head, student, spare) = (log_in("head"), log_in(name), log_in(name))
  _ = head.set_skills(student, "[\"{name.lower_ascii()}\"]")
  _ = head.set_role(student, "student")
  (skill, title) = (name.lower_ascii(), "Shop of {name}")
  terms = shop(skills: [skill], title: title)
  (done, canceled) = (head.post_project(terms), head.post_project(terms))
  current = head.post_project(terms)
  waiting = head.post_project(shop(window: 24h, skills: [skill], title: title))
  for project in [done, current, waiting] { _ = student.add_claim(project) }
  _ = (student.withdraw_claim(waiting), student.add_claim(waiting))
  wait(6s)
  _ = student.post("{current}/hand-in", "\{\"note\":\"From {name}\"}")
  _ = (head.record(done, student, [1]), head.correct(done, 1, [1, 2, 3]))
  _ = (head.reopen(done, [3]), head.offer(done, 3, 50), head.withdraw_reward(done, 1))
  _ = head.accept(done, [1, 2], waived: [3])
  _ = head.drop_check(canceled, 3)
  _ = head.post("{canceled}/cancellation", "\{}")
  Customer {
    people: [student.client],
    staff: [head.client],
    staff_only: [
      "/members/*",
      "POST /projects",
      "POST PUT /projects/:id/handovers/*",
      "/projects/:id/checks/*",
      "/projects/:id/reopening",
      "/projects/:id/rewards/*",
      "/projects/:id/acceptance",
      "/projects/:id/cancellation",
    ],
    leavers: [(spare.client, spare.client.new_request("POST", "/logout", ""))],
  }
}

test "each route keeps students' projects and earnings apart" {
  set_time_limit(5m)
  access_test.run(with_server, set_up_customer)
}

// This sends thousands of generated requests, and fails if one breaks a rule, panics or gets a 500.
test "no sequence of requests breaks a rule" (seed: request_search.Seed) {
  set_time_limit(5m)
  request_search.run(with_server, seed, set_up_customer)
}
