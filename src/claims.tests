import tasks
import server/scenarios { move_clock, power_loss, start, wait }
import ./main
import ./testing { Person, Scene, log_in, new_scene, refusal, shop, sign_up }

with scenarios

test "only a student who qualifies can claim" {
  main.with_server(() => {
    Scene { head, amal, project, .. } = new_scene()
    expect sign_up("stranger").add_claim(project).status() == 404
    expect head.set_skills(head, `["web"]`).status() == 200
    expect head.add_claim(project).status() == 403
    expect amal.add_claim(project).json_at("claimed_by_you") == "true"
  })
}

test "the first claim opens the window, and it ends when the last is withdrawn" {
  main.with_server(() => {
    Scene { head, amal, bilal, project, .. } = new_scene()
    first = amal.add_claim(project)
    expect first.is_time_near("claims_close_at", 5s)

    wait(1s)
    expect bilal.add_claim(project).text_at("claims_close_at") == first.text_at("claims_close_at")
    expect amal.add_claim(project).int_at("claims") == 2
    expect amal.withdraw_claim(project).int_at("claims") == 1
    expect refusal(amal.withdraw_claim(project)) == "409 not_claimed"
    expect bilal.withdraw_claim(project).json_at("claims_close_at") == "null"
  })
}

test "a tie goes to the claimant with less in hand, and then to the earlier claim" {
  main.with_server(() => {
    head = log_in("head")
    (amal, bilal) = (head.enroll("amal"), head.enroll("bilal"))
    for expected in ["bilal", "amal", "bilal"] {
      project = head.post_project(shop())
      for student in [bilal, amal] { _ = student.add_claim(project) }
      wait(4s)
      expect head.get(project).text_at("status") == "open"
      wait(2s)
      expect head.get(project).text_at("worker.name") == expected
    }

    expect head.get("/projects?status=in_progress").int_at("projects.size") == 3
    expect head.get("/projects?status=open").int_at("projects.size") == 0
  })
}

test "work that's been handed in is still in hand, until a mentor records it" {
  main.with_server(() => {
    head = log_in("head")
    (amal, bilal, first) = (head.enroll("amal"), head.enroll("bilal"), head.post_project(shop()))
    amal.begin_turn(first)
    expect amal.post("{first}/hand-in", `{}`).status() == 200
    second = head.post_project(shop())
    for student in [amal, bilal] { _ = student.add_claim(second) }
    wait(6s)
    expect head.get(second).text_at("worker.name") == "bilal"

    expect head.record(first, amal, [1]).status() == 200
    for student in [bilal, amal] { _ = student.add_claim(first) }
    wait(6s)
    expect head.get(first).text_at("worker.name") == "amal"
  })
}

test "a claimant who has lost a skill can still see the project, and withdraw" {
  main.with_server(() => {
    Scene { head, amal, project, .. } = new_scene()
    _ = (amal.add_claim(project), head.set_skills(amal, "[]"))
    expect amal.get(project).json_at("claimed_by_you") == "true"
    expect amal.withdraw_claim(project).int_at("claims") == 0
    expect amal.get(project).status() == 404
  })
}

test "a project takes no claims after 200 handovers, and can still be accepted" {
  set_time_limit(2m)
  main.with_server(() => {
    Scene { head, amal, project, .. } = new_scene()
    for _ in 0..200 { head.oversee_turn(project, amal, [1]) }
    expect refusal(amal.add_claim(project)) == "409 too_many_handovers"
    expect head.accept(project, [1]).status() == 200
  })
}

test "a claimant who no longer qualifies is passed over" {
  main.with_server(() => {
    head = log_in("head")
    (amal, bilal) = (head.enroll("amal"), head.enroll("bilal"))
    (both, alone) = (head.post_project(shop()), head.post_project(shop()))
    _ = (amal.add_claim(both), bilal.add_claim(both), amal.add_claim(alone))
    _ = head.set_skills(amal, "[]")
    wait(6s)
    expect head.get(both).text_at("worker.name") == "bilal"
    expect head.get(alone).text_at("status") == "open" and head.get(alone).int_at("claims") == 0
  })
}

test "a claimant who is a mentor when the window ends is passed over" {
  main.with_server(() => {
    head = log_in("head")
    (amal, bilal, dana) = (head.enroll("amal"), head.enroll("bilal"), head.enroll("dana"))
    (both, alone) = (head.post_project(shop()), head.post_project(shop()))
    for student in [amal, dana, bilal] { _ = student.add_claim(both) }
    for student in [amal, dana] { _ = student.add_claim(alone) }
    _ = (head.set_role(amal, "mentor"), head.set_role(dana, "admin"))
    wait(6s)
    expect head.get(both).text_at("worker.name") == "bilal"
    expect head.get(alone).text_at("status") == "open" and head.get(alone).int_at("claims") == 0
  })
}

test "a claimant who is a student again when the window ends keeps their place" {
  main.with_server(() => {
    Scene { head, amal, bilal, project, .. } = new_scene()
    for student in [amal, bilal] { _ = student.add_claim(project) }
    for role in ["mentor", "student"] { expect head.set_role(amal, role).status() == 200 }
    wait(6s)
    expect head.get(project).text_at("worker.name") == "amal"
  })
}

test "claims made at once all count, and one of them gets the work after a power loss" {
  main.with_server(() => {
    head = log_in("head")
    students = ["amal", "bilal", "dana"].map(name => head.enroll(name))
    project = head.post_project(shop(window: 10m))
    _ = simulate(only: [], () => tasks.map_index(3, i => students[i].add_claim(project)))
    expect head.get(project).int_at("claims") == 3

    power_loss()
    move_clock(1h)
    start([])
    wait(2s)
    expect students.count(student => student.get(project).json_at("worker") != "null") == 1
    expect students.all(student => refusal(student.add_claim(project)) == "409 not_open")
  })
}

// Has the student do a whole project alone.
fn earn(head: Person, student: Person, fee: Int) {
  project = head.post_project(shop(fee: fee))
  head.oversee_turn(project, student, [1, 2, 3])
  expect head.accept(project, [1, 2, 3]).status() == 200
}

test "the lowest earner is served first, though they claim last and have work in hand" {
  main.with_server(() => {
    head = log_in("head")
    (amal, bilal) = (head.enroll("amal"), head.enroll("bilal"))
    for fee in [60, 40] { earn(head, amal, fee) }
    earn(head, bilal, 99)
    expect amal.get("/me").int_at("earned") == 100 and bilal.get("/me").int_at("earned") == 99

    bilal.begin_turn(head.post_project(shop()))
    project = head.post_project(shop())
    for student in [amal, bilal] { _ = student.add_claim(project) }
    wait(6s)
    expect head.get(project).text_at("worker.name") == "bilal"
  })
}

test "what's earned while the window is open counts" {
  main.with_server(() => {
    head = log_in("head")
    (amal, bilal) = (head.enroll("amal"), head.enroll("bilal"))
    project = head.post_project(shop(window: 20s))
    for student in [amal, bilal] { _ = student.add_claim(project) }
    earn(head, amal, 1)
    wait(20s)
    expect head.get(project).text_at("worker.name") == "bilal"
  })
}

test "nobody who recorded, corrected or reopened a project can claim it, whoever corrects them" {
  main.with_server(() => {
    Scene { head, amal, project, .. } = new_scene()
    other = head.post_project(shop())
    judges = ["mona", "maha", "nour", "rana"].map(name => head.enroll(name))
    for judge in judges { _ = head.set_role(judge, "mentor") }
    judges[0].oversee_turn(project, amal, [])
    expect judges[1].correct(project, 1, [1]).status() == 200
    expect judges[2].correct(project, 1, [1, 2, 3]).status() == 200
    expect judges[3].reopen(project, [3]).status() == 200
    head.oversee_turn(project, amal, [1, 2])

    for judge in judges {
      _ = head.set_role(judge, "student")
      expect judge.add_claim(project).status() == 403
      expect judge.add_claim(other).status() == 200
    }

    expect refusal(judges[0].add_claim(project)) == "403 not_qualified"
    expect amal.add_claim(project).int_at("claims") == 1
  })
}

test "posting a project isn't judging it, so a mentor who's a student again may work on it" {
  main.with_server(() => {
    head = log_in("head")
    mona = head.enroll("mona")
    expect head.set_role(mona, "mentor").status() == 200
    project = mona.post_project(shop())
    expect head.set_role(mona, "student").status() == 200
    mona.begin_turn(project)
    expect head.get(project).text_at("worker.name") == "mona"
  })
}

test "a claimant who judges the project within the window is passed over" {
  main.with_server(() => {
    head = log_in("head")
    (amal, bilal, omar) = (head.enroll("amal"), head.enroll("bilal"), head.enroll("omar"))
    earn(head, bilal, 200)
    project = head.post_project(shop())
    head.oversee_turn(project, amal, [1, 2])
    for student in [omar, bilal] { _ = student.add_claim(project) }
    _ = head.set_role(omar, "mentor")
    expect omar.correct(project, 1, [1]).int_at("claims") == 2
    _ = head.set_role(omar, "student")
    wait(6s)
    expect head.get(project).text_at("worker.name") == "bilal"
  })
}
