import tasks
import server/scenarios { wait }
import ./main
import ./testing { Scene, new_scene, refusal, shop }

with scenarios

test "the fee is divided among three students, and each share is explained" {
  main.with_server(() => {
    Scene { head, amal, bilal, dana, project } = new_scene()
    head.oversee_turn(project, amal, [1])
    head.oversee_turn(project, bilal, [2])
    head.oversee_turn(project, dana, [1, 2, 3])
    expect refusal(amal.get("{project}/shares")) == "409 not_accepted"
    expect amal.accept(project, [1, 2, 3]).status() == 403
    expect head.accept(project, [1, 2, 3]).text_at("status") == "accepted"

    shares = amal.get("{project}/shares")
    expect [0, 1, 2].map(i => shares.int_at("shares.{i}.amount")) == [500, 333, 167]
    expect shares.text_at("shares.0.explanation")
      == "Was the first to pass check 1. "
        + "That's 3 of the 6 in weight that was accepted. That part of the fee of 1000 is 500."
    expect shares.text_at("shares.1.explanation").ends_with("is 333, rounded down. Broke check 1.")
    expect shares.text_at("shares.2.explanation").contains("167, rounded up. Repaired check 1.")
    expect head.enroll("omar").get("{project}/shares").status() == 403
  })
}

test "a statement lists each worker once, in the order that they began, with their checks in order" {
  main.with_server(() => {
    Scene { head, amal, bilal, project, .. } = new_scene()
    head.oversee_turn(project, bilal, [3])
    head.oversee_turn(project, amal, [])
    head.oversee_turn(project, bilal, [2, 3])
    head.oversee_turn(project, amal, [])
    head.oversee_turn(project, bilal, [1, 3])
    expect head.accept(project, [3, 1], waived: [2]).status() == 200

    shares = amal.get("{project}/shares")
    expect shares.int_at("shares.size") == 2 and shares.text_at("shares.0.student.name") == "bilal"
    expect shares.text_at("shares.0.explanation")
      == "Was the first to pass checks 1, 2, 3. "
        + "That's 6 of the 6 in weight that was accepted. That part of the fee of 1000 is 1000. "
        + "That includes check 2, which the mentor waived at acceptance. "
        + "Repaired check 3. A repair adds nothing, since a check stays with whoever passed it first."
    expect shares.text_at("shares.1.explanation")
      == "Wasn't the first to pass any accepted check, so the share is 0. Broke checks 2, 3."
  })
}

test "a statement names the mentor who accepted it, and the checks that were waived or dropped" {
  main.with_server(() => {
    Scene { head, amal, bilal, project, .. } = new_scene([1, 1, 1, 1])
    mona = head.enroll("mona")
    expect head.set_role(mona, "mentor").status() == 200
    head.oversee_turn(project, amal, [1, 2, 3])
    head.oversee_turn(project, bilal, [1, 4])
    expect head.drop_check(project, 3).status() == 200
    body = `{"passing":[1,4],"waived":[2],"note":"Client agreed"}`
    expect mona.post("{project}/acceptance", body).status() == 200

    statement = amal.get("{project}/shares")
    expect statement.text_at("accepted_by.name") == "mona"
    expect statement.text_at("mentor_note") == "Client agreed"
    expect statement.json_at("passing") == "[1,4]" and statement.int_at("passing_weight") == 4
    expect head.amounts(project) == [750, 250]
    expect statement.text_at("shares.0.explanation").ends_with(
      "That includes check 2, which the mentor waived at acceptance. "
        + "That includes check 3, which a mentor later dropped."
    )
    expect statement.text_at("shares.1.explanation").ends_with("Broke checks 2, 3.")
  })
}

test "a tiny share rounds down to 0, and is still explained" {
  main.with_server(() => {
    Scene { head, amal, bilal, project, .. } = new_scene([1, 99], fee: 10)
    head.oversee_turn(project, amal, [1])
    head.oversee_turn(project, bilal, [1, 2])
    expect head.accept(project, [1, 2]).status() == 200 and head.amounts(project) == [0, 10]

    statement = amal.get("{project}/shares")
    expect statement.json_at("shares.0.paid_for") == "[1]"
    expect statement.text_at("shares.0.explanation")
      == "Was the first to pass check 1. That's 1 of the 100 in weight that was accepted. "
        + "That part of the fee of 10 is 0, rounded down."
    expect statement.text_at("shares.1.explanation").ends_with("is 10, rounded up.")
  })
}

test "an extra turn to repair a break changes nobody's pay, whoever takes it" {
  main.with_server(() => {
    Scene { head, amal, bilal, dana, .. } = new_scene()
    students = [amal, bilal, dana]
    for done, repairer in students {
      project = head.post_project(shop(fee: 1001))
      head.oversee_turn(project, amal, [1])
      head.oversee_turn(project, bilal, [2])
      head.oversee_turn(project, repairer, [1, 2])
      expect head.accept(project, [1, 2]).status() == 200
      expect students.map(student => student.get("/me").int_at("earned"))
        == [601 * (done + 1), 400 * (done + 1), 0]
    }
  })
}

test "an earned check that fails has to be waived" {
  main.with_server(() => {
    Scene { head, amal, bilal, project, .. } = new_scene()
    head.oversee_turn(project, amal, [1])
    head.oversee_turn(project, bilal, [2])
    for one in [1, 2] {
      expect refusal(head.accept(project, [one])) == "409 not_waived"
    }

    expect head.accept(project, [1, 2], waived: [1]).status() == 400
    expect head.accept(project, [2], waived: [1]).status() == 200

    shares = amal.get("{project}/shares")
    expect shares.int_at("shares.0.amount") == 600 and shares.json_at("shares.0.lost") == "[]"
    expect shares.int_at("shares.1.amount") == 400
  })
}

test "a waived check pays the student who first passed it, as it would if it were repaired" {
  main.with_server(() => {
    Scene { head, amal, bilal, dana, project: broken } = new_scene([8, 1, 1])
    repaired = head.post_project(shop([8, 1, 1]))
    for project in [broken, repaired] {
      head.oversee_turn(project, amal, [1])
      head.oversee_turn(project, bilal, [2, 3])
    }

    expect head.accept(broken, [2, 3], waived: [1]).status() == 200
    expect head.amounts(broken) == [800, 200]
    shares = amal.get("{broken}/shares")
    expect shares.json_at("shares.0.paid_for") == "[1]" and shares.json_at("shares.0.lost") == "[]"
    expect shares.text_at("shares.0.explanation").contains("waived")
    expect shares.json_at("shares.1.broke") == "[1]"
    expect shares.json_at("passing") == "[2,3]" and shares.int_at("passing_weight") == 10

    head.oversee_turn(repaired, dana, [1, 2, 3])
    expect head.accept(repaired, [1, 2, 3]).status() == 200
    expect head.amounts(repaired) == [800, 200, 0]
  })
}

test "a waived check counts in rounding, unless it never passed" {
  main.with_server(() => {
    Scene { head, amal, bilal, dana, project } = new_scene([1, 1, 1, 5], fee: 100)
    head.oversee_turn(project, amal, [1])
    head.oversee_turn(project, bilal, [2])
    head.oversee_turn(project, dana, [2, 3])
    expect refusal(head.accept(project, [2, 3])) == "409 not_waived"
    expect head.accept(project, [2, 3], waived: [1, 4]).status() == 200
    expect head.amounts(project) == [34, 33, 33]
  })
}

test "acceptance needs an earned check, an earner for each that passes, and no turn under way" {
  main.with_server(() => {
    Scene { head, amal, bilal, project, .. } = new_scene()
    expect refusal(head.accept(project, [])) == "409 nothing_passes"
    head.oversee_turn(project, amal, [1])
    expect refusal(head.accept(project, [1, 2])) == "409 not_earned"
    expect refusal(head.accept(project, [1, 4])) == "400 unknown_check"
    bilal.begin_turn(project)
    expect refusal(head.accept(project, [1])) == "409 turn_under_way"
    _ = head.record(project, bilal, [1])
    _ = head.set_role(amal, "mentor")
    expect refusal(amal.accept(project, [1])) == "403 own_work"

    // A claim that's waiting ends with the project.
    _ = bilal.add_claim(project)
    expect head.accept(project, [1]).int_at("claims") == 0
    wait(6s)
    expect head.get(project).text_at("status") == "accepted"
  })
}

test "a project whose only earned check was dropped is accepted with nothing passing" {
  main.with_server(() => {
    Scene { head, amal, project: earned, .. } = new_scene([8, 1, 1])
    corrected = head.post_project(shop([8, 1, 1]))
    for project in [earned, corrected] {
      head.oversee_turn(project, amal, [1])
      expect head.drop_check(project, 1).status() == 200
    }

    expect head.accept(earned, []).status() == 200 and amal.get("/me").int_at("earned") == 1000
    statement = amal.get("{earned}/shares")
    expect statement.json_at("passing") == "[]" and statement.int_at("passing_weight") == 8

    expect head.correct(corrected, 1, []).status() == 200
    expect refusal(head.accept(corrected, [])) == "409 nothing_passes"
    expect refusal(head.accept(corrected, [], waived: [2])) == "409 nothing_passes"
  })
}

test "a project whose earned checks were all broken is accepted if each is waived" {
  main.with_server(() => {
    Scene { head, amal, bilal, dana, project } = new_scene([8, 1, 1])
    head.oversee_turn(project, amal, [1])
    head.oversee_turn(project, bilal, [2])
    head.oversee_turn(project, dana, [])
    expect refusal(head.accept(project, [], waived: [1])) == "409 not_waived"
    expect head.accept(project, [], waived: [1, 2]).status() == 200
    expect head.amounts(project) == [889, 111, 0]
  })
}

test "an accepted project shows just the checks that were accepted as passing" {
  main.with_server(() => {
    Scene { head, amal, project, .. } = new_scene([1, 1, 1])
    head.oversee_turn(project, amal, [1, 2, 3])
    expect head.drop_check(project, 3).status() == 200 and head.reopen(project, [1]).status() == 200
    expect head.accept(project, [1], waived: [2]).status() == 200
    for viewer in [head, amal, head.enroll("omar")] {
      shown = viewer.get(project)
      expect [0, 1, 2].map(i => shown.json_at("checks.{i}.passing")) == ["true", "false", "false"]
      expect [0, 1, 2].all(i => shown.json_at("checks.{i}.earned") == "true")
    }

    expect head.amounts(project) == [1000]
    expect head.get("{project}/handovers").json_at("handovers.0.passing") == "[1,2,3]"
  })
}

test "a fee is divided once, even if two acceptances arrive together" {
  main.with_server(() => {
    Scene { head, amal, project, .. } = new_scene()
    head.oversee_turn(project, amal, [1])
    statuses = simulate(only: [], () => tasks.map_index(2, _ => head.accept(project, [1]).status()))
    expect statuses.sorted() == [200, 409]
  })
}

test "a canceled project pays nobody, and an accepted one can't be canceled" {
  main.with_server(() => {
    Scene { head, amal, project: canceled, .. } = new_scene()
    done = head.post_project(shop())
    amal.begin_turn(canceled)
    expect refusal(head.post("{canceled}/cancellation", `{}`)) == "409 turn_under_way"
    _ = head.record(canceled, amal, [1])
    expect amal.post("{canceled}/cancellation", `{}`).status() == 403
    expect head.post("{canceled}/cancellation", `{"note":"No client"}`).status() == 200
    expect amal.get("{canceled}/handovers").text_at("canceled.mentor_note") == "No client"
    expect refusal(amal.add_claim(canceled)) == "409 not_open"
    expect refusal(head.accept(canceled, [1])) == "409 ended"
    expect amal.get("/me").int_at("earned") == 0

    head.oversee_turn(done, amal, [1])
    _ = head.accept(done, [1])
    expect refusal(head.post("{done}/cancellation", `{}`)) == "409 ended"
  })
}
