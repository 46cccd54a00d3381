import json
import tasks
import server/scenarios { Reply, kill, start, wait }
import ./main
import ./testing { Scene, new_scene, refusal, shop }

with scenarios

fn Scene.drop(self, check: Int) -> Reply { @head.drop_check(@project, check) }

fn Scene.status(self) -> Text { @head.get(@project).text_at("status") }

// Each check's `dropped`.
fn Scene.dropped(self) -> List<Bool> {
  shown = @head.get(@project)
  List.filled_by(shown.int_at("checks.size"), i => {
    json.decode<Bool>(shown.json_at("checks.{i}.dropped"))
  })
}

test "a dropped check stays on the list, and the others complete the project and divide its fee" {
  main.with_server(() => {
    scene = new_scene([3, 1, 4])
    Scene { head, project, .. } = scene
    scene.turn(scene.amal, [1])
    reply = scene.drop(3)
    expect reply.status() == 200 and reply.body == head.get(project).body
    expect reply.text_at("status") == "open" and scene.dropped() == [false, false, true]
    expect reply.int_at("checks.2.number") == 3 and reply.int_at("checks.2.weight") == 4
    expect reply.text_at("checks.2.name") == "Check 3"

    scene.turn(scene.bilal, [1, 2])
    expect scene.status() == "complete" and head.accept(project, [1, 2]).status() == 200
    expect head.amounts(project) == [750, 250]
    expect head.get("{project}/shares").int_at("passing_weight") == 4
  })
}

test "a drop may complete a project at once, and it can still be reopened" {
  main.with_server(() => {
    scene = new_scene([3, 1, 4])
    scene.turn(scene.amal, [1, 2])
    expect scene.drop(3).text_at("status") == "complete"
    expect refusal(scene.dana.add_claim(scene.project)) == "409 not_open"
    expect scene.head.reopen(scene.project, [2]).text_at("status") == "open"
    scene.turn(scene.bilal, [1, 2])
    expect scene.status() == "complete"

    kill()
    start([])
    expect scene.status() == "complete" and scene.dropped() == [false, false, true]
  })
}

test "dropping the checks that were sent back completes a project, which can be sent back again" {
  main.with_server(() => {
    scene = new_scene([1, 1, 1, 1])
    Scene { head, project, .. } = scene
    scene.turn(scene.amal, [1, 2, 3, 4])
    expect head.reopen(project, [3, 4]).status() == 200
    expect [3, 4].map(check => scene.drop(check).text_at("status")) == ["open", "complete"]
    expect refusal(head.correct(project, 1, [1])) == "409 final"
    expect refusal(head.reopen(project, [2])) == "409 number_needed"
    expect head.reopen(project, [2], number: 2).text_at("status") == "open"

    scene.turn(scene.bilal, [1, 2])
    history = head.get("{project}/handovers")
    expect [0, 1].map(i => history.json_at("reopenings.{i}.failing")) == ["[3,4]", "[2]"]
    expect [0, 1].map(i => history.int_at("reopenings.{i}.after")) == [1, 1]
    expect [0, 1].map(i => history.int_at("reopenings.{i}.number")) == [1, 2]
    expect history.json_at("handovers.1.repaired") == "[2]" and scene.status() == "complete"
  })
}

test "a check is only dropped once, and the last one is kept" {
  main.with_server(() => {
    scene = new_scene([1, 1, 1])
    for check in [2, 3] { expect scene.drop(check).text_at("status") == "open" }
    expect refusal(scene.drop(2)) == "409 already_dropped"
    expect refusal(scene.drop(1)) == "409 last_check"
    for unknown in [0, 4] { expect scene.drop(unknown).status() == 404 }

    // Those refusals come before a waiting claim's, and after a turn's.
    expect scene.dana.add_claim(scene.project).status() == 200
    expect refusal(scene.drop(2)) == "409 already_dropped"
    expect refusal(scene.drop(1)) == "409 last_check"
    wait(6s)
    for check in [1, 2] { expect refusal(scene.drop(check)) == "409 turn_under_way" }
    expect scene.drop(4).status() == 404 and scene.dropped() == [false, true, true]
  })
}

test "no check is dropped while there's a claim or a turn, or once the project has ended" {
  main.with_server(() => {
    scene = new_scene([1, 1])
    Scene { head, dana, project, .. } = scene
    expect dana.add_claim(project).status() == 200
    expect refusal(scene.drop(2)) == "409 claims_waiting"
    wait(6s)
    expect refusal(scene.drop(2)) == "409 turn_under_way"
    expect dana.post("{project}/hand-in", `{}`).status() == 200
    expect refusal(scene.drop(2)) == "409 turn_under_way"
    expect head.record(project, dana, [1]).status() == 200
    expect head.accept(project, [1]).status() == 200
    expect refusal(scene.drop(2)) == "409 ended"

    canceled = head.post_project(shop([1, 1]))
    expect head.post("{canceled}/cancellation", `{}`).status() == 200
    expect refusal(head.drop_check(canceled, 2)) == "409 ended"
  })
}

test "a drop doesn't make a handover final" {
  main.with_server(() => {
    scene = new_scene([1, 1, 1])
    scene.turn(scene.amal, [1, 2])
    expect scene.drop(3).text_at("status") == "complete"
    expect scene.head.correct(scene.project, 1, [1]).text_at("status") == "open"
    expect scene.head.correct(scene.project, 1, [1, 2]).text_at("status") == "complete"
  })
}

test "dropping a check is judging, which nobody does as well as working" {
  main.with_server(() => {
    scene = new_scene([1, 1, 1])
    Scene { head, amal, project, .. } = scene
    scene.turn(amal, [1])
    expect amal.drop_check(project, 3).status() == 403
    mona = head.enroll("mona")
    for member in [amal, mona] { _ = head.set_role(member, "mentor") }
    expect refusal(amal.drop_check(project, 3)) == "403 own_work"
    expect mona.drop_check(project, 3).status() == 200
    _ = head.set_role(mona, "student")
    expect refusal(mona.add_claim(project)) == "403 not_qualified"
  })
}

test "a turn doesn't break a check that was dropped before it, so its student may win a reward" {
  main.with_server(() => {
    scene = new_scene([1, 1, 1])
    Scene { head, project, .. } = scene
    scene.turn(scene.amal, [1, 2, 3])
    expect head.reopen(project, [1]).status() == 200 and head.offer(project, 1, 50).status() == 200
    expect scene.drop(3).json_at("checks.2.passing") == "true"
    scene.turn(scene.bilal, [1, 2])
    history = head.get("{project}/handovers")
    expect ["passing", "broken"].map(field => history.json_at("handovers.1.{field}"))
      == ["[1,2]", "[]"]
    expect head.outcomes(project) == ["won by bilal"]
    expect head.get(project).json_at("checks.2.passing") == "false"
  })
}

test "a student who broke a check is still barred once it's dropped" {
  main.with_server(() => {
    scene = new_scene([1, 1, 1])
    Scene { head, bilal, project, .. } = scene
    scene.turn(scene.amal, [1, 3])
    scene.turn(bilal, [1])
    scene.turn(scene.dana, [])
    expect head.offer(project, 1, 50).status() == 200 and scene.drop(3).int_at("on_offer") == 50
    expect bilal.get(project).int_at("on_offer") == 0
    scene.turn(bilal, [1])
    expect head.outcomes(project) == ["closed"]
    expect head.get("{project}/handovers").json_at("handovers.1.broken") == "[3]"
  })
}

test "dropping a check closes its open reward" {
  main.with_server(() => {
    scene = new_scene([1, 1, 1])
    Scene { head, project, .. } = scene
    scene.turn(scene.amal, [1, 2, 3])
    expect head.reopen(project, [2, 3]).status() == 200
    expect head.offer(project, 2, 20).status() == 200 and head.offer(project, 3, 30).status() == 200
    reply = scene.drop(3)
    expect reply.json_at("checks.2.reward") == "null" and reply.int_at("on_offer") == 20
    expect head.outcomes(project) == ["open", "closed"]
    expect refusal(head.withdraw_reward(project, 2)) == "409 not_on_offer"
  })
}

test "a body can't name a dropped check, though an unknown one is refused first" {
  main.with_server(() => {
    scene = new_scene([1, 1, 1])
    Scene { head, amal, project, .. } = scene
    expect scene.drop(3).status() == 200
    amal.begin_turn(project)
    expect refusal(head.record(project, amal, [1, 3])) == "400 dropped_check"
    expect refusal(head.record(project, amal, [3, 4])) == "400 unknown_check"
    expect scene.status() == "in_progress" and head.record(project, amal, [1]).status() == 200
    expect refusal(head.offer(project, 3, 50)) == "400 dropped_check"
    expect refusal(head.correct(project, 1, [1, 3])) == "400 dropped_check"
    expect refusal(head.reopen(project, [3])) == "409 not_complete"
    expect refusal(head.accept(project, [1], waived: [3])) == "400 dropped_check"
    expect refusal(head.accept(project, [1, 3])) == "400 dropped_check"
    expect refusal(head.accept(project, [3], waived: [4])) == "400 unknown_check"
    expect refusal(head.accept(project, [4], waived: [3])) == "400 unknown_check"
    expect head.accept(project, [1]).status() == 200 and amal.get("/me").int_at("earned") == 1000

    complete = head.post_project(shop([1, 1]))
    head.oversee_turn(complete, amal, [1, 2])
    expect head.drop_check(complete, 2).text_at("status") == "complete"
    expect refusal(head.reopen(complete, [1, 2])) == "400 dropped_check"
  })
}

test "a check that was earned before it was dropped needs no waiver, and still pays its earner" {
  main.with_server(() => {
    scene = new_scene([3, 1, 4])
    Scene { head, project, .. } = scene
    scene.turn(scene.amal, [3])
    expect scene.drop(3).status() == 200
    scene.turn(scene.bilal, [1, 2])
    expect head.accept(project, [1, 2]).status() == 200 and head.amounts(project) == [500, 500]

    statement = head.get("{project}/shares")
    expect statement.json_at("passing") == "[1,2]" and statement.int_at("passing_weight") == 8
    expect statement.json_at("shares.0.paid_for") == "[3]"
    expect statement.json_at("shares.0.lost") == "[]"
      and statement.json_at("shares.1.broke") == "[]"
    expect statement.text_at("shares.0.explanation")
      == "Was the first to pass check 3. That's 4 of the 8 in weight that was accepted. "
        + "That part of the fee of 1000 is 500. "
        + "That includes check 3, which a mentor later dropped."
  })
}

test "nobody earns extra by breaking a check that's then dropped" {
  main.with_server(() => {
    scene = new_scene([8, 1, 1])
    scene.turn(scene.amal, [1])
    scene.turn(scene.bilal, [2, 3])
    expect scene.drop(1).text_at("status") == "complete"
    expect scene.head.accept(scene.project, [2, 3]).status() == 200
    expect scene.head.amounts(scene.project) == [800, 200]
  })
}

test "a correction that names dropped checks keeps their pay and the reward that one of them won" {
  main.with_server(() => {
    scene = new_scene([1, 1, 1, 1])
    Scene { head, dana, project, .. } = scene
    scene.turn(scene.amal, [1])
    scene.turn(scene.bilal, [])
    expect head.offer(project, 1, 50).status() == 200
    scene.turn(dana, [1, 2, 3])
    for check in [1, 2] { expect scene.drop(check).status() == 200 }
    expect head.correct(project, 3, [1, 2, 4]).status() == 200
    history = head.get("{project}/handovers")
    expect history.json_at("handovers.2.passing") == "[1,2,4]"
    expect history.json_at("handovers.2.corrected_from") == "[1,2,3]"

    expect head.accept(project, [4]).status() == 200 and head.amounts(project) == [333, 0, 667]
    expect head.outcomes(project) == ["won by dana"] and dana.get("/me").int_at("earned") == 717
  })
}

test "a pass that was recorded by mistake is corrected after its check is dropped" {
  main.with_server(() => {
    scene = new_scene([8, 1, 1])
    Scene { head, project, .. } = scene
    scene.turn(scene.amal, [1, 2])
    expect scene.drop(1).status() == 200 and head.correct(project, 1, [2]).status() == 200
    history = head.get("{project}/handovers")
    expect history.json_at("handovers.0.passing") == "[2]"
    expect history.json_at("handovers.0.corrected_from") == "[1,2]"
    expect scene.dropped()[0] and head.get(project).json_at("checks.0.earned") == "false"

    scene.turn(scene.bilal, [2, 3])
    expect head.accept(project, [2, 3]).status() == 200 and head.amounts(project) == [500, 500]
    expect head.get("{project}/shares").int_at("passing_weight") == 2
  })
}

test "a pass that was left out by mistake is corrected after its check is dropped" {
  main.with_server(() => {
    scene = new_scene([8, 1, 1])
    Scene { head, project, .. } = scene
    scene.turn(scene.amal, [1, 2])
    expect head.correct(project, 1, [2]).status() == 200 and scene.drop(1).status() == 200
    expect head.correct(project, 1, [1, 2]).status() == 200
    scene.turn(scene.bilal, [2, 3])
    expect head.accept(project, [2, 3]).status() == 200 and head.amounts(project) == [900, 100]
  })
}

test "a correction wins a reward that a drop had closed, and the check stays dropped" {
  main.with_server(() => {
    scene = new_scene([8, 1, 1])
    Scene { head, project, .. } = scene
    scene.turn(scene.amal, [1])
    scene.turn(scene.bilal, [2, 3])
    expect head.offer(project, 1, 150).status() == 200
    scene.turn(scene.dana, [2, 3])
    expect scene.drop(1).status() == 200 and head.outcomes(project) == ["closed"]
    expect head.correct(project, 3, [1, 2, 3]).status() == 200
    expect head.outcomes(project) == ["won by dana"] and scene.dropped() == [true, false, false]

    expect head.accept(project, [2, 3]).status() == 200 and head.amounts(project) == [800, 200, 0]
    expect head.get("{project}/shares").int_at("shares.2.reward") == 150
  })
}

test "a correction covers just the checks that its turn ran, until the handover is final" {
  main.with_server(() => {
    scene = new_scene([1, 1, 1])
    Scene { head, project, .. } = scene
    scene.turn(scene.amal, [1])
    expect scene.drop(3).status() == 200
    scene.turn(scene.bilal, [1])
    expect refusal(head.correct(project, 2, [1, 3])) == "400 dropped_check"
    expect refusal(head.correct(project, 2, [3, 4])) == "400 unknown_check"
    expect refusal(head.correct(project, 1, [1])) == "409 final"
    expect scene.drop(1).status() == 200 and head.correct(project, 2, []).status() == 200
    expect head.get("{project}/handovers").json_at("handovers.1.broken") == "[1]"
  })
}

test "of two drops that arrive together, one is refused if they'd leave no check" {
  main.with_server(() => {
    scene = new_scene([1, 1])
    statuses = simulate(only: [], () => tasks.map_index(2, i => scene.drop(i + 1).status()))
    expect statuses.sorted() == [200, 409]
    expect scene.dropped() == statuses.map(status => status == 200)
  })
}

test "of a claim and a drop that would complete the project, only the first to arrive is taken" {
  main.with_server(() => {
    scene = new_scene([1, 1])
    scene.turn(scene.amal, [1])
    replies = simulate(only: [], () => tasks.map_index(2, i => {
      if i == 0 { scene.dana.add_claim(scene.project) } else { scene.drop(2) }
    }))

    if replies[0].status() == 200 {
      expect refusal(replies[1]) == "409 claims_waiting" and scene.dropped() == [false, false]
    } else {
      expect refusal(replies[0]) == "409 not_open" and scene.dropped() == [false, true]
    }
  })
}
