import tasks
import server/scenarios { Reply, kill, start, wait }
import ./main
import ./testing { Person, Scene, new_scene, refusal, shop }

with scenarios

// Amal passes check 1, and Bilal breaks it and passes the others.
fn broken_scene() -> Scene {
  scene = new_scene([8, 1, 1])
  scene.turn(scene.amal, [1])
  scene.turn(scene.bilal, [2, 3])
  scene
}

// A mentor then offers 150 on check 1.
fn offered_scene() -> Scene {
  scene = broken_scene()
  expect scene.offer(1, 150).status() == 200
  scene
}

fn Scene.offer(self, check: Int, amount: Int) -> Reply { @head.offer(@project, check, amount) }

fn Scene.withdraw(self, number: Int) -> Reply { @head.withdraw_reward(@project, number) }

fn Scene.outcomes(self) -> List<Text> { @head.outcomes(@project) }

// Each share's `amount` and `reward`, in the order that their students began.
fn Scene.pay(self) -> List<(Int, Int)> {
  statement = @head.get("{@project}/shares")
  List.filled_by(statement.int_at("shares.size"), i => {
    (statement.int_at("shares.{i}.amount"), statement.int_at("shares.{i}.reward"))
  })
}

fn Scene.explanation(self, share: Int) -> Text {
  @head.get("{@project}/shares").text_at("shares.{share}.explanation")
}

fn Scene.earnings(self) -> List<Int> {
  [@amal, @bilal, @dana].map(student => student.get("/me").int_at("earned"))
}

// The check's `reward` as the member sees it. No other check has one, so it's their `on_offer` too.
fn Scene.shown_to(self, member: Person, check: Int = 1) -> Text {
  reward = member.get(@project).json_at("checks.{check - 1}.reward")
  expect member.get("/projects").int_at("projects.0.on_offer") == (reward.to_int() else 0)
  reward
}

test "an offer is answered with the project, and kept in its history with its winner" {
  main.with_server(() => {
    scene = broken_scene()
    offered = scene.head.post("{scene.project}/rewards", `{"check":1,"amount":150,"note":"Soon"}`)
    expect offered.status() == 200 and offered.body == scene.head.get(scene.project).body
    expect scene.outcomes() == ["open"]

    scene.turn(scene.dana, [1, 2, 3])
    history = scene.bilal.get("{scene.project}/handovers")
    expect ["number", "check", "amount", "after"].map(field => history.int_at("rewards.0.{field}"))
      == [1, 1, 150, 2]
    expect history.text_at("rewards.0.mentor.name") == "head"
    expect history.text_at("rewards.0.mentor_note") == "Soon"
    expect history.is_time_near("rewards.0.at", -6s)
    expect scene.outcomes() == ["won by dana"]
  })
}

test "an offer takes a mentor, an amount and a broken check that has no open reward" {
  main.with_server(() => {
    scene = new_scene([1, 1, 1])
    expect refusal(scene.offer(1, 50)) == "409 not_broken"
    scene.turn(scene.amal, [1, 2])
    scene.turn(scene.bilal, [2])
    for check in [2, 3] { expect refusal(scene.offer(check, 50)) == "409 not_broken" }
    for check in [0, 4] {
      expect refusal(scene.offer(check, 50)) == "400 unknown_check"
    }

    for amount in [0, 1_000_000_000_001] { expect scene.offer(1, amount).status() == 400 }
    expect scene.amal.offer(scene.project, 1, 50).status() == 403
    expect scene.offer(1, 50).status() == 200
    expect refusal(scene.offer(1, 50)) == "409 already_offered"

    scene.dana.begin_turn(scene.project)
    for check in [1, 4] {
      expect refusal(scene.offer(check, 50)) == "409 turn_under_way"
    }

    expect scene.head.record(scene.project, scene.dana, [2]).status() == 200
    expect scene.head.accept(scene.project, [2], waived: [1]).status() == 200
    for check in [1, 4] { expect refusal(scene.offer(check, 50)) == "409 ended" }
    expect scene.outcomes() == ["closed"]
  })
}

test "of two offers on a check that arrive together, one is taken" {
  main.with_server(() => {
    scene = broken_scene()
    statuses = simulate(only: [], () => tasks.map_index(2, _ => scene.offer(1, 50).status()))
    expect statuses.sorted() == [200, 409] and scene.outcomes() == ["open"]
  })
}

test "a reward closes unpaid if its check is repaired by someone who breaks another" {
  main.with_server(() => {
    scene = offered_scene()
    scene.turn(scene.dana, [1])
    expect scene.outcomes() == ["closed"]
  })
}

test "a turn that changes nothing leaves the reward for the student's next" {
  main.with_server(() => {
    scene = offered_scene()
    scene.turn(scene.dana, [2, 3])
    scene.turn(scene.dana, [1, 2, 3])
    expect scene.outcomes() == ["won by dana"]
  })
}

test "a reward that a correction closed isn't brought back by a reopening" {
  main.with_server(() => {
    scene = offered_scene()
    expect scene.head.correct(scene.project, 2, [1, 2, 3]).status() == 200
    expect scene.head.reopen(scene.project, [1]).status() == 200
    expect scene.outcomes() == ["closed"]
    expect scene.offer(1, 60).status() == 200
    scene.turn(scene.dana, [1, 2, 3])
    expect scene.outcomes() == ["closed", "won by dana"]
  })
}

test "a correction may close a reward while a claim is waiting, and the claim stands" {
  main.with_server(() => {
    scene = new_scene([1, 1, 1])
    Scene { head, dana, project, .. } = scene
    scene.turn(scene.amal, [1])
    scene.turn(scene.bilal, [2])
    expect scene.offer(1, 50).status() == 200 and dana.add_claim(project).int_at("on_offer") == 50
    corrected = head.correct(project, 2, [1, 2])
    expect corrected.int_at("claims") == 1 and corrected.int_at("on_offer") == 0

    wait(6s)
    expect head.record(project, dana, [1, 2, 3]).status() == 200 and scene.outcomes() == ["closed"]
  })
}

test "offering a reward is judging, which nobody does as well as working" {
  main.with_server(() => {
    Scene { head, amal, project, .. } = broken_scene()
    mona = head.enroll("mona")
    expect mona.add_claim(project).status() == 200
    for member in [mona, amal] { _ = head.set_role(member, "mentor") }
    expect refusal(amal.offer(project, 1, 50)) == "403 own_work"
    expect mona.offer(project, 1, 50).status() == 200
    _ = head.set_role(mona, "student")
    expect refusal(mona.add_claim(project)) == "403 not_qualified"

    // The claim that she made before is passed over.
    wait(6s)
    expect head.get(project).text_at("status") == "open" and head.get(project).int_at("claims") == 0
  })
}

test "withdrawing a reward is judging too" {
  main.with_server(() => {
    Scene { head, amal, project, .. } = offered_scene()
    nour = head.enroll("nour")
    expect amal.withdraw_reward(project, 1).status() == 403
    for member in [nour, amal] { _ = head.set_role(member, "mentor") }
    expect refusal(amal.withdraw_reward(project, 1)) == "403 own_work"
    expect nour.withdraw_reward(project, 1).status() == 200
    _ = head.set_role(nour, "student")
    expect refusal(nour.add_claim(project)) == "403 not_qualified"
  })
}

// Amal passes checks 1 and 2, Bilal breaks check 1, and a mentor offers 50 on it.
fn fifty_scene() -> Scene {
  scene = new_scene([1, 1, 1])
  scene.turn(scene.amal, [1, 2])
  scene.turn(scene.bilal, [2])
  expect scene.offer(1, 50).status() == 200
  scene
}

test "a reward is withdrawn while it's open, between turns, and with no claim waiting" {
  main.with_server(() => {
    scene = fifty_scene()
    expect scene.dana.add_claim(scene.project).status() == 200
    expect refusal(scene.withdraw(1)) == "409 claims_waiting"
    wait(6s)
    expect refusal(scene.withdraw(1)) == "409 turn_under_way" and scene.withdraw(9).status() == 404
    expect scene.head.record(scene.project, scene.dana, [2]).status() == 200

    withdrawn = scene.withdraw(1)
    expect withdrawn.status() == 200 and withdrawn.body == scene.head.get(scene.project).body
    expect refusal(scene.withdraw(1)) == "409 not_on_offer"
    for unknown in [0, 2, 9] { expect scene.withdraw(unknown).status() == 404 }

    // An offer doesn't wait for claims to end.
    expect scene.dana.add_claim(scene.project).status() == 200
    expect scene.offer(1, 80).int_at("claims") == 1
    history = scene.head.get("{scene.project}/handovers")
    expect history.int_at("rewards.1.number") == 2 and history.int_at("rewards.1.after") == 3
    expect refusal(scene.withdraw(1)) == "409 not_on_offer"

    expect scene.head.post("{scene.project}/cancellation", `{}`).status() == 200
    for number in [1, 2] { expect refusal(scene.withdraw(number)) == "409 ended" }
  })
}

test "a claim and a withdrawal that arrive together never leave the claimant misled" {
  main.with_server(() => {
    scene = offered_scene()
    replies = simulate(only: [], () => tasks.map_index(2, i => {
      if i == 0 { scene.dana.add_claim(scene.project) } else { scene.withdraw(1) }
    }))

    if replies[1].status() == 200 {
      expect replies[0].int_at("on_offer") == 0 and scene.outcomes() == ["closed"]
    } else {
      expect refusal(replies[1]) == "409 claims_waiting"
      expect replies[0].int_at("on_offer") == 150 and scene.outcomes() == ["open"]
    }
  })
}

test "a correction gives or takes a win, even of a reward that was withdrawn after that handover" {
  main.with_server(() => {
    scene = fifty_scene()
    scene.turn(scene.dana, [2])
    expect scene.withdraw(1).status() == 200 and scene.offer(1, 80).status() == 200
    expect scene.head.correct(scene.project, 3, [1, 2]).status() == 200
    expect scene.outcomes() == ["won by dana", "closed"]
    for number in [1, 2] { expect refusal(scene.withdraw(number)) == "409 not_on_offer" }
    expect scene.head.correct(scene.project, 3, [2]).status() == 200
    expect scene.outcomes() == ["closed", "open"]

    kill()
    start([])
    expect scene.outcomes() == ["closed", "open"]
  })
}

test "a project takes 200 offers, counting those that were withdrawn" {
  set_time_limit(2m)
  main.with_server(() => {
    scene = offered_scene()
    for number in 1..200 {
      expect scene.withdraw(number).status() == 200 and scene.offer(1, 150).status() == 200
    }

    expect refusal(scene.offer(1, 150)) == "409 already_offered"
    expect scene.withdraw(200).status() == 200
    expect refusal(scene.offer(2, 150)) == "409 not_broken"
    expect refusal(scene.offer(1, 150)) == "409 too_many_rewards"
  })
}

test "an open reward is shown to everyone but a student who's barred from it" {
  main.with_server(() => {
    scene = offered_scene()
    expect [scene.head, scene.amal, scene.bilal, scene.dana].map(member => scene.shown_to(member))
      == ["150", "150", "null", "150"]

    // Dana breaks check 3, and so can't win by repairing check 1 later.
    scene.turn(scene.dana, [2])
    expect scene.outcomes() == ["open"] and scene.shown_to(scene.dana) == "null"
    _ = scene.head.set_role(scene.bilal, "mentor")
    expect scene.shown_to(scene.bilal) == "150"
    scene.turn(scene.dana, [1, 2])
    expect scene.outcomes() == ["closed"] and scene.shown_to(scene.amal) == "null"
  })
}

test "on_offer adds up the rewards that the caller is shown, until the project ends" {
  main.with_server(() => {
    scene = new_scene([1, 1, 1])
    scene.turn(scene.amal, [1, 2, 3])
    expect scene.head.reopen(scene.project, [3]).status() == 200
    scene.turn(scene.bilal, [])
    expect [1, 2, 3].map(check => scene.offer(check, 10.pow(check)).int_at("on_offer"))
      == [10, 110, 1110]
    members = [scene.amal, scene.bilal, scene.dana]
    expect members.map(member => member.get("/projects").int_at("projects.0.on_offer"))
      == [110, 0, 1110]
    expect [0, 1, 2].map(i => scene.amal.get(scene.project).json_at("checks.{i}.reward"))
      == ["10", "100", "null"]

    expect scene.withdraw(2).int_at("on_offer") == 1010
    expect scene.head.post("{scene.project}/cancellation", `{}`).status() == 200
    expect scene.shown_to(scene.dana) == "null"
  })
}

test "a reward is paid at acceptance, on top of the fee, and then counts in who's served first" {
  main.with_server(() => {
    scene = offered_scene()
    Scene { head, dana, project, .. } = scene
    scene.turn(dana, [1, 2, 3])
    expect scene.outcomes() == ["won by dana"] and scene.earnings() == [0, 0, 0]
    expect head.accept(project, [1, 2, 3]).status() == 200
    expect scene.pay() == [(800, 0), (200, 0), (0, 150)] and scene.earnings() == [800, 200, 150]
    expect scene.outcomes() == ["won by dana"]
    expect scene.explanation(2)
      == "Wasn't the first to pass any accepted check, so the share is 0. Repaired check 1. "
        + "Won a reward of 150 for check 1. The school pays rewards on top of the fee."

    (omar, small) = (head.enroll("omar"), head.post_project(shop([1], fee: 100)))
    head.oversee_turn(small, omar, [1])
    expect head.accept(small, [1]).status() == 200
    next = head.post_project(shop([1]))
    for student in [dana, omar] { expect student.add_claim(next).status() == 200 }
    wait(6s)
    expect head.get(next).text_at("worker.name") == "omar"
  })
}

test "whoever broke a check is paid nothing for repairing it" {
  main.with_server(() => {
    scene = offered_scene()
    scene.turn(scene.bilal, [1, 2, 3])
    expect scene.outcomes() == ["closed"]
    expect scene.head.accept(scene.project, [1, 2, 3]).status() == 200
    expect scene.pay() == [(800, 0), (200, 0)] and scene.earnings() == [800, 200, 0]
    expect scene.explanation(1).ends_with(
      "Repaired check 1. A repair adds nothing, since a check stays with whoever passed it first."
    )
  })
}

test "a check's earner may win the reward for repairing it, and is paid each once" {
  main.with_server(() => {
    scene = offered_scene()
    scene.turn(scene.amal, [1, 2, 3])
    expect scene.outcomes() == ["won by amal"]
    expect scene.head.accept(scene.project, [1, 2, 3]).status() == 200
    expect scene.pay() == [(800, 150), (200, 0)] and scene.earnings() == [950, 200, 0]
  })
}

test "a winner's explanation has each reward, and no word of a repair that added nothing" {
  main.with_server(() => {
    scene = new_scene([1, 1, 1])
    scene.turn(scene.amal, [1, 2, 3])
    expect scene.head.reopen(scene.project, [1, 2, 3]).status() == 200
    expect scene.offer(3, 30).status() == 200 and scene.offer(1, 10).status() == 200
    scene.turn(scene.bilal, [1, 2, 3])
    expect scene.head.accept(scene.project, [1, 2, 3]).status() == 200
    expect scene.pay() == [(1000, 0), (0, 40)]
    expect scene.explanation(1).ends_with(
      "Repaired checks 1, 2, 3. Won a reward of 30 for check 3. Won a reward of 10 for check 1. "
        + "The school pays rewards on top of the fee."
    )
  })
}

// Check 2 is sent back twice. Bilal wins its first reward, and its second is open.
fn twice_reopened_scene() -> Scene {
  scene = new_scene([1, 1])
  scene.turn(scene.amal, [1, 2])
  expect scene.head.reopen(scene.project, [2]).status() == 200
  expect scene.offer(2, 100).status() == 200
  expect scene.shown_to(scene.amal, check: 2) == "null"
  scene.turn(scene.bilal, [1, 2])
  expect scene.head.reopen(scene.project, [2], number: 2).status() == 200
  expect scene.offer(2, 60).status() == 200
  expect [scene.amal, scene.bilal, scene.dana].map(student => scene.shown_to(student, check: 2))
    == ["null", "null", "60"]
  expect scene.outcomes() == ["won by bilal", "open"]
  scene
}

test "acceptance pays a won reward though its check is waived, and closes an open one" {
  main.with_server(() => {
    scene = twice_reopened_scene()
    expect scene.head.accept(scene.project, [1], waived: [2]).status() == 200
    expect scene.pay() == [(1000, 0), (0, 100)] and scene.earnings() == [1000, 100, 0]
    expect scene.outcomes() == ["won by bilal", "closed"]
    expect scene.shown_to(scene.dana, check: 2) == "null"
  })
}

test "a cancellation closes every reward, won or not, and pays nobody" {
  main.with_server(() => {
    scene = twice_reopened_scene()
    expect scene.head.post("{scene.project}/cancellation", `{}`).status() == 200
    expect scene.outcomes() == ["closed", "closed"] and scene.earnings() == [0, 0, 0]
  })
}
