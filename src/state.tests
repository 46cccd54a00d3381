// These tests break each rule in `State.rules` on purpose. The routes never do, so nothing else
// would notice if a rule were weakened or removed.
import server/members
import ./project { Acceptance, Claims, Stage }
import ./records { Drop, Handover, Reopening, Review }
import ./reward { Reward, Win, Withdrawal }
import ./shares { Share }
import ./terms { Check, Terms }
import ./testing { review, turn }

const offered = Reward { check: 1, amount: 150, review, after: 2, follows_reopening: false }

// Amal has earned the first check, and Bilal the second.
fn shop(take stage: Stage = :open) -> Project {
  checks = List.filled(2, Check { name: "a check", weight: 1 })
  terms = Terms { title: "Shop", fee: 100, skills: ["web"], checks }
  Project { terms, stage, history: [turn("amal", [1]), turn("bilal", [1, 2])] }
}

fn accepted(for_amal: Int, for_bilal: Int) -> Stage {
  shares: List<Share> = [
    Share { student: "amal", weight: 1, amount: for_amal },
    Share { student: "bilal", weight: 1, amount: for_bilal },
  ]

  :accepted(Acceptance { passing: [1, 2], shares, review })
}

// Returns the first rule that the edit breaks, or "".
fn broken_rule(before: State, take tx: Tx, make_edit: fn(edit State)) -> Text {
  var after = copy before
  make_edit(edit after)
  saved_state.run_rules(before, after, edit tx)
  tx.broken_rule?.text() else ""
}

// The same, for a member's edit of a state that has this project, under the id "shop".
fn broken_by(user: Str, role: Role, project: Project, make_edit: fn(edit State)) -> Text {
  var before = State {}
  before.projects.put("shop", project)
  before.projects.put("earlier", shop(accepted(50, 50)))
  for student in ["amal", "dana"] { before.skills.put(student, ["web"]) }
  broken_rule(before, saved_state.fake_tx(user, Moment.epoch(), role.rank), make_edit)
}

// The same, for a mentor's edit of just that project.
fn broken_in(project: Project, make_edit: fn(edit Project), mentor: Str = "maha") -> Text {
  broken_by(mentor, :mentor, project, state => _ = state.projects.update("shop", make_edit))
}

test "only a mentor records skills or posts a project, which starts with no history" {
  expect broken_by("omar", :student, shop(), state => state.skills.put("omar", ["web"]))
    .contains("skills")
  fresh = Project { terms: shop().terms }
  expect broken_by("omar", :student, shop(), state => state.projects.put("new", fresh))
    .contains("posts")
  expect broken_by("maha", :mentor, shop(), state => state.projects.put("new", shop()))
    .contains("no history")
  expect broken_by("maha", :mentor, shop(), state => state.projects.put("new", fresh)) == ""
  funded = Project { ..fresh, rewards: [offered] }
  expect broken_by("maha", :mentor, shop(), state => state.projects.put("new", funded))
    .contains("no history")
  trimmed = Project { ..fresh, drops: [Drop { check: 2, review }] }
  expect broken_by("maha", :mentor, shop(), state => state.projects.put("new", trimmed))
    .contains("no history")
}

test "a project isn't removed or repriced, nor reopened once it has ended" {
  expect broken_by("maha", :mentor, shop(), state => state.projects.remove("shop"))
    .contains("terms")
  expect broken_in(shop(), shop => shop.terms.fee = 1).contains("terms")
  for ended in [accepted(50, 50), :canceled(review)] {
    expect broken_in(shop(ended), shop => shop.stage = :open).contains("ending")
  }
}

test "only the latest handover's results can change, and only between turns" {
  expect broken_in(shop(), shop => shop.history[1].passing = [1]) == ""
  expect broken_in(shop(), shop => shop.history[0].passing = []).contains("final")
  expect broken_in(shop(), shop => shop.history[1].student = "dana").contains("final")
  expect broken_in(shop(), shop => shop.history[1].student_note = "Mine").contains("final")
  expect broken_in(shop(), shop => _ = shop.history.pop()).contains("final")
  expect broken_in(shop(:in_progress("dana")), shop => shop.history[1].passing = [1])
    .contains("final")
}

fn reopen(edit project: Project) {
  project.stage = :open
  project.history[1].reopenings.push(Reopening { failing: [2], review })
}

test "a reopening changes no handover, and makes the latest final" {
  expect broken_in(shop(:complete), shop => reopen(edit shop)) == ""
  expect broken_in(shop(:complete), shop => reopen(edit shop), "amal").contains("judges")
  expect broken_in(shop(:complete), shop => {
    reopen(edit shop)
    shop.history[1].passing = [1]
  }).contains("final")

  expect broken_in(shop(:complete), shop => {
    reopen(edit shop)
    shop.stage = :complete
  }).contains("complete")

  var reopened = shop(:complete)
  reopen(edit reopened)
  var corrected = copy reopened
  corrected.history[1].passing = [1]
  for edited in [corrected, shop()] { expect not invariants.keeps_history(reopened, edited) }
}

test "a reopening may follow another, and doesn't replace it" {
  var reopened = shop(:complete)
  reopen(edit reopened)
  expect broken_in(reopened, shop => reopen(edit shop)) == ""
  expect broken_in(reopened, shop => shop.history[1].reopenings[0].failing = [1]).contains("final")
}

// Nour corrects the latest handover, which Maha recorded, and stores these as its earlier mentors.
fn broken_by_correction(mentor: Str, replaced: List<Text>) -> Text {
  broken_in(shop(), shop => {
    shop.history[1].review.mentor = mentor
    shop.history[1].replaced_mentors = replaced
  }, "nour")
}

test "a change to the history adds its own mentor to the judges, and adds or removes nobody else" {
  expect broken_by_correction("nour", ["maha"]) == ""
  expect broken_by_correction("nour", []).contains("remembers")
  expect broken_by_correction("maha", ["maha"]).contains("remembers")
  expect broken_by_correction("nour", ["maha", "dana"]).contains("remembers")
}

test "a judge isn't given a turn" {
  broken = broken_in(shop(claimed(["maha"], 0s)), shop => shop.stage = :in_progress("maha"))
  expect broken.contains("they judged")
}

test "a judge who already has a turn may finish it" {
  expect broken_in(shop(:in_progress("maha")), shop => {
    shop.stage = :open
    shop.history.push(Handover { ..turn("maha", [1]), review: Review { ..review, mentor: "nour" } })
  }, "nour") == ""
}

test "an acceptance can't take a check out of the latest handover" {
  shares: List<Share> = [Share { student: "amal", weight: 1, amount: 100 }]
  broken = broken_in(shop(), shop => {
    shop.history[1].passing = [1]
    shop.stage = :accepted(Acceptance { passing: [1], shares, review })
  })

  expect broken.contains("final")
}

test "a turn ends with a handover for its own student" {
  expect broken_in(shop(:in_progress("dana")), shop => shop.stage = :open).contains("turn ends")
  expect broken_in(shop(), shop => shop.history.push(turn("dana", []))).contains("turn ends")
  for student in ["dana", "amal"] {
    broken = broken_in(shop(:in_progress("dana")), shop => {
      shop.stage = :open
      shop.history.push(turn(student, []))
    })

    expect broken.contains("turn ends") == (student == "amal")
  }
}

test "only its student's next note replaces a turn's note, which goes into that turn's handover" {
  waiting: Stage = :handed_in("dana", "branch x")
  expect broken_in(shop(waiting), shop => shop.stage = :handed_in("dana", "branch y"), "dana") == ""
  expect broken_in(shop(waiting), shop => shop.stage = :handed_in("dana", "branch y"))
    .contains("note")
  for erased in [Stage.handed_in("dana", ""), :in_progress("dana")] {
    expect broken_in(shop(waiting), shop => shop.stage = erased, "dana").contains("note")
  }

  for student_note in ["branch x", ""] {
    broken = broken_in(shop(waiting), shop => {
      shop.stage = :open
      shop.history.push(Handover { ..turn("dana", []), student_note })
    })

    expect broken.contains("note") == student_note.is_empty()
  }

  expect broken_in(shop(claimed(["dana"], 0s)), shop => shop.stage = waiting).contains("note")
}

test "a project is only complete if every check passed at its latest handover" {
  expect broken_in(shop(), shop => shop.stage = :complete) == ""
  for check in [1, 2] {
    expect broken_in(shop(:complete), shop => shop.history[1].passing = [check, check])
      .contains("complete")
  }
}

test "shares add up, follow the checks, and are set by an impartial mentor" {
  expect broken_in(shop(), shop => shop.stage = accepted(50, 50)) == ""
  expect broken_in(shop(), shop => shop.stage = accepted(50, 49)).contains("add up")
  expect broken_in(shop(), shop => shop.stage = accepted(49, 51)).contains("earned")
  expect broken_in(shop(), shop => shop.stage = accepted(50, 50), "amal").contains("judges")
  expect broken_by("omar", :student, shop(), state => {
    state.projects.put("shop", shop(accepted(50, 50)))
  }).contains("judges")
}

test "a check that fails at acceptance can't be left out of the shares" {
  shares: List<Share> = [Share { student: "bilal", weight: 1, amount: 100 }]
  unpaid = Acceptance { passing: [2], waived: [1], shares, review }
  expect broken_in(shop(), shop => shop.stage = :accepted(unpaid)).contains("earned")
}

test "a check that's paid for is stored as passing or waived" {
  :accepted(even) = accepted(50, 50) else panic("that's an acceptance")
  for waived in [1, 2] {
    acceptance = Acceptance { ..even, passing: [2], waived: [waived] }
    broken = broken_in(shop(), shop => shop.stage = :accepted(acceptance))
    expect broken.contains("earned") == (waived == 2)
  }
}

// Bilal has broken Amal's check, and Maha has offered 150 on it.
fn funded_shop(take stage: Stage = :open) -> Project {
  var project = shop(stage)
  project.history[1].passing = [2]
  project.rewards.push(offered)
  project
}

test "a reward is offered between turns, on a broken check, as of now and in its mentor's name" {
  bare = Project { ..funded_shop(), rewards: [] }
  expect broken_in(bare, shop => shop.rewards.push(offered)) == ""
  expect broken_in(bare, shop => shop.rewards.push(offered), "amal").contains("judges")
  expect broken_in(bare, shop => shop.rewards.push(offered), "nour").contains("remembers")
  expect broken_in(
    Project { ..bare, stage: :in_progress("dana") },
    shop => shop.rewards.push(offered),
  ).contains("offered")
  for wrong in [
    Reward { ..offered, check: 2 },
    Reward { ..offered, check: 3 },
    Reward { ..offered, after: 1 },
    Reward { ..offered, follows_reopening: true },
  ] {
    expect broken_in(bare, shop => shop.rewards.push(wrong)).contains("offered")
  }
}

fn withdraw(edit project: Project) {
  project.rewards[0].withdrawal = Withdrawal { after: project.history.size, review }
}

// Dana has then won the reward.
fn repaired_shop() -> Project {
  var project = funded_shop()
  project.history.push(turn("dana", [1, 2]))
  project
}

test "a reward's only edit is to be withdrawn, as of now, while it's open and unclaimed" {
  expect broken_in(funded_shop(), shop => withdraw(edit shop)) == ""
  expect broken_in(funded_shop(), shop => withdraw(edit shop), "nour").contains("remembers")
  expect broken_in(funded_shop(), shop => shop.rewards.clear()).contains("withdrawn")
  expect broken_in(funded_shop(), shop => shop.rewards[0].amount = 1).contains("withdrawn")
  expect broken_in(funded_shop(), shop => shop.rewards[0].withdrawal = Withdrawal {
    after: 1,
    review,
  }).contains("withdrawn")

  for project in [
    funded_shop(claimed(["dana"])),
    funded_shop(:in_progress("dana")),
    repaired_shop(),
  ] {
    expect broken_in(project, shop => withdraw(edit shop)).contains("withdrawn")
  }
}

fn broken_by_paying(take wins: List<Win>) -> Text {
  :accepted(even) = accepted(50, 50) else panic("that's an acceptance")
  broken_in(repaired_shop(), shop => shop.stage = :accepted(Acceptance { ..even, wins }))
}

test "an acceptance pays each won reward to its winner, in full and once" {
  win = Win { number: 1, check: 1, amount: 150, student: "dana" }
  expect broken_by_paying([win]) == ""
  expect broken_by_paying([]).contains("won")
  expect broken_by_paying([win, win]).contains("won")
  expect broken_by_paying([Win { ..win, amount: 149 }]).contains("won")
  expect broken_by_paying([Win { ..win, student: "bilal" }]).contains("won")
}

fn drop(edit project: Project, check: Int = 2) { project.drops.push(Drop { check, review }) }

// Bilal's check has been dropped.
fn trimmed_shop(take stage: Stage = :open) -> Project {
  var project = shop(stage)
  drop(edit project)
  project
}

test "a check is dropped by an impartial mentor in their own name, with no claim or turn waiting" {
  expect broken_in(shop(), shop => drop(edit shop)) == ""
  expect broken_in(shop(), shop => drop(edit shop), "amal").contains("judges")
  expect broken_in(shop(), shop => drop(edit shop), "nour").contains("remembers")
  for stage in [claimed(["dana"]), :in_progress("dana"), :handed_in("dana", "")] {
    expect broken_in(shop(stage), shop => drop(edit shop)).contains("dropped for good")
  }

  expect broken_in(shop(), shop => {
    drop(edit shop)
    shop.history[1].passing = [1]
  }).contains("dropped for good")
}

test "a dropped check stays dropped, and isn't the last" {
  expect broken_in(trimmed_shop(), shop => shop.drops.clear()).contains("dropped for good")
  expect broken_in(trimmed_shop(), shop => shop.drops[0].check = 1).contains("dropped for good")
  expect broken_in(trimmed_shop(), shop => drop(edit shop, 1)).contains("dropped for good")
}

fn broken_by_turn(take passing: List<Int>, take not_run: List<Int>) -> Text {
  broken_in(trimmed_shop(:in_progress("dana")), shop => {
    shop.stage = :open
    shop.history.push(Handover { ..turn("dana", passing), not_run })
  })
}

test "a turn runs just the checks that weren't dropped before it, and those can be corrected" {
  expect broken_in(trimmed_shop(), shop => shop.history[1].passing = [2]) == ""
  expect broken_in(trimmed_shop(), shop => shop.history[1].passing = [1]) == ""
  var later = trimmed_shop()
  later.history.push(Handover { ..turn("dana", [1]), not_run: [2] })
  expect broken_in(later, shop => shop.history[2].passing = [1, 2]).contains("results")
  expect broken_in(trimmed_shop(), shop => shop.history[1].not_run = [1]).contains("results")
  expect broken_by_turn([1], not_run: [2]) == ""
  expect broken_by_turn([1, 2], not_run: [2]).contains("results")
  expect broken_by_turn([1], not_run: []).contains("results")
  expect broken_by_turn([], not_run: [1, 2]).contains("results")
}

test "a check that was earned and dropped can't be left out of the shares" {
  shares: List<Share> = [Share { student: "amal", weight: 1, amount: 100 }]
  unpaid = Acceptance { passing: [1], shares, review }
  expect broken_in(trimmed_shop(), shop => shop.stage = :accepted(unpaid)).contains("earned")
}

// Replaces each student's name by their id, which isn't known until they've joined.
fn with_ids(stage: Stage, ids: Map<Text, Text>) -> Stage {
  match stage {
    :claimed(claims) =>
      :claimed(Claims { ..claims, students: claims.students.map(name => ids[name]) })
    :in_progress(name) => :in_progress(ids[name])
    else => stage
  }
}

// Returns the first rule that's broken when `user` moves the shop to another stage, or "". Amal has
// earned 50, and the others nothing. Omar lacks the skill, Maha is a mentor, and "" is the job.
fn broken_by_move(user: Str, was: Stage, now: Stage) -> Text {
  var before = State {}, joining = saved_state.fake_tx("", Moment.epoch()), ids = Map<Text, Text>()
  for name in ["amal", "dana", "omar", "maha"] {
    id = members.add_account(edit joining, name, members.no_password(), database).id
    if name != "omar" { before.skills.put(id, ["web"]) }
    ids[name] = id
  }

  members.set_role(edit joining, ids["maha"], Role.mentor.rank, members.allowed_by_app(), database)
  shares: List<Share> = [Share { student: ids["amal"], weight: 1, amount: 50 }]
  before.projects.put("earlier", shop(:accepted(Acceptance { passing: [1], shares, review })))
  before.projects.put("shop", shop(with_ids(was, ids)))

  var tx = saved_state.fake_tx(ids.get(user) else "", Moment.epoch())
  swap(edit tx.members, edit joining.members)
  broken_rule(before, tx, state => state.projects.put("shop", shop(with_ids(now, ids))))
}

fn claimed(take students: List<Text>, time_left: Duration = 24h) -> Stage {
  :claimed(Claims { students, close_at: Moment.epoch() + time_left })
}

fn may_give(student: Str, take claimants: List<Text>, time_left: Duration = 0s) -> Bool {
  broken_by_move("", claimed(claimants, time_left), :in_progress(student)) == ""
}

test "work only goes to the lowest earner among qualified claimants, once the window ends" {
  expect may_give("dana", ["amal", "dana"]) and may_give("amal", ["omar", "amal"])
  expect not may_give("amal", ["amal", "dana"])
  expect not may_give("dana", ["amal"])
  expect not may_give("omar", ["omar"])
  expect not may_give("maha", ["maha"]) and may_give("amal", ["maha", "amal"])
  expect not may_give("dana", ["dana"], time_left: 1s)
}

test "a student only adds or withdraws their own claim" {
  (alone, both) = (claimed(["amal"]), claimed(["amal", "dana"]))
  expect broken_by_move("amal", :open, alone) == "" and broken_by_move("amal", alone, :open) == ""
  expect broken_by_move("dana", alone, both) == "" and broken_by_move("dana", both, alone) == ""
  expect broken_by_move("dana", :open, alone).contains("for someone else")
  expect broken_by_move("amal", alone, both).contains("for someone else")
  expect broken_by_move("amal", both, alone).contains("ends someone")
  expect broken_by_move("amal", both, :open).contains("ends someone")
}

test "a window only ends without a worker if no claimant qualifies" {
  expect broken_by_move("", claimed(["omar", "maha"], 0s), :open) == ""
  expect broken_by_move("", claimed(["omar", "amal"], 0s), :open).contains("ends someone")
}

test "a window isn't shortened or stretched" {
  for other in [23h, 25h] {
    expect broken_by_move("amal", :open, claimed(["amal"], other)).contains("window")
    expect broken_by_move("dana", claimed(["amal"]), claimed(["amal", "dana"], other))
      .contains("window")
  }
}
