// These tests break each rule in `State.rules` on purpose. The routes never do, so nothing else
// would notice if a rule were weakened or removed.
import server/members
import ./credit { Review }
import ./project { Acceptance, Claims, Stage }
import ./shares { Share }
import ./terms { Check, Terms }
import ./testing { turn }

const review = Review { mentor: "maha", at: Moment.epoch() }

// Amal has earned the first check, and Bilal the second.
fn shop(take stage: Stage) -> Project {
  checks = List.filled(2, Check { name: "a check", weight: 1 })
  terms = Terms { title: "Shop", fee: 100, skills: ["web"], checks }
  Project { terms, stage, history: [turn("amal", [1]), turn("bilal", [1, 2])] }
}

fn accepted(for_amal: Int, for_bilal: Int) -> Stage {
  shares: List<Share> = [
    Share { student: "amal", weight: 1, amount: for_amal },
    Share { student: "bilal", weight: 1, amount: for_bilal },
  ]

  :accepted(Acceptance { passing: [1, 2], shares, review })
}

// Returns the first rule that the edit breaks, or "". Amal has earned 50, and Dana nothing.
fn broken_by(user: Str, role: Role, take stage: Stage, make_edit: fn(edit State)) -> Text {
  var before = State {}
  before.projects.put("shop", shop(stage))
  before.projects.put("earlier", shop(accepted(50, 50)))
  for student in ["amal", "dana"] { before.skills.put(student, ["web"]) }
  var after = copy before, tx = saved_state.fake_tx(user, Moment.epoch(), role.rank)
  make_edit(edit after)
  saved_state.run_rules(before, after, edit tx)
  tx.broken_rule?.text() else ""
}

// The same, for a mentor's edit of the shop.
fn broken_in_shop(take stage: Stage, make_edit: fn(edit Project), mentor: Str = "maha") -> Text {
  broken_by(mentor, :mentor, stage, state => _ = state.projects.update("shop", make_edit))
}

test "only a mentor records skills or posts a project, which starts with no history" {
  expect broken_by("omar", :student, :open, state => state.skills.put("omar", ["web"]))
    .contains("skills")
  fresh = Project { terms: shop(:open).terms }
  expect broken_by("omar", :student, :open, state => state.projects.put("new", fresh))
    .contains("posts")
  expect broken_by("maha", :mentor, :open, state => state.projects.put("new", shop(:open)))
    .contains("no history")
  expect broken_by("maha", :mentor, :open, state => state.projects.put("new", fresh)) == ""
}

test "a project isn't removed, repriced or reopened" {
  expect broken_by("maha", :mentor, :open, state => state.projects.remove("shop")).contains("terms")
  expect broken_in_shop(:open, shop => shop.terms.fee = 1).contains("terms")
  for ended in [accepted(50, 50), :canceled(review)] {
    expect broken_in_shop(ended, shop => shop.stage = :open).contains("ending")
  }
}

test "only the latest handover's results can change, and only between turns" {
  expect broken_in_shop(:open, shop => shop.history[1].passing = [1]) == ""
  expect broken_in_shop(:open, shop => shop.history[0].passing = []).contains("final")
  expect broken_in_shop(:open, shop => shop.history[1].student = "dana").contains("final")
  expect broken_in_shop(:open, shop => _ = shop.history.pop()).contains("final")
  expect broken_in_shop(:in_progress("dana"), shop => shop.history[1].passing = [1])
    .contains("final")
}

test "a turn ends with a handover for its own student" {
  expect broken_in_shop(:in_progress("dana"), shop => shop.stage = :open).contains("turn ends")
  expect broken_in_shop(:open, shop => shop.history.push(turn("dana", []))).contains("turn ends")
  for student in ["dana", "amal"] {
    broken = broken_in_shop(:in_progress("dana"), shop => {
      shop.stage = :open
      shop.history.push(turn(student, []))
    })

    expect broken.contains("turn ends") == (student == "amal")
  }
}

test "shares add up, follow the checks, and are set by an impartial mentor" {
  expect broken_in_shop(:open, shop => shop.stage = accepted(50, 50)) == ""
  expect broken_in_shop(:open, shop => shop.stage = accepted(50, 49)).contains("add up")
  expect broken_in_shop(:open, shop => shop.stage = accepted(49, 51)).contains("earned")
  expect broken_in_shop(:open, shop => shop.stage = accepted(50, 50), "amal").contains("judges")
  expect broken_by("omar", :student, :open, state => {
    state.projects.put("shop", shop(accepted(50, 50)))
  }).contains("judges")
}

// Amal has earned 50, and the others nothing. Omar lacks the skill, and Maha is a mentor.
fn may_give(student: Str, claimants: [Text], time_left: Duration = 0s) -> Bool {
  var before = State {}, tx = saved_state.fake_tx("", Moment.epoch()), ids = Map<Text, Text>()
  for name in ["amal", "dana", "omar", "maha"] {
    id = members.add_account(edit tx, name, members.no_password(), database).id
    if name != "omar" { before.skills.put(id, ["web"]) }
    ids[name] = id
  }

  members.set_role(edit tx, ids["maha"], Role.mentor.rank, members.allowed_by_app(), database)
  share = Share { student: ids["amal"], weight: 1, amount: 50 }
  before.projects.put("earlier", shop(:accepted(Acceptance {
    passing: [1],
    shares: [share],
    review,
  })))

  students = claimants.map(name => ids[name])
  before.projects.put("shop", shop(:claimed(Claims { students, close_at: tx.now + time_left })))

  var after = copy before
  after.projects.put("shop", shop(:in_progress(ids[student])))
  saved_state.run_rules(before, after, edit tx)
  tx.broken_rule is none
}

test "work only goes to the lowest earner among qualified claimants, once the window ends" {
  expect may_give("dana", ["amal", "dana"]) and may_give("amal", ["omar", "amal"])
  expect not may_give("amal", ["amal", "dana"])
  expect not may_give("dana", ["amal"])
  expect not may_give("omar", ["omar"])
  expect not may_give("maha", ["maha"]) and may_give("amal", ["maha", "amal"])
  expect not may_give("dana", ["dana"], time_left: 1s)
}
