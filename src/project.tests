// Takes projects through many more histories than model.tests has time for, with no server.
import random
import ./ledger { Ledger }
import ./terms { Check }
import ./testing { review }

const students: List<Text> = ["amal", "bilal", "dana", "omar", "rana"]

// Tries one step at random, and enters it in the ledger if it's taken.
fn try_a_step(edit project: Project, edit ledger: Ledger, edit rng: random.Rng) {
  results = [rng.below(3) > 0, rng.below(3) > 0, rng.below(3) > 0]
  now = ledger.play()
  match rng.below(6) {
    0 => {
      student = students[rng.below(students.size)]
      project.add_claim(student, Moment.epoch()) catch _ { return }
      project.close_claims(student)
      project.record_handover(student, project.history.size + 1, now.named(results), review)
      ledger.events.push(:handover(student, results))
    }
    1 => {
      found = now.named_in_correction(results)
      project.correct_handover(project.history.size, found, review) catch _ { return }
      ledger.correct(results)
    }
    2 => {
      number = 1 + ledger.events.count(event => event is :reopening(_))
      project.reopen(number, now.named(results, false), review) catch _ { return }
      ledger.events.push(:reopening(results))
    }
    3 => {
      check = rng.below(3)
      index = now.open_on(check) else return
      project.withdraw_reward(index + 1, review)
      ledger.events.push(:withdrawal(index))
    }
    else => {
      (check, amount) = (rng.below(3), 1 + rng.below(1000))
      project.offer_reward(check + 1, amount, review) catch _ {
        expect not now.takes_offer(check)
        return
      }

      expect now.takes_offer(check)
      ledger.events.push(:offer(check, amount))
    }
  }
}

fn try_a_drop(edit project: Project, edit ledger: Ledger, check: Int) {
  is_allowed = ledger.play().takes_drop(check)
  project.drop_check(check + 1, review) catch _ {
    expect not is_allowed
    return
  }

  expect is_allowed
  ledger.events.push(:drop(check))
}

test "rewards agree with the plain model, through any corrections, reopenings and withdrawals" {
  set_time_limit(2m)
  with_drops = each(false, true)
  checks = List.filled(3, Check { name: "a check", weight: 1 })
  var rng = random.new(7), wins = 0
  for _ in 0..1000 {
    var project = Project { terms: Terms { title: "Shop", fee: 100, skills: ["web"], checks } }
    var ledger = Ledger {}
    for _ in 0..40 {
      try_a_step(edit project, edit ledger, edit rng)
      if with_drops and rng.below(20) == 0 { try_a_drop(edit project, edit ledger, rng.below(3)) }
      now = ledger.play()
      expect (project.status() is :complete) == now.is_complete()
      for check in 0..3 { expect project.is_earned(check + 1) == now.earned[check] }
      expect project.rewards.map(each => project.has_on_offer(each))
        == now.prizes.map(prize => prize.is_open)
      for student in students {
        offers = reward.without_barred(
          [1, 2, 3].map(check => project.reward_on(check)),
          student,
          project.history,
        )
        expect offers.map(offer => offer else 0)
          == [0, 1, 2].map(check => now.shown_to(student, check) else 0)
        expect project.wins().filter(win => win.student == student).sum(win => win.amount)
          == now.won_by(student)
      }
    }

    wins += project.wins().size
  }

  expect wins > 200  // or these histories would show little
}
