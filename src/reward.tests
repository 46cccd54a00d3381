import ./records { Reopening }
import ./testing { review, turn }

// A reward on check 1.
fn offered(after: Size, follows_reopening: Bool = false) -> Reward {
  Reward { check: 1, amount: 150, review, after, follows_reopening }
}

// A turn that passes checks 1 and 2, and is then sent back.
fn reopened(student: Str, take failing: List<Int>) -> Handover {
  Handover { ..turn(student, [1, 2]), reopenings: [Reopening { failing, review }] }
}

// Returns the winner's name, "open" or "closed".
fn outcome(reward: Reward, history: [Handover]) -> Text {
  if reward.is_left_open_by(history) { return "open" }
  wins([reward], history).first()?.student else "closed"
}

// Amal passes check 1, Bilal breaks it, and a reward is offered before these turns.
fn after_a_break(later: [Handover]) -> Text {
  var history: List<Handover> = [turn("amal", [1]), turn("bilal", [2])]
  history.extend(later)
  outcome(offered(after: 2), history)
}

test "the first handover after the offer that passes the check settles its reward, for good" {
  expect after_a_break([]) == "open" and after_a_break([turn("dana", [2])]) == "open"
  expect after_a_break([turn("dana", [1, 2])]) == "dana"
  expect after_a_break([turn("dana", [1, 2]), turn("dana", []), turn("amal", [1])]) == "dana"
  expect after_a_break([reopened("dana", [1]), turn("omar", [1, 2])]) == "dana"
  expect after_a_break([turn("bilal", [1, 2]), turn("omar", [2]), turn("dana", [1, 2])]) == "closed"
}

test "a student is barred by breaking any check, in that turn or an earlier one" {
  expect after_a_break([turn("dana", [1])]) == "closed"
  expect after_a_break([turn("dana", []), turn("amal", [2]), turn("dana", [1, 2])]) == "closed"
  expect after_a_break([turn("dana", []), turn("amal", [1])]) == "amal"
}

test "a reopening bars everyone who had a turn before it, from the checks that it lists" {
  for (repairer, expected) in [("amal", "closed"), ("bilal", "closed"), ("dana", "dana")] {
    history = [turn("amal", []), reopened("bilal", [1]), turn("dana", [2]), turn(repairer, [1, 2])]
    expect outcome(offered(after: 2, follows_reopening: true), history) == expected
  }

  history = [reopened("amal", [2]), turn("bilal", []), turn("amal", [1])]
  expect outcome(offered(after: 2), history) == "amal"
}

test "a withdrawal only closes a reward for later turns" {
  reward = Reward { ..offered(after: 2), withdrawal: Withdrawal { after: 3, review } }
  (first, second) = (turn("amal", [1]), turn("bilal", []))
  expect outcome(reward, [first, second, turn("dana", [])]) == "closed"
  expect outcome(reward, [first, second, turn("dana", []), turn("dana", [1])]) == "closed"
  expect outcome(reward, [first, second, turn("dana", [1])]) == "dana"
}

test "a reward on a check that was really passing is closed, even once that check fails" {
  for second in [turn("bilal", [1]), reopened("bilal", [1])] {
    history = [turn("amal", [1]), second, turn("omar", [2]), turn("dana", [1, 2])]
    for size in 2..=4 {
      expect outcome(offered(after: 2), history[..size]) == "closed"
    }
  }
}
