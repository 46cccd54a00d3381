import ./testing { turn }

// Returns each student's amount.
fn pay(fee: Fee, weights: [Weight], history: [Handover]) -> List<(Text, Int)> {
  checks = weights.map(weight => Check { name: "a check", weight })
  divide(fee, credits(checks, history)).map(share => (share.student, share.amount))
}

test "the fee is divided by weight, and the odd unit goes to the largest remainder" {
  history = [turn("amal", [1]), turn("bilal", [1, 2]), turn("dana", [1, 2, 3])]
  expect pay(1000, [3, 2, 1], history) == [("amal", 500), ("bilal", 333), ("dana", 167)]
}

test "a tie for the odd unit goes to the lowest-numbered check, whoever worked first" {
  history = [turn("amal", [2]), turn("bilal", [1, 2])]
  expect pay(101, [1, 1], history) == [("bilal", 51), ("amal", 50)]
  expect pay(1, [1, 1], history) == [("bilal", 1), ("amal", 0)]
}

test "a student who comes back has one share" {
  history = [turn("amal", [1]), turn("bilal", [1, 2]), turn("amal", [1, 2, 3])]
  expect pay(90, [1, 1, 1], history) == [("amal", 60), ("bilal", 30)]
}

test "a check that's left broken pays its earner, and one that never passed counts for nothing" {
  history = [turn("amal", [1, 2]), turn("bilal", [2, 3])]
  expect pay(100, [8, 1, 1, 5], history) == [("amal", 90), ("bilal", 10)]
}

test "two friends gain nothing if one breaks a check and the other repairs it" {
  history = [turn("amal", [1]), turn("bilal", [2]), turn("dana", [1, 2])]
  expect pay(100, [9, 1], history) == [("amal", 90), ("bilal", 10)]
}

test "the largest fee and weights don't overflow" {
  all = List.filled_by(200, index => index + 1)
  history = [turn("amal", [1]), turn("bilal", all)]
  weights = List<Weight>.filled(200, 1_000_000)
  expect pay(1_000_000_000_000, weights, history)
    == [("amal", 5_000_000_000), ("bilal", 995_000_000_000)]
}
