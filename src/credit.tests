import ./testing { turn }

test "a check stays with its earner while others break and repair it" {
  history = [turn("amal", [1, 2]), turn("bilal", [2, 3]), turn("dana", [1, 2, 3])]
  expect [1, 2, 3, 4].map(check => earner(history, check) else "nobody")
    == ["amal", "amal", "bilal", "nobody"]

  expect changes(history)
    == [Changes { gained: [1, 2] }, Changes { gained: [3], broken: [1] }, Changes { repaired: [1] }]
}

test "a check that stays broken is only counted against the turn that broke it" {
  history = [turn("amal", [1]), turn("bilal", []), turn("dana", []), turn("bilal", [1])]
  expect changes(history)
    == [Changes { gained: [1] }, Changes { broken: [1] }, Changes {}, Changes { repaired: [1] }]
}

test "the changes name the same earner, and account for what passes" (results: List<Bool>) {
  var history = List<Handover>()
  for index, passes in results {
    history.push(turn("{index}", if passes { [1] } else { [] }))
  }

  var passing = 0
  for index, did in changes(history) {
    expect did.gained.has(1) == (earner(history, 1) == some("{index}"))
    passing += did.gained.size + did.repaired.size - did.broken.size
    expect passing == if results[index] { 1 } else { 0 }
  }
}
