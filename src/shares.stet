// Divides a fee by the weight of the checks that each student earned.
import ./credit
import ./records { Handover }
import ./rounding { keeps_its_unit, shortfall }
import ./terms { Check, CheckNumber, Fee, Weight }

pub data Share { student: Text, weight: Int, amount: Int }

// A check that's paid for, and whom it pays.
pub data Credit { check: CheckNumber, student: Text, weight: Weight }

// Returns a credit for each check that has an earner, in order. It isn't told what passes at
// acceptance or what was dropped, or leaving a check broken could make the other shares grow.
pub fn credits(checks: [Check], history: [Handover]) -> List<Credit> {
  claim result == credits_up_to(checks.size, checks, history)

  // No earned check goes unpaid, nothing else is paid for, and no check is paid for twice.
  claim every check in 1..=checks.size {
    if credit.earner(history, check) is some(student) {
      result.has(Credit { check, student, weight: checks[check - 1].weight })
    }
  }

  claim every each in result {
    1 <= each.check <= checks.size and credit.earner(history, each.check) == some(each.student)
  }

  claim every i in 1..result.size { result[i - 1].check < result[i].check }

  var paid = List<Credit>()
  for index, check in checks {
    if credit.earner(history, index + 1) is some(student) {
      paid.push(Credit { check: index + 1, student, weight: check.weight })
    }
  }

  paid
}

spec fn credits_up_to(last: Int, checks: [Check], history: [Handover]) -> [Credit] {
  if not (1 <= last <= checks.size) { return [] }
  earlier = credits_up_to(last - 1, checks, history)
  if credit.earner(history, last) is some(student) {
    earlier + [Credit { check: last, student, weight: checks[last - 1].weight }]
  } else {
    earlier
  }
}

spec fn weight_of(student: Str, paid: [Credit]) -> Int {
  paid.sum(each => if each.student == student { each.weight } else { 0 })
}

// `credits` is in the order of the checks, so this is lower for a lower-numbered check.
spec fn first_credit(student: Str, paid: [Credit]) -> Int {
  paid.find_where(each => each.student == student) else paid.size
}

// Whether `amount` is `fee * weight / whole`, rounded up or down.
spec fn is_rounded_part(amount: Int, fee: Int, weight: Int, whole: Int) -> Bool {
  (amount - 1) * whole < fee * weight < (amount + 1) * whole
}

// Each share is rounded down, and the units that are left go to the shares that lost the most. A
// tie goes to the student with the lowest-numbered check. It mustn't depend on the order of the
// turns, which a student could change by breaking something and coming back to repair it.
pub fn divide(fee: Fee, paid: [Credit]) -> List<Share> {
  proved require not paid.is_empty()

  claim result.sum(share => share.amount) == fee
  claim every each in paid {
    any share in result { share.student == each.student }
  }

  claim every i, a in result {
    every j, b in result { i == j or a.student != b.student }
  }

  claim every share in result {
    share.weight == weight_of(share.student, paid) and share.weight > 0
  }

  claim every share in result {
    is_rounded_part(share.amount, fee, share.weight, paid.sum(each => each.weight))
  }

  // No share has an odd unit that another has more right to.
  claim every a in result {
    every b in result {
      keeps_its_unit(
        shortfall(a.amount, fee, a.weight, paid.sum(each => each.weight)),
        shortfall(b.amount, fee, b.weight, paid.sum(each => each.weight)),
        paid.sum(each => each.weight),
        first_credit(a.student, paid) < first_credit(b.student, paid),
      )
    }
  }

  (students, weights) = add_up(paid)
  amounts = rounding.split(fee, weights)
  var shares = List<Share>()
  for at, student in students {
    invariant shares.size == at and shares.sum(share => share.amount) == amounts[..at].sum()
    invariant every i in 0..at {
      shares[i] == Share { student: students[i], weight: weights[i], amount: amounts[i] }
    }

    shares.push(Share { student, weight: weights[at], amount: amounts[at] })
  }

  shares
}

// Returns the students, and the weight that each of them has earned.
fn add_up(paid: [Credit]) -> (List<Text>, List<Int>) {
  claim are_totals(result.0, result.1, paid)
  claim every j, b in result.0 {
    every i in 0..j { first_credit(result.0[i], paid) < first_credit(b, paid) }
  }

  var students = List<Text>(), weights = List<Int>()
  for each in paid {
    if students.find(each.student) is some(at) {
      weights[at] += each.weight
    } else {
      students.push(each.student)
      weights.push(each.weight)
    }
  }

  (students, weights)
}

spec fn are_totals(students: [Text], weights: [Int], paid: [Credit]) -> Bool {
  students.size == weights.size
    and weights.sum() == paid.sum(each => each.weight)
    and (every each in paid { students.has(each.student) })
    and (every i, a in students {
      every j, b in students { i == j or a != b }
    })
    and every i, student in students { weights[i] == weight_of(student, paid) and weights[i] > 0 }
}

// However checks were broken, repaired or left broken, the same ones pay the same students. That
// holds for any number of extra turns that only break and repair, whoever took them, and for none.
// `divide` is given nothing else, so the shares are the same too.
pub proof fn extra_turns_earn_nothing(
  checks: [Check],
  direct: [Handover],
  detour: [Handover],
  places: [Int],
) {
  require credit.is_detour(direct, detour, places)

  claim credits(checks, direct) == credits(checks, detour)

  prove every check: CheckNumber {
    credit.earner(direct, check) == credit.earner(detour, check)
  } by {
    credit.detours_move_no_check(direct, detour, places, check)
  }
}

// The usual case, spelled out. A student hands over with some earlier checks broken. Then they or a
// friend take one more turn, which ends as the first one could have.
pub proof fn a_turn_to_repair_earns_nothing(
  checks: [Check],
  direct: [Handover],
  detour: [Handover],
  turn: Size,
) {
  require turn < direct.size, detour.size == direct.size + 1
  require every earlier in 0..turn { detour[earlier] == direct[earlier] }
  require detour[turn].student == direct[turn].student
  require every check in detour[turn].passing { direct[turn].passing.has(check) }
  require every check in direct[turn].passing {
    detour[turn].passing.has(check) or any earlier in 0..turn { direct[earlier].passing.has(check) }
  }

  require detour[turn + 1].passing == direct[turn].passing
  require every later in turn + 1..direct.size { detour[later + 1] == direct[later] }

  claim credits(checks, direct) == credits(checks, detour)

  places = range_list(0, direct.size).map(each => if each <= turn { each } else { each + 1 })
  extra_turns_earn_nothing(checks, direct, detour, places)
}
