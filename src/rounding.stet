// Splits a whole amount by weight, by the largest remainder method. `decimal.split_by_weights`
// gives the same answers, but doesn't claim who gets an odd unit.
import ./terms { Fee }

// How far `amount` is below `fee * weight / whole`, in `whole`ths of a unit.
pub spec fn shortfall(amount: Int, fee: Int, weight: Int, whole: Int) -> Int {
  fee * weight - amount * whole
}

// Whether one share may keep its last unit from another: without it, it would be further short than
// the other is, or just as far, and it wins their tie.
pub spec fn keeps_its_unit(own: Int, other: Int, whole: Int, wins_tie: Bool) -> Bool {
  own + whole > other or (own + whole == other and wins_tie)
}

pub fn split(fee: Fee, weights: [Int]) -> List<Int> {
  proved require not weights.is_empty() and every weight in weights { weight > 0 }

  claim result.size == weights.size and result.sum() == fee
  claim every i, amount in result {
    -weights.sum() < shortfall(amount, fee, weights[i], weights.sum()) < weights.sum()
  }

  // A tie goes to the earlier weight.
  claim every i, a in result {
    every j, b in result {
      keeps_its_unit(
        shortfall(a, fee, weights[i], weights.sum()),
        shortfall(b, fee, weights[j], weights.sum()),
        weights.sum(),
        i < j,
      )
    }
  }

  whole = weights.sum()
  var amounts = List<Int>(), shortfalls = List<Int>()
  for done, weight in weights {
    invariant shortfalls.sum() == fee * weights[..done].sum() - amounts.sum() * whole

    exact = i128(fee) * weight
    amounts.push(Int(exact / whole))
    shortfalls.push(Int(exact % whole))
  }

  var left = fee - amounts.sum()
  while left > 0 {
    invariant left >= 0 and amounts.sum() + left == fee and shortfalls.sum() == left * whole
    invariant every i, each in shortfalls { each == shortfall(amounts[i], fee, weights[i], whole) }
    invariant every each in shortfalls { -whole < each < whole }

    // Each unit goes to the first of those who are furthest short, so none is ever misplaced.
    invariant every i, a in shortfalls {
      every j, b in shortfalls { keeps_its_unit(a, b, whole, i < j) }
    }

    furthest = shortfalls.find_max_by(each => each) else panic("there's a weight")
    prove shortfalls[furthest] > 0
    amounts[furthest] += 1
    shortfalls[furthest] -= whole
    left -= 1
  }

  amounts
}
