// Follows each check through a project's handovers, to say who earned it.
//
// A check belongs to the first student who made it pass. Nothing that happens later moves it, so
// leaving loses nothing, and a repair gains nothing.
import ./records { Handover }
import ./terms { CheckNumber }

// Returns none if the check has never passed.
pub fn earner(history: [Handover], check: CheckNumber) -> Text? {
  claim (result is none) == every handover in history { not handover.passing.has(check) }
  claim every turn in 0..history.size {
    if is_first_pass(history, turn, check) { result == some(history[turn].student) }
  }

  history.first_where(handover => handover.passing.has(check))?.student
}

pub spec fn has_ever_passed(history: [Handover], check: CheckNumber) -> Bool {
  any handover in history { handover.passing.has(check) }
}

pub spec fn is_first_pass(history: [Handover], turn: Int, check: CheckNumber) -> Bool {
  0 <= turn < history.size
    and history[turn].passing.has(check)
    and every earlier in 0..turn { not history[earlier].passing.has(check) }
}

// Whatever later students do, a check stays with the one who earned it.
pub proof fn leaving_forfeits_nothing(then: [Handover], now: [Handover], check: CheckNumber) {
  require then.size <= now.size, every turn in 0..then.size { now[turn] == then[turn] }

  claim if earner(then, check) is not none { earner(now, check) == earner(then, check) }
}

spec fn passed_before(history: [Handover], turn: Int, check: CheckNumber) -> Bool {
  any earlier in 0..min(turn, history.size) { history[earlier].passing.has(check) }
}

// `detour` has the turns of `direct`, at the positions in `places`, though checks that had already
// passed may have been broken or repaired in them. It may also have any number of extra turns, by
// anyone, which only break and repair.
pub spec fn is_detour(direct: [Handover], detour: [Handover], places: [Int]) -> Bool {
  places.size == direct.size
    and (every place in places { 0 <= place < detour.size })
    and (every turn in 0..places.size {
      every earlier in 0..turn { places[earlier] < places[turn] }
    })
    and (every turn, place in places {
      detour[place].student == direct[turn].student and every check: CheckNumber {
        detour[place].passing.has(check) == direct[turn].passing.has(check)
          or passed_before(direct, turn, check)
      }
    })
    and every place, handover in detour {
      places.has(place) or every check in handover.passing { passed_before(detour, place, check) }
    }
}

pub proof fn detours_move_no_check(
  direct: [Handover],
  detour: [Handover],
  places: [Int],
  check: CheckNumber,
) {
  require is_detour(direct, detour, places)

  claim earner(direct, check) == earner(detour, check)

  // An extra turn passes nothing new, so the detour's first pass is in one of the direct turns.
  first = direct.find_where(handover => handover.passing.has(check))
  if detour.find_where(handover => handover.passing.has(check)) is some(place) {
    if places.find(place) is some(turn) { prove first is some(earliest) and earliest <= turn }
  }
}

// What one turn did. A check is gained when it passes for the first time, and repaired when it
// passes again after being broken, or listed in a reopening. One that wasn't run isn't broken.
pub data Changes {
  gained: List<CheckNumber> = [],
  broken: List<CheckNumber> = [],
  repaired: List<CheckNumber> = [],
}

pub spec fn passes_at(history: [Handover], turn: Int, check: CheckNumber) -> Bool {
  0 <= turn < history.size and history[turn].passing.has(check)
}

spec fn passes_at_start(history: [Handover], turn: Int, check: CheckNumber) -> Bool {
  0 < turn <= history.size and history[turn - 1].still_passes(check)
}

pub spec fn is_break(history: [Handover], turn: Int, check: CheckNumber) -> Bool {
  passes_at_start(history, turn, check)
    and not passes_at(history, turn, check)
    and not (turn < history.size and history[turn].not_run.has(check))
}

pub spec fn is_repair(history: [Handover], turn: Int, check: CheckNumber) -> Bool {
  passes_at(history, turn, check)
    and not passes_at_start(history, turn, check)
    and passed_before(history, turn, check)
}

// Whether this lists just what that turn did. A gain is the first pass, which is what `earner`
// pays.
pub spec fn Changes.describes(self, history: [Handover], turn: Int) -> Bool {
  every check: CheckNumber {
    @gained.has(check) == is_first_pass(history, turn, check)
      and @broken.has(check) == is_break(history, turn, check)
      and @repaired.has(check) == is_repair(history, turn, check)
  }
}

// Returns the changes of each handover, in order.
pub fn changes(history: [Handover]) -> List<Changes> {
  claim result.size == history.size and every turn, did in result { did.describes(history, turn) }

  var all = List<Changes>(), ever_passed = Set<CheckNumber>(), before = List<CheckNumber>()
  for turn, handover in history {
    invariant all.size == turn and every earlier, did in all { did.describes(history, earlier) }
    invariant every check: CheckNumber {
      before.has(check) == passes_at_start(history, turn, check)
    }

    invariant every check: CheckNumber {
      ever_passed.has(check) == passed_before(history, turn, check)
    }

    fresh = handover.passing.filter(check => not before.has(check))
    all.push(Changes {
      gained: fresh.filter(check => not ever_passed.has(check)),
      broken: before.filter(
        check => not handover.passing.has(check) and not handover.not_run.has(check)
      ),
      repaired: fresh.filter(check => ever_passed.has(check)),
    })

    ever_passed.extend(fresh)
    before = handover.still_passing()
  }

  all
}
