// A plain model of one project's rewards and drops, and of whether it's complete. It calls none of
// the server's code. It keeps what happened in order, and plays all of it again for each question.
// Checks are counted from 0.

pub type Event =
  | handover(student: Text, results: [Bool; 3])
  | reopening(results: [Bool; 3])
  | offer(check: Int, amount: Int)
  | withdrawal(index: Int)
  | drop(check: Int)

pub data Ledger { events: List<Event> = [] }

// Replaces the latest handover's results, as if they'd been recorded in the first place.
pub fn Ledger.correct(edit self, results: [Bool; 3]) {
  for at in reverse 0..@events.size {
    if @events[at] is :handover(student, _) {
      @events[at] = :handover(student, results)
      return
    }
  }
}

pub data Prize { check: Int, amount: Int, is_open: Bool, winner: Text? = none }

pub data Standing {
  prizes: List<Prize> = [],
  passing: [Bool; 3] = [false; 3],
  earned: [Bool; 3] = [false; 3],
  dropped: [Bool; 3] = [false; 3],
  not_run: [Bool; 3] = [false; 3],  // by the latest turn
  workers: Set<Text> = Set(),
  barred: Set<(Text, Int)> = Set(),
}

pub fn Ledger.play(self) -> Standing {
  var now = Standing {}
  for event in @events {
    match event {
      :handover(student, results) => now.hand_over(student, results)
      :reopening(results) => {
        now.passing = now.overlay(now.passing, results)
        for student in now.workers.keys() {
          for check in 0..3 {
            if not results[check] { now.barred.add((student, check)) }
          }
        }
      }
      :offer(check, amount) =>
        now.prizes.push(Prize { check, amount, is_open: not now.passing[check] })
      :withdrawal(index) => now.prizes[index].is_open = false
      :drop(check) => {
        now.dropped[check] = true
        for edit prize in now.prizes {
          if prize.check == check { prize.is_open = false }
        }
      }
    }
  }

  now
}

// Returns the new results, but the old ones of dropped checks.
pub fn Standing.overlay(self, first: [Bool; 3], new: [Bool; 3]) -> [Bool; 3] {
  var results = new
  for check in 0..3 {
    if @dropped[check] { results[check] = first[check] }
  }

  results
}

// Returns the numbers that a mentor would send, of the checks that had this result.
pub fn Standing.named(self, results: [Bool; 3], result: Bool = true) -> List<Int> {
  [1, 2, 3].filter(number => results[number - 1] == result and not @dropped[number - 1])
}

// The same for a correction, which names every check that passed in that turn.
pub fn Standing.named_in_correction(self, results: [Bool; 3]) -> List<Int> {
  [1, 2, 3].filter(number => results[number - 1] and not @not_run[number - 1])
}

pub fn Standing.is_complete(self) -> Bool { @named(@passing, false).is_empty() }

pub fn Standing.takes_drop(self, check: Int) -> Bool {
  not @dropped[check] and @dropped.count(is_dropped => is_dropped) < 2
}

fn Standing.hand_over(edit self, student: Text, found: [Bool; 3]) {
  results = @overlay(@passing, found)
  @not_run = @dropped
  @workers.add(student)
  has_broken = [0, 1, 2].any(check => @passing[check] and not results[check])
  @passing = results
  for check in 0..3 {
    if has_broken { @barred.add((student, check)) }
    if results[check] { @earned[check] = true }
  }

  for edit prize in @prizes {
    if not (prize.is_open and results[prize.check]) { continue }
    prize.is_open = false
    if not @barred.has((student, prize.check)) { prize.winner = student }
  }
}

// Returns the index of the check's open reward.
pub fn Standing.open_on(self, check: Int) -> Int? {
  expect @prizes.count(prize => prize.check == check and prize.is_open) <= 1
  @prizes.find_where(prize => prize.check == check and prize.is_open)
}

pub fn Standing.takes_offer(self, check: Int) -> Bool {
  @earned[check] and not @passing[check] and not @dropped[check] and @open_on(check) is none
}

pub fn Standing.shown_to(self, student: Text, check: Int) -> Int? {
  if @barred.has((student, check)) { none } else { @prizes[try @open_on(check)].amount }
}

pub fn Standing.won_by(self, student: Text) -> Int {
  @prizes.filter(prize => prize.winner == some(student)).sum(prize => prize.amount)
}

pub fn Standing.outcomes(self) -> List<Text> {
  @prizes.map(prize => {
    if prize.winner is some(winner) { return "won by {winner}" }
    if prize.is_open { "open" } else { "closed" }
  })
}
