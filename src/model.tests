// Runs generated rounds of work on the real server, beside a plain model that calls none of its
// code. The model tracks an owner for each check as it goes, and hands out a fee unit by unit.
// ledger.tests has its rewards.
import json
import random
import server/scenarios { kill, start, wait }
import ./ledger { Ledger }
import ./testing { Person, log_in, shop }

pub type Student = amal | bilal | dana
pub type SmallFee = Int where 1 <= it <= 30

// Students claim in this order, one of them takes a turn, and it ends with these results.
// A mentor sees to each check's reward `before` the sequel and `after` it, and may drop a check
// at each of those times.
pub data Round {
  claimants: [Student; 2],
  results: [Bool; 3],
  then: Sequel,
  before: [Funding; 3],
  after: [Funding; 3],
  drops: [CheckIndex?; 2],
}

pub type CheckIndex = Int where 0 <= it < 3

pub type Funding = leave | offer(SmallFee) | withdraw

// With `send_back`, the turn passes every check, and it's the client who then finds the results.
pub type Sequel = go_on | correct([Bool; 3]) | send_back | accept(next_fee: SmallFee) | crash
pub type Rounds = List<Round> where it.size <= 10

const weights = [3, 2, 1]

// All but `earned` are about the current project.
data Model {
  earned: [Int; 3] = [0; 3],
  fee: Int,
  owners: List<Student?> = [none, none, none],
  passing: [Bool; 3] = [false; 3],
  ledger: Ledger = Ledger {},
  reopenings: List<SentBack> = [],
}

// A reopening, as the mentor sent it.
data SentBack { failing: List<Int>, number: Int? }

fn Model.reopen(edit self, head: Person, project: Str, take failing: List<Int>) {
  number: Int? = if @reopenings.is_empty() { none } else { @reopenings.size + 1 }
  expect head.reopen(project, failing, number).status() == 200
  @reopenings.push(SentBack { failing, number })
}

// No earlier reopening sends the work back, if it arrives again.
fn Model.repeat_reopenings(self, head: Person, project: Str) {
  now = @ledger.play()
  for late in @reopenings {
    names_dropped = late.failing.any(number => now.dropped[number - 1])
    expect head.reopen(project, late.failing, late.number).status()
      == if now.is_complete() and names_dropped { 400 } else { 409 }
  }
}

fn Model.broken_by(self, results: [Bool; 3], not_run: [Bool; 3]) -> List<Int> {
  failures(results).filter(number => @passing[number - 1] and not not_run[number - 1])
}

fn Model.repaired_by(self, results: [Bool; 3]) -> List<Int> {
  numbers(results).filter(number => not @passing[number - 1] and @owners[number - 1] is not none)
}

fn Model.record(edit self, student: Student, results: [Bool; 3]) {
  @passing = results
  for check in 0..3 {
    if results[check] and @owners[check] is none { @owners[check] = student }
  }
}

// Each unit goes to whoever is furthest below their exact part, or on a tie, has the first check.
fn Model.pay(edit self) {
  for student in Student.all { @earned[Int(student)] += @ledger.play().won_by(student.name) }
  whole = [0, 1, 2].sum(check => if @owners[check] is none { 0 } else { weights[check] })
  var owed = [0; 3]
  for check, owner in @owners {
    if owner is some(student) { owed[Int(student)] += @fee * weights[check] }
  }

  for _ in 0..@fee {
    student = @owners.filter_map(owner => owner).min_by(each => -owed[Int(each)]) else return
    owed[Int(student)] -= whole
    @earned[Int(student)] += 1
  }
}

fn Model.fund(edit self, head: Person, project: Str, funding: [Funding; 3]) {
  for check, wanted in funding {
    now = @ledger.play()
    match wanted {
      :leave => {}
      :offer(amount) => {
        status = head.offer(project, check + 1, amount).status()
        expect status
          == if now.dropped[check] { 400 } else if now.takes_offer(check) { 200 } else { 409 }
        if status == 200 { @ledger.events.push(:offer(check, amount)) }
      }
      :withdraw => {
        index = now.prizes.find_last_where(prize => prize.check == check) else continue
        status = head.withdraw_reward(project, index + 1).status()
        expect status == if now.prizes[index].is_open { 200 } else { 409 }
        if status == 200 { @ledger.events.push(:withdrawal(index)) }
      }
    }
  }
}

fn Model.drop(edit self, head: Person, project: Str, check: CheckIndex) {
  status = head.drop_check(project, check + 1).status()
  expect status == if @ledger.play().takes_drop(check) { 200 } else { 409 }
  if status == 200 { @ledger.events.push(:drop(check)) }
}

fn Model.compare_rewards(self, head: Person, students: [Person], project: Str) {
  now = @ledger.play()
  expect head.outcomes(project) == now.outcomes()
  for student in Student.all {
    shown = students[Int(student)].get(project)
    for check in 0..3 {
      expect shown.json_at("checks.{check}.reward").to_int() == now.shown_to(student.name, check)
    }
  }
}

fn numbers(results: [Bool; 3]) -> List<Int> { [1, 2, 3].filter(number => results[number - 1]) }

fn failures(results: [Bool; 3]) -> List<Int> { [1, 2, 3].filter(number => not results[number - 1]) }

fn post(head: Person, fee: Int) -> Text { head.post_project(shop(weights, fee)) }

// A handover, as the mentor sent it.
data Sent { worker: Student, results: [Bool; 3], number: Int? }

fn Sent.send(self, head: Person, students: [Person], project: Str) -> Int {
  head.record(project, students[Int(@worker)], numbers(@results), @number).status()
}

pub fn compare(rounds: [Round], first_fee: Int, with_drops: Bool) {
  head = log_in("head")
  students = Student.all.map(student => head.enroll(student.name))
  var model = Model { fee: first_fee }, project = post(head, first_fee), sent = List<Sent>()
  for round in rounds {
    for student in round.claimants { _ = students[Int(student)].add_claim(project) }
    wait(6s)
    (first, second) = (round.claimants[0], round.claimants[1])
    worker = if model.earned[Int(second)] < model.earned[Int(first)] { second } else { first }

    // No earlier handover ends this turn, if it arrives again.
    at_start = model.ledger.play()
    for late in sent {
      names_dropped = numbers(late.results) != at_start.named(late.results)
      expect late.send(head, students, project)
        == if late.worker == worker and names_dropped { 400 } else { 409 }
    }

    turns = sent.size + 1
    var results = if round.then is :send_back { [true; 3] } else { round.results }
    results = at_start.overlay([false; 3], results)
    is_back = sent.any(earlier => earlier.worker == worker)
    handover = Sent { worker, results, number: if is_back { turns } else { none } }
    expect handover.send(head, students, project) == 200
    sent.push(handover)
    model.ledger.events.push(:handover(worker.name, results))
    model.repeat_reopenings(head, project)
    model.fund(head, project, round.before)
    if with_drops and round.drops[0] is some(check) { model.drop(head, project, check) }
    midway = model.ledger.play()
    if round.then is :correct(corrected) {
      results = at_start.overlay([false; 3], corrected)
      expect head.correct(project, turns, numbers(results)).status() == 200
      model.ledger.correct(results)
    }

    history = head.get("{project}/handovers")
    expect history.json_at("handovers.{turns - 1}.broken")
      == json.encode(model.broken_by(results, at_start.dropped))
    expect history.json_at("handovers.{turns - 1}.repaired")
      == json.encode(model.repaired_by(results))
    model.record(worker, results)

    if round.then is :send_back and not midway.named(round.results, false).is_empty() {
      results = midway.overlay(results, round.results)
      model.reopen(head, project, midway.named(results, false))
      expect head.correct(project, turns, midway.named(results)).status() == 409
      model.passing = results
      model.ledger.events.push(:reopening(results))
    }

    model.fund(head, project, round.after)
    if with_drops and round.drops[1] is some(check) { model.drop(head, project, check) }
    if round.then is :crash {
      kill()
      start([])
    }

    model.repeat_reopenings(head, project)
    model.compare_rewards(head, students, project)
    at_end = model.ledger.play()
    expect (head.get(project).text_at("status") == "complete") == at_end.is_complete()
    if round.then is :accept(_) or at_end.is_complete() {
      passing = at_end.named(results)
      status = head.accept(project, passing, waived: at_end.named(results, false)).status()
      expect status == if model.owners.all(owner => owner is none) { 409 } else { 200 }
      if status != 200 { continue }

      model.pay()
      expect head.amounts(project).sum() == model.fee
      shown = head.get(project)
      shown_passing = [1, 2, 3].filter(n => shown.json_at("checks.{n - 1}.passing") == "true")
      expect json.encode(shown_passing) == head.get("{project}/shares").json_at("passing")

      fee: Int = if round.then is :accept(next_fee) { next_fee } else { first_fee }
      model = Model { earned: model.earned, fee }
      project = post(head, fee)
      sent.clear()
    }

    for i, student in students {
      expect student.get("/me").int_at("earned") == model.earned[i]
    }
  }
}

// Generated lists are short, so these make one long history, the same each time.
pub fn many_rounds(count: Size) -> List<Round> {
  var rng = random.new(7), funder = random.new(8), client = random.new(9), rounds = List<Round>()
  for _ in 0..count {
    then: Sequel = match rng.below(10) {
      0 => :correct(any_results(edit rng))
      1 | 2 => :accept(1 + rng.below(30))
      3 => :crash
      4 | 5 => :send_back
      else => :go_on
    }

    claimants = [Student.all[rng.below(3)], Student.all[rng.below(3)]]
    (before, after) = (any_funding(edit funder), any_funding(edit funder))
    drops = [CheckIndex.of(client.below(18)), CheckIndex.of(client.below(18))]
    rounds.push(Round { claimants, results: any_results(edit rng), then, before, after, drops })
  }

  rounds
}

fn any_results(edit rng: random.Rng) -> [Bool; 3] {
  [rng.below(2) == 0, rng.below(2) == 0, rng.below(2) == 0]
}

fn any_funding(edit rng: random.Rng) -> [Funding; 3] {
  var funding = [Funding.leave; 3]
  for edit each in funding {
    roll = rng.below(6)
    if roll == 0 { each = :withdraw } else if roll < 4 { each = :offer(1 + rng.below(30)) }
  }

  funding
}
