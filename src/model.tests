// Runs generated rounds of work on the real server, beside a plain model that calls none of its
// code. The model tracks an owner for each check as it goes, and hands out a fee unit by unit.
// ledger.tests has its rewards, its drops and whether a project is complete.
import json
import random
import server/scenarios { kill, start, wait }
import ./ledger { Ledger }
import ./testing { Person, log_in, shop }

pub type Student = amal | bilal | dana
pub type SmallFee = Int where 1 <= it <= 30

// Students claim in this order, one of them takes a turn, and it ends with these results.
// A mentor sees to each check's reward `before` the sequel and `after` it, and may drop a check
// at each of those times.
pub data Round {
  claimants: [Student; 2],
  results: [Bool; 3],
  then: Sequel,
  before: [Funding; 3],
  after: [Funding; 3],
  drops: [CheckIndex?; 2],
}

pub type CheckIndex = Int where 0 <= it < 3

pub type Funding = leave | offer(SmallFee) | withdraw

// With `send_back`, the turn passes every check, and it's the client who then finds the results.
pub type Sequel = go_on | correct([Bool; 3]) | send_back | accept(next_fee: SmallFee) | crash
pub type Rounds = List<Round> where it.size <= 10

const weights = [3, 2, 1]

// The people who act out the rounds on the server.
data School { head: Person, students: List<Person> }

fn School.student(self, student: Student) -> Person { @students[Int(student)] }

// A handover and a reopening, as the mentor sent them.
data SentHandover { worker: Student, results: [Bool; 3], number: Int? }
data SentReopening { failing: List<Int>, number: Int? }

// All but `school` and `earned` are about the current project.
data Model {
  school: School,
  earned: [Int; 3],
  project: Text,
  fee: Int,
  owners: List<Student?> = [none, none, none],
  passing: [Bool; 3] = [false; 3],
  ledger: Ledger = Ledger {},
  handovers: List<SentHandover> = [],
  reopenings: List<SentReopening> = [],
}

pub fn compare(rounds: [Round], first_fee: Int, with_drops: Bool) {
  head = log_in("head")
  school = School { head, students: Student.all.map(student => head.enroll(student.name)) }
  var model = post_project(school, first_fee, earned: [0; 3])
  for round in rounds {
    drops: [CheckIndex?; 2] = if with_drops { round.drops } else { [none, none] }
    worker = model.give_out(round.claimants)
    model.repeat_handovers(worker)
    model.take_turn(worker, round, drops[0])
    if round.then is :send_back { model.send_back(round.results) }
    model.fund(round.after)
    if drops[1] is some(check) { model.drop(check) }
    if round.then is :crash {
      kill()
      start([])
    }

    model.repeat_reopenings()
    model.compare_project()
    if round.then is :accept(next_fee) {
      model.accept(next_fee)
    } else if model.ledger.play().is_complete() {
      model.accept(first_fee)
    }

    model.compare_earnings()
  }
}

fn post_project(school: School, fee: Int, earned: [Int; 3]) -> Model {
  Model { school, earned, project: school.head.post_project(shop(weights, fee)), fee }
}

// Has both students claim the project, and returns the one who should be given it.
fn Model.give_out(self, claimants: [Student; 2]) -> Student {
  for student in claimants { _ = @school.student(student).add_claim(@project) }
  wait(6s)
  (first, second) = (claimants[0], claimants[1])
  if @earned[Int(second)] < @earned[Int(first)] { second } else { first }
}

fn Model.send(self, handover: SentHandover) -> Int {
  student = @school.student(handover.worker)
  @school.head.record(@project, student, numbers(handover.results), handover.number).status()
}

// No earlier handover ends this worker's turn, if it arrives again.
fn Model.repeat_handovers(self, worker: Student) {
  now = @ledger.play()
  for late in @handovers {
    names_dropped = numbers(late.results) != now.named(late.results)
    expect @send(late) == if late.worker == worker and names_dropped { 400 } else { 409 }
  }
}

// Records the turn, sees to rewards and a drop, and then makes any correction. A check that was
// dropped before the turn isn't run, so neither its handover nor its correction passes it.
fn Model.take_turn(edit self, worker: Student, round: Round, to_drop: CheckIndex?) {
  at_start = @ledger.play()
  found = if round.then is :send_back { [true; 3] } else { round.results }
  recorded = at_start.overlay([false; 3], found)
  @hand_over(worker, recorded)
  @repeat_reopenings()
  @fund(round.before)
  if to_drop is some(check) { @drop(check) }
  if round.then is :correct(found_later) {
    corrected = at_start.overlay([false; 3], found_later)
    @correct(corrected)
    @credit_turn(worker, corrected, not_run: at_start.dropped)
  } else {
    @credit_turn(worker, recorded, not_run: at_start.dropped)
  }
}

fn Model.hand_over(edit self, worker: Student, results: [Bool; 3]) {
  is_back = @handovers.any(earlier => earlier.worker == worker)
  number: Int? = if is_back { @handovers.size + 1 } else { none }
  handover = SentHandover { worker, results, number }
  expect @send(handover) == 200
  @handovers.push(handover)
  @ledger.events.push(:handover(worker.name, results))
}

fn Model.correct(edit self, results: [Bool; 3]) {
  expect @school.head.correct(@project, @handovers.size, numbers(results)).status() == 200
  @ledger.correct(results)
}

// Compares what the latest turn broke and repaired, as last corrected, and gives its worker the
// checks that had no owner.
fn Model.credit_turn(edit self, worker: Student, results: [Bool; 3], not_run: [Bool; 3]) {
  broken = failures(results).filter(n => @passing[n - 1] and not not_run[n - 1])
  repaired = numbers(results).filter(n => not @passing[n - 1] and @owners[n - 1] is not none)
  history = @school.head.get("{@project}/handovers")
  expect history.json_at("handovers.{@handovers.size - 1}.broken") == json.encode(broken)
  expect history.json_at("handovers.{@handovers.size - 1}.repaired") == json.encode(repaired)

  @passing = results
  for check in 0..3 {
    if results[check] and @owners[check] is none { @owners[check] = worker }
  }
}

// Reopens the project if the client `found` a wanted check failing. Its handover is then final.
fn Model.send_back(edit self, found: [Bool; 3]) {
  now = @ledger.play()
  failing = now.named(found, false)
  if failing.is_empty() { return }

  number: Int? = if @reopenings.is_empty() { none } else { @reopenings.size + 1 }
  expect @school.head.reopen(@project, failing, number).status() == 200
  expect @school.head.correct(@project, @handovers.size, now.named(found)).status() == 409
  @reopenings.push(SentReopening { failing, number })
  @passing = now.overlay(@passing, found)
  @ledger.events.push(:reopening(@passing))
}

// No earlier reopening sends the work back, if it arrives again.
fn Model.repeat_reopenings(self) {
  now = @ledger.play()
  for late in @reopenings {
    names_dropped = late.failing.any(number => now.dropped[number - 1])
    expect @school.head.reopen(@project, late.failing, late.number).status()
      == if now.is_complete() and names_dropped { 400 } else { 409 }
  }
}

fn Model.fund(edit self, funding: [Funding; 3]) {
  for check, wanted in funding {
    now = @ledger.play()
    match wanted {
      :leave => {}
      :offer(amount) => {
        status = @school.head.offer(@project, check + 1, amount).status()
        expect status
          == if now.dropped[check] { 400 } else if now.takes_offer(check) { 200 } else { 409 }
        if status == 200 { @ledger.events.push(:offer(check, amount)) }
      }
      :withdraw => {
        index = now.prizes.find_last_where(prize => prize.check == check) else continue
        status = @school.head.withdraw_reward(@project, index + 1).status()
        expect status == if now.prizes[index].is_open { 200 } else { 409 }
        if status == 200 { @ledger.events.push(:withdrawal(index)) }
      }
    }
  }
}

fn Model.drop(edit self, check: CheckIndex) {
  status = @school.head.drop_check(@project, check + 1).status()
  expect status == if @ledger.play().takes_drop(check) { 200 } else { 409 }
  if status == 200 { @ledger.events.push(:drop(check)) }
}

// Compares whether the project is complete, its rewards, and which of those each student is shown.
fn Model.compare_project(self) {
  (head, now) = (@school.head, @ledger.play())
  expect (head.get(@project).text_at("status") == "complete") == now.is_complete()
  expect head.outcomes(@project) == now.outcomes()
  for student in Student.all {
    shown = @school.student(student).get(@project)
    for check in 0..3 {
      expect shown.json_at("checks.{check}.reward").to_int() == now.shown_to(student.name, check)
    }
  }
}

// Accepts the project, waiving whatever fails, and goes on to a new one. That's refused if no check
// has an owner.
fn Model.accept(edit self, next_fee: Int) {
  (head, now) = (@school.head, @ledger.play())
  status = head.accept(@project, now.named(@passing), waived: now.named(@passing, false)).status()
  expect status == if @owners.all(owner => owner is none) { 409 } else { 200 }
  if status != 200 { return }

  @pay()
  expect head.amounts(@project).sum() == @fee
  shown = head.get(@project)
  shown_passing = [1, 2, 3].filter(n => shown.json_at("checks.{n - 1}.passing") == "true")
  expect json.encode(shown_passing) == head.get("{@project}/shares").json_at("passing")
  self = post_project(@school, next_fee, @earned)
}

// Each unit goes to whoever is furthest below their exact part, or on a tie, has the first check.
fn Model.pay(edit self) {
  for student in Student.all { @earned[Int(student)] += @ledger.play().won_by(student.name) }
  whole = [0, 1, 2].sum(check => if @owners[check] is none { 0 } else { weights[check] })
  var owed = [0; 3]
  for check, owner in @owners {
    if owner is some(student) { owed[Int(student)] += @fee * weights[check] }
  }

  for _ in 0..@fee {
    student = @owners.filter_map(owner => owner).min_by(each => -owed[Int(each)]) else return
    owed[Int(student)] -= whole
    @earned[Int(student)] += 1
  }
}

fn Model.compare_earnings(self) {
  for i, student in @school.students { expect student.get("/me").int_at("earned") == @earned[i] }
}

fn numbers(results: [Bool; 3]) -> List<Int> { [1, 2, 3].filter(number => results[number - 1]) }

fn failures(results: [Bool; 3]) -> List<Int> { [1, 2, 3].filter(number => not results[number - 1]) }

// Generated lists are short, so these make one long history, the same each time.
pub fn many_rounds(count: Size) -> List<Round> {
  var rng = random.new(7), funder = random.new(8), client = random.new(9), rounds = List<Round>()
  for _ in 0..count {
    then: Sequel = match rng.below(10) {
      0 => :correct(any_results(edit rng))
      1 | 2 => :accept(1 + rng.below(30))
      3 => :crash
      4 | 5 => :send_back
      else => :go_on
    }

    claimants = [Student.all[rng.below(3)], Student.all[rng.below(3)]]
    (before, after) = (any_funding(edit funder), any_funding(edit funder))
    drops = [CheckIndex.of(client.below(18)), CheckIndex.of(client.below(18))]
    rounds.push(Round { claimants, results: any_results(edit rng), then, before, after, drops })
  }

  rounds
}

fn any_results(edit rng: random.Rng) -> [Bool; 3] {
  [rng.below(2) == 0, rng.below(2) == 0, rng.below(2) == 0]
}

fn any_funding(edit rng: random.Rng) -> [Funding; 3] {
  var funding = [Funding.leave; 3]
  for edit each in funding {
    roll = rng.below(6)
    if roll == 0 { each = :withdraw } else if roll < 4 { each = :offer(1 + rng.below(30)) }
  }

  funding
}
