// Runs generated rounds of work on the real server, beside a plain model that calls none of its
// code. The model tracks an owner for each check as it goes, and hands out a fee unit by unit.
import random
import server/scenarios { kill, start, wait }
import ./testing { Person, log_in, shop }

pub type Student = amal | bilal | dana
pub type SmallFee = Int where 1 <= it <= 30

// Students claim in this order, one of them takes a turn, and it ends with these results.
pub data Round { claimants: [Student; 2], results: [Bool; 3], then: Sequel }

pub type Sequel = go_on | correct([Bool; 3]) | accept(next_fee: SmallFee) | crash
pub type Rounds = List<Round> where it.size <= 10

const weights = [3, 2, 1]

// `fee` and `owners` are those of the current project.
data Model { earned: [Int; 3] = [0; 3], fee: Int, owners: List<Student?> = [none, none, none] }

fn Model.record(edit self, student: Student, results: [Bool; 3]) {
  for check in 0..3 {
    if results[check] and @owners[check] is none { @owners[check] = student }
  }
}

// Each unit goes to whoever is furthest below their exact part, or on a tie, has the first check.
fn Model.pay(edit self) {
  whole = [0, 1, 2].sum(check => if @owners[check] is none { 0 } else { weights[check] })
  var owed = [0; 3]
  for check, owner in @owners {
    if owner is some(student) { owed[Int(student)] += @fee * weights[check] }
  }

  for _ in 0..@fee {
    student = @owners.filter_map(owner => owner).min_by(each => -owed[Int(each)]) else return
    owed[Int(student)] -= whole
    @earned[Int(student)] += 1
  }
}

fn numbers(results: [Bool; 3]) -> List<Int> { [1, 2, 3].filter(number => results[number - 1]) }

fn post(head: Person, fee: Int) -> Text { head.post_project(shop.replace("1000", "{fee}")) }

pub fn compare(rounds: [Round], first_fee: Int) {
  head = log_in("head")
  students = Student.all.map(student => head.enroll(student.name))
  var model = Model { fee: first_fee }, project = post(head, first_fee), turns = 0
  for round in rounds {
    for student in round.claimants { _ = students[Int(student)].add_claim(project) }
    wait(6s)
    (first, second) = (round.claimants[0], round.claimants[1])
    worker = if model.earned[Int(second)] < model.earned[Int(first)] { second } else { first }
    expect head.record(project, students[Int(worker)], numbers(round.results)).status() == 200
    turns += 1

    var results = round.results
    if round.then is :correct(corrected) {
      results = corrected
      expect head.correct(project, turns, numbers(results)).status() == 200
    }

    model.record(worker, results)
    if round.then is :crash {
      kill()
      start([])
    }

    if round.then is :accept(_) or not results.has(false) {
      failing = [1, 2, 3].filter(number => not results[number - 1])
      status = head.accept(project, numbers(results), waived: failing).status()
      expect status == if results.has(true) { 200 } else { 409 }
      if status != 200 { continue }

      model.pay()
      expect head.amounts(project).sum() == model.fee

      fee: Int = if round.then is :accept(next_fee) { next_fee } else { first_fee }
      model = Model { earned: model.earned, fee }
      project = post(head, fee)
      turns = 0
    }

    for i, student in students {
      expect student.get("/me").int_at("earned") == model.earned[i]
    }
  }
}

// Generated lists are short, so these make one long history, the same each time.
pub fn many_rounds(count: Size) -> List<Round> {
  var rng = random.new(7), rounds = List<Round>()
  for _ in 0..count {
    then: Sequel = match rng.below(8) {
      0 => :correct(any_results(edit rng))
      1 | 2 => :accept(1 + rng.below(30))
      3 => :crash
      else => :go_on
    }

    claimants = [Student.all[rng.below(3)], Student.all[rng.below(3)]]
    rounds.push(Round { claimants, results: any_results(edit rng), then })
  }

  rounds
}

fn any_results(edit rng: random.Rng) -> [Bool; 3] {
  [rng.below(2) == 0, rng.below(2) == 0, rng.below(2) == 0]
}
