// The stored data, and the rules that every change to it has to pass.
import server/members { Members }
import server/saved_state { Tx }
import server/store
import ./access { Role }
import ./invariants
import ./project { Project }
import ./terms { Skill }

pub type Skills = List<Skill> where it.size <= 100

pub data ProjectIndexes {
  claims_close: store.Due,
  worker: store.Index<Text>,
  paid: store.Index<Text>,
}

pub ProjectIndexes is store.Indexes<Text, Project> {
  fn add_keys(edit self, _id: Text, project: Project) {
    claim every student: Text {
      @paid.has(student)
        == ((old @paid).has(student)
          or project.shares().any(share => share.student == student)
          or project.paid_wins().any(win => win.student == student))
    }

    @claims_close.add(project.claims_close_at())
    if project.worker() is some(student) { @worker.add(student) }
    for share in project.shares() { @paid.add(share.student) }
    for win in project.paid_wins() { @paid.add(win.student) }
  }
}

pub type State {
  pub projects: store.Table<Text, Project, store.InMemory, ProjectIndexes> = store.Table(),
  pub skills: store.Table<Text, Skills> = store.Table(),  // by member
}

pub State is store.Tables

pub fn State.skills_of(self, member: Str) -> Skills { @skills.get(member) else [] }

// Work is only for students, so a claimant who has since been made a mentor doesn't qualify. Nor
// does one who has judged the project, even if they're a student again.
pub fn State.qualifies(self, everyone: Members, id: Str, project: Project) -> Bool {
  claim result
    == (everyone.get(id)?.role == some(Role.student.rank)
      and not project.has_judge(id)
      and every needed in project.terms.skills {
        @skills.row(id) is some(recorded) and any skill in recorded { skill == needed }
      })

  everyone.get(id) is some(member)
    and member.role == Role.student.rank
    and project.terms.is_met_by(@skills_of(id))
    and not project.was_judged_by(id)
}

// What every accepted project owes the student. Unlike `earned_by`, it uses no index.
pub spec fn State.total_owed(self, student: Str) -> Int {
  @projects.entries().sum(entry => entry.1.owes(student))
}

// This is added up from the shares and wins each time, so that there's no second total to get out
// of step.
pub fn State.earned_by(self, student: Str) -> Int {
  claim result == @total_owed(student)

  var earned = 0
  ids = @projects.all_with_key(it => it.paid, student).keys()
  for done, id in ids {
    invariant earned == ids[..done].sum(each => @owed_on(each, student))

    // `read` borrows the row, where a walk's `value` would copy its whole history.
    earned += @projects.read(id, project => project.share_and_rewards_for(student))
      else panic("an indexed row is there")
  }

  // The index only leaves out projects that owe the student nothing.
  spec all = @projects.entries().map(entry => entry.0)
  proof sum_without_zeros(all, ids, id => @owed_on(id, student))
  prove @total_owed(student) == all.sum(id => @owed_on(id, student))
  earned
}

spec fn State.owed_on(self, project_id: Str, student: Str) -> Int {
  if @projects.row(project_id) is some(project) { project.owes(student) } else { 0 }
}

// A sum stays the same if it leaves out ids whose amounts are 0.
proof fn sum_without_zeros(all: [Text], kept: [Text], amount: fn(Text) -> Int) {
  require all.all_distinct(id => id), kept.all_distinct(id => id)
  require every id in kept { all.has(id) }
  require every id in all { kept.has(id) or amount(id) == 0 }

  claim kept.sum(amount) == all.sum(amount)

  if all.last() is some(last) {
    rest = if kept.find(last) is some(at) { kept.without(at) } else { kept }
    sum_without_zeros(all[..all.size - 1], rest, amount)
  }
}

pub const database = saved_state.Database<State>.new()

pub State is saved_state.Stored {
  keeps_members = true

  // The numbers are those of the rules in NOTES.md that each block helps to keep. The groups can't
  // be functions, since a `proved require` only covers every route and job if it stands here.
  fn rules(before: State, after: State, edit tx: Tx) {
    State { projects, skills } = after  // A new table won't compile until it's listed here.
    is_mentor = tx.role >= Role.mentor.rank

    // ---- Setting up ----

    // Rule 4, which goes by the skills that a student has.
    skills_by_mentor = skills.all_changes(before.skills, (_, _, _) => is_mentor)
    kept_skills_by_mentor = tx.keeps_rule("only a mentor records skills", skills_by_mentor)
    proved require kept_skills_by_mentor

    // Rule 4, which also goes by the skills that a project asks for.
    posted_by_mentor =
      projects.all_changes(before.projects, (_, was, _) => was is not none or is_mentor)
    kept_posted_by_mentor = tx.keeps_rule("only a mentor posts a project", posted_by_mentor)
    proved require kept_posted_by_mentor

    // The blocks below are about edits, so this stops a new project from getting around them.
    fresh = projects.all_changes(before.projects, (_, was, now) => {
      was is not none
        or (now is some(new)
          and new.stage is :open
          and new.history.is_empty()
          and new.rewards.is_empty()
          and new.drops.is_empty())
    })

    kept_fresh = tx.keeps_rule("a project starts open, with no history", fresh)
    proved require kept_fresh

    // ---- What was handed over stays as it was ----

    // Rules 5 and 12.
    fixed = all_edits(before, after, invariants.keeps_terms_and_ending)
    kept_fixed = tx.keeps_rule("a project keeps its terms, and its ending is final", fixed)
    proved require kept_fixed

    // Rules 2, 5 and 8.
    history = all_edits(before, after, invariants.keeps_history)
    kept_history = tx.keeps_rule(
      "a handover is final after a new turn, a reopening or the project's end",
      history,
    )
    proved require kept_history

    // Rules 2 and 5.
    credited = all_edits(before, after, invariants.credits_the_worker)
    kept_credited = tx.keeps_rule("a turn ends with its student's handover", credited)
    proved require kept_credited

    // Rule 5.
    notes = all_edits(before, after, (was, now) => invariants.keeps_the_note(was, now, tx.user_id))
    kept_notes = tx.keeps_rule("a student's note is kept until they send another", notes)
    proved require kept_notes

    // ---- Rewards and drops ----

    // Rules 9 and 10.
    rewards = all_edits(before, after, invariants.keeps_rewards)
    kept_rewards = tx.keeps_rule("a reward is only offered or withdrawn, between turns", rewards)
    proved require kept_rewards

    // Rules 11 and 12.
    drops = all_edits(before, after, invariants.keeps_drops)
    kept_drops = tx.keeps_rule("a check is dropped for good, with no claim or turn waiting", drops)
    proved require kept_drops

    // Rules 2, 3 and 5.
    results = all_edits(before, after, invariants.runs_the_wanted_checks)
    kept_results = tx.keeps_rule("a turn has results for just the checks that were wanted", results)
    proved require kept_results

    // ---- Pay ----

    // Rule 1.
    adds_up = all_edits(before, after, (_, now) => invariants.adds_up(now))
    kept_adds_up = tx.keeps_rule("the shares add up to the fee", adds_up)
    proved require kept_adds_up

    // Rules 2, 3 and 10.
    earned = all_edits(before, after, (_, now) => invariants.pays_the_earners(now))
    kept_earned = tx.keeps_rule("the shares go to those who earned the checks", earned)
    proved require kept_earned

    // Rules 3 and 9.
    won = all_edits(before, after, (_, now) => invariants.pays_the_winners(now))
    kept_won = tx.keeps_rule("the rewards go to those who won them", won)
    proved require kept_won

    // ---- Judges (all for rule 6) ----

    impartial = all_edits(before, after, (was, now) => {
      invariants.is_judged_impartially(was, now, tx.user_id, is_mentor)
    })

    kept_impartial =
      tx.keeps_rule("only a mentor who didn't work on it judges a project", impartial)
    proved require kept_impartial

    judges =
      all_edits(before, after, (was, now) => invariants.remembers_its_judges(was, now, tx.user_id))
    kept_judges = tx.keeps_rule("a project remembers just who has judged it", judges)
    proved require kept_judges

    no_judge = all_edits(before, after, invariants.gives_no_turn_to_a_judge)
    kept_no_judge = tx.keeps_rule("nobody is given a project that they judged", no_judge)
    proved require kept_no_judge

    // ---- Giving out work (all for rule 4) ----

    own_claim =
      all_edits(before, after, (was, now) => invariants.adds_only_own_claim(was, now, tx.user_id))
    kept_own_claim = tx.keeps_rule("nobody claims work for someone else", own_claim)
    proved require kept_own_claim

    others_claims = all_edits(before, after, (was, now) => {
      invariants.keeps_others_claims(before, tx.members, was, now, tx.user_id)
    })

    kept_others_claims = tx.keeps_rule("nobody ends someone else's claim", others_claims)
    proved require kept_others_claims

    done = all_edits(before, after, invariants.is_only_complete_when_done)
    kept_done =
      tx.keeps_rule("a project is only complete if every check passes or is dropped", done)
    proved require kept_done

    window = all_edits(before, after, (was, now) => invariants.keeps_the_window(was, now, tx.now))
    kept_window = tx.keeps_rule("a claim window lasts as long as the terms say", window)
    proved require kept_window

    fair = all_edits(before, after, (was, now) => {
      invariants.is_given_out_fairly(before, tx.members, was, now, tx.now)
    })

    kept_fair = tx.keeps_rule("work goes to the lowest earner among its qualified claimants", fair)
    proved require kept_fair
  }
}

// Whether every project that was edited passes `rule`. One that was removed never does.
inline fn all_edits(before: State, after: State, rule: fn(Project, Project) -> Bool) -> Bool {
  after.projects.all_changes(before.projects, (_, old_row, new_row) => {
    was = old_row else return true
    new_row is some(now) and rule(was, now)
  })
}
