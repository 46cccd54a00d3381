// Builds a project's history for a reply: its handovers, reopenings, rewards and any cancellation.
import json { Json }
import server/members { Members }
import ./credit { Changes }
import ./project { Project }
import ./records { Handover }
import ./terms { CheckNumber }
import ./views { Person }

// `hand_in_note` is the note of a turn that's waiting for a mentor.
pub data History {
  handovers: List<HandoverView>,
  reopenings: List<ReopeningView>,
  rewards: List<RewardView>,
  hand_in_note: Text?,
  canceled: Canceled?,
}

pub History is Json { writes_null = true }

pub data HandoverView is Json {
  number: Int,
  student: Person,
  student_note: Text,
  mentor: Person,
  mentor_note: Text,
  recorded_at: Moment,
  passing: List<CheckNumber>,
  corrected_from: List<CheckNumber>?,
  gained: List<CheckNumber>,
  broken: List<CheckNumber>,
  repaired: List<CheckNumber>,
}

// `after` is the number of the handover that it followed.
pub data ReopeningView is Json {
  number: Int,
  after: Int,
  failing: List<CheckNumber>,
  mentor: Person,
  mentor_note: Text,
  at: Moment,
}

pub type RewardStatus = open | won | closed
pub RewardStatus is Json

// `after` is the number of the handover that the offer followed.
pub data RewardView {
  number: Int,
  check: CheckNumber,
  amount: Int,
  mentor: Person,
  mentor_note: Text,
  at: Moment,
  after: Int,
  status: RewardStatus,
  winner: Person?,
}

pub RewardView is Json { writes_null = true }

pub data Canceled is Json { mentor: Person, mentor_note: Text, at: Moment }

pub fn of(everyone: Members, project: Project) -> History {
  claim result.handovers.size == project.history.size
  claim every turn, shown in result.handovers { shown.describes(project.history, turn) }

  var handovers = List<HandoverView>()
  for turn, did in credit.changes(project.history) {
    handover = project.history[turn]
    handovers.push(HandoverView {
      number: turn + 1,
      student: views.person(everyone, handover.student),
      student_note: handover.student_note,
      mentor: views.person(everyone, handover.review.mentor),
      mentor_note: handover.review.note,
      recorded_at: handover.review.at,
      passing: handover.passing,
      corrected_from: handover.corrected_from,
      gained: did.gained,
      broken: did.broken,
      repaired: did.repaired,
    })
  }

  canceled: Canceled? = if project.stage is :canceled(review) {
    Canceled {
      mentor: views.person(everyone, review.mentor),
      mentor_note: review.note,
      at: review.at,
    }
  } else {
    none
  }

  reopenings = reopenings_in(everyone, project.history)
  rewards = rewards_in(everyone, project)
  History { handovers, reopenings, rewards, hand_in_note: project.hand_in_note(), canceled }
}

spec fn HandoverView.describes(self, history: [Handover], turn: Int) -> Bool {
  0 <= turn < history.size
    and @number == turn + 1
    and @student.id == history[turn].student
    and @passing == history[turn].passing
    and Changes { gained: @gained, broken: @broken, repaired: @repaired }.describes(history, turn)
}

fn reopenings_in(everyone: Members, history: [Handover]) -> List<ReopeningView> {
  var reopenings = List<ReopeningView>()
  for turn, handover in history {
    for reopening in handover.reopenings {
      reopenings.push(ReopeningView {
        number: reopenings.size + 1,
        after: turn + 1,
        failing: reopening.failing,
        mentor: views.person(everyone, reopening.review.mentor),
        mentor_note: reopening.review.note,
        at: reopening.review.at,
      })
    }
  }

  reopenings
}

fn rewards_in(everyone: Members, project: Project) -> List<RewardView> {
  wins = project.wins()
  var rewards = List<RewardView>()
  for index, reward in project.rewards {
    winner = wins.first_where(win => win.number == index + 1)?.student
    status: RewardStatus = if winner is not none {
      :won
    } else if project.has_on_offer(reward) {
      :open
    } else {
      :closed
    }

    rewards.push(RewardView {
      number: index + 1,
      check: reward.check,
      amount: reward.amount,
      mentor: views.person(everyone, reward.review.mentor),
      mentor_note: reward.review.note,
      at: reward.review.at,
      after: reward.after,
      status,
      winner: winner.map(student => views.person(everyone, student)),
    })
  }

  rewards
}
