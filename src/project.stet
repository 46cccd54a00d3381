// One project, from the day that it's posted. This file has what's stored, and its parts in
// project/ have the methods. A method that edits a project is one step of its life, and refuses a
// step that comes at the wrong stage. Who may take the step is left to access.stet.
part project/questions, project/pay
part project/turns, project/revisions, project/offers, project/drops, project/endings
part project/refusals, project/proofs

// The parts share these imports.
import error
import json { Json }
import ./credit { has_ever_passed }
import ./records { Drop, Handover, Note, Reopening, Review, has_drop }
import ./reward { Amount, Reward, Win, Withdrawal }
import ./shares { Share }
import ./terms { CheckNumber, Terms, in_order }

pub data Project {
  terms: Terms,
  stage: Stage = :open,
  history: List<Handover> = [],
  rewards: List<Reward> = [],
  drops: List<Drop> = [],
}

pub type Stage =
  | open
  | claimed(Claims)
  | in_progress(student: Text)
  | handed_in(student: Text, note: Note)  // It's waiting for a mentor to run the checks.
  | complete                              // Every check passes or is dropped, so no work is left.
  | accepted(Acceptance)
  | canceled(Review)

// `students` is in the order that they claimed.
pub data Claims { students: List<Text>, close_at: Moment }

// The shares and wins are stored, so that a later change to the rules can't alter what someone was
// owed.
pub data Acceptance {
  passing: List<CheckNumber>,
  shares: List<Share>,
  review: Review,
  // It's empty in a project that was accepted when a waived check paid nobody.
  waived: List<CheckNumber> = [],
  wins: List<Win> = [],
}

// The stage as callers see it.
pub type Status = open | in_progress | handed_in | complete | accepted | canceled
pub Status is Json
