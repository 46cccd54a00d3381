// Decides which of a project's claimants is served first.

pub data Claimant { student: Text, projects_in_hand: Int }

// `claimants` is in the order that they claimed, which settles any tie that's left.
pub fn first_served(claimants: [Claimant]) -> Claimant? {
  claim (result is none) == claimants.is_empty()
  claim if result is some(chosen) { claimants.has(chosen) }

  claimants.min_by(claimant => claimant.projects_in_hand)
}
