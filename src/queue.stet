// Decides which of a project's claimants is served first.

pub data Claimant { student: Text, earned: Int, projects_in_hand: Int }

// The lowest earner wins, and then whoever has less work in hand. `claimants` is in the order that
// they claimed, which settles any tie that's left.
pub fn first_served(claimants: [Claimant]) -> Claimant? {
  claim (result is none) == claimants.is_empty()
  claim if result is some(chosen) { claimants.has(chosen) }
  claim if result is some(chosen) {
    every other in claimants { chosen.earned <= other.earned }
  }

  // Anyone else who has earned as little has more in hand, or as much and a later claim.
  claim if result is some(chosen) {
    any place, served in claimants {
      served == chosen and every i, other in claimants {
        other.earned > chosen.earned
          or other.projects_in_hand > chosen.projects_in_hand
          or (other.projects_in_hand == chosen.projects_in_hand and i >= place)
      }
    }
  }

  claimants.min_by(claimant => (claimant.earned, claimant.projects_in_hand))
}

// The choice depends on who has earned less than whom, and not on how much.
pub proof fn only_the_order_counts(a: [Claimant], b: [Claimant]) {
  require a.size == b.size
  require every i, each in a {
    each.student == b[i].student and each.projects_in_hand == b[i].projects_in_hand
  }

  require every i in 0..a.size {
    every j in 0..a.size { (a[i].earned < a[j].earned) == (b[i].earned < b[j].earned) }
  }

  claim first_served(a)?.student == first_served(b)?.student
}
