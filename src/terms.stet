// What a mentor fixes when they post a project. The sizes are generous limits on what's stored.
import json { Json }

// In the currency's smallest unit, such as fils. The limit keeps it exact in any JSON reader.
pub type Fee = Int where 1 <= it <= 1_000_000_000_000
pub type Weight = Int where 1 <= it <= 1_000_000

pub type Title = Text where not it.is_blank() and it.size <= 200, "must have 1 to 200 bytes"
pub type Description = Text where it.size <= 10_000

// Skills are matched exactly, so each has one spelling.
pub type Skill = Text
  where 1 <= it.size <= 60 and it == it.trim() and it == it.lower_ascii(),
    "must have 1 to 60 bytes, with no capitals and no space at either end"

// There's at least one, so that a stranger who signs up qualifies for nothing.
pub type RequiredSkills = List<Skill> where 1 <= it.size <= 20

pub data Check is Json { name: Title, weight: Weight }
pub type Checks = List<Check> where 1 <= it.size <= 200

// A check's place in its project's list, counting from 1.
pub type CheckNumber = Int

// Returns the checks sorted, and each only once.
pub fn in_order(checks: [CheckNumber]) -> List<CheckNumber> {
  claim every check: CheckNumber { result.has(check) == checks.has(check) }

  var sorted = checks.sorted()
  sorted.dedup()
  sorted
}

// From a second to 30 days.
pub type WindowSeconds = Int where 1 <= it <= 2_592_000

pub data Terms is Json {
  title: Title,
  description: Description = "",
  fee: Fee,
  skills: RequiredSkills,
  checks: Checks,
  // How long after the first claim others may still claim, so that a slow connection loses nothing.
  claim_window_seconds: WindowSeconds = 86_400,
}

pub fn Terms.is_met_by(self, skills: [Skill]) -> Bool { @skills.all(skill => skills.has(skill)) }
