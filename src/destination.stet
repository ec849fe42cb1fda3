// What a destination asks of a nurse: the steps to take, each of which ends in a document.
import json { Json }

// Destinations and documents are matched by name, so a name has just one spelling.
pub type Name = Text where is_name(it), "must be 1 to 40 lower-case letters, digits and hyphens"

fn is_name(text: Str) -> Bool {
  1 <= text.size <= 40 and text.bytes.all(byte => byte is 'a'..='z' | '0'..='9' | '-')
}

pub type DayCount = Int where 0 <= it <= 3_650
pub type ValidityDays = Int where 1 <= it <= 36_500

pub data Step {
  document: Name,
  requires: List<Name> = [],  // These have to be valid from its application to its issue.
  processing_days: DayCount,
  validity_days: ValidityDays? = none,  // The day of issue is the first. With none, it never ends.
  needed_at_departure: Bool = true,
  margin_days: DayCount = 0,  // How long it has to stay valid after the departure.
  reusable: Bool,  // This has no default, or one country's visa could pass for another's.
}
  where needed_at_departure or margin_days == 0, "has a margin, but isn't needed at departure",
    lasts(validity_days, margin_days + 1), "has a margin that's longer than it stays valid"

pub Step is Json

pub fn lasts(validity_days: ValidityDays?, days: Int) -> Bool {
  if validity_days is some(limit) { days <= limit } else { true }
}

pub type Steps = List<Step>
  where 1 <= it.size <= 40, "must have 1 to 40 steps",
    has_no_repeat(it.map(step => copy step.document)), "must name each document once",
    is_in_order(it), "must list each step after those that it requires, and require each once",
    has_no_idle_step(it), "must need each document at departure or for another step"

// Each document has one step, which comes after those of its prerequisites.
pub spec fn is_ordered(steps: [Step]) -> Bool {
  every at, step in steps {
    (every earlier in 0..at { steps[earlier].document != step.document })
      and every name in step.requires {
        any earlier in 0..at { steps[earlier].document == name }
      }
  }
}

fn has_no_repeat(names: [Name]) -> Bool { Set.of(names).size == names.size }

// This also rules out a cycle, and a prerequisite that isn't a step.
fn is_in_order(steps: [Step]) -> Bool {
  for at, step in steps {
    if not has_no_repeat(step.requires) { return false }
    for name in step.requires {
      if not steps[..at].any(earlier => earlier.document == name) { return false }
    }
  }

  true
}

fn has_no_idle_step(steps: [Step]) -> Bool {
  steps.all(step => {
    step.needed_at_departure or steps.any(other => other.requires.has(step.document))
  })
}

pub data Destination is Json { name: Name, steps: Steps }

pub fn Destination.step_for(self, document: Str) -> read Step? {
  @steps.first_where(step => step.document == document)
}
