// Steps, documents and plans for the planning tests that are written by hand. Today is day 0.
import ./destination { DayCount, Destination, Name, Step, Steps, ValidityDays }
import ./document { Document, Issue }
import ./forecast { Forecast }
import ./model { date }
import ./planner { Plan }

pub fn step(
  document: Name,
  processing_days: DayCount,
  validity_days: ValidityDays?,
  requires: List<Name> = [],
) -> Step {
  Step { document, requires, processing_days, validity_days, reusable: true }
}

// A step that isn't needed at departure.
pub fn prerequisite(
  document: Name,
  processing_days: DayCount,
  validity_days: ValidityDays?,
  requires: List<Name> = [],
) -> Step {
  Step { ..step(document, processing_days, validity_days, requires), needed_at_departure: false }
}

pub fn uk(steps: Steps) -> Destination { Destination { name: "uk", steps } }

pub fn applied(name: Name, day: Int) -> Document {
  Document { name, obtained_for: "uk", is_reusable: true, applied_on: date(day) }
}

// It was issued on the day of its application.
pub fn verified(name: Name, day: Int) -> Document {
  Document { ..applied(name, day), issue: Issue { issued_on: date(day) }, review: :verified }
}

// Plans for a window of a week.
pub fn plan_for(steps: Steps, documents: [Document] = [], not_before: Int = 0) -> Plan {
  planner.plan(Forecast(uk(steps), documents, date(0)), :earliest(not_before, 7))
}
