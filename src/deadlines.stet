// How long a plan's applications can wait. Waiting never makes a document valid on another day, so
// the last day that's in time can be found by halving.
import time { Date }
import ./attainable
import ./day_set { DaySet }
import ./days { Day, end_of_time, Span }
import ./destination { Destination, Name }
import ./document { Document }
import ./forecast { Forecast }
import ./planner { Plan }
import ./supply { Supply }
import ./validity { Certificate }

// Returns a day for the first new application of each document that the window can't do without,
// and none for each of the plan's other items.
pub fn of_plan(planned: Plan, forecast: Forecast) -> List<Day?> {
  proved require planned.window.first <= end_of_time

  // If she waits any longer, no documents that she could get would meet the window.
  claim result.size == planned.items.size and every at, item in planned.items {
    if result[at] is some(day) {
      is_last_chance(
        day, item.certificate.document, planned.window, forecast.destination, forecast.documents,
        forecast.today,
      )
    }
  }

  var found = List<Day?>(), seen = Set<Name>()
  for item in planned.items {
    one = item.certificate
    is_first = item.is_new() and seen.add(one.document)
    found.push(
      if is_first { last_day_to_apply(forecast.supplies, planned.window, one) } else { none }
    )
  }

  found
}

// Each way to meet the window has a copy of the document that isn't on file, and is applied for by
// this day.
spec fn is_last_chance(
  day: Int,
  document: Str,
  window: Span,
  destination: Destination,
  documents: [Document],
  today: Date,
) -> Bool {
  every copies: List<Certificate> {
    if attainable.can_have(copies, destination, documents, today)
        and attainable.can_leave(copies, destination, window) {
      any one in copies {
        one.document == document and one.applied <= day and every step in destination.steps {
          step.document != document or every held in documents {
            not attainable.is_copy_on_file(one, held, destination.name, step, today)
          }
        }
      }
    }
  }
}

// The supplies allow a departure with these copies, and each new one of the document is applied for
// on this day or later.
spec fn waits(
  supplies: [Supply],
  copies: [Certificate],
  window: Span,
  document: Str,
  until: Int,
) -> Bool {
  supply.allow(supplies, copies, window) and every source in supplies {
    every one in copies {
      if one.document == source.step.document and one.issued <= end_of_time {
        -end_of_time <= one.applied <= one.issued
          and validity.had_prerequisites(source.step, one, copies)
          and (one.document != document or source.has_on_file(one) or one.applied >= until)
      }
    }
  }
}

// `first` is the plan's first new copy of its document, so its own day is in time.
fn last_day_to_apply(supplies: [Supply], window: Span, first: Certificate) -> Day? {
  proved require window.first <= end_of_time
  claim every copies: List<Certificate> {
    if result is some(day) { not waits(supplies, copies, window, first.document, day + 1) }
  }

  // A copy that's issued after the window's first day is of no use.
  var in_time = first.applied, too_late = first.applied + window.first - first.issued + 1
  if can_wait(supplies, window, first.document, too_late) { return none }

  while in_time + 1 < too_late {
    middle = in_time + (too_late - in_time) / 2
    if can_wait(supplies, window, first.document, middle) {
      in_time = middle
    } else {
      too_late = middle
    }
  }

  in_time
}

// Whether the window can be met if no new copy of the document is applied for before this day.
fn can_wait(supplies: [Supply], window: Span, document: Name, until: Day) -> Bool {
  proved require window.first <= end_of_time
  claim every copies: List<Certificate> {
    if waits(supplies, copies, window, document, until) { result }
  }

  var narrowed = Map<Name, DaySet>()  // the valid days that are left to each step that this reaches
  for source in supplies {
    invariant every copies: List<Certificate> {
      if waits(supplies, copies, window, document, until) { foresees_all(narrowed, copies) }
    }

    step = source.step
    spans = if step.document == document {
      source.valid_spans_from(until)
    } else {
      source.valid_spans_with(days_left_by(step.requires, narrowed) else continue)
    }

    if supply.departure_days(step, window) is some(needed)
        and not spans.any(it => it.covers(needed)) {
      return false
    }

    narrowed[step.document] = DaySet.of(spans)
  }

  true
}

spec fn foresees_all(narrowed: Map<Name, DaySet>, copies: [Certificate]) -> Bool {
  every name, _ in narrowed { supply.foresees(narrowed, name, copies) }
}

// The days that the narrowed prerequisites share, or none if the wait reaches none of them.
fn days_left_by(prerequisites: [Name], narrowed: Map<Name, DaySet>) -> DaySet? {
  claim every day: Int {
    if result is some(shared) and every name in prerequisites {
      if narrowed.get(name) is some(valid) { valid.has(day) }
    } {
      shared.has(day)
    }
  }

  var shared: DaySet? = none
  for name in prerequisites {
    valid = narrowed.get(name) else continue
    shared = if shared is some(so_far) { so_far.intersection(valid) } else { copy valid }
  }

  shared
}
