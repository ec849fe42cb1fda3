// How long a plan's applications can wait. Waiting never makes a document valid on another day, so
// the last day that's in time can be found by halving.
import time { Date }
import ./day_set { DaySet }
import ./days { Day, end_of_time, Span }
import ./destination { Destination, Name }
import ./document { Document }
import ./planner { Plan }
import ./supply { Supply }
import ./validity { Certificate }

// Returns a day for the first new application of each document that the window can't do without,
// and none for each of the plan's other items.
pub fn of_plan(
  planned: Plan,
  destination: Destination,
  documents: [Document],
  today: Date,
) -> List<Day?> {
  supplies = supply.forecast(destination, documents, today)
  var found = List<Day?>(), seen = Set<Name>()
  for item in planned.items {
    one = item.certificate
    is_first = item.number is none and seen.add(one.document)
    found.push(if is_first { last_day(supplies, planned.window, one) } else { none })
  }

  found
}

// `first` is the plan's first new copy of its document, so its own day is in time.
fn last_day(supplies: [Supply], window: Span, first: Certificate) -> Day? {
  // A copy that's issued after the window's first day is of no use.
  var in_time = first.applied, too_late = first.applied + window.first - first.issued + 1
  if can_wait(supplies, window, first.document, too_late) { return none }

  while in_time + 1 < too_late {
    middle = in_time + (too_late - in_time) / 2
    if can_wait(supplies, window, first.document, middle) {
      in_time = middle
    } else {
      too_late = middle
    }
  }

  in_time
}

// Whether the window can be met if no new copy of the document is applied for before this day.
fn can_wait(supplies: [Supply], window: Span, document: Name, until: Day) -> Bool {
  var narrowed = Map<Name, DaySet>()  // the valid days that are left to each step that this reaches
  for source in supplies {
    step = source.step
    var allowed: DaySet? = none
    for name in step.requires {
      valid = narrowed.get(name) else continue
      allowed = if allowed is some(so_far) { so_far.intersection(valid) } else { copy valid }
    }

    spans = if step.document == document {
      source.valid_spans_from(until)
    } else {
      source.valid_spans_with(allowed else continue)
    }

    last_needed = window.last + step.margin_days
    if step.needed_at_departure
        and not spans.any(it => it.first <= window.first and last_needed <= it.last) {
      return false
    }

    narrowed[step.document] = DaySet.of(spans)
  }

  true
}
