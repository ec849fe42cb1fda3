// The first half of planning, which looks forward: the days on which each document could be valid,
// if the nurse applied for as many copies as it took. Another copy never does harm, so these sets
// are exact, and the first day that they allow is the earliest departure there is.
import time { Date }
import ./day_set { DaySet }
import ./days { Day, end_of_time, Span }
import ./destination { Destination, is_ordered, Name, Step, steps_are_ordered }
import ./document { Document, Issue }
import ./validity { Certificate }

// A document in the file, and the days for which it's expected to be valid.
pub data OnFile { number: Int, document: Document, certificate: Certificate }

pub data Supply {
  step: Step,
  on_file: List<OnFile>,    // those whose prerequisites were valid, or can still be kept valid
  issue_days: DaySet,       // when a new copy could be issued
  easy_issue_days: DaySet,  // the same, with no new copy of a prerequisite
}

pub spec fn are_ordered(supplies: [Supply]) -> Bool { is_ordered(supplies.map(it => it.step)) }

// Returns a supply for each step, in order.
pub fn forecast(destination: Destination, documents: [Document], today: Date) -> List<Supply> {
  claim result.size == destination.steps.size
    and every at, step in destination.steps { result[at].step == step }
  claim are_ordered(result)

  proof steps_are_ordered(destination.steps)
  var supplies = List<Supply>()
  var possible_days = Map<Name, DaySet>(), held_days = Map<Name, DaySet>()
  for step in destination.steps {
    possible = days_with_all(step.requires, possible_days)
    held = days_with_all(step.requires, held_days)
    supply = Supply {
      step,
      on_file: on_file(destination.name, step, documents, today)
        .filter(it => possible.has_all(it.certificate.processing())),
      issue_days: issue_days(step, possible, today),
      easy_issue_days: issue_days(step, held, today),
    }

    possible_days[step.document] = DaySet.of(supply.valid_spans())
    held_days[step.document] = DaySet.of(supply.on_file.map(it => it.certificate.valid()))
    supplies.push(supply)
  }

  supplies
}

// The plan counts on a document that isn't verified yet, and expects one that's overdue today.
fn on_file(destination: Str, step: Step, documents: [Document], today: Date) -> List<OnFile> {
  var found = List<OnFile>()
  for at, document in documents {
    if document.review is :rejected or not document.suits(destination, step) { continue }
    due = days.date_of(document.applied_on.day_number() + step.processing_days)
    issue = document.issue else Issue { issued_on: if due > today { due } else { today } }
    found.push(OnFile { number: at + 1, document, certificate: document.certificate(step, issue) })
  }

  found
}

fn days_with_all(documents: [Name], valid_days: Map<Name, DaySet>) -> DaySet {
  var shared = DaySet.between(-end_of_time, end_of_time)
  for document in documents {
    valid = valid_days.get(document) else panic("a step comes after its prerequisites")
    shared = shared.intersection(valid)
  }

  shared
}

// An application goes in today or later, and its whole processing has to fall on `allowed` days.
fn issue_days(step: Step, allowed: DaySet, today: Date) -> DaySet {
  after_processing(step, allowed.within(today.day_number(), end_of_time))
}

fn after_processing(step: Step, allowed: DaySet) -> DaySet {
  DaySet.of(allowed.spans.map(span => Span { ..span, first: span.first + step.processing_days }))
}

// When a new copy could be issued, if each prerequisite were valid on just these days.
pub fn Supply.issue_days_with(self, valid_days: Map<Name, DaySet>) -> DaySet {
  @issue_days.intersection(after_processing(@step, days_with_all(@step.requires, valid_days)))
}

// Each span is one copy's, or that of the new copies that could be issued on a run of days.
fn Supply.valid_spans(self) -> List<Span> {
  @on_file.map(it => it.certificate.valid()) + @issue_days.spans.map(span => Span {
    ..span,
    last: validity.last_valid_day(@step, span.last),
  })
}

// This document never stays valid for as long as the window and its margin.
pub data TooShortLived { document: Name }

// Returns the first window of this many days that begins on `not_before` or later.
pub fn earliest_window(supplies: [Supply], not_before: Day, length: Int) -> Span {
  require length >= 1

  var starts = DaySet.between(not_before, end_of_time)
  for supply in supplies {
    step = supply.step
    if not step.needed_at_departure { continue }
    days_needed = length + step.margin_days
    if not destination.lasts(step.validity_days, days_needed) {
      fail TooShortLived { document: step.document }
    }

    spans = supply.valid_spans().map(span => Span { ..span, last: span.last - days_needed + 1 })
    starts = starts.intersection(DaySet.of(spans))
  }

  first = starts.first() else panic("new copies of everything allow a departure in the end")
  Span { first, last: first + length - 1 }
}
