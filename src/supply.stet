// The first half of planning, which looks forward: the days on which each document could be valid,
// if the nurse applied for as many copies as it took. Another copy never does harm, so these sets
// are exact, and the first day that they allow is the earliest departure there is.
import time { Date }
import ./attainable
import ./day_set { DaySet }
import ./days { Day, end_of_time, Span }
import ./destination { Destination, is_ordered, Name, Step }
import ./document { Document, Issue }
import ./goal { Goal }
import ./validity { Certificate }

// A document in the file, and the days for which it's expected to be valid.
pub data OnFile { number: Int, document: Document, certificate: Certificate }

pub data Supply {
  step: Step,
  on_file: List<OnFile>,    // those whose prerequisites were valid, or can still be kept valid
  issue_days: DaySet,       // when a new copy could be issued
  easy_issue_days: DaySet,  // the same, with no new copy of a prerequisite
}

pub spec fn Supply.has_on_file(self, one: Certificate) -> Bool {
  any it in @on_file { it.certificate == one }
}

// This copy is on file, or is a new one that could be issued.
pub spec fn Supply.offers(self, one: Certificate) -> Bool {
  @has_on_file(one)
    or (@issue_days.has(one.issued)
      and one.issued == one.applied + @step.processing_days
      and one.expires == validity.last_valid_day(@step, one.issued))
}

// It offers each of these copies that's of its document.
pub spec fn Supply.offers_all(self, copies: [Certificate]) -> Bool {
  every one in copies {
    if one.document == @step.document and one.issued <= end_of_time { @offers(one) }
  }
}

// Of these copies, it has on file each that's one of her documents.
pub spec fn Supply.keeps_all(
  self,
  copies: [Certificate],
  destination: Str,
  documents: [Document],
  today: Date,
) -> Bool {
  every one in copies {
    if one.issued <= end_of_time and any held in documents {
      attainable.is_copy_on_file(one, held, destination, @step, today)
    } {
      @has_on_file(one)
    }
  }
}

// The map has the document, with each day on which one of these copies of it is valid.
pub spec fn foresees(valid_days: Map<Name, DaySet>, document: Name, copies: [Certificate]) -> Bool {
  valid_days.get(document) is some(set) and every day in -end_of_time..=end_of_time {
    if validity.is_valid_on(copies, document, day) { set.has(day) }
  }
}

pub spec fn are_ordered(supplies: [Supply]) -> Bool { is_ordered(supplies.map(it => it.step)) }

// Returns a supply for each step, in order.
pub fn list(destination: Destination, documents: [Document], today: Date) -> List<Supply> {
  claim result.size == destination.steps.size
    and every at, step in destination.steps { result[at].step == step }
  claim are_ordered(result)

  // No plan has a copy that the forecast missed.
  claim every copies: List<Certificate> {
    if attainable.can_have(copies, destination, documents, today) {
      every supply in result {
        supply.offers_all(copies) and supply.keeps_all(copies, destination.name, documents, today)
      }
    }
  }

  var supplies = List<Supply>()
  var possible_days = Map<Name, DaySet>(), held_days = Map<Name, DaySet>()
  for done, step in destination.steps {
    invariant supplies.size == done
      and every at in 0..done { supplies[at].step == destination.steps[at] }
    invariant every copies: List<Certificate> {
      if attainable.can_have(copies, destination, documents, today) {
        every at in 0..done {
          supplies[at].offers_all(copies)
            and supplies[at].keeps_all(copies, destination.name, documents, today)
            and foresees(possible_days, destination.steps[at].document, copies)
        }
      }
    }

    prove every copies: List<Certificate> {
      if attainable.can_have(copies, destination, documents, today) {
        every name in step.requires { foresees(possible_days, name, copies) }
      }
    }

    prove every copies: List<Certificate> {
      if attainable.can_have(copies, destination, documents, today) {
        every one in copies {
          if one.document == step.document {
            can_get(one, copies, destination.name, step, documents, today)
          }
        }
      }
    }

    supply = Supply.of(destination.name, step, documents, today, possible_days, held_days)
    possible_days[step.document] = DaySet.of(supply.valid_spans())
    held_days[step.document] = DaySet.of(supply.on_file.map(it => it.certificate.valid()))
    supplies.push(supply)
  }

  supplies
}

spec fn can_get(
  one: Certificate,
  copies: [Certificate],
  destination: Str,
  step: Step,
  documents: [Document],
  today: Date,
) -> Bool {
  validity.had_prerequisites(step, one, copies)
    and (attainable.is_new_copy(one, step, today) or any held in documents {
      attainable.is_copy_on_file(one, held, destination, step, today)
    })
}

fn Supply.of(
  destination: Str,
  step: Step,
  documents: [Document],
  today: Date,
  possible_days: Map<Name, DaySet>,
  held_days: Map<Name, DaySet>,
) -> Supply {
  claim result.step == step
  claim every copies: List<Certificate> {
    if every name in step.requires { foresees(possible_days, name, copies) } {
      every one in copies {
        if one.issued <= end_of_time and can_get(one, copies, destination, step, documents, today) {
          result.offers(one)
        }
      }
    }
  }

  claim every copies: List<Certificate> {
    if every name in step.requires { foresees(possible_days, name, copies) } {
      if every one in copies {
        if one.document == step.document { validity.had_prerequisites(step, one, copies) }
      } {
        result.keeps_all(copies, destination, documents, today)
      }
    }
  }

  possible = days_with_all(step.requires, possible_days)
  held = days_with_all(step.requires, held_days)
  Supply {
    step,
    on_file: on_file(destination, step, documents, today)
      .filter(it => possible.has_all(it.certificate.processing())),
    issue_days: issue_days(step, possible, today),
    easy_issue_days: issue_days(step, held, today),
  }
}

// The plan counts on a document that isn't verified yet, and expects one that's overdue today.
fn on_file(destination: Str, step: Step, documents: [Document], today: Date) -> List<OnFile> {
  claim every one: Certificate {
    if any held in documents {
      attainable.is_copy_on_file(one, held, destination, step, today)
    } {
      any it in result { it.certificate == one }
    }
  }

  var found = List<OnFile>()
  for at, document in documents {
    invariant every one: Certificate {
      if any held in documents[..at] {
        attainable.is_copy_on_file(one, held, destination, step, today)
      } {
        any it in found { it.certificate == one }
      }
    }

    if document.review is :rejected or not document.suits(destination, step) { continue }
    due = days.date_of(document.applied_on.day_number() + step.processing_days)
    issue = document.issue else Issue { issued_on: if due > today { due } else { today } }
    found.push(OnFile { number: at + 1, document, certificate: document.certificate(step, issue) })
  }

  found
}

pub fn days_with_all(documents: [Name], valid_days: Map<Name, DaySet>) -> DaySet {
  claim every day in -end_of_time..=end_of_time {
    if every name in documents { valid_days.get(name) is some(set) and set.has(day) } {
      result.has(day)
    }
  }

  var shared = DaySet.between(-end_of_time, end_of_time)
  for document in documents {
    valid = valid_days.get(document) else panic("a step comes after its prerequisites")
    shared = shared.intersection(valid)
  }

  shared
}

// An application goes in today or later, and its whole processing has to fall on `allowed` days.
pub fn issue_days(step: Step, allowed: DaySet, today: Date) -> DaySet {
  claim every issued in today.day_number() + step.processing_days..=end_of_time {
    if every day in issued - step.processing_days..=issued { allowed.has(day) } {
      result.has(issued)
    }
  }

  after_processing(step, allowed.within(today.day_number(), end_of_time))
}

fn after_processing(step: Step, allowed: DaySet) -> DaySet {
  claim every issued: Day {
    if every day in issued - step.processing_days..=issued { allowed.has(day) } {
      result.has(issued)
    }
  }

  prove every issued: Day {
    if every day in issued - step.processing_days..=issued { allowed.has(day) } {
      any span in allowed.spans {
        span.first <= issued - step.processing_days and issued <= span.last
      }
    }
  } by {
    day_set.run_is_in_one_span(allowed, issued - step.processing_days, issued)
  }

  DaySet.of(allowed.spans.map(span => Span { ..span, first: span.first + step.processing_days }))
}

// When a new copy could be issued, if each prerequisite were valid on just these days.
pub fn Supply.issue_days_with(self, valid_days: Map<Name, DaySet>) -> DaySet {
  @issue_days.intersection(after_processing(@step, days_with_all(@step.requires, valid_days)))
}

pub spec fn is_within(spans: [Span], one: Certificate) -> Bool {
  any span in spans { span.first <= one.issued and one.expires <= span.last }
}

// Each span is one copy's, or that of the new copies that could be issued on a run of days.
fn Supply.valid_spans(self) -> List<Span> {
  claim every one: Certificate {
    if @offers(one) { is_within(result, one) }
  }

  @on_file.map(it => it.certificate.valid()) + new_spans(@step, @issue_days)
}

// The same, if no new copy is applied for before this day.
pub fn Supply.valid_spans_from(self, day: Day) -> List<Span> {
  claim every one: Certificate {
    if @offers(one) and one.issued <= end_of_time and (@has_on_file(one) or one.applied >= day) {
      is_within(result, one)
    }
  }

  issued = @issue_days.within(day + @step.processing_days, end_of_time)
  @on_file.map(it => it.certificate.valid()) + new_spans(@step, issued)
}

// The same, if a copy can only be processed on the `allowed` days.
pub fn Supply.valid_spans_with(self, allowed: DaySet) -> List<Span> {
  claim every one: Certificate {
    if @offers(one)
        and one.applied <= one.issued
        and every day in one.applied..=one.issued { allowed.has(day) } {
      is_within(result, one)
    }
  }

  kept = @on_file.filter_map(it => {
    if allowed.has_all(it.certificate.processing()) { it.certificate.valid() } else { none }
  })

  kept + new_spans(@step, @issue_days.intersection(after_processing(@step, allowed)))
}

fn new_spans(step: Step, issued: DaySet) -> List<Span> {
  issued.spans.map(span => Span { ..span, last: validity.last_valid_day(step, span.last) })
}

// The days on which one copy has to be valid for her to leave, which are the window and the step's
// margin. Returns none if the step isn't needed at departure.
pub fn departure_days(step: Step, window: Span) -> Span? {
  if step.needed_at_departure {
    Span { ..window, last: window.last + step.margin_days }
  } else {
    none
  }
}

// This document never stays valid for as long as the window and its margin.
pub data TooShortLived { document: Name }

// The supplies offer these copies, and she can leave with them on any day of the window.
pub spec fn allow(supplies: [Supply], copies: [Certificate], window: Span) -> Bool {
  every supply in supplies {
    supply.offers_all(copies)
      and (not supply.step.needed_at_departure
        or validity.can_leave_with(supply.step, copies, window))
  }
}

// Returns the first window that meets the goal.
pub fn earliest_window(supplies: [Supply], goal: Goal) -> Span {
  require goal.length() >= 1
  claim if fails {
    any supply in supplies {
      supply.step.needed_at_departure
        and supply.step.validity_days is some(days)
        and days < goal.length() + supply.step.margin_days
    }
  }

  claim if succeeds {
    goal.is_met_exactly_by(result) and result.first <= end_of_time
  }

  claim every copies: List<Certificate> {
    every window: Span {
      if succeeds and goal.is_met_by(window) and allow(supplies, copies, window) {
        result.first <= window.first
      }
    }
  }

  var starts = DaySet.between(goal.not_before(), end_of_time)
  for supply in supplies {
    invariant every day: Int {
      if starts.has(day) { goal.not_before() <= day <= end_of_time }
    }

    invariant every copies: List<Certificate> {
      every window: Span {
        if window.first <= end_of_time
            and goal.is_met_by(window)
            and allow(supplies, copies, window) {
          starts.has(window.first)
        }
      }
    }

    step = supply.step
    if not step.needed_at_departure { continue }
    if not destination.lasts(step.validity_days, goal.length() + step.margin_days) {
      fail TooShortLived { document: step.document }
    }

    spans = supply.valid_spans().map(span => {
      Span { ..span, last: goal.last_start(span.last - step.margin_days) }
    })

    starts = starts.intersection(DaySet.of(spans))
  }

  first = starts.first() else panic("new copies of everything allow a departure in the end")
  goal.window_from(first)
}
