// What a plan may count on, however it's found. Each plan is checked against this, and the claim
// that none is sooner is about it, so it calls none of the planning code.
import time { Date }
import ./days { end_of_time, Span }
import ./destination { Destination, Step }
import ./document { Document }
import ./validity { Certificate }

// She applies today or later, and it takes the step's time.
pub fn is_new_copy(one: Certificate, step: Step, today: Date) -> Bool {
  one.document == step.document
    and one.applied >= today.day_number()
    and one.issued == one.applied + step.processing_days
    and one.expires == validity.last_valid_day(step, one.issued)
}

// It's this document from her file. One that hasn't come is expected when it's due, or else today.
pub fn is_copy_on_file(
  one: Certificate,
  held: Document,
  destination: Str,
  step: Step,
  today: Date,
) -> Bool {
  if held.review is :rejected or not held.suits(destination, step) { return false }
  if held.issue is some(issue) { return one == held.certificate(step, issue) }
  one.document == step.document
    and one.applied == held.applied_on.day_number()
    and one.issued == max(one.applied + step.processing_days, today.day_number())
    and one.expires == min(validity.last_valid_day(step, one.issued), end_of_time)
}

// She can have all of these, and each has its prerequisites among them while it's processed.
pub spec fn can_have(
  copies: [Certificate],
  destination: Destination,
  documents: [Document],
  today: Date,
) -> Bool {
  validity.is_well_founded(destination.steps, copies) and every one in copies {
    any step in destination.steps {
      is_new_copy(one, step, today)
        or any held in documents { is_copy_on_file(one, held, destination.name, step, today) }
    }
  }
}

// She can leave with these on any day of the window.
pub spec fn can_leave(copies: [Certificate], destination: Destination, window: Span) -> Bool {
  every step in destination.steps {
    if step.needed_at_departure { validity.can_leave_with(step, copies, window) }
  }
}
