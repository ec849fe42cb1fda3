// A document in a nurse's file, and the days for which a destination accepts it.
import json { Json }
import time { Date }
import ./days { end_of_time }
import ./destination { Destination, Name, Step }
import ./validity { Certificate }

pub type Review = pending | verified | rejected
pub Review is Json

pub data Issue {
  issued_on: Date,
  expires_on: Date? = none,   // the last valid day that's printed on it, if any is
  recorded_by: Text? = none,  // as in Document
} where (expires_on else issued_on) >= issued_on

pub data Document {
  name: Name,
  obtained_for: Name,  // the file's destination when this was recorded
  is_reusable: Bool,   // what that destination said of it
  applied_on: Date,
  issue: Issue? = none,  // none while it's being processed
  review: Review = :pending,
  recorded_by: Text? = none,  // a member's id, or none if an older build recorded it
} where (issue?.issued_on else applied_on) >= applied_on

// Whether `now` still has each document of `was`, under its number. All that may happen to one is
// that its issue is recorded, once, and that it's reviewed. A rejection is final.
pub fn keeps_records(was: [Document], now: [Document]) -> Bool {
  was.size <= now.size and every at, earlier in was {
    now[at].name == earlier.name
      and now[at].obtained_for == earlier.obtained_for
      and now[at].is_reusable == earlier.is_reusable
      and now[at].applied_on == earlier.applied_on
      and now[at].recorded_by == earlier.recorded_by
      and (earlier.issue is none or now[at].issue == earlier.issue)
      and (earlier.review is :pending or now[at].review is not :pending)
      and (earlier.review is not :rejected or now[at] == earlier)
  }
}

pub fn Document.awaits_review(self) -> Bool { @issue is not none and @review is :pending }

// A document moves to another destination only if both of them say that it can.
pub fn Document.suits(self, destination: Str, step: Step) -> Bool {
  @name == step.document and (@obtained_for == destination or (@is_reusable and step.reusable))
}

// Each destination counts its own period from the day of issue, and a printed date can cut it
// short.
pub fn Document.certificate(self, step: Step, issue: Issue) -> Certificate {
  claim result.document == @name
  claim result.applied == @applied_on.day_number() and result.issued == issue.issued_on.day_number()
  claim if issue.expires_on is some(printed) { result.expires <= printed.day_number() }
  claim if step.validity_days is some(days) { result.expires < result.issued + days }

  // Nothing else cuts it short.
  claim result.expires == end_of_time
    or (issue.expires_on is some(printed) and result.expires == printed.day_number())
    or (step.validity_days is some(days) and result.expires == result.issued + days - 1)

  issued = issue.issued_on.day_number()
  printed: Int = if issue.expires_on is some(date) { date.day_number() } else { end_of_time }
  Certificate {
    document: @name,
    applied: @applied_on.day_number(),
    issued,
    expires: min(printed, validity.last_valid_day(step, issued)),
  }
}

// Returns none unless the document is verified, and the destination accepts it.
pub fn Document.verified_for(self, destination: Destination) -> Certificate? {
  claim if result is some(one) {
    @review is :verified and @issue is some(issue) and any step in destination.steps {
      step.document == @name
        and (@obtained_for == destination.name or (@is_reusable and step.reusable))
        and one == @certificate(step, issue)
    }
  }

  // A verified document counts wherever it's accepted, so a change of destination loses none.
  claim every step in destination.steps {
    if step.document == @name and @review is :verified and @issue is some(issue) {
      if @obtained_for == destination.name or (@is_reusable and step.reusable) {
        result == some(@certificate(step, issue))
      }
    }
  }

  step = try destination.step_for(@name)
  if @review is not :verified or not @suits(destination.name, step) { return none }
  @certificate(step, try @issue)
}

// Each of these is a verified document's, and had its prerequisites from others in the list.
pub spec fn is_backed(
  destination: Destination,
  documents: [Document],
  chosen: [Certificate],
) -> Bool {
  validity.is_well_founded(destination.steps, chosen) and every one in chosen {
    any document in documents { document.verified_for(destination) == some(one) }
  }
}

// The certificates that clear a step at this destination.
pub fn cleared(destination: Destination, documents: [Document]) -> List<Certificate> {
  claim validity.is_well_founded(destination.steps, result)
  claim every one in result {
    any document in documents { document.verified_for(destination) == some(one) }
  }

  // None that could clear is left out.
  claim every chosen: List<Certificate> {
    if is_backed(destination, documents, chosen) {
      every one in chosen { result.has(one) }
    }
  }

  validity.cleared(destination.steps, documents.filter_map(it => it.verified_for(destination)))
}
