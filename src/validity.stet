// Whether documents are valid on the days that they're needed. Clearing a stage and checking a plan
// both come down to this module.
import ./days { Day, end_of_time, Span }
import ./destination { is_ordered, Name, Step }

// The days of one copy of a document, which may be real or only planned. It's valid from `issued`
// to `expires`, including both.
pub data Certificate { document: Name, applied: Day, issued: Day, expires: Day }

pub fn Certificate.processing(self) -> Span { Span { first: @applied, last: @issued } }

pub fn Certificate.valid(self) -> Span { Span { first: @issued, last: @expires } }

// The last day on which the step accepts a document that was issued on this day.
pub fn last_valid_day(step: Step, issued: Day) -> Int {
  claim if step.validity_days is some(days) { result - issued + 1 == days }

  if step.validity_days is some(days) { issued + days - 1 } else { end_of_time }
}

pub spec fn is_valid_on(held: [Certificate], document: Str, day: Int) -> Bool {
  any one in held {
    one.document == document and one.issued <= day <= one.expires
  }
}

// Returns the first of the `needed` days on which no copy of the document is valid.
pub fn first_gap(held: [Certificate], document: Str, needed: Span) -> Int? {
  claim if result is some(gap) { needed.has(gap) and not is_valid_on(held, document, gap) }
  claim if result is none {
    every day in needed.first..=needed.last { is_valid_on(held, document, day) }
  }

  var next = needed.first
  while next <= needed.last {
    found = held.first_where(one => one.issued <= next <= one.expires and one.document == document)
      else return next
    next = found.expires + 1
  }

  none
}

pub spec fn had_prerequisites(step: Step, one: Certificate, held: [Certificate]) -> Bool {
  every document in step.requires {
    every day in one.applied..=one.issued { is_valid_on(held, document, day) }
  }
}

// A day on which a prerequisite was needed, and wasn't valid.
pub data Lapse { document: Name, day: Int }

pub spec fn is_lapse_of(lapse: Lapse, step: Step, one: Certificate, held: [Certificate]) -> Bool {
  step.requires.has(lapse.document)
    and one.applied <= lapse.day <= one.issued
    and not is_valid_on(held, lapse.document, lapse.day)
}

pub fn find_lapse(step: Step, one: Certificate, held: [Certificate]) -> Lapse? {
  claim (result is none) == had_prerequisites(step, one, held)
  claim if result is some(lapse) { is_lapse_of(lapse, step, one, held) }

  for document in step.requires {
    if first_gap(held, document, one.processing()) is some(day) { return Lapse { document, day } }
  }

  none
}

// Each certificate had its prerequisites on every day of its processing, from others in the list.
pub spec fn is_well_founded(steps: [Step], held: [Certificate]) -> Bool {
  every one in held {
    any step in steps {
      step.document == one.document and had_prerequisites(step, one, held)
    }
  }
}

// Some of the offered certificates, which need no others for their prerequisites.
pub spec fn is_sound_choice(steps: [Step], offered: [Certificate], chosen: [Certificate]) -> Bool {
  is_well_founded(steps, chosen) and every one in chosen { offered.has(one) }
}

spec fn is_for(steps: [Step], one: Certificate) -> Bool {
  any step in steps { step.document == one.document }
}

// Returns the certificates that clear their step. One that doesn't is no prerequisite for another.
pub fn cleared(steps: [Step], offered: [Certificate]) -> List<Certificate> {
  proved require is_ordered(steps)
  claim is_well_founded(steps, result)
  claim every one in result { offered.has(one) }

  claim if result.size == offered.size {
    every one in offered { result.has(one) }
  }

  // None that could clear is left out.
  claim every chosen: List<Certificate> {
    if is_sound_choice(steps, offered, chosen) {
      every one in chosen { result.has(one) }
    }
  }

  var held = List<Certificate>()
  spec var done = 0
  for step in steps {
    invariant is_well_founded(steps, held)
    invariant held.size < offered.count(one => is_for(steps[..done], one)) or every one in offered {
      if is_for(steps[..done], one) { held.has(one) }
    }

    // Without this bound, proofs can't rely on reading a stored file, whose claims call this.
    invariant held.size <= offered.count(one => is_for(steps[..done], one))
    invariant every chosen: List<Certificate> {
      if is_sound_choice(steps, offered, chosen) {
        every one in chosen {
          every at in 0..done {
            if steps[at].document == one.document { held.has(one) }
          }
        }
      }
    }

    // A step's prerequisites come before it, so all of their copies are already held.
    prove every chosen: List<Certificate> {
      if is_sound_choice(steps, offered, chosen) {
        every one in chosen {
          if one.document == step.document { had_prerequisites(step, one, held) }
        }
      }
    }

    passed = offered.filter(one => {
      one.document == step.document and find_lapse(step, one, held) is none
    })

    prove offered.count(one => is_for(steps[..done + 1], one))
      == offered.count(one => is_for(steps[..done], one))
        + offered.count(one => one.document == step.document)
    prove passed.size <= offered.count(one => one.document == step.document)

    held.append(passed)
    spec done += 1
  }

  held
}

// Whichever day of the window she leaves on, one certificate is valid then and for the margin
// after.
pub spec fn can_leave_with(step: Step, held: [Certificate], window: Span) -> Bool {
  any one in held {
    one.document == step.document
      and one.issued <= window.first
      and window.last + step.margin_days <= one.expires
  }
}

// Whether the departure needs the step's document, and no copy lasts long enough. Two copies don't
// add up here, since she leaves with just one.
pub fn stops_departure(step: Step, held: [Certificate], window: Span) -> Bool {
  claim result == (step.needed_at_departure and not can_leave_with(step, held, window))

  last_needed = window.last + step.margin_days
  step.needed_at_departure
    and not held.any(
      one => one.document == step.document
        and one.issued <= window.first
        and last_needed <= one.expires
    )
}

pub fn can_depart(steps: [Step], held: [Certificate], window: Span) -> Bool {
  claim result == every step in steps {
    if step.needed_at_departure { can_leave_with(step, held, window) }
  }

  not steps.any(step => stops_departure(step, held, window))
}
