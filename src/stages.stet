// How far each of a destination's steps has come.
import ./days { Span }
import ./destination { Destination, Step }
import ./document { Document }
import ./validity { Certificate, Lapse }

pub type Standing =
  | waiting         // It has no verified document.
  | blocked(Lapse)  // It has one, but a prerequisite wasn't valid while that was processed.
  | needs_renewal   // Its document doesn't last for the departure, or ran out before another step.
  | cleared

pub data Stage { step: Step, standing: Standing, last_valid_day: Int? }

pub fn list(
  destination: Destination,
  documents: [Document],
  window: Span,
  today: Int,
) -> List<Stage> {
  // Each step has a stage, which is cleared just when a document has cleared and lasts long enough:
  // for the departure, or else until today if another step is still to be applied for with it.
  spec good = document.cleared(destination, documents)
  claim result.size == destination.steps.size
  claim every at, step in destination.steps {
    result[at].step == step
      and (result[at].standing is :cleared)
        == (good.any(one => one.document == step.document)
          and if step.needed_at_departure {
            validity.can_leave_with(step, good, window)
          } else {
            validity.is_valid_on(good, step.document, today)
              or not is_called_for(step, result, destination.name, documents)
          })
  }

  // An agent can trust a cleared prerequisite. It's valid today, unless each step that requires it
  // has cleared, or may yet clear with a copy that she already has.
  claim every stage in result {
    if stage.standing is :cleared and not stage.step.needed_at_departure {
      validity.is_valid_on(good, stage.step.document, today) or every later in result {
        if later.step.requires.has(stage.step.document) {
          later.standing is :cleared or any one in documents {
            one.issue is not none
              and one.review is :pending
              and one.suits(destination.name, later.step)
          }
        }
      }
    }
  }

  spec offered = documents.filter_map(it => it.verified_for(destination))
  claim every stage in result {
    if not stage.step.needed_at_departure and good.any(one => one.document == stage.step.document) {
      is_true_reason_today(stage.standing, stage.step, offered, good, today)
    } else {
      is_true_reason(stage.standing, stage.step, offered, good, window)
    }
  }

  held = document.cleared(destination, documents)
  verified = documents.filter_map(it => it.verified_for(destination))

  // This goes from the last step back, since a renewal calls for its own prerequisites.
  var stages = List<Stage>()
  for at, step in reverse destination.steps {
    invariant stages.size == destination.steps.size - at and every i, stage in stages {
      stage.step == destination.steps[at + i]
        and if has_run_out(stage.step, held, today)
            and is_called_for(stage.step, stages, destination.name, documents) {
              stage.standing is not :cleared
                and is_true_reason_today(stage.standing, stage.step, verified, held, today)
            } else {
              is_by_own_copies(stage.standing, stage.step, verified, held, window)
            }
    }

    prove not step.requires.has(step.document)
    prove every later in stages { not step.requires.has(later.step.document) }
    prove is_called_for(step, stages, destination.name, documents)
      == stages.any(it => it.calls_for(step, destination.name, documents))

    is_needed_again = has_run_out(step, held, today)
      and stages.any(later => later.calls_for(step, destination.name, documents))
    standing = if is_needed_again {
      standing_once_run_out(step, verified, held, today)
    } else {
      standing_by_own_copies(step, verified, held, window)
    }

    last_valid_day = held.filter(one => one.document == step.document).map(one => one.expires).max()
    stages.insert(0, Stage { step, standing, last_valid_day })
  }

  stages
}

// The step is only a prerequisite, and has cleared, but with no copy that's valid today.
fn has_run_out(step: Step, held: [Certificate], today: Int) -> Bool {
  not step.needed_at_departure
    and held.any(one => one.document == step.document)
    and not held.any(one => one.document == step.document and one.valid().has(today))
}

fn Stage.calls_for(self, prerequisite: Step, destination: Str, documents: [Document]) -> Bool {
  @standing is not :cleared
    and @step.requires.has(prerequisite.document)
    and not documents.any(one => one.awaits_review() and one.suits(destination, @step))
}

fn standing_once_run_out(
  step: Step,
  verified: [Certificate],
  held: [Certificate],
  today: Int,
) -> Standing {
  claim result is not :cleared and is_true_reason_today(result, step, verified, held, today)

  latest = verified
      .filter(one => one.document == step.document and one.valid().has(today))
      .max_by(one => one.issued)
    else return :needs_renewal
  blocked(step, latest, held)
}

// A step that requires this one needs a copy, and has none that's just waiting for a verifier.
spec fn is_called_for(
  step: Step,
  stages: [Stage],
  destination: Str,
  documents: [Document],
) -> Bool {
  any other in stages {
    other.step.requires.has(step.document)
      and other.standing is not :cleared
      and every one in documents {
        one.issue is none or one.review is not :pending or not one.suits(destination, other.step)
      }
  }
}

// A prerequisite that ran out is blocked if a verified copy is valid today, and gives that one's
// lapse.
spec fn is_true_reason_today(
  reason: Standing,
  step: Step,
  verified: [Certificate],
  held: [Certificate],
  today: Int,
) -> Bool {
  match reason {
    :waiting => false
    :needs_renewal => not validity.is_valid_on(verified, step.document, today)
    :blocked(lapse) => any one in verified {
      one.document == step.document
        and one.issued <= today <= one.expires
        and validity.is_lapse_of(lapse, step, one, held)
    }
    :cleared => true
  }
}

// Any other stage that isn't cleared says what she really lacks. She's never sent for a document
// that she has, or told of a lapse in an old copy while another would do for the departure.
spec fn is_true_reason(
  reason: Standing,
  step: Step,
  verified: [Certificate],
  held: [Certificate],
  window: Span,
) -> Bool {
  match reason {
    :waiting => every one in verified { one.document != step.document }
    :needs_renewal => validity.stops_departure(step, verified, window)
    :blocked(lapse) => any one in verified {
      one.document == step.document
        and validity.is_lapse_of(lapse, step, one, held)
        and (validity.stops_departure(step, verified, window)
          or not validity.stops_departure(step, [one], window))
    }
    :cleared => true
  }
}

// It's cleared just when a copy has cleared and will do for the departure, and otherwise says why
// not.
spec fn is_by_own_copies(
  standing: Standing,
  step: Step,
  verified: [Certificate],
  held: [Certificate],
  window: Span,
) -> Bool {
  is_true_reason(standing, step, verified, held, window)
    and (standing is :cleared)
      == (held.any(one => one.document == step.document)
        and (not step.needed_at_departure or validity.can_leave_with(step, held, window)))
}

// The standing of a step that no later one needs again.
fn standing_by_own_copies(
  step: Step,
  verified: [Certificate],
  held: [Certificate],
  window: Span,
) -> Standing {
  claim is_by_own_copies(result, step, verified, held, window)

  has_cleared_copy = held.any(one => one.document == step.document)
  if has_cleared_copy and not validity.stops_departure(step, held, window) { return :cleared }

  // The stage speaks of the latest copy that would do for the departure, or else of the latest.
  best = verified
      .filter(one => one.document == step.document)
      .max_by(one => (not validity.stops_departure(step, [one], window), one.issued))
    else return :waiting
  if has_cleared_copy and validity.stops_departure(step, [best], window) { return :needs_renewal }
  blocked(step, best, held)
}

fn blocked(step: Step, one: Certificate, held: [Certificate]) -> Standing {
  :blocked(validity.find_lapse(step, one, held) else panic("one with no lapse has cleared"))
}
