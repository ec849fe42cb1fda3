// How far each of a destination's steps has come.
import ./days { Span }
import ./destination { Destination, Step }
import ./document { Document }
import ./validity { Certificate, Lapse }

pub type Standing =
  | waiting         // It has no verified document.
  | blocked(Lapse)  // It has one, but a prerequisite wasn't valid while that was processed.
  | needs_renewal   // Its document doesn't last for the departure.
  | cleared

pub data Stage { step: Step, standing: Standing, last_valid_day: Int? }

pub fn list(
  destination: Destination,
  documents: [Document],
  window: Span,
  today: Int,
) -> List<Stage> {
  // Each step has a stage, which is cleared just when a document has cleared and lasts long enough:
  // for the departure, or else until today if another step is still to be applied for with it.
  spec good = document.cleared(destination, documents)
  claim result.size == destination.steps.size
  claim every at, step in destination.steps {
    result[at].step == step
      and (result[at].standing is :cleared)
        == (good.any(one => one.document == step.document)
          and if step.needed_at_departure {
            validity.can_leave_with(step, good, window)
          } else {
            validity.is_valid_on(good, step.document, today)
              or not is_called_for(step, result, destination.name, documents)
          })
  }

  spec offered = documents.filter_map(it => it.verified_for(destination))
  claim every stage in result {
    is_true_reason(stage.standing, stage.step, offered, good, window)
  }

  held = document.cleared(destination, documents)
  verified = documents.filter_map(it => it.verified_for(destination))
  destination.steps.map(step => Stage {
    step,
    standing: standing(step, verified, held, window),
    last_valid_day: held.filter(one => one.document == step.document).map(one => one.expires).max(),
  })
}

// A step that requires this one needs a copy, and has none that's just waiting for a verifier.
spec fn is_called_for(
  step: Step,
  stages: [Stage],
  destination: Str,
  documents: [Document],
) -> Bool {
  any other in stages {
    other.step.requires.has(step.document)
      and other.standing is :waiting | :needs_renewal
      and every one in documents {
        one.issue is none or one.review is not :pending or not one.suits(destination, other.step)
      }
  }
}

// A stage that isn't cleared says what she really lacks. She's never sent for a document that she
// has, or told of a lapse in an old copy while another would do for the departure.
spec fn is_true_reason(
  reason: Standing,
  step: Step,
  verified: [Certificate],
  held: [Certificate],
  window: Span,
) -> Bool {
  match reason {
    :waiting => every one in verified { one.document != step.document }
    :needs_renewal => validity.stops_departure(step, verified, window)
    :blocked(lapse) => any one in verified {
      one.document == step.document
        and validity.is_lapse_of(lapse, step, one, held)
        and (validity.stops_departure(step, verified, window)
          or not validity.stops_departure(step, [one], window))
    }
    :cleared => true
  }
}

fn standing(step: Step, verified: [Certificate], held: [Certificate], window: Span) -> Standing {
  claim (result is :cleared)
    == (held.any(one => one.document == step.document)
      and (not step.needed_at_departure or validity.can_leave_with(step, held, window)))
  claim is_true_reason(result, step, verified, held, window)

  has_cleared_copy = held.any(one => one.document == step.document)
  if has_cleared_copy and not validity.stops_departure(step, held, window) { return :cleared }

  // The stage speaks of the latest copy that would do for the departure, or else of the latest.
  best = verified
      .filter(one => one.document == step.document)
      .max_by(one => (not validity.stops_departure(step, [one], window), one.issued))
    else return :waiting
  if has_cleared_copy and validity.stops_departure(step, [best], window) { return :needs_renewal }
  :blocked(validity.find_lapse(step, best, held) else panic("one with no lapse has cleared"))
}
