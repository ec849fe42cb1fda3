// How far each of a destination's steps has come.
import ./days { Span }
import ./destination { Destination, Step }
import ./document { Document }
import ./validity { Certificate, Lapse }

pub type Standing =
  | waiting         // It has no verified document.
  | blocked(Lapse)  // It has one, but a prerequisite wasn't valid while that was processed.
  | needs_renewal   // Its document doesn't last for the departure, or ran out before another step.
  | cleared

pub data Stage { step: Step, standing: Standing, last_valid_day: Int? }

pub fn list(
  destination: Destination,
  documents: [Document],
  window: Span,
  today: Int,
) -> List<Stage> {
  // Each step has a stage, which is cleared just when a document has cleared and lasts long enough:
  // for the departure, or else until today if another step is still to be applied for with it.
  spec good = document.cleared(destination, documents)
  claim result.size == destination.steps.size
  claim every at, step in destination.steps {
    result[at].step == step
      and (result[at].standing is :cleared)
        == (good.any(one => one.document == step.document)
          and if step.needed_at_departure {
            validity.can_leave_with(step, good, window)
          } else {
            validity.is_valid_on(good, step.document, today)
              or not is_called_for(step, result, destination.name, documents)
          })
  }

  // An agent can trust a cleared prerequisite. It's valid today, unless each step that requires it
  // has cleared, or may yet clear with a copy that she already has.
  claim every stage in result {
    if stage.standing is :cleared and not stage.step.needed_at_departure {
      validity.is_valid_on(good, stage.step.document, today) or every later in result {
        if later.step.requires.has(stage.step.document) {
          later.standing is :cleared or any one in documents {
            one.issue is not none
              and one.review is :pending
              and one.suits(destination.name, later.step)
          }
        }
      }
    }
  }

  spec offered = documents.filter_map(it => it.verified_for(destination))
  claim every stage in result {
    if not stage.step.needed_at_departure and good.any(one => one.document == stage.step.document) {
      is_true_reason_today(stage.standing, stage.step, offered, good, today)
    } else {
      is_true_reason(stage.standing, stage.step, offered, good, window)
    }
  }

  held = document.cleared(destination, documents)
  verified = documents.filter_map(it => it.verified_for(destination))
  var stages = destination.steps.map(step => Stage {
    step,
    standing: standing(step, verified, held, window),
    last_valid_day: held.filter(one => one.document == step.document).map(one => one.expires).max(),
  })

  // This goes from the last step back, since a renewal calls for its own prerequisites.
  spec first = stages
  for at, step in reverse destination.steps {
    invariant stages.size == first.size and every i, stage in stages {
      stage.step == first[i].step
        and if i >= at
            and has_run_out(stage.step, held, today)
            and is_called_for(stage.step, stages, destination.name, documents) {
              stage.standing is not :cleared
                and is_true_reason_today(stage.standing, stage.step, verified, held, today)
            } else {
              stage.standing == first[i].standing
            }
    }

    prove every i, other in stages {
      if other.step.requires.has(step.document) { i > at }
    }

    prove every i in at..stages.size { not step.requires.has(stages[i].step.document) }
    prove is_called_for(step, stages, destination.name, documents)
      == stages[at + 1..].any(it => it.calls_for(step, destination.name, documents))

    if has_run_out(step, held, today)
        and stages[at + 1..].any(it => it.calls_for(step, destination.name, documents)) {
      stages[at].standing = standing_once_run_out(step, verified, held, today)
    }
  }

  stages
}

// The step is only a prerequisite, and has cleared, but with no copy that's valid today.
fn has_run_out(step: Step, held: [Certificate], today: Int) -> Bool {
  not step.needed_at_departure
    and held.any(one => one.document == step.document)
    and not held.any(one => one.document == step.document and one.valid().has(today))
}

fn Stage.calls_for(self, prerequisite: Step, destination: Str, documents: [Document]) -> Bool {
  @standing is not :cleared
    and @step.requires.has(prerequisite.document)
    and not documents.any(one => one.awaits_review() and one.suits(destination, @step))
}

fn standing_once_run_out(
  step: Step,
  verified: [Certificate],
  held: [Certificate],
  today: Int,
) -> Standing {
  claim result is not :cleared and is_true_reason_today(result, step, verified, held, today)

  latest = verified
      .filter(one => one.document == step.document and one.valid().has(today))
      .max_by(one => one.issued)
    else return :needs_renewal
  blocked(step, latest, held)
}

// A step that requires this one needs a copy, and has none that's just waiting for a verifier.
spec fn is_called_for(
  step: Step,
  stages: [Stage],
  destination: Str,
  documents: [Document],
) -> Bool {
  any other in stages {
    other.step.requires.has(step.document)
      and other.standing is not :cleared
      and every one in documents {
        one.issue is none or one.review is not :pending or not one.suits(destination, other.step)
      }
  }
}

// A prerequisite that ran out is blocked if a verified copy is valid today, and gives that one's
// lapse.
spec fn is_true_reason_today(
  reason: Standing,
  step: Step,
  verified: [Certificate],
  held: [Certificate],
  today: Int,
) -> Bool {
  match reason {
    :waiting => false
    :needs_renewal => not validity.is_valid_on(verified, step.document, today)
    :blocked(lapse) => any one in verified {
      one.document == step.document
        and one.issued <= today <= one.expires
        and validity.is_lapse_of(lapse, step, one, held)
    }
    :cleared => true
  }
}

// Any other stage that isn't cleared says what she really lacks. She's never sent for a document
// that she has, or told of a lapse in an old copy while another would do for the departure.
spec fn is_true_reason(
  reason: Standing,
  step: Step,
  verified: [Certificate],
  held: [Certificate],
  window: Span,
) -> Bool {
  match reason {
    :waiting => every one in verified { one.document != step.document }
    :needs_renewal => validity.stops_departure(step, verified, window)
    :blocked(lapse) => any one in verified {
      one.document == step.document
        and validity.is_lapse_of(lapse, step, one, held)
        and (validity.stops_departure(step, verified, window)
          or not validity.stops_departure(step, [one], window))
    }
    :cleared => true
  }
}

fn standing(step: Step, verified: [Certificate], held: [Certificate], window: Span) -> Standing {
  claim (result is :cleared)
    == (held.any(one => one.document == step.document)
      and (not step.needed_at_departure or validity.can_leave_with(step, held, window)))
  claim is_true_reason(result, step, verified, held, window)

  has_cleared_copy = held.any(one => one.document == step.document)
  if has_cleared_copy and not validity.stops_departure(step, held, window) { return :cleared }

  // The stage speaks of the latest copy that would do for the departure, or else of the latest.
  best = verified
      .filter(one => one.document == step.document)
      .max_by(one => (not validity.stops_departure(step, [one], window), one.issued))
    else return :waiting
  if has_cleared_copy and validity.stops_departure(step, [best], window) { return :needs_renewal }
  blocked(step, best, held)
}

fn blocked(step: Step, one: Certificate, held: [Certificate]) -> Standing {
  :blocked(validity.find_lapse(step, one, held) else panic("one with no lapse has cleared"))
}
