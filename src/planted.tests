// Large cases, which no search could go through. Each is built around a plan with one copy of each
// document, and its periods are only just long enough for that plan, or a little longer.
import random
import ./destination { Destination, Step }
import ./document { Document, Issue }
import ./model { date, Puzzle, today }

// The planted plan leaves on the puzzle's `not_before`, and takes this many new applications.
pub data Planted { puzzle: Puzzle, applications: Int }

type Chosen { requires: List<Int>, applied: Int, issued: Int, is_on_file: Bool }

fn slack(edit rng: random.Rng, most: Int) -> Int { rng.below(2) * rng.below(most) }

// Later steps mostly require recent ones, so that the chains are long.
fn draw_copies(edit rng: random.Rng, count: Int) -> List<Chosen> {
  var copies = List<Chosen>()
  began = today - slack(edit rng, 400)
  for at in 0..count {
    var requires = List<Int>()
    for _ in 0..min(at, rng.below(4)) {
      requires.push_unique(at - 1 - rng.below(if rng.below(4) == 0 { at } else { min(at, 2) }))
    }

    ready = requires.map(earlier => copies[earlier].issued).max() else began
    wished = ready + slack(edit rng, 90)
    is_on_file = wished <= today and rng.below(4) > 0
    applied = if is_on_file { wished } else { max(wished, today + slack(edit rng, 300)) }
    copies.push(Chosen { requires, applied, issued: applied + rng.below(60), is_on_file })
  }

  copies
}

fn document(step: Step, applied: Int) -> Document {
  issued = applied + step.processing_days
  Document {
    name: step.document,
    obtained_for: "here",
    is_reusable: true,
    applied_on: date(applied),
    issue: if issued <= today { Issue { issued_on: date(issued) } } else { none },
  }
}

// The file also has stray copies that the planted plan doesn't use. Unless `has_spares`, it has no
// more than one of each document.
pub fn puzzle(seed: u64, has_spares: Bool) -> Planted {
  var rng = random.new(seed), steps = List<Step>(), documents = List<Document>()
  copies = draw_copies(edit rng, 2 + rng.below(39))
  not_before = max(copies.map(it => it.issued).max() else today, today) + slack(edit rng, 200)
  length = 1 + rng.below(14)
  for at, one in copies {
    last_use = copies.filter(it => it.requires.has(at)).map(it => it.issued).max()
    needed_at_departure = last_use is none or rng.below(4) == 0
    margin_days = if needed_at_departure { slack(edit rng, 180) } else { 0 }
    last_needed = if needed_at_departure {
      not_before + length - 1 + margin_days
    } else {
      last_use else panic("it has a use")
    }

    step = Step {
      document: "step-{at}",
      requires: one.requires.map(earlier => copy steps[earlier].document),
      processing_days: one.issued - one.applied,
      validity_days: if rng.below(8) == 0 {
        none
      } else {
        last_needed - one.issued + 1 + slack(edit rng, 30)
      },
      needed_at_departure,
      margin_days,
      reusable: true,
    }

    if one.is_on_file { documents.push(document(step, one.applied)) }
    if (has_spares or not one.is_on_file) and rng.below(3) == 0 {
      documents.push(document(step, today - rng.below(400)))
    }

    steps.push(step)
  }

  rng.shuffle(edit documents)
  Planted {
    puzzle: Puzzle {
      destination: Destination { name: "here", steps },
      documents,
      not_before,
      length,
    },
    applications: copies.count(it => not it.is_on_file),
  }
}
