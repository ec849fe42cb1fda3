// Generates small cases for the model in model.tests.
import random
import time { Date }
import ./destination { Destination, Name, Step }
import ./document { Document, Issue, Review }
import ./model { date, Puzzle, today }

// One of each kind that has a short route and a departure to plan for.
pub fn small(seed: u64) -> List<Puzzle> { [mixed(seed), short(seed), crowded(seed), lapsed(seed)] }

// Up to five steps, and a file whose documents are in every state, some from another destination.
pub fn mixed(seed: u64) -> Puzzle {
  var rng = random.new(seed), steps = List<Step>(), documents = List<Document>()
  for at in 0..1 + rng.below(5) {
    requires = steps.map(step => copy step.document).filter(_ => rng.below(2) == 0)
    margin_days = rng.below(2) * rng.below(4)
    steps.push(Step {
      document: "step-{at}",
      requires,
      processing_days: rng.below(15),
      validity_days: if rng.below(5) == 0 { none } else { margin_days + 1 + rng.below(30) },
      margin_days,
      reusable: rng.below(4) > 0,
    })
  }

  for at in 0..steps.size {
    if steps.any(step => step.requires.has(steps[at].document)) and rng.below(2) == 0 {
      steps[at] = Step { ..steps[at], needed_at_departure: false, margin_days: 0 }
    }
  }

  for _ in 0..rng.below(12) {
    at = rng.below(steps.size)
    applied = today - rng.below(30 - 5 * at)  // Later steps tend to be more recent.
    issued = applied + rng.below(8)
    expires_on: Date? = if rng.below(3) == 0 { date(issued + rng.below(20)) } else { none }
    issue: Issue? = if issued <= today {
      Issue { issued_on: date(issued), expires_on }
    } else {
      none
    }

    review: Review = if rng.below(8) == 0 {
      :rejected
    } else if issue is none or rng.below(4) == 0 {
      :pending
    } else {
      :verified
    }

    documents.push(Document {
      name: steps[at].document,
      obtained_for: if rng.below(4) == 0 { "there" } else { "here" },
      is_reusable: rng.below(4) > 0,
      applied_on: date(applied),
      issue,
      review,
    })
  }

  Puzzle {
    destination: Destination { name: "here", steps },
    documents,
    not_before: today + rng.below(2) * rng.below(30),
    length: 1 + rng.below(5),
  }
}

// Its periods are so short that every plan can be tried. The departure is often later than one copy
// lasts, and the file has the first few steps, taken in turn with some slips.
pub fn short(seed: u64) -> Puzzle {
  var rng = random.new(seed), steps = List<Step>(), documents = List<Document>()
  for at in 0..2 + rng.below(4) {
    margin_days = rng.below(2) * rng.below(2)
    steps.push(Step {
      document: "step-{at}",
      requires: steps.map(step => copy step.document).filter(_ => rng.below(2) == 0),
      processing_days: rng.below(4),
      validity_days: if rng.below(4) == 0 { none } else { 3 + rng.below(8) },
      margin_days,
      reusable: true,
    })
  }

  var applied = today - rng.below(6)
  for at in 0..steps.size {
    if steps.any(step => step.requires.has(steps[at].document)) and rng.below(2) == 0 {
      steps[at] = Step { ..steps[at], needed_at_departure: false, margin_days: 0 }
    }

    if applied > today or rng.below(4) == 0 { continue }
    issued = applied + rng.below(3)
    expires_on: Date? = if rng.below(4) == 0 { date(issued + rng.below(10)) } else { none }
    documents.push(Document {
      name: steps[at].document,
      obtained_for: "here",
      is_reusable: true,
      applied_on: date(applied),
      issue: if issued <= today { Issue { issued_on: date(issued), expires_on } } else { none },
    })

    applied = issued
  }

  Puzzle {
    destination: Destination { name: "here", steps },
    documents,
    not_before: today + rng.below(14),
    length: 1 + rng.below(2),
  }
}

// A short puzzle whose file has more copies, with dates that have nothing to do with the others'.
pub fn crowded(seed: u64) -> Puzzle {
  var rng = random.new(~seed), puzzle = short(seed)
  steps = copy puzzle.destination.steps
  for _ in 0..1 + rng.below(6) {
    applied = today - rng.below(8)
    issued = applied + rng.below(4)
    expires_on: Date? = if rng.below(4) == 0 { date(issued + rng.below(10)) } else { none }
    has_come = issued <= today
    puzzle.documents.push(Document {
      name: steps[rng.below(steps.size)].document,
      obtained_for: "here",
      is_reusable: true,
      applied_on: date(applied),
      issue: if has_come { Issue { issued_on: date(issued), expires_on } } else { none },
      review: if has_come and rng.below(2) == 0 { :verified } else { :pending },
    })
  }

  puzzle
}

// A short route whose file has copies from the last three weeks, so that many have run out or
// lapsed.
pub fn lapsed(seed: u64) -> Puzzle {
  var rng = random.new(~seed), puzzle = Puzzle { ..short(seed), documents: [] }
  for step in copy puzzle.destination.steps {
    for _ in 0..rng.below(5) {
      issued = today - rng.below(20)
      puzzle.documents.push(Document {
        name: step.document,
        obtained_for: if rng.below(8) == 0 { "there" } else { "here" },
        is_reusable: false,
        applied_on: date(issued - rng.below(2)),
        issue: Issue { issued_on: date(issued) },
        review: if rng.below(8) == 0 { :pending } else { :verified },
      })
    }
  }

  // Only the steps that no other requires are needed at departure.
  steps = puzzle.destination.steps.map(step => {
    is_required = puzzle.destination.steps.any(other => other.requires.has(step.document))
    Step { ..step, needed_at_departure: not is_required, margin_days: 0 }
  })

  Puzzle { ..puzzle, destination: Destination { name: "here", steps } }
}

// The file has a copy for each step, taken in turn, and the last is overdue. It also has some stray
// copies, which may be renewals, or may not count. A step lists its prerequisites in any order.
pub fn overdue(seed: u64) -> Puzzle {
  var rng = random.new(seed), steps = List<Step>(), documents = List<Document>()
  count = 2 + rng.below(4)
  for at in 0..count {
    var requires = steps.map(step => copy step.document).filter(_ => rng.below(3) > 0)
    rng.shuffle(edit requires)
    steps.push(Step {
      document: "step-{at}",
      requires,
      processing_days: rng.below(3),
      validity_days: if rng.below(6) == 0 { none } else { 8 + rng.below(12) },
      reusable: true,
    })

    in_turn = today - 3 - 2 * (count - 1 - at)
    documents.push(Document {
      name: "step-{at}",
      obtained_for: "here",
      is_reusable: true,
      applied_on: date(in_turn),
      issue: if at < count - 1 { Issue { issued_on: date(in_turn + 1) } } else { none },
    })

    for _ in 0..rng.below(4) {
      applied = today - rng.below(2) * rng.below(14)
      expires_on = date(applied + rng.below(30))
      documents.push(Document {
        name: "step-{at}",
        obtained_for: if rng.below(4) == 0 { "there" } else { "here" },
        is_reusable: rng.below(2) == 0,
        applied_on: date(applied),
        issue: if rng.below(2) == 0 {
          Issue { issued_on: date(applied), expires_on }
        } else {
          none
        },
        review: if rng.below(6) == 0 { :rejected } else { :pending },
      })
    }
  }

  destination = Destination { name: "here", steps }
  Puzzle { destination, documents, not_before: today, length: 1 }
}

// A long route of short-lived documents and a late departure, so that most plans have renewals.
pub fn renewing(seed: u64) -> Puzzle {
  var rng = random.new(seed), steps = List<Step>()
  for at in 0..14 {
    var requires = List<Name>()
    for _ in 0..min(at, 3) { requires.push_unique(steps[rng.below(at)].document) }
    steps.push(Step {
      document: "step-{at}",
      requires,
      processing_days: rng.below(2) * rng.below(12),
      validity_days: if rng.below(4) == 0 { none } else { 4 + rng.below(12) },
      reusable: true,
    })
  }

  for at in 0..steps.size {
    if steps.any(step => step.requires.has(steps[at].document)) {
      steps[at] = Step { ..steps[at], needed_at_departure: false }
    }
  }

  documents = steps[..3].map(step => {
    issued_on = date(today - rng.below(5))
    Document {
      name: step.document,
      obtained_for: "here",
      is_reusable: true,
      applied_on: issued_on,
      issue: Issue { issued_on },
    }
  })

  Puzzle {
    destination: Destination { name: "here", steps },
    documents,
    not_before: today + 60 + rng.below(60),
    length: 1,
  }
}
