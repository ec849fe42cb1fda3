// Small generated cases, and a slow model of planning that goes through them a day at a time. It
// calls none of the code that it checks.
import random
import time { Date }
import ./destination { Destination, Name, Step }
import ./document { Document, Issue, Review }

pub const today = 40
const horizon = 160

pub fn date(day: Int) -> Date { Date.from_day_number(day) }

pub data Puzzle {
  destination: Destination,
  documents: List<Document>,
  not_before: Int,
  length: Int,
}

pub fn puzzle(seed: u64) -> Puzzle {
  var rng = random.new(seed), steps = List<Step>(), documents = List<Document>()
  for at in 0..1 + rng.below(5) {
    requires = steps.map(step => copy step.document).filter(_ => rng.below(2) == 0)
    margin_days = rng.below(2) * rng.below(4)
    steps.push(Step {
      document: "step-{at}",
      requires,
      processing_days: rng.below(15),
      validity_days: if rng.below(5) == 0 { none } else { margin_days + 1 + rng.below(30) },
      margin_days,
      reusable: rng.below(4) > 0,
    })
  }

  for at in 0..steps.size {
    if steps.any(step => step.requires.has(steps[at].document)) and rng.below(2) == 0 {
      steps[at] = Step { ..steps[at], needed_at_departure: false, margin_days: 0 }
    }
  }

  for _ in 0..rng.below(12) {
    at = rng.below(steps.size)
    applied = today - rng.below(30 - 5 * at)  // Later steps tend to be more recent.
    issued = applied + rng.below(8)
    expires_on: Date? = if rng.below(3) == 0 { date(issued + rng.below(20)) } else { none }
    issue: Issue? = if issued <= today {
      Issue { issued_on: date(issued), expires_on }
    } else {
      none
    }

    review: Review = if rng.below(8) == 0 {
      :rejected
    } else if issue is none or rng.below(4) == 0 {
      :pending
    } else {
      :verified
    }

    documents.push(Document {
      name: steps[at].document,
      obtained_for: if rng.below(4) == 0 { "there" } else { "here" },
      is_reusable: rng.below(4) > 0,
      applied_on: date(applied),
      issue,
      review,
    })
  }

  Puzzle {
    destination: Destination { name: "here", steps },
    documents,
    not_before: today + rng.below(2) * rng.below(30),
    length: 1 + rng.below(5),
  }
}

// Its periods are so short that every plan can be tried. The departure is often later than one copy
// lasts, and the file has the first few steps, taken in turn with some slips.
pub fn short_puzzle(seed: u64) -> Puzzle {
  var rng = random.new(seed), steps = List<Step>(), documents = List<Document>()
  for at in 0..2 + rng.below(4) {
    margin_days = rng.below(2) * rng.below(2)
    steps.push(Step {
      document: "step-{at}",
      requires: steps.map(step => copy step.document).filter(_ => rng.below(2) == 0),
      processing_days: rng.below(4),
      validity_days: if rng.below(4) == 0 { none } else { 3 + rng.below(8) },
      margin_days,
      reusable: true,
    })
  }

  var applied = today - rng.below(6)
  for at in 0..steps.size {
    if steps.any(step => step.requires.has(steps[at].document)) and rng.below(2) == 0 {
      steps[at] = Step { ..steps[at], needed_at_departure: false, margin_days: 0 }
    }

    if applied > today or rng.below(4) == 0 { continue }
    issued = applied + rng.below(3)
    expires_on: Date? = if rng.below(4) == 0 { date(issued + rng.below(10)) } else { none }
    documents.push(Document {
      name: steps[at].document,
      obtained_for: "here",
      is_reusable: true,
      applied_on: date(applied),
      issue: if issued <= today { Issue { issued_on: date(issued), expires_on } } else { none },
    })

    applied = issued
  }

  Puzzle {
    destination: Destination { name: "here", steps },
    documents,
    not_before: today + rng.below(14),
    length: 1 + rng.below(2),
  }
}

// A short puzzle whose file has more copies, with dates that have nothing to do with the others'.
pub fn crowded_puzzle(seed: u64) -> Puzzle {
  var rng = random.new(~seed), crowded = short_puzzle(seed)
  steps = copy crowded.destination.steps
  for _ in 0..1 + rng.below(6) {
    applied = today - rng.below(8)
    issued = applied + rng.below(4)
    expires_on: Date? = if rng.below(4) == 0 { date(issued + rng.below(10)) } else { none }
    has_come = issued <= today
    crowded.documents.push(Document {
      name: steps[rng.below(steps.size)].document,
      obtained_for: "here",
      is_reusable: true,
      applied_on: date(applied),
      issue: if has_come { Issue { issued_on: date(issued), expires_on } } else { none },
      review: if has_come and rng.below(2) == 0 { :verified } else { :pending },
    })
  }

  crowded
}

// A short route whose file has copies from the last three weeks, so that many have run out or
// lapsed.
pub fn lapsed_puzzle(seed: u64) -> Puzzle {
  var rng = random.new(~seed), lapsed = Puzzle { ..short_puzzle(seed), documents: [] }
  for step in copy lapsed.destination.steps {
    for _ in 0..rng.below(5) {
      issued = today - rng.below(20)
      lapsed.documents.push(Document {
        name: step.document,
        obtained_for: if rng.below(8) == 0 { "there" } else { "here" },
        is_reusable: false,
        applied_on: date(issued - rng.below(2)),
        issue: Issue { issued_on: date(issued) },
        review: if rng.below(8) == 0 { :pending } else { :verified },
      })
    }
  }

  // Only the steps that no other requires are needed at departure.
  steps = lapsed.destination.steps.map(step => {
    is_required = lapsed.destination.steps.any(other => other.requires.has(step.document))
    Step { ..step, needed_at_departure: not is_required, margin_days: 0 }
  })

  Puzzle { ..lapsed, destination: Destination { name: "here", steps } }
}

// The file has a copy for each step, taken in turn, and the last is overdue. It also has some stray
// copies, which may be renewals, or may not count. A step lists its prerequisites in any order.
pub fn overdue_puzzle(seed: u64) -> Puzzle {
  var rng = random.new(seed), steps = List<Step>(), documents = List<Document>()
  count = 2 + rng.below(4)
  for at in 0..count {
    var requires = steps.map(step => copy step.document).filter(_ => rng.below(3) > 0)
    rng.shuffle(edit requires)
    steps.push(Step {
      document: "step-{at}",
      requires,
      processing_days: rng.below(3),
      validity_days: if rng.below(6) == 0 { none } else { 8 + rng.below(12) },
      reusable: true,
    })

    in_turn = today - 3 - 2 * (count - 1 - at)
    documents.push(Document {
      name: "step-{at}",
      obtained_for: "here",
      is_reusable: true,
      applied_on: date(in_turn),
      issue: if at < count - 1 { Issue { issued_on: date(in_turn + 1) } } else { none },
    })

    for _ in 0..rng.below(4) {
      applied = today - rng.below(2) * rng.below(14)
      expires_on = date(applied + rng.below(30))
      documents.push(Document {
        name: "step-{at}",
        obtained_for: if rng.below(4) == 0 { "there" } else { "here" },
        is_reusable: rng.below(2) == 0,
        applied_on: date(applied),
        issue: if rng.below(2) == 0 {
          Issue { issued_on: date(applied), expires_on }
        } else {
          none
        },
        review: if rng.below(6) == 0 { :rejected } else { :pending },
      })
    }
  }

  destination = Destination { name: "here", steps }
  Puzzle { destination, documents, not_before: today, length: 1 }
}

// A long route of short-lived documents and a late departure, so that most plans have renewals.
pub fn renewing_puzzle(seed: u64) -> Puzzle {
  var rng = random.new(seed), steps = List<Step>()
  for at in 0..14 {
    var requires = List<Name>()
    for _ in 0..min(at, 3) { requires.push_unique(steps[rng.below(at)].document) }
    steps.push(Step {
      document: "step-{at}",
      requires,
      processing_days: rng.below(2) * rng.below(12),
      validity_days: if rng.below(4) == 0 { none } else { 4 + rng.below(12) },
      reusable: true,
    })
  }

  for at in 0..steps.size {
    if steps.any(step => step.requires.has(steps[at].document)) {
      steps[at] = Step { ..steps[at], needed_at_departure: false }
    }
  }

  documents = steps[..3].map(step => {
    issued_on = date(today - rng.below(5))
    Document {
      name: step.document,
      obtained_for: "here",
      is_reusable: true,
      applied_on: issued_on,
      issue: Issue { issued_on },
    }
  })

  Puzzle {
    destination: Destination { name: "here", steps },
    documents,
    not_before: today + 60 + rng.below(60),
    length: 1,
  }
}

pub data Paper { document: Text, applied: Int, issued: Int, expires: Int }

pub fn new_paper(step: Step, applied: Int) -> Paper {
  issued = applied + step.processing_days
  Paper {
    document: step.document,
    applied,
    issued,
    expires: issued + (step.validity_days else 999) - 1,
  }
}

// Returns none if the document is of no use here.
pub fn Puzzle.paper_for(self, document: Document) -> Paper? {
  step = try @destination.steps.first_where(it => it.document == document.name)
  if document.review is :rejected { return none }
  if document.obtained_for != "here" and not (document.is_reusable and step.reusable) {
    return none
  }

  applied: Int = document.applied_on.day_number()
  var issued = max(applied + step.processing_days, today), printed = 9_999
  if document.issue is some(issue) {
    issued = issue.issued_on.day_number()
    if issue.expires_on is some(last) { printed = last.day_number() }
  }

  expires = min(printed, issued + (step.validity_days else 999) - 1)
  Paper { document: step.document, applied, issued, expires }
}

// The papers whose prerequisites were valid on each day of their processing.
pub fn Puzzle.good_papers(self, papers: [Paper]) -> List<Paper> {
  var good = List<Paper>(), valid = Set<(Text, Int)>()
  for step in @destination.steps {
    for paper in papers {
      var is_good = paper.document == step.document
      for day in paper.applied..=paper.issued {
        is_good = is_good and step.requires.all(name => valid.has((name, day)))
      }

      if not is_good { continue }
      good.push(paper)
      for day in paper.issued..=min(paper.expires, horizon) { valid.add((step.document, day)) }
    }
  }

  good
}

pub fn Puzzle.can_leave(self, good: [Paper], first: Int, last: Int) -> Bool {
  @destination.steps.all(step => {
    not step.needed_at_departure or good.any(paper => {
      paper.document == step.document
        and paper.issued <= first
        and last + step.margin_days <= paper.expires
    })
  })
}

// The good papers that she has if she applies for every document on every day.
fn Puzzle.every_paper(self) -> List<Paper> {
  var papers = @documents.filter_map(document => @paper_for(document))
  for step in @destination.steps {
    for day in today..horizon { papers.push(new_paper(step, day)) }
  }

  @good_papers(papers)
}

// Returns the first day on which a window opens.
pub fn Puzzle.earliest_departure(self) -> Int? {
  good = @every_paper()
  for first in @not_before..horizon {
    if @can_leave(good, first, first + @length - 1) { return first }
  }

  none
}

// Takes the puzzle's days as booked, and returns the first from which she can leave until they end.
pub fn Puzzle.first_booked_day(self) -> Int? {
  (good, last) = (@every_paper(), @not_before + @length - 1)
  for first in @not_before..=last {
    if @can_leave(good, first, last) { return first }
  }

  none
}

// The first day, from `from` on, without a copy of the document that's on file and can be good.
pub fn Puzzle.first_lapse(self, document: Str, from: Int) -> Int? {
  good = @every_paper()
  held = @documents.filter_map(it => @paper_for(it)).filter(paper => good.has(paper))
  for day in from..horizon {
    if not held.any(it => it.document == document and it.issued <= day <= it.expires) { return day }
  }

  none
}

// Applies for the document on every day from `until` on, and for each of the others on every day.
pub fn Puzzle.can_leave_after_waiting(self, first: Int, document: Str, until: Int) -> Bool {
  var papers = @documents.filter_map(it => @paper_for(it))
  for step in @destination.steps {
    from = if step.document == document { until } else { today }
    for day in from..=first { papers.push(new_paper(step, day)) }
  }

  @can_leave(@good_papers(papers), first, first + @length - 1)
}

// Tries every way to leave on day `first` with one copy of each document, on file or new. Returns
// the fewest new applications that any of them takes.
pub fn Puzzle.fewest_with_one_copy(self, first: Int, chosen: [Paper] = []) -> Int? {
  step = @destination.steps.get(chosen.size) else return 0
  var options = @documents.filter_map(document => @paper_for(document)).map(paper => (paper, 0))
  for day in today..=first { options.push((new_paper(step, day), 1)) }

  var fewest: Int? = none
  for (paper, cost) in options {
    if paper.document != step.document or paper.issued > first { continue }
    if fewest is some(best) and best <= cost { break }
    if step.needed_at_departure and paper.expires < first + @length - 1 + step.margin_days {
      continue
    }

    has_prerequisites = chosen.all(earlier => {
      not step.requires.has(earlier.document)
        or (earlier.issued <= paper.applied and paper.issued <= earlier.expires)
    })

    if has_prerequisites and @fewest_with_one_copy(first, chosen + [paper]) is some(rest) {
      fewest = min(cost + rest, fewest else cost + rest)
    }
  }

  fewest
}
