// A slow model of planning, which goes through a small case a day at a time. It calls none of the
// code that it checks. puzzles.tests and planted.tests generate its cases.
import time { Date }
import ./destination { Destination, Step }
import ./document { Document }

pub const today = 40
const horizon = 160

pub fn date(day: Int) -> Date { Date.from_day_number(day) }

// A file, and the window that she wants: `length` days, from `not_before` on.
pub data Puzzle {
  destination: Destination,
  documents: List<Document>,
  not_before: Int,
  length: Int,
}

pub data Paper { document: Text, applied: Int, issued: Int, expires: Int }

pub fn new_paper(step: Step, applied: Int) -> Paper {
  issued = applied + step.processing_days
  Paper {
    document: step.document,
    applied,
    issued,
    expires: issued + (step.validity_days else 999) - 1,
  }
}

// Returns none if the document is of no use here.
pub fn Puzzle.paper_for(self, document: Document) -> Paper? {
  step = try @destination.steps.first_where(it => it.document == document.name)
  if document.review is :rejected { return none }
  if document.obtained_for != "here" and not (document.is_reusable and step.reusable) {
    return none
  }

  applied: Int = document.applied_on.day_number()
  var issued = max(applied + step.processing_days, today), printed = 9_999
  if document.issue is some(issue) {
    issued = issue.issued_on.day_number()
    if issue.expires_on is some(last) { printed = last.day_number() }
  }

  expires = min(printed, issued + (step.validity_days else 999) - 1)
  Paper { document: step.document, applied, issued, expires }
}

// The paper for a line of a plan: the document with this number, or else a new application.
pub fn Puzzle.planned_paper(self, document: Str, number: Int?, applied: Int) -> Paper {
  if number is some(on_file) {
    return @paper_for(@documents[on_file - 1]) else panic("it's of no use")
  }

  step = @destination.steps.first_where(it => it.document == document) else panic("it's no step")
  new_paper(step, applied)
}

// The papers whose prerequisites were valid on each day of their processing.
pub fn Puzzle.good_papers(self, papers: [Paper]) -> List<Paper> {
  var good = List<Paper>(), valid = Set<(Text, Int)>()
  for step in @destination.steps {
    for paper in papers {
      var is_good = paper.document == step.document
      for day in paper.applied..=paper.issued {
        is_good = is_good and step.requires.all(name => valid.has((name, day)))
      }

      if not is_good { continue }
      good.push(paper)
      for day in paper.issued..=min(paper.expires, horizon) { valid.add((step.document, day)) }
    }
  }

  good
}

pub fn Puzzle.can_leave(self, good: [Paper], first: Int, last: Int) -> Bool {
  @destination.steps.all(step => {
    not step.needed_at_departure or good.any(paper => {
      paper.document == step.document
        and paper.issued <= first
        and last + step.margin_days <= paper.expires
    })
  })
}

// The good papers that she has if she applies for every document on every day.
fn Puzzle.every_paper(self) -> List<Paper> {
  var papers = @documents.filter_map(document => @paper_for(document))
  for step in @destination.steps {
    for day in today..horizon { papers.push(new_paper(step, day)) }
  }

  @good_papers(papers)
}

// Returns the first day on which a window opens.
pub fn Puzzle.earliest_departure(self) -> Int? {
  good = @every_paper()
  for first in @not_before..horizon {
    if @can_leave(good, first, first + @length - 1) { return first }
  }

  none
}

// Takes the puzzle's days as booked, and returns the first from which she can leave until they end.
pub fn Puzzle.first_booked_day(self) -> Int? {
  (good, last) = (@every_paper(), @not_before + @length - 1)
  for first in @not_before..=last {
    if @can_leave(good, first, last) { return first }
  }

  none
}

// The first day, from `from` on, without a copy of the document that's on file and can be good.
pub fn Puzzle.first_lapse(self, document: Str, from: Int) -> Int? {
  good = @every_paper()
  held = @documents.filter_map(it => @paper_for(it)).filter(paper => good.has(paper))
  for day in from..horizon {
    if not held.any(it => it.document == document and it.issued <= day <= it.expires) { return day }
  }

  none
}

// Applies for the document on every day from `until` on, and for each of the others on every day.
pub fn Puzzle.can_leave_after_waiting(self, first: Int, document: Str, until: Int) -> Bool {
  var papers = @documents.filter_map(it => @paper_for(it))
  for step in @destination.steps {
    from = if step.document == document { until } else { today }
    for day in from..=first { papers.push(new_paper(step, day)) }
  }

  @can_leave(@good_papers(papers), first, first + @length - 1)
}

// Tries every way to leave on day `first` with one copy of each document, on file or new. Returns
// the fewest new applications that any of them takes.
pub fn Puzzle.fewest_with_one_copy(self, first: Int, chosen: [Paper] = []) -> Int? {
  step = @destination.steps.get(chosen.size) else return 0
  var options = @documents.filter_map(document => @paper_for(document)).map(paper => (paper, 0))
  for day in today..=first { options.push((new_paper(step, day), 1)) }

  var fewest: Int? = none
  for (paper, cost) in options {
    if paper.document != step.document or paper.issued > first { continue }
    if fewest is some(best) and best <= cost { break }
    if step.needed_at_departure and paper.expires < first + @length - 1 + step.margin_days {
      continue
    }

    has_prerequisites = chosen.all(earlier => {
      not step.requires.has(earlier.document)
        or (earlier.issued <= paper.applied and paper.issued <= earlier.expires)
    })

    if has_prerequisites and @fewest_with_one_copy(first, chosen + [paper]) is some(rest) {
      fewest = min(cost + rest, fewest else cost + rest)
    }
  }

  fewest
}
