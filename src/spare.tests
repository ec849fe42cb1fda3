import ./deadlines
import ./destination { Destination, Steps }
import ./document { Document, Issue }
import ./model { date, Paper, Puzzle, today }
import ./model_bridge { forecast_for, papers_of, solve }
import ./planted
import ./puzzles
import ./samples { applied, plan_for, prerequisite, step, uk, verified }

fn Puzzle.with_spare_days(self, planned: Plan, spare_days: SpareDays) -> Plan {
  bring_forward(planned, forecast_for(self), spare_days)
}

fn Puzzle.is_in_time(self, papers: [Paper], window: Span) -> Bool {
  @good_papers(papers).size == papers.size and @can_leave(papers, window.first, window.last)
}

fn Plan.has_fewer_than(self, other: Plan) -> Bool {
  @items.count(Item.is_new) < other.items.count(Item.is_new)
}

// The rule as it was asked for, which doesn't look at when a document runs out.
fn Puzzle.simply_moved(self, planned: Plan, spare_days: Int) -> List<Paper> {
  var moved = List<Paper>()
  for step in @destination.steps {
    for at, paper in papers_of(self, planned) {
      if paper.document != step.document { continue }
      var day = paper.applied
      while planned.items[at].is_new()
          and day > today
          and day > paper.applied - spare_days
          and step.requires.all(name => moved.any(it => it.document == name and it.issued < day)) {
        day -= 1
      }

      moved.push(if day == paper.applied { copy paper } else { model.new_paper(step, day) })
    }
  }

  moved.sorted_by(paper => paper.applied)
}

test "each application moves by all of the spare days, wherever that leaves every need met" (
  seed: u64,
  asked: SpareDays,
) {
  for puzzle in puzzles.small(seed) + [puzzles.renewing(seed)] {
    planned = solve(puzzle) catch _ { continue }
    for spare_days in [1, 2, 5, asked] {
      expected = puzzle.simply_moved(planned, spare_days)
      moved = puzzle.with_spare_days(planned, spare_days)
      if puzzle.is_in_time(expected, planned.window) and not moved.has_fewer_than(planned) {
        expect papers_of(puzzle, moved) == expected
      }
    }
  }
}

test "with any spare days, the plan gets her to each day of its window, and to none after" (
  seed: u64,
  spare_days: SpareDays,
) {
  for puzzle in puzzles.small(seed) + [puzzles.renewing(seed)] {
    planned = solve(puzzle) catch _ { continue }
    moved = puzzle.with_spare_days(planned, spare_days)
    papers = papers_of(puzzle, moved)
    expect moved.window == planned.window and puzzle.is_in_time(papers, planned.window)
    if moved.last_day is some(last) {
      first = planned.window.first
      expect puzzle.can_leave(papers, first, last) and not puzzle.can_leave(papers, first, last + 1)
    }
  }
}

test "with one copy of each document, no applications that were held back could go in sooner" (
  seed: u64,
  spare_days: SpareDays,
) {
  for puzzle in puzzles.small(seed) {
    planned = solve(puzzle) catch _ { continue }
    moved = puzzle.with_spare_days(planned, spare_days)
    if planned.items.size > puzzle.destination.steps.size or moved.has_fewer_than(planned) {
      continue
    }

    papers = papers_of(puzzle, moved)
    wished = puzzle.simply_moved(planned, spare_days)
    held_back = papers.filter(paper => not wished.has(paper))

    // Each bit of `chosen` says whether one of them is tried a day sooner.
    for chosen in 1..1 << held_back.size {
      sooner = papers.map(paper => {
        at = held_back.find(paper) else return copy paper
        puzzle.planned_paper(paper.document, none, paper.applied - (chosen >> at) % 2)
      })

      expect not puzzle.is_in_time(sooner, planned.window)
    }
  }
}

// The plan's new applications for one document, with their deadlines.
fn Puzzle.applications_for(self, planned: Plan, step: Step) -> List<(Item, Day?)> {
  last_days = deadlines.of_plan(planned, forecast_for(self))
  List
    .filled_by(planned.items.size, at => (copy planned.items[at], last_days[at]))
    .filter(((item, _)) => item.is_new() and item.certificate.document == step.document)
}

test "each application keeps its advice and its deadline, and is never later" (
  seed: u64,
  spare_days: SpareDays,
) {
  set_time_limit(120s)
  large = [puzzles.renewing(seed), planted.puzzle(seed, has_spares: true).puzzle]
  for puzzle in puzzles.small(seed) + large {
    planned = solve(puzzle) catch _ { continue }
    moved = puzzle.with_spare_days(planned, spare_days)
    expect planned.items.all(item => item.is_new() or moved.items.has(item))
    expect moved.items.size == planned.items.size or moved.has_fewer_than(planned)
    expect moved.items.map(item => item.certificate.applied).is_sorted()
    for step in puzzle.destination.steps {
      before = puzzle.applications_for(planned, step)
      var matched = 0
      for at, (now, deadline) in puzzle.applications_for(moved, step) {
        expect deadline == before[at].1
        skipped = before[matched..].find_where(((was, _)) => {
          now.advice == was.advice
            and 0 <= was.certificate.applied - now.certificate.applied <= spare_days
        }) else panic("the plan had no such application")

        matched += skipped + 1
      }
    }
  }
}

// Each day she asks for a plan for this window, and makes its applications for that day. Returns
// how many she made.
fn Puzzle.follow_daily(self, window: Span, spare_days: SpareDays) -> Int {
  var documents = copy @documents
  for day in today..=window.first {
    loop {
      forecast = Forecast(@destination, documents, date(day))
      usual = planner.plan(forecast, :earliest(window.first, @length))
      expect usual.window == window
      moved = bring_forward(usual, forecast, spare_days)
      next = moved.items.first_where(it => it.is_new() and it.certificate.applied == day) else break
      documents.push(Document { ..applied(next.certificate.document, day), obtained_for: "here" })
    }

    for edit one in documents {
      step = @destination.step_for(one.name) else panic("it's no step")
      if one.issue is none and one.applied_on.day_number() + step.processing_days <= day {
        one.issue = Issue { issued_on: date(day) }
      }
    }
  }

  documents.size - @documents.size
}

test "asking each day keeps her window, and takes no more applications if one copy of each will do" (
  seed: u64,
  spare_days: SpareDays,
) {
  for puzzle in puzzles.small(seed) {
    planned = solve(puzzle) catch _ { continue }
    made = puzzle.follow_daily(planned.window, spare_days)
    if planned.items.size == puzzle.destination.steps.size {
      expect made <= planned.items.count(Item.is_new)
    }
  }
}

// Lists each new application.
fn outline(steps: Steps, documents: [Document], not_before: Int, spare_days: SpareDays) -> Text {
  planned = plan_for(steps, documents, not_before)
  bring_forward(planned, Forecast(uk(steps), documents, date(0)), spare_days).items
    .filter(Item.is_new)
    .map(item => "{item.certificate.document} {item.certificate.applied}")
    .join(", ")
}

test "a document is held back to last for the window and its margin, and the others aren't" {
  steps: Steps = [Step { ..step("medical", 3, 30), margin_days: 10 }, step("visa", 21, 90)]
  expect outline(steps, [], 200, 0) == "visa 179, medical 197"
  expect outline(steps, [], 200, 13) == "visa 166, medical 184"
  expect outline(steps, [], 200, 14) == "visa 165, medical 184"
  expect outline(steps, [], 200, 60) == "visa 119, medical 184"
}

test "a step that's held back holds back its prerequisite, and keeps a later step waiting" {
  steps: Steps = [
    prerequisite("police", 5, 30),
    step("visa", 21, 20, ["police"]),
    step("seminar", 1, 900, ["visa"]),
  ]
  expect outline(steps, [], 200, 0) == "police 173, visa 178, seminar 199"
  expect outline(steps, [], 200, 60) == "police 153, visa 166, seminar 187"
}

test "a renewal still lasts for a document that's being processed" {
  steps: Steps = [prerequisite("police", 5, 45), step("visa", 60, 90, ["police"])]
  documents = [verified("police", -15), applied("visa", -10)]
  expect outline(steps, documents, 60, 0) == "police 25"
  expect outline(steps, documents, 60, 60) == "police 1"
}

test "a step doesn't move to the days between an old prerequisite and its renewal" {
  steps: Steps = [
    step("passport", 15, 100),
    step("licence", 0, 900, ["passport"]),
    step("visa", 21, 90, ["passport"]),
  ]
  documents = [verified("passport", -150), verified("licence", -100)]
  expect outline(steps, documents, 0, 0) == "passport 0, visa 15"
  expect outline(steps, documents, 0, 7) == "passport 0, visa 15"
}

test "a run of renewals is held back without a gap" {
  steps: Steps = [prerequisite("swab", 0, 1), step("visa", 198, 7, ["swab"])]
  expect outline(steps, [], 500, 60) == outline(steps, [], 500, 0)
}

test "a copy that she got early isn't applied for again, though the plan's own dates can't use it" {
  steps: Steps = [
    prerequisite("photo", 2, 5),
    prerequisite("swab", 0, 3, ["photo"]),
    step("visa", 3, 14, ["swab"]),
  ]
  expect outline(steps, [], 13, 16) == "photo 0, swab 2, visa 3, swab 4"

  lodged = [applied("photo", 0)]
  expect outline(steps, lodged, 13, 0) == "photo 8, swab 10, visa 10, swab 13"
  expect outline(steps, lodged, 13, 16) == "swab 2, visa 3, swab 4"

  // It's only counted if that saves an application.
  expect outline(steps, lodged, 13, 1) == "photo 7, swab 9, visa 9, swab 12"
}

test "a renewal that the earlier dates have no use for is left out" {
  steps: Steps = [
    Step { ..step("swab", 0, 3), margin_days: 1 },
    step("police", 3, 8),
    prerequisite("licence", 2, 6, ["swab", "police"]),
    step("visa", 1, 4, ["swab", "police", "licence"]),
  ]
  destination = Destination { name: "here", steps }
  puzzle = Puzzle { destination, documents: [], not_before: 50, length: 2 }
  window = Span { first: 50, last: 51 }
  expect puzzle.follow_daily(window, 0) == 6 and puzzle.follow_daily(window, 3) == 6
}
