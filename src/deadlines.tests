import ./destination { Step, Steps }
import ./document { Issue }
import ./model { date, Puzzle, today }

test "the window can be met by waiting until a deadline, and not by waiting longer" (seed: u64) {
  set_time_limit(120s)
  puzzle: Puzzle = each(
    model.puzzle(seed),
    model.short_puzzle(seed),
    model.crowded_puzzle(seed),
    model.lapsed_puzzle(seed),
  )
  (rules, documents) = (puzzle.destination, puzzle.documents)
  planned = planner.plan(
    rules,
    documents,
    date(today),
    date(puzzle.not_before),
    puzzle.length,
  ) catch supply.TooShortLived(_) {
    return
  }

  first = planned.window.first
  found = of_plan(planned, rules, documents, date(today))
  for at, item in planned.items {
    name = item.certificate.document
    is_repeat = planned.items[..at].any(it => it.number is none and it.certificate.document == name)
    if item.number is not none or is_repeat {
      expect found[at] is none
    } else if found[at] is some(day) {
      expect day >= item.certificate.applied
      expect puzzle.can_leave_after_waiting(first, name, day)
      expect not puzzle.can_leave_after_waiting(first, name, day + 1)
    } else {
      expect puzzle.can_leave_after_waiting(first, name, first + 1)
    }
  }
}

fn step(
  document: Name,
  processing_days: Int,
  validity_days: Int,
  requires: List<Name> = [],
) -> Step {
  Step { document, requires, processing_days, validity_days, reusable: true }
}

fn Step.as_prerequisite(self) -> Step { Step { ..self, needed_at_departure: false } }

fn verified(name: Name, day: Int) -> Document {
  Document {
    name,
    obtained_for: "uk",
    is_reusable: true,
    applied_on: date(day),
    issue: Issue { issued_on: date(day) },
    review: :verified,
  }
}

// Plans on day 0 for a window of a week, and lists each new application with its deadline.
fn outline(steps: Steps, documents: [Document], not_before: Int) -> Text {
  uk = Destination { name: "uk", steps }
  planned = planner.plan(uk, documents, date(0), date(not_before), 7)
  var lines = List<Text>()
  for at, deadline in of_plan(planned, uk, documents, date(0)) {
    item = planned.items[at]
    if item.number is not none { continue }
    by = if deadline is some(day) { " by {day}" } else { "" }
    lines.push("{item.certificate.document} {item.certificate.applied}{by}")
  }

  lines.join(", ")
}

// The police clearance runs out on day 9, and the licence that relies on it comes on day 15.
fn outline_with_licence_under_way(police: Step) -> Text {
  steps: Steps = [
    step("photo", 0, 30).as_prerequisite(),
    police,
    step("licence", 20, 400, ["police"]),
  ]
  licence = Document { ..verified("licence", -5), issue: none, review: :pending }
  outline(steps, [verified("photo", -55), verified("police", -50), licence], 200)
}

test "an application has no deadline if the window can be met without it" {
  expect outline_with_licence_under_way(step("police", 5, 60, ["photo"]))
    == "photo 175 by 175, police 175 by 175, licence 180"
}

test "a deadline may mean giving up a document that's being processed" {
  expect outline_with_licence_under_way(step("police", 5, 60, ["photo"]).as_prerequisite())
    == "photo 0 by 175, police 0 by 175"
}

test "a deadline may take more renewals than the file has room for" {
  steps: Steps = [step("police", 0, 310).as_prerequisite(), step("visa", 300, 900, ["police"])]
  expect outline(steps, List.filled(199, verified("police", -1)), 500) == "visa 0 by 200"
}
