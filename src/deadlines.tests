import ./destination { Step, Steps }
import ./model { date }
import ./model_bridge { forecast_for, solve }
import ./puzzles
import ./samples { applied, plan_for, prerequisite, step, uk, verified }

test "the window can be met by waiting until a deadline, and not by waiting longer" (seed: u64) {
  set_time_limit(120s)
  puzzle = each(puzzles.small(seed))
  planned = solve(puzzle) catch supply.TooShortLived(_) { return }
  first = planned.window.first
  found = of_plan(planned, forecast_for(puzzle))
  for at, item in planned.items {
    name = item.certificate.document
    is_repeat = planned.items[..at].any(it => it.is_new() and it.certificate.document == name)
    if not item.is_new() or is_repeat {
      expect found[at] is none
    } else if found[at] is some(day) {
      expect day >= item.certificate.applied
      expect puzzle.can_leave_after_waiting(first, name, day)
      expect not puzzle.can_leave_after_waiting(first, name, day + 1)
    } else {
      expect puzzle.can_leave_after_waiting(first, name, first + 1)
    }
  }
}

// Lists each new application with its deadline.
fn outline(steps: Steps, documents: [Document], not_before: Int) -> Text {
  planned = plan_for(steps, documents, not_before)
  var lines = List<Text>()
  for at, deadline in of_plan(planned, Forecast(uk(steps), documents, date(0))) {
    item = planned.items[at]
    if not item.is_new() { continue }
    by = if deadline is some(day) { " by {day}" } else { "" }
    lines.push("{item.certificate.document} {item.certificate.applied}{by}")
  }

  lines.join(", ")
}

// The police clearance runs out on day 9, and the licence that relies on it comes on day 15.
fn outline_with_licence_under_way(police: Step) -> Text {
  steps: Steps = [prerequisite("photo", 0, 30), police, step("licence", 20, 400, ["police"])]
  outline(steps, [verified("photo", -55), verified("police", -50), applied("licence", -5)], 200)
}

test "an application has no deadline if the window can be met without it" {
  expect outline_with_licence_under_way(step("police", 5, 60, ["photo"]))
    == "photo 175 by 175, police 175 by 175, licence 180"
}

test "a deadline may mean giving up a document that's being processed" {
  expect outline_with_licence_under_way(prerequisite("police", 5, 60, ["photo"]))
    == "photo 0 by 175, police 0 by 175"
}

test "a deadline may take more renewals than the file has room for" {
  steps: Steps = [prerequisite("police", 0, 310), step("visa", 300, 900, ["police"])]
  expect outline(steps, List.filled(199, verified("police", -1)), 500) == "visa 0 by 200"
}
