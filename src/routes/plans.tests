import ../model { date, Puzzle, today }
import ../model_bridge { file_for }
import ../puzzles

// The plan with no query but spare days, or none if there's no window for it.
fn Puzzle.plan_for_booking(self, first: Int, last: Int, spare_days: SpareDays) -> PlanView? {
  var file = file_for(self)
  file.book_departure(Window { first_day: date(first), last_day: date(last) }, date(first))
  wish = Wish { not_before: none, days: none, spare_days }
  plan_view(@destination, file, wish, date(today)) catch refusal {
    expect refusal.client_code() == "no_window"
    none
  }
}

// Expects the plan to get her to the puzzle's days, and to ask nothing for the sake of any other.
fn Puzzle.expect_plan(self, plan: PlanView) {
  first = @not_before
  expect plan.first_day == date(first)
  papers = plan.documents.map(item => {
    @planned_paper(item.document, item.number, item.apply_on.day_number())
  })

  expect @can_leave(@good_papers(papers), first, first + @length - 1)
  if @fewest_with_one_copy(first) is some(fewest) {
    expect plan.documents.count(item => item.number is none) <= fewest
  }

  for item in plan.documents {
    deadline: Int = item.apply_by?.day_number() else continue
    expect @can_leave_after_waiting(first, item.document, deadline)
    expect not @can_leave_after_waiting(first, item.document, deadline + 1)
  }
}

fn Puzzle.expect_plan_for_booking(self, first: Int, last: Int, spare_days: SpareDays) {
  start = max(first, today)
  booked = Puzzle { ..self, not_before: start, length: last - start + 1 }
  found = @plan_for_booking(first, last, spare_days)
  postponed = booked.earliest_departure()
  expect (found is none) == (postponed is none)
  (some(plan), some(later)) = (found, postponed) else return

  if booked.first_booked_day() is some(day) {
    Puzzle { ..self, not_before: day, length: last - day + 1 }.expect_plan(plan)
  } else {
    Puzzle { ..booked, not_before: later }.expect_plan(plan)
  }
}

test "a plan is for as much of the booking as she can use, or else for a window of its length" (
  seed: u64,
  spare_days: SpareDays,
) {
  set_time_limit(120s)
  drawn = each(puzzles.short(seed), puzzles.crowded(seed), puzzles.lapsed(seed))

  // The bookings lie around the first day on which she could leave, and some have begun.
  ready = Puzzle { ..drawn, not_before: today, length: 1 }.earliest_departure()
    else panic("every document lasts for a day and its margin")
  for first in [ready - 3, ready - 1] {
    for last in max(ready - 1, today)..=ready + 3 {
      drawn.expect_plan_for_booking(first, last, spare_days * (last % 2))
    }
  }
}
