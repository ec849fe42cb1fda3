// Gives the model's puzzles to the real code, and turns its plans into the model's papers. This is
// apart from model.tests, which mustn't call the code that it checks.
import ./destination { Destination, Step }
import ./forecast { Forecast }
import ./model { date, Paper, Puzzle, today }
import ./placement { Placement }
import ./planner { Plan }
import ./terms { Person }

// A real file with the puzzle's documents in it.
pub fn file_for(puzzle: Puzzle) -> Placement {
  var file = Placement(Person { id: "ana", name: "ana" }, puzzle.destination)
  for one in puzzle.documents {
    steps = puzzle.destination.steps.map(step => Step { ..step, reusable: one.is_reusable })
    rules = Destination { name: one.obtained_for, steps }
    file.set_destination(rules)
    number = file.record_application(one.name, one.applied_on, "agnes", rules, date(today))
    if one.issue is some(issue) { file.record_issue(number, issue, date(today)) }
    match one.review {
      :pending => {}
      :verified => file.verify(number, "vera", date(today))
      :rejected => file.reject(number, date(today))
    }
  }

  file.set_destination(puzzle.destination)
  file
}

pub fn forecast_for(puzzle: Puzzle) -> Forecast {
  Forecast(puzzle.destination, puzzle.documents, date(today))
}

pub fn solve(puzzle: Puzzle) -> Plan {
  planner.plan(forecast_for(puzzle), :earliest(puzzle.not_before, puzzle.length))
}

pub fn papers_of(puzzle: Puzzle, plan: Plan) -> List<Paper> {
  plan.items.map(item => {
    puzzle.planned_paper(item.certificate.document, item.number(), item.certificate.applied)
  })
}
