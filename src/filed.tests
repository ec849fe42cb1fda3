// Puts a generated puzzle's documents in a real file, for the tests of what a route works out.
import ./destination { Destination, Step }
import ./model { date, Puzzle, today }
import ./placement { Placement }
import ./terms { Person }

pub fn file_for(puzzle: Puzzle) -> Placement {
  var file = Placement(Person { id: "ana", name: "ana" }, puzzle.destination)
  for one in puzzle.documents {
    steps = puzzle.destination.steps.map(step => Step { ..step, reusable: one.is_reusable })
    rules = Destination { name: one.obtained_for, steps }
    file.set_destination(rules)
    number = file.record_application(one.name, one.applied_on, "agnes", rules, date(today))
    if one.issue is some(issue) { file.record_issue(number, issue, date(today)) }
    match one.review {
      :pending => {}
      :verified => file.verify(number, "vera", date(today))
      :rejected => file.reject(number, date(today))
    }
  }

  file.set_destination(puzzle.destination)
  file
}
