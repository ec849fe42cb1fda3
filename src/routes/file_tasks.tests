import ../model { date, Puzzle, today }
import ../model_bridge { file_for }
import ../puzzles

// This is how a client reads a chase, so it shares no type with the route.
data SeenExpiry { document: Text, valid_through: Date, renew_by: Date }
data SeenChase is Json { number: Int, runs_out: List<SeenExpiry> = [] }

fn Puzzle.chases(self, spare_days: SpareDays) -> List<SeenChase> {
  preparations(file_for(self), @destination, date(today), date(today), spare_days)
    .filter(task => task.work is :chase(_))
    .map(task => json.decode<SeenChase>(json.encode(task.work)))
}

test "however late a document comes, its chase has warned of each lapse, and of no other" (
  seed: u64,
  spare_days: SpareDays,
) {
  set_time_limit(120s)
  for offset in 0..20 {
    puzzle = puzzles.overdue(seed +% u64(offset))
    for chase in puzzle.chases(spare_days * (offset % 2)) {
      chased = puzzle.documents[chase.number - 1]
      requires = puzzle.destination.step_for(chased.name)?.requires else panic("it's no step")
      var warnings = copy chase.runs_out
      for step in reverse puzzle.destination.steps {
        if not requires.has(step.document) { continue }
        lapse = puzzle.first_lapse(step.document, chased.applied_on.day_number()) else continue
        warning = warnings.pop() else panic("nothing warns of the lapse")
        expect warning.document == step.document and warning.valid_through == date(lapse - 1)
        expect model.new_paper(step, warning.renew_by.day_number()).issued == lapse
      }

      expect warnings.is_empty()
    }
  }
}
