import ./model { Paper, Puzzle, today }
import ./puzzles

// Whether a step that requires this one is still to be applied for.
fn Puzzle.calls_for(self, step: Step, later: [Stage]) -> Bool {
  later.any(other => {
    awaits_review = @documents.any(it => {
      it.name == other.step.document
        and it.issue is not none
        and it.review is :pending
        and @paper_for(it) is not none
    })

    other.step.requires.has(step.document) and other.standing is not :cleared and not awaits_review
  })
}

fn is_current(paper: Paper) -> Bool { paper.issued <= today <= paper.expires }

test "the stage of a step that isn't needed at departure is as the model has it" (seed: u64) {
  puzzle = each(puzzles.mixed(seed), puzzles.crowded(seed), puzzles.lapsed(seed))
  window = Span { first: puzzle.not_before, last: puzzle.not_before + puzzle.length - 1 }
  stages = list(puzzle.destination, puzzle.documents, window, today)
  papers =
    puzzle.documents.filter(it => it.review is :verified).filter_map(it => puzzle.paper_for(it))
  all_good = puzzle.good_papers(papers)
  for stage in stages.filter(it => not it.step.needed_at_departure) {
    verified = papers.filter(it => it.document == stage.step.document)
    good = all_good.filter(it => it.document == stage.step.document)
    if verified.is_empty() {
      expect stage.standing is :waiting
    } else if good.is_empty() {
      expect stage.standing is :blocked(_)
    } else if good.any(is_current) or not puzzle.calls_for(stage.step, stages) {
      expect stage.standing is :cleared
    } else if verified.filter(is_current).map(it => it.issued).max() is some(latest) {
      expect stage.standing is :blocked(lapse)
        and verified.any(it => { it.issued == latest and it.applied <= lapse.day <= it.issued })
    } else {
      expect stage.standing is :needs_renewal
    }

    // The model's "never" is sooner.
    expect stage.last_valid_day.map(day => min(day, 500))
      == good.map(it => min(it.expires, 500)).max()
  }
}
