import ./model
import ./puzzles

test "the window is the earliest that any applications allow" (seed: u64) {
  puzzle = puzzles.mixed(seed)
  supplies = list(puzzle.destination, puzzle.documents, model.date(model.today))
  goal: Goal = :earliest(puzzle.not_before, puzzle.length)
  window = earliest_window(supplies, goal) catch TooShortLived(_) {
    expect puzzle.earliest_departure() is none
    return
  }

  expect puzzle.earliest_departure() == window.first
  expect window.last - window.first + 1 == puzzle.length
}
