import ./document { Document }
import ./model { date }
import ./model_bridge { forecast_for, papers_of, solve }
import ./planted { Planted }
import ./puzzles
import ./samples { applied, plan_for, prerequisite, step, uk, verified }

fn Plan.outline(self) -> Text {
  @items.map(it => "{it.advice} {it.certificate.document} {it.certificate.applied}").join(", ")
}

test "a document that would expire before the departure is delayed" {
  planned = plan_for([step("visa", 60, 90), step("medical", 3, 30), step("diploma", 10, none)])
  expect planned.outline() == "apply visa 0, apply diploma 0, delay medical 57"
  expect planned.window.first == 60 and planned.last_day == 89
}

test "a prerequisite that would expire during processing is renewed in time" {
  steps: Steps = [prerequisite("police", 5, 50), step("visa", 60, 90, ["police"])]
  planned = plan_for(steps, [verified("police", -20), applied("visa", -10)])
  expect planned.outline() == "keep police -20, wait visa -10, renew police 0"
}

test "an application begins again if its prerequisite can't be renewed in time" {
  steps: Steps = [prerequisite("police", 40, 50), step("visa", 45, 90, ["police"])]
  planned = plan_for(steps, [verified("police", -20), applied("visa", -10)])
  expect planned.outline() == "renew police 0, apply visa 40"
}

test "a prerequisite in hand is used before it expires" {
  steps: Steps = [
    prerequisite("english", 20, 100),
    step("licence", 10, 170, ["english"]),
    step("visa", 200, 90),
  ]
  planned = plan_for(steps, [verified("english", -40)])
  expect planned.outline() == "keep english -40, apply visa 0, delay licence 49"
}

test "a verified document from another destination is reused" {
  abroad = Document { ..verified("diploma", -9), obtained_for: "us" }
  planned = plan_for([step("diploma", 10, none)], [abroad])
  expect planned.outline() == "reuse diploma -9"
  expect planned.window.first == 0 and planned.last_day is none
}

test "an overdue document is expected today" {
  expect plan_for([step("visa", 10, 90)], [applied("visa", -300)]).last_day == 89
}

test "there's no plan for a window that a document can't span, or for endless renewals" {
  expect plan_for([step("swab", 1, 6)]) fails supply.TooShortLived { document: "swab" }
  expect plan_for([prerequisite("swab", 0, 1), step("visa", 198, 90, ["swab"])]).items.size == 200
  expect plan_for([
    prerequisite("swab", 0, 1),
    step("visa", 199, 90, ["swab"]),
  ]) fails TooManyApplications {}
}

test "a plan is refused unless the file has room for its applications" {
  steps: Steps = [step("medical", 3, 30), step("visa", 60, 90)]
  expect applications(plan_for(steps, List.filled(198, verified("medical", -400))).items) == 2
  expect plan_for(steps, List.filled(199, verified("medical", -400))) fails TooManyApplications {}

  full = List.filled(199, verified("medical", -1)) + [verified("visa", -1)]
  expect plan_for(steps, full).outline() == "keep medical -1, keep visa -1"
}

fn visa(requires: List<Name> = []) -> Step { step("visa", 21, 90, requires) }

fn seminar() -> Step { step("seminar", 1, none, ["visa"]) }

fn slow_visa() -> List<Step> {
  [prerequisite("police", 5, 45), step("visa", 60, 90, ["police"])]
}

fn Plan.copies_of(self, document: Str) -> List<Item> {
  @items.filter(item => item.certificate.document == document)
}

// Expects a departure on day 200, with one visa that's delayed, and one seminar after it.
fn Plan.expect_one_late_visa(self) {
  (visas, seminars) = (@copies_of("visa"), @copies_of("seminar"))
  expect @window.first == 200 and visas.size == 1 and seminars.size == 1
  expect visas[0].advice == :delay and 96 <= visas[0].certificate.applied <= 178
  expect seminars[0].advice == :apply
  expect visas[0].certificate.issued == seminars[0].certificate.applied <= 199
}

test "a step waits for the visa that she'll leave with" {
  planned = plan_for([visa(), seminar()], not_before: 200)
  planned.expect_one_late_visa()
  expect planned.items.size == 2
}

test "nothing waits if the first visa lasts" {
  planned = plan_for([visa(), seminar()])
  expect planned.outline() == "apply visa 0, apply seminar 21"
  expect planned.window.first == 22 and planned.last_day == 110
}

test "one visa is enough when a slow step holds up the departure" {
  planned = plan_for([visa(), seminar(), step("licence", 200, none)])
  planned.expect_one_late_visa()
  expect planned.items.size == 3 and planned.outline().starts_with("apply licence 0,")
}

test "a delayed visa's own prerequisite is delayed with it" {
  steps: Steps = [prerequisite("sponsorship", 21, 90), visa(["sponsorship"]), seminar()]
  planned = plan_for(steps, not_before: 200)
  planned.expect_one_late_visa()
  expect planned.items.size == 3 and planned.items.all(item => item.advice != :renew)
}

test "a passport on file is kept for a delayed visa" {
  passport = Step { ..step("passport", 15, 3_650), margin_days: 180 }
  held = Document { ..verified("passport", -85), applied_on: date(-100) }
  planned = plan_for([passport, visa(["passport"]), seminar()], [held], not_before: 200)
  planned.expect_one_late_visa()
  expect planned.items.size == 3 and planned.outline().starts_with("keep passport -100,")
}

test "a prerequisite that can't last for the processing is renewed" {
  planned = plan_for(slow_visa())
  expect planned.outline() == "apply police 0, apply visa 5, renew police 45"
  expect planned.window.first == 65
}

test "a renewal that can't be avoided doesn't cost a second visa" {
  planned = plan_for(slow_visa() + [seminar()], not_before: 200)
  expect planned.window.first == 200 and planned.items.size == 4
  expect planned.copies_of("police").size == 2 and planned.copies_of("visa").size == 1
}

test "a delayed visa still lasts if it comes early" {
  planned = plan_for([visa(), seminar()], not_before: 200)
  expect planned.outline() == "delay visa 178, apply seminar 199"
  expect planned.last_day == 288

  early = Document { ..verified("visa", 190), applied_on: date(178) }
  expect plan(Forecast(uk([visa(), seminar()]), [early], date(190)), :earliest(200, 7)).outline()
    == "keep visa 178, apply seminar 190"
}

test "a visa is delayed no longer than its prerequisite in hand allows" {
  steps: Steps = [prerequisite("english", 20, 150), visa(["english"]), seminar()]
  expect plan_for(steps, [verified("english", -9)], not_before: 200).outline()
    == "keep english -9, delay visa 119, apply seminar 140"
}

test "saving a visa doesn't cost a licence that came with a passport which is running out" {
  steps: Steps = [
    step("passport", 15, 100),
    step("licence", 10, none, ["passport"]),
    step("course", 10, none, ["passport"]),
    visa(),
    seminar(),
  ]
  planned = plan_for(steps, [verified("passport", -50), verified("licence", -9)], not_before: 200)
  planned.expect_one_late_visa()
  expect planned.outline().starts_with("keep passport -50, keep licence -9, apply course 0,")
  expect applications(planned.items) == 4
}

test "of several passports on file, the verified one that lasts is kept for a delayed visa" {
  steps: Steps = [step("passport", 15, 3_650), visa(["passport"]), seminar()]
  unchecked = Document { ..verified("passport", -90), review: :pending }
  documents = [verified("passport", -4_000), unchecked, verified("passport", -85)]
  expect plan_for(steps, documents, not_before: 200).outline()
    == "keep passport -85, delay visa 178, apply seminar 199"
}

test "a licence in hand is kept if waiting for a later one would take a renewal" {
  steps: Steps = [prerequisite("police", 2, 100), step("licence", 50, 400, ["police"])]
  documents = [verified("police", -80), verified("licence", -70), applied("licence", -5)]
  expect plan_for(steps, documents, not_before: 200).outline()
    == "keep police -80, keep licence -70"

  unchecked = [documents[0], Document { ..documents[1], review: :pending }, documents[2]]
  expect plan_for(steps, unchecked, not_before: 200).outline()
    == "keep police -80, verify licence -70"
}

test "an application is given up if keeping it would take more than beginning again" {
  steps: Steps = [
    prerequisite("photo", 0, 30),
    step("police", 5, 60, ["photo"]),
    step("licence", 20, none, ["police"]),
  ]
  documents = [verified("photo", -55), verified("police", -50), applied("licence", -5)]
  expect applications(plan_for(steps, documents, not_before: 200).items) == 3
}

test "a plan isn't refused for renewals that it can do without" {
  steps: Steps = [prerequisite("swab", 0, 1), step("visa", 150, 90, ["swab"]), seminar()]
  expect plan_for(steps, not_before: 400).items.size == 151 + 2
}

test "a document that's a day too short is found out at once, however far off the departure is" {
  steps: Steps = [prerequisite("police", 5, 60), step("visa", 60, 90, ["police"]), seminar()]
  expect plan_for(steps, not_before: 2_500_000).items.size == 4
}

test "a step doesn't wait if a copy that's needed anyway lets it go in sooner" {
  steps: Steps = [
    step("medical", 6, 12),
    prerequisite("swab", 0, 5, ["medical"]),
    step("licence", 6, 31, ["medical", "swab"]),
    step("visa", 14, 9, ["swab"]),
  ]
  documents = [verified("medical", -11), applied("swab", -1)]
  planned = plan(Forecast(uk(steps), documents, date(0)), :earliest(29, 4))
  licence = planned.copies_of("licence")[0]
  expect licence.advice == :apply
  expect licence.certificate.applied == planned.copies_of("swab")[0].certificate.issued
}

test "a prerequisite isn't renewed for a step that can go in sooner without it" {
  steps: Steps = [
    prerequisite("photo", 0, 8),
    prerequisite("police", 0, 11, ["photo"]),
    prerequisite("licence", 12, 19, ["police"]),
    step("course", 2, none, ["photo", "licence"]),
    step("visa", 12, 20, ["licence"]),
  ]
  planned = plan_for(steps, [verified("photo", -4)], not_before: 55)
  expect planned.copies_of("course").map(it => it.certificate.applied) == [43]
  expect planned.copies_of("photo").map(it => it.certificate.applied) == [31, 42]
}

test "a plan has no more applications than one copy of each document would take" (seed: u64) {
  for offset in 0..20 {
    puzzle = puzzles.short(seed +% u64(offset))
    planned = solve(puzzle)
    if puzzle.fewest_with_one_copy(planned.window.first) is some(fewest) {
      expect planned.items.count(Item.is_new) <= fewest
    }
  }
}

test "a plan has no more applications than that when the file has several copies" (seed: u64) {
  for offset in 0..20 {
    puzzle = puzzles.crowded(seed +% u64(offset))
    planned = solve(puzzle)
    if puzzle.fewest_with_one_copy(planned.window.first) is some(fewest) {
      expect planned.items.count(Item.is_new) <= fewest
    }
  }
}

test "on a route of up to 40 steps, a plan has no more applications than a planted one" (
  seed: u64,
) {
  Planted { puzzle, applications: planted_count } =
    planted.puzzle(seed, has_spares: each(false, true))
  planned = solve(puzzle)
  expect planned.window.first == puzzle.not_before
  expect planned.items.count(Item.is_new) <= planted_count
}

test "she can't skip any of a plan's applications and still leave in time" (seed: u64) {
  set_time_limit(120s)
  for offset in 0..100 {
    puzzle = puzzles.renewing(seed +% u64(offset))
    steps = puzzle.destination.steps
    planned = solve(puzzle) catch TooManyApplications(_) { continue }
    for at, item in planned.items {
      if not item.is_new() { continue }
      var rest = planned.certificates()
      _ = rest.remove(at)
      expect not validity.can_depart(steps, validity.cleared(steps, rest), planned.window)
    }
  }
}

test "timing the copies never adds an application" (seed: u64) {
  for offset in 0..20 {
    puzzle = puzzles.short(seed +% u64(offset))
    planned = solve(puzzle)
    untimed = choose_items("here", forecast_for(puzzle).supplies, planned.window, Timing {})
    expect applications(planned.items) <= applications(untimed)
  }
}

test "each application's advice means what it says" (seed: u64) {
  puzzle = each(puzzles.mixed(seed), puzzles.short(seed), puzzles.crowded(seed))
  planned = solve(puzzle) catch supply.TooShortLived(_) { return }
  papers = papers_of(puzzle, planned)
  for item in planned.items.filter(Item.is_new) {
    needed = puzzle.destination.step_for(item.certificate.document) else panic("it's no step")
    copies = planned.copies_of(needed.document)
    if item.advice is :renew {
      expect copies.size > 1 or puzzle.documents.any(it => it.name == needed.document)
    } else {
      expect copies.all(other => other.certificate.issued >= item.certificate.issued)
    }

    if item.advice is :delay {
      expect item.certificate.applied > model.today and needed.validity_days is not none
    } else if item.advice is :apply {
      sooner = List.filled_by(item.certificate.applied - model.today, waited => {
        model.new_paper(needed, model.today + waited)
      })

      expect puzzle.good_papers(papers + sooner).size == papers.size
    }
  }
}

test "following the plan gets the nurse to each day of its window, and to none after" (seed: u64) {
  puzzle = each(puzzles.mixed(seed), puzzles.short(seed), puzzles.crowded(seed))
  planned = solve(puzzle) catch supply.TooShortLived(_) { return }
  expect planned.items.all(item => not item.is_new() or item.certificate.applied >= model.today)

  papers = papers_of(puzzle, planned)
  good = puzzle.good_papers(papers)
  first = planned.window.first
  expect good.size == papers.size and puzzle.earliest_departure() == first
  expect puzzle.can_leave(good, first, first + puzzle.length - 1)
  if planned.last_day is some(last) {
    expect puzzle.can_leave(good, first, last) and not puzzle.can_leave(good, first, last + 1)
  }
}

test "the check on a plan refuses a document that she can't have" {
  documents = [
    verified("visa", -9),
    Document { ..verified("visa", -9), review: :rejected },
    applied("visa", -5),
  ]
  destination = uk([visa()])
  forecast = Forecast(destination, documents, date(0))
  cases: List<(Origin, Day, Day, Day, Bool)> = [
    (:new_application, 0, 21, 110, true),
    (:new_application, -1, 20, 109, false),
    (:new_application, 0, 20, 109, false),
    (:new_application, 0, 21, 111, false),
    (:on_file(1), -9, -9, 80, true),
    (:on_file(1), -9, -9, 81, false),
    (:on_file(2), -9, -9, 80, false),
    (:on_file(3), -5, 16, 105, true),
    (:on_file(3), -5, 15, 104, false),
    (:on_file(4), 0, 21, 110, false),
  ]
  for (origin, applied_on, issued, expires, is_real) in cases {
    certificate = Certificate { document: "visa", applied: applied_on, issued, expires }
    expect Item { advice: :apply, origin, certificate }.is_attainable(forecast) == is_real
  }
}
