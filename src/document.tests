import ./days
import ./destination { ValidityDays }
import ./puzzles

fn country(name: Name, validity_days: ValidityDays?, reusable: Bool = true) -> Destination {
  Destination {
    name,
    steps: [Step { document: "test", processing_days: 1, validity_days, reusable }],
  }
}

const english_test = Document {
  name: "test",
  obtained_for: "uk",
  is_reusable: true,
  applied_on: days.date_of(90),
  issue: Issue { issued_on: days.date_of(100), expires_on: days.date_of(200) },
  review: :verified,
}

test "a document ends on its printed date or with the destination's period, whichever is first" {
  expect english_test.verified_for(country("uk", 30))?.expires == 129
  expect english_test.verified_for(country("us", 365))?.expires == 200
  expect english_test.verified_for(country("us", none))?.expires == 200
}

test "only a verified document counts" {
  document = Document { ..english_test, review: each(:pending, :rejected) }
  expect document.verified_for(country("uk", 30)) is none
}

test "a document is reused only if both destinations allow it" {
  local = Document { ..english_test, is_reusable: false }
  expect local.verified_for(country("uk", 30, reusable: false)) is not none
  expect local.verified_for(country("us", 30)) is none
  expect english_test.verified_for(country("us", 30, reusable: false)) is none
}

test "the documents that clear are just those that the model accepts" (seed: u64) {
  puzzle = puzzles.mixed(seed)
  verified = puzzle.documents.filter(it => it.review is :verified)
  good = puzzle.good_papers(verified.filter_map(it => puzzle.paper_for(it)))
  held = cleared(puzzle.destination, puzzle.documents)
  expect held.size == good.size
  for at, paper in good {
    expect held[at].document == paper.document and held[at].issued == paper.issued
    expect min(held[at].expires, 500) == min(paper.expires, 500)  // The model's "never" is sooner.
  }
}
