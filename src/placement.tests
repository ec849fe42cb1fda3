import ./days
import ./destination { Step }

const visa = Step { document: "visa", processing_days: 1, reusable: false }
const uk = Destination { name: "uk", steps: [visa] }

test "a file has room for 200 documents" {
  today = days.date_of(0)
  var file = Placement(Person { id: "ana", name: "ana" }, uk)
  for number in 1..=200 {
    expect file.record_application("visa", today, "agnes", uk, today) == number
  }

  expect file.record_application("visa", today, "agnes", uk, today) fails :too_many_documents
}

test "an older build's document names nobody, but an issue that's recorded for it now does" {
  today = days.date_of(0)
  var file = Placement {
    nurse: Person { id: "ana", name: "ana" },
    terms: Terms { destination: uk },
    documents: [
      Document { name: "visa", obtained_for: "uk", is_reusable: false, applied_on: today },
    ],
  }

  file.record_issue(1, Issue { issued_on: today, recorded_by: "alma" }, today)
  expect file.verify(1, "alma", today) fails :own_work
  file.verify(1, "agnes", today)
  expect file.documents[0].review is :verified
}

test "a document's dates are recorded once, and its rejection is final" {
  (applied, today) = (days.date_of(0), days.date_of(9))
  var file = Placement(Person { id: "ana", name: "ana" }, uk)
  for _ in 0..2 {
    _ = file.record_application("visa", applied, "agnes", uk, today)
  }

  file.record_issue(1, Issue { issued_on: applied }, today)
  file.reject(2, today)
  before = copy file

  expect file.record_issue(1, Issue { issued_on: today }, today) fails :already_issued
  expect file.record_issue(2, Issue { issued_on: today }, today) fails :rejected
  expect file.verify(2, "vera", today) fails :rejected
  expect file == before
}
