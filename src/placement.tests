import ./days
import ./destination { Step }

test "a file has room for 200 documents" {
  visa = Step { document: "visa", processing_days: 1, reusable: false }
  today = days.date_of(0)
  var file = Placement(Person { id: "ana", name: "ana" }, Destination { name: "uk", steps: [visa] })
  for number in 1..=200 {
    expect file.record_application("visa", today, today) == number
  }

  expect file.record_application("visa", today, today) fails :too_many_documents
}
