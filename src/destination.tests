fn step(document: Name, requires: List<Name> = []) -> Step {
  Step { document, requires, processing_days: 1, reusable: true }
}

fn is_accepted(steps: List<Step>) -> Bool { Steps.of(steps) is not none }

test "a step comes after its prerequisites" {
  expect is_accepted([step("a"), step("b", ["a"])])
  expect not is_accepted([step("b", ["a"]), step("a")])
  expect not is_accepted([step("a", ["a"])])
  expect not is_accepted([step("a", ["b"]), step("b", ["a"])])
  expect not is_accepted([step("a", ["unknown"])])
}

test "a destination has steps, and repeats nothing" {
  expect not is_accepted([])
  expect not is_accepted([step("a"), step("a")])
  expect not is_accepted([step("a"), step("b", ["a", "a"])])
}

test "every document is needed for something" {
  exam = Step { ..step("exam"), needed_at_departure: false }
  expect is_accepted([exam, step("licence", ["exam"])])
  expect not is_accepted([exam, step("licence")])
}

test "a margin has to fit in the document's validity" {
  start = `{"document":"a","processing_days":0,"reusable":true,"validity_days":30,`
  expect json.try_decode<Step>(start + `"margin_days":29}`) is not none
  expect json.try_decode<Step>(start + `"margin_days":30}`) is none
  expect json.try_decode<Step>(start + `"margin_days":1,"needed_at_departure":false}`) is none
}
