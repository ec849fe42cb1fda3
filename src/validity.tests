fn step(document: Name, requires: List<Name> = []) -> Step {
  Step { document, requires, processing_days: 0, reusable: true }
}

fn valid(document: Name, issued: Day, expires: Day) -> Certificate {
  Certificate { document, applied: issued, issued, expires }
}

const visa_steps: List<Step> = [step("police"), step("visa", ["police"]), step("exit", ["visa"])]
const visa = Certificate { document: "visa", applied: 10, issued: 40, expires: 99 }

fn clears_visa(police: List<Certificate>) -> Bool { cleared(visa_steps, [visa] + police).has(visa) }

test "a prerequisite is needed on the day of application, the day of issue and each between" {
  expect clears_visa([valid("police", 10, 40)])
  expect not clears_visa([valid("police", 11, 40)])
  expect not clears_visa([valid("police", 10, 39)])
  expect not clears_visa([valid("police", 0, 20), valid("police", 22, 60)])
  expect not clears_visa([])
}

test "a renewal takes over if it leaves no day out" {
  expect clears_visa([valid("police", 21, 60), valid("police", 0, 20)])
}

test "a document that didn't clear supports nothing" {
  exit = valid("exit", 50, 60)
  expect cleared(visa_steps, [exit, visa]).is_empty()
  expect cleared(visa_steps, [exit, visa, valid("police", 0, 40)]).has(exit)
}

test "one certificate has to last for the whole window and its margin" {
  steps = [Step { ..step("passport"), margin_days: 30 }]
  window = Span { first: 10, last: 20 }
  expect can_depart(steps, [valid("passport", 10, 50)], window)
  expect not can_depart(steps, [valid("passport", 11, 50)], window)
  expect not can_depart(steps, [valid("passport", 10, 49)], window)
  expect not can_depart(steps, [valid("passport", 0, 30), valid("passport", 31, 99)], window)
  expect not can_depart(steps, [valid("visa", 0, 99)], window)
}

test "the day of issue is the first day of validity" {
  expect last_valid_day(Step { ..step("test"), validity_days: 1 }, 7) == 7
  expect last_valid_day(step("diploma"), 7) == end_of_time
}
