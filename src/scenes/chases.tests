// The task to chase an overdue document, and its warnings of what will run out.
import server/scenarios { TestClient }
import ../scenes {
  Case, day_of, medical, on, open_case, police, Step, tasks_of, three_steps, visa, with_server,
  worklist_page,
}

// What each of the reader's `chase` tasks says will run out.
fn warnings_of(reader: TestClient) -> List<Text> {
  worklist_page(reader, "").items.filter(it => it.task == "chase").map(chase => {
    runs_out = chase.runs_out else panic("a chase has no runs_out")
    runs_out
      .map(it => "{it.document} through {day_of(it.valid_through)}, renew by {day_of(it.renew_by)}")
      .join("; ")
  })
}

// The visa was applied for on this day, 17 days after the police clearance came.
fn Case.with_overdue_visa(self, applied: Int) -> Case {
  @add_verified("police", on(applied - 22), on(applied - 17))
  expect @record("visa", on(applied)).status() == 200
  self
}

test "a worklist chases a document once its processing time has ended" with scenarios {
  applied = each(-8, -6, -5)
  with_server(() => {
    case = open_case(three_steps).with_booking(60, 66)
    _ = case.record("police", on(applied))
    chase: List<Text> = if applied < -5 { ["ana chase police #1 due {applied + 5}"] } else { [] }
    for reader in [case.agent, case.nurse] {
      expect tasks_of(reader) == chase + ["ana apply visa on 0 [police] due 39"]
    }
  })
}

test "a chase warns that a prerequisite will run out, and the plan is left alone" with scenarios {
  with_server(() => {
    case = open_case(three_steps).with_overdue_visa(-22).with_booking(20, 26)
    expect case.plan().outline() == "keep police -44, wait visa -22, apply medical 0 by 17"
    for reader in [case.nurse, case.agent] {
      expect warnings_of(reader) == ["police through 5, renew by 1"]
    }

    _ = case.record("police", on(0))
    expect warnings_of(case.nurse) == ["police through 49, renew by 45"]
  })
}

test "a chase lists what will run out in the order of the steps" with scenarios {
  with_server(() => {
    case = open_case([police, medical, Step { ..visa, requires: ["medical", "police"] }])
    case.with_overdue_visa(-22).add_verified("medical", on(-30), on(-27))
    expect tasks_of(case.nurse).filter(it => it.contains("chase")) == ["ana chase visa #2 due -1"]
    expect warnings_of(case.nurse)
      == ["police through 5, renew by 1; medical through 2, renew by 0"]
  })
}

test "a renewal that comes a day too late doesn't put off what will run out" with scenarios {
  with_server(() => {
    case = open_case(three_steps).with_overdue_visa(-25).with_booking(20, 26)
    expect warnings_of(case.nurse) == ["police through 2, renew by -2"]
    _ = case.record("police", on(-1))
    expect warnings_of(case.nurse) == ["police through 2, renew by -2"]
  })
}

test "a prerequisite that never expires won't run out" with scenarios {
  with_server(() => {
    steps = [Step { ..police, validity_days: none }, visa, medical]
    case = open_case(steps).with_overdue_visa(-22).with_booking(20, 26)
    expect case.nurse.get("/worklist").json_at("items.0.runs_out") == "[]"
  })
}

test "a prerequisite that lasts to the calendar's end may run out, if a day is left to renew it"
    with scenarios {
  (police_days, runs_out) = each(
    (0, "[]"),
    (1, `[{"document":"police","valid_through":"9999-12-31","renew_by":"9999-12-31"}]`),
  )
  with_server(() => {
    lasting_police = Step { ..police, processing_days: police_days, validity_days: none }
    case = open_case([lasting_police, visa, medical])
    _ = (case.record("police", on(-44)), case.record("visa", on(-22)))
    expect case.record_issue(1, on(-39), expires_on: "9999-12-31").status() == 200
    expect case.agent.get("/worklist").json_at("items.0.runs_out") == runs_out
  })
}
