// What a file's stages show, before, during and after its window.
import json
import server/scenarios { day, kill, start, wait }
import ../scenes { Case, medical, on, open_case, police, Step, three_steps, visa, with_server }

// The police clearance ran out two days before the visa came.
fn Case.with_blocked_visa(self) -> Case {
  @add_verified("police", on(-51), on(-46))
  @add_verified("visa", on(-29), on(0))
  self
}

test "a stage is blocked if a certificate expired while its document was processed" with scenarios {
  with_server(() => {
    case = open_case()
    case.add_verified("passport", "2025-01-01", "2025-01-15")
    case.add_verified("police", "2026-07-01", "2026-07-06")
    case.add_verified("visa", "2026-12-10", "2027-02-08")
    expect case.stages() == "cleared needs_renewal blocked waiting"
    expect case.file().json_at("stages.2.lapse")
      == `{"document":"police","not_valid_on":"2027-01-02"}`

    // The renewal was in time, but it counts only while it's verified.
    _ = case.record("police", "2026-12-28", "2027-01-02")
    expect case.stages() == "cleared needs_renewal blocked waiting"
    _ = case.review(4, "verify")
    expect case.stages() == "cleared cleared cleared waiting"
    _ = case.review(4, "reject")
    expect case.stages() == "cleared needs_renewal blocked waiting"
  })
}

test "a renewal that's held up by its prerequisite is blocked, and needn't be renewed again"
    with scenarios {
  with_server(() => {
    case = open_case()
    case.add_verified("passport", "2025-01-01", "2025-01-15")
    case.add_verified("police", "2026-01-01", "2026-01-06")
    case.add_verified("visa", "2026-01-10", "2026-03-11")
    expect case.stages() == "cleared needs_renewal needs_renewal waiting"

    _ = case.record("police", "2026-12-01", "2026-12-06")
    case.add_verified("visa", "2026-12-10", "2027-02-08")
    expect case.stages() == "cleared needs_renewal blocked waiting"
    expect case.file().json_at("stages.2.lapse")
      == `{"document":"police","not_valid_on":"2026-12-10"}`

    _ = case.review(4, "verify")
    expect case.stages() == "cleared cleared cleared waiting"
  })
}

test "a blocked stage gives the lapse of the current copy, though an old one was recorded after it"
    with scenarios {
  with_server(() => {
    case = open_case()
    case.add_verified("passport", "2025-01-01", "2025-01-15")
    case.add_verified("visa", "2026-12-10", "2027-02-08")
    case.add_verified("visa", "2020-01-10", "2020-03-10")
    expect case.file().json_at("stages.2.lapse")
      == `{"document":"police","not_valid_on":"2026-12-10"}`
  })
}

test "a stage needs its document until the end of the booked window" with scenarios {
  with_server(() => {
    case = open_case()
    case.add_every_document()
    expect case.book("2027-03-10", "2027-03-26").text_at("stages.3.valid_through") == "2027-03-26"
    expect case.stages() == "cleared cleared cleared cleared"
    _ = case.book("2027-03-10", "2027-03-27")
    expect case.stages() == "cleared cleared cleared needs_renewal"
    expect case.book("2027-02-28", "2027-03-27").text_at("error") == "in_the_past"
    expect case.book("2027-03-10", "2027-03-09").status() == 400
  })
}

test "a document that's issued once the window has begun clears for the days that are left"
    with scenarios {
  with_server(() => {
    case = open_case([medical]).with_contract()
    expect case.book("2027-03-04", "2027-03-20").status() == 200
    booked = case.file()
    wait(day * 4)
    case.add_verified("medical", "2027-03-02", "2027-03-05")
    expect case.stages() == "cleared"
    expect case.file().text_at("stages.0.valid_through") == "2027-04-03"
    case.sign_all()

    kill()
    start([])
    for (days_waited, status) in [(0, "cleared"), (15, "cleared"), (1, "window_passed")] {
      wait(day * days_waited)
      file = case.file()
      expect file.text_at("status") == status and file.int_at("signatures.size") == 4
      expect file.json_at("departure") == booked.json_at("departure")
      expect file.int_at("revision") == booked.int_at("revision")
      expect case.stages() == "cleared"
    }
  })
}

test "a document that comes late still has to last until the window's last day" with scenarios {
  (expires_on, stage) = each(("2027-03-19", "needs_renewal"), ("2027-03-20", "cleared"))
  with_server(() => {
    case = open_case([medical]).with_contract()
    expect case.book("2027-03-04", "2027-03-20").status() == 200
    wait(day * 4)
    _ = case.record("medical", "2027-03-02")
    _ = (case.record_issue(1, "2027-03-05", expires_on), case.review(1, "verify"))
    expect case.stages() == stage
    if stage == "cleared" {
      case.sign_all()
    } else {
      expect case.sign(case.verifier).text_at("error") == "not_valid"
    }
  })
}

test "after the window, a stage is judged on its last day" with scenarios {
  (issued_on, stage) = each(("2027-03-20", "cleared"), ("2027-03-21", "needs_renewal"))
  with_server(() => {
    case = open_case([medical]).with_contract()
    expect case.book("2027-03-04", "2027-03-20").status() == 200
    wait(day * 20)
    case.add_verified("medical", "2027-03-18", issued_on)
    expect case.stages() == stage
  })
}

test "a prerequisite that has run out needs renewal while the step that requires it waits"
    with scenarios {
  (issued, stage) = each((-100, "needs_renewal"), (-45, "needs_renewal"), (-44, "cleared"))
  with_server(() => {
    case = open_case([police, visa]).with_contract()
    case.add_verified("police", on(issued - 5), on(issued))
    expect case.stages() == "{stage} waiting"
    expect case.file().text_at("stages.0.valid_through") == on(issued + 44)
  })
}

test "a prerequisite that has run out stays cleared unless it's needed for another copy"
    with scenarios {
  with_server(() => {
    case = open_case([police, visa]).with_contract()
    case.add_verified("police", on(-105), on(-100))
    _ = case.record("visa", on(-90), on(-69))
    expect case.stages() == "cleared waiting"
    _ = case.review(2, "verify")
    expect case.stages() == "cleared cleared"

    _ = case.book(on(15), on(21))
    expect case.stages() == "needs_renewal needs_renewal"
    _ = case.book(on(14), on(20))
    expect case.stages() == "cleared cleared"
    case.sign_all()
  })
}

test "a prerequisite that has run out needs renewal beside the step that it blocked"
    with scenarios {
  with_server(() => {
    case = open_case(three_steps).with_booking(16, 22).with_blocked_visa()
    expect case.stages() == "needs_renewal blocked waiting"
    expect case.file().text_at("stages.0.valid_through") == on(-2)
    expect case.file().json_at("stages.1.lapse")
      == json.object().put("document", "police").put("not_valid_on", on(-1)).finish()

    case.add_verified("police", on(-6), on(-1))
    expect case.stages() == "cleared cleared waiting"
  })
}

test "a step that's blocked calls for no renewal while another copy awaits review" with scenarios {
  with_server(() => {
    case = open_case(three_steps).with_booking(16, 22).with_blocked_visa()
    _ = case.record("visa", on(-40), on(-19))
    expect case.stages() == "cleared blocked waiting"
  })
}

test "a renewal calls for its own prerequisites, and is blocked if it went without one"
    with scenarios {
  photo = Step {
    document: "photo",
    processing_days: 1,
    validity_days: 30,
    needed_at_departure: false,
  }

  steps = [photo, Step { ..police, requires: ["photo"] }, visa]
  with_server(() => {
    case = open_case(steps).with_contract()
    case.add_verified("photo", on(-111), on(-110))
    case.add_verified("police", on(-105), on(-100))
    expect case.stages() == "needs_renewal needs_renewal waiting"

    case.add_verified("police", on(-25), on(-20))
    expect case.stages() == "needs_renewal blocked waiting"
    expect case.file().json_at("stages.1.lapse")
      == json.object().put("document", "photo").put("not_valid_on", on(-25)).finish()

    case.add_verified("photo", on(-41), on(-40))
    expect case.stages() == "cleared cleared waiting"
  })
}

test "a prerequisite is judged on today's date, even after the window" with scenarios {
  with_server(() => {
    case = open_case([police, visa]).with_contract()
    case.add_verified("police", on(-45), on(-40))
    _ = case.book(on(1), on(2))
    wait(day * 4)
    expect case.stages() == "cleared waiting"
    wait(day)
    expect case.stages() == "needs_renewal waiting"
  })
}
