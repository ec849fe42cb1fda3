// Recording and reviewing documents, and reusing them at another destination.
import server/scenarios { kill, start }
import ../scenes {
  appointed, Case, day_of, enter_steps, give_role, medical, on, open_case, open_file, passport,
  ready_case, Step, uk_police, uk_visa, with_server,
}

fn exam(reusable: Bool) -> Step {
  Step { document: "exam", processing_days: 60, validity_days: 730, reusable }
}

fn Case.with_ireland_reusing_exams(self) -> Case {
  expect enter_steps(@agent, "ireland", [exam(true)]).status() == 200
  self
}

// Sets the file's destination, and returns its one stage and its plan's advice.
fn Case.move_to(self, destination: Str) -> Text {
  expect @set_destination(destination).status() == 200
  "{@stages()}, {@plan().documents[0].advice}"
}

test "a document is applied for, issued and verified, in that order" with scenarios {
  with_server(() => {
    case = open_case()
    expect case.record("police", "2027-02-20").status() == 200
    expect case.review(1, "verify").text_at("error") == "not_issued"
    expect case.record_issue(1, "2027-03-01").status() == 200
    expect case.record_issue(1, "2027-02-25").text_at("error") == "already_issued"

    for other in [case.agent, case.nurse, case.officer] {
      expect other.post("{case.path}/documents/1/verify", "").status() == 403
    }

    expect case.review(1, "verify").text_at("documents.0.review") == "verified"
    expect case.review(1, "reject").text_at("documents.0.review") == "rejected"
    expect case.review(1, "verify").text_at("error") == "rejected"
    for number in [0, 2] { expect case.review(number, "verify").status() == 404 }
  })
}

test "a document with impossible dates isn't recorded" with scenarios {
  with_server(() => {
    case = open_case()
    expect case.record("police", "2027-03-02").text_at("error") == "in_the_future"
    expect case.record("police", "2027-03-01", "2027-03-02").text_at("error") == "in_the_future"
    expect case.record("police", "2027-02-02", "2027-02-01").text_at("error") == "issued_too_early"
    expect case.record("tattoo", "2027-02-01").text_at("error") == "not_a_step"
    expect case.file().int_at("documents.size") == 0

    _ = case.record("police", "2027-02-01")
    expect case.record_issue(1, "2027-02-05", expires_on: "2027-02-04").status() == 400
  })
}

test "nobody verifies a document that she recorded, or whose issue she recorded" with scenarios {
  with_server(() => {
    case = open_case([medical]).with_contract()
    by_agnes = Case { ..case, verifier: case.agent }
    alma = appointed("alma", "agent")
    by_alma = Case { ..case, agent: alma, verifier: alma }
    _ = (by_agnes.record("medical", on(-5), on(-2)), by_agnes.record("medical", on(-4)))
    expect by_alma.record_issue(2, on(-1)).status() == 200
    expect by_alma.record("medical", on(-3), on(0)).int_at("documents.size") == 3
    for name in ["agnes", "alma"] { give_role(name, "verifier") }

    kill()
    start([])
    (file, history) = (case.file().body, case.history().body)
    for (recorder, number) in [(by_agnes, 1), (by_agnes, 2), (by_alma, 2), (by_alma, 3)] {
      refusal = recorder.review(number, "verify")
      expect refusal.status() == 409 and refusal.text_at("error") == "own_work"
    }

    expect case.file().body == file and case.history().body == history
    expect by_agnes.review(3, "verify").status() == 200
    expect by_alma.review(1, "verify").status() == 200
    expect by_agnes.review(2, "reject").status() == 200
  })
}

test "the other refusals come before own_work, and a recorder may still sign" with scenarios {
  with_server(() => {
    case = ready_case()
    by_agnes = Case { ..case, verifier: case.agent }
    _ = (
      case.record("police", on(0)),
      case.record("police", on(0), on(0)),
      case.review(6, "reject"),
    )
    expect by_agnes.review(1, "verify").text_at("error") == "not_allowed"

    give_role("agnes", "verifier")
    refusals = [(1, "own_work"), (5, "not_issued"), (6, "rejected"), (7, "no_such_document")]
    for (number, code) in refusals {
      expect by_agnes.review(number, "verify").text_at("error") == code
    }

    by_agnes.sign_all()
    _ = case.withdraw()
    expect by_agnes.review(1, "verify").text_at("error") == "withdrawn"
  })
}

test "a new destination reuses the verified documents that it accepts" with scenarios {
  with_server(() => {
    case = open_case()
    case.add_every_document()
    _ = case.book("2027-03-10", "2027-03-20")
    brief_medical = Step { ..medical, validity_days: 4 }
    _ = enter_steps(case.agent, "ireland", [passport, uk_police, uk_visa, brief_medical])
    moved = case.set_destination("ireland")
    expect not moved.contains("first_day")
    expect case.stages() == "cleared cleared waiting needs_renewal"

    _ = case.set_destination("uk")
    expect case.stages() == "cleared cleared cleared cleared"
  })
}

test "a document that's recorded after a correction takes the new reusable" with scenarios {
  (corrected, in_ireland) = each((true, "cleared, reuse"), (false, "waiting, apply"))
  with_server(() => {
    case = open_case([exam(not corrected)]).with_ireland_reusing_exams()
    expect enter_steps(case.agent, "uk", [exam(corrected)]).status() == 200
    case.add_verified("exam", on(-70), on(-10))
    expect case.move_to("uk") == "cleared, keep" and case.move_to("ireland") == in_ireland
  })
}

test "a document that's on file before a correction keeps the old reusable" with scenarios {
  with_server(() => {
    case = open_case([exam(false)]).with_ireland_reusing_exams()
    case.add_verified("exam", on(-70), on(-10))
    expect enter_steps(case.agent, "uk", [exam(true)]).status() == 200
    expect case.move_to("uk") == "cleared, keep" and case.move_to("ireland") == "waiting, apply"
  })
}

test "a document whose step was removed takes reusable from the file's own steps" with scenarios {
  (reusable, in_ireland) = each((true, "cleared, reuse"), (false, "waiting, apply"))
  with_server(() => {
    case = open_case([exam(reusable)]).with_ireland_reusing_exams()
    expect enter_steps(case.agent, "uk", [medical]).status() == 200
    expect case.record("medical", on(0)).text_at("error") == "not_a_step"
    case.add_verified("exam", on(-70), on(-10))
    expect case.move_to("ireland") == in_ireland
  })
}

test "a document in one of a nurse's files isn't reused in another" with scenarios {
  with_server(() => {
    first = open_case([medical]).with_medical()
    second = Case { ..first, path: open_file(first.agent, "ana") }
    expect first.stages() == "cleared" and second.stages() == "waiting"
    expect day_of(second.plan().first_day) == 3
      and second.plan().outline() == "apply medical 0 by 0"
  })
}
