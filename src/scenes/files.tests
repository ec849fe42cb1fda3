// Entering a destination, opening a file, setting its contract and reading it.
import server/scenarios
import ../scenes {
  appointed, enter_steps, give_role, log_in, medical, Offer, on, open_case, open_file, passport,
  sign_up, Step, uk_police, uk_steps, uk_visa, with_server,
}

test "an agent enters a destination, which a nurse can read but not change" with scenarios {
  with_server(() => {
    (agent, ana) = (appointed("agnes", "agent"), sign_up("ana"))
    expect enter_steps(agent, "uk", uk_steps).status() == 200
    expect ana.get("/destinations").json_at("items") == `["uk"]`
    expect ana.get("/destinations/uk").int_at("steps.2.processing_days") == 60
    expect ana.get("/destinations/us").status() == 404
    expect enter_steps(ana, "uk", uk_steps).status() == 403

    too_soon = Step { ..uk_visa, requires: ["passport", "medical"] }
    refusal = enter_steps(agent, "uk", [passport, uk_police, too_soon, medical])
    expect refusal.status() == 400 and refusal.contains("after those that it requires")
  })
}

test "an agent opens a file, which its nurse and the staff can read" with scenarios {
  with_server(() => {
    case = open_case()
    for reader in [case.nurse, case.agent, case.verifier, case.officer] {
      expect reader.get(case.path).text_at("nurse") == "ana"
      expect reader.get("/files").int_at("items.size") == 1
    }

    for stranger in [sign_up("bea"), case.employer, log_in("admin")] {
      expect stranger.get(case.path).status() == 404
      expect stranger.get("/files").int_at("items.size") == 0
    }

    expect case.nurse.post("/files", `{"nurse":"ana","destination":"uk"}`).status() == 403
    expect case.agent.post("/files", `{"nurse":"cel","destination":"uk"}`).status() == 400
    expect case.agent.post("/files", `{"nurse":"ana","destination":"us"}`).status() == 400
  })
}

test "files are listed a page at a time" with scenarios {
  with_server(() => {
    case = open_case()
    second = open_file(case.agent, "ana")
    next = case.nurse.get("/files?limit=1").text_at("next")
    expect "/files/{case.nurse.get("/files?from={next}").text_at("items.0.id")}" == second
  })
}

test "the history says who did what, and leaves out what changed nothing" with scenarios {
  with_server(() => {
    case = open_case()
    for _ in 0..2 { _ = case.withdraw() }
    history = case.history()
    expect history.int_at("items.size") == 2
    expect history.text_at("items.0.by") == "agnes"
    expect history.json_at("items.0.event") == `{"type":"opened","destination":"uk"}`
    expect history.text_at("items.1.capacity") == "nurse"
    expect sign_up("bea").get("{case.path}/history").status() == 404
  })
}

test "the history gives each change's type and revision, a page at a time" with scenarios {
  with_server(() => {
    case = open_case([medical])
    _ = (case.record("medical", on(-5)), case.record_issue(1, on(-2)), case.review(1, "verify"))
    case.with_contract().with_booking(1, 7).sign_all()
    _ = case.review(1, "reject")

    var pages = List<Text>(), from = ""
    loop {
      page = case.nurse.get("{case.path}/history?limit=4&from={from}")
      entries = List.filled_by(page.int_at("items.size"), at => {
        "{page.text_at("items.{at}.event.type")} {page.int_at("items.{at}.revision")}"
      })

      pages.push(entries.join(", "))
      if not page.contains(`"next"`) { break }
      from = page.text_at("next")
    }

    expect pages == [
      "opened 1, document_recorded 1, document_issued 1, document_verified 1",
      "contract_set 2, departure_booked 3, signed 3, signed 3",
      "signed 3, signed 3, document_rejected 4",
    ]
  })
}

test "an employer sees the terms and stages while the contract is theirs" with scenarios {
  with_server(() => {
    case = open_case()
    case.add_every_document()
    expect case.set_contract().json_at("contract.pay.amount") == "2400.500"
    seen = case.employer.get(case.path)
    expect seen.int_at("contract.months") == 36 and seen.int_at("stages.size") == 4
    expect not seen.contains("documents")
    expect case.employer.get("/files").int_at("items.size") == 1
    expect case.employer.get("{case.path}/history").status() == 403
    expect case.employer.put("{case.path}/contract", Offer {}.body()).status() == 403

    rival = appointed("rita", "employer")
    expect rival.get(case.path).status() == 404
    _ = case.set_contract(Offer { employer: "rita" })
    expect rival.get(case.path).status() == 200
    expect case.employer.get(case.path).status() == 404
    expect case.employer.get("/files").int_at("items.size") == 0
  })
}

test "a contract needs an employer, pay, a workplace and a length" with scenarios {
  with_server(() => {
    case = open_case()
    slips = [
      Offer { employer: "vera" },
      Offer { amount: "0" },
      Offer { currency: "gbp" },
      Offer { workplace: " " },
      Offer { months: 0 },
    ]
    for slip in slips { expect case.set_contract(slip).status() == 400 }

    give_role("ana", "employer")
    expect case.set_contract(Offer { employer: "ana" }).text_at("error") == "own_employer"
  })
}
