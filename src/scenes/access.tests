// Who may use each route, and what a stranger or an employer can't find out.
import json
import server/access_test { Customer }
import server/request_search
import server/scenarios { anonymous, Reply, TestClient }
import server/two_worlds
import ../scenes {
  appointed, Case, enter_steps, log_in, medical, Offer, on, open_case, open_file, ready_case,
  remove_role, sign_up, tasks_of, uk_steps, with_server,
}

// Sends one request as each kind of caller in turn, and lists those who weren't turned away. The
// rest have to get the refusal that suits them, and leave the file as it was.
fn admitted(case: Case, strangers: [TestClient], send: fn(TestClient) -> Reply) -> Text {
  before = case.history().body
  expect send(anonymous()).status() == 401
  for stranger in strangers { expect send(stranger).status() == 404 }
  expect case.history().body == before

  parties = [
    ("agent", case.agent),
    ("verifier", case.verifier),
    ("employer", case.employer),
    ("officer", case.officer),
    ("nurse", case.nurse),
  ]
  var names = List<Text>()
  for (name, party) in reverse parties {
    earlier = case.history().body
    reply = send(party)
    if reply.status() == 200 {
      names.insert(0, name)
    } else {
      expect reply.text_at("error") is "not_allowed" | "out_of_turn"
      expect case.history().body == earlier
    }
  }

  names.join(" ")
}

// Another nurse, another file's employer, the administrator and a verifier who was dismissed.
fn strangers_to(case: Case) -> List<TestClient> {
  (admin, bea, rita) = (log_in("admin"), sign_up("bea"), appointed("rita", "employer"))
  other = Case { ..case, path: open_file(case.agent, "bea") }
  expect other.set_contract(Offer { employer: "rita" }).status() == 200
  leaver = appointed("lena", "verifier")
  remove_role("lena")
  [bea, rita, admin, leaver]
}

fn with_agency(scene: fn()) {
  with_server(() => {
    expect enter_steps(appointed("agnes", "agent"), "uk", uk_steps).status() == 200
    _ = (appointed("vera", "verifier"), appointed("cora", "compliance"))
    scene()
  })
}

// A customer is a nurse and her employer.
fn set_up_customer(name: Str) -> Customer {
  same = json.object().put("password", "{name} password").put("new_password", "{name} password")
  _ = sign_up(name).post("/password", same.finish())
  (nurse, agent, admin) = (log_in(name), log_in("agnes"), log_in("admin"))
  _ = enter_steps(agent, "uk", uk_steps)
  case = Case {
    path: open_file(agent, name),
    agent,
    verifier: log_in("vera"),
    employer: appointed("{name}-employer", "employer"),
    officer: log_in("cora"),
    nurse,
  }

  case.add_every_document()
  for _ in 0..2 { _ = case.record("police", "2027-03-01") }
  _ = case.record_issue(5, "2027-03-01")
  _ = case.set_contract(Offer {
    employer: "{name}-employer",
    workplace: "{name} General Infirmary",
  })

  _ = case.book("2027-03-10", "2027-03-20")
  case.sign_all()

  // This leaves the nurse's approval for the test to try.
  _ = case.book("2027-03-10", "2027-03-21")
  for signer in case.signers()[..3] { expect case.sign(signer).status() == 200 }

  spare = log_in(name)
  Customer {
    people: [case.nurse, case.employer],
    staff: [case.agent, case.verifier, case.officer, admin],
    staff_only: [
      "/roles/*",
      "PUT /destinations/:name",
      "POST /files",
      "PUT /files/:id/*",
      "/files/:id/documents/*",
    ],
    refused: [(case.employer, "/files/:id/* except /files/:id /files/:id/sign")],
    leavers: [(spare, spare.new_request("POST", "/logout", ""))],
  }
}

test "each of a file's routes admits just those whom README.md lists" with scenarios {
  with_server(() => {
    case = ready_case()
    (path, strangers) = (case.path, strangers_to(case))
    expect admitted(case, strangers, it => it.get(path)) == "agent verifier employer officer nurse"
    for detail in ["plan", "history"] {
      expect admitted(case, strangers, it => it.get("{path}/{detail}"))
        == "agent verifier officer nurse"
    }

    terms = [
      ("destination", `{"destination":"uk"}`),
      ("contract", Offer { months: 24 }.body()),
      ("departure", `{"first_day":"2027-03-11","last_day":"2027-03-12"}`),
    ]
    for (term, body) in terms {
      expect admitted(case, strangers, it => it.put("{path}/{term}", body)) == "agent"
    }

    posts = [
      ("documents", `{"document":"police","applied_on":"2027-03-01"}`, "agent"),
      ("documents/5/issue", `{"issued_on":"2027-03-01"}`, "agent"),
      ("documents/5/verify", "", "verifier"),
      ("documents/5/reject", "", "verifier"),
      ("withdraw", "", "nurse"),
    ]
    for (route, body, who) in posts {
      expect admitted(case, strangers, it => it.post("{path}/{route}", body)) == who
    }
  })
}

test "each signature is open to just one of a file's people, and to no stranger" with scenarios {
  with_server(() => {
    case = ready_case()
    (seen, strangers) = (case.revision(), strangers_to(case))
    for next in ["verifier", "employer", "officer", "nurse", ""] {
      expect admitted(case, strangers, it => case.sign_at(it, seen)) == next
    }
  })
}

test "an agent may open a file for herself, but another agent has to prepare it" with scenarios {
  with_server(() => {
    (agnes, alma) = (appointed("agnes", "agent"), appointed("alma", "agent"))
    expect enter_steps(agnes, "uk", [medical]).status() == 200
    documents = "{open_file(agnes, "agnes")}/documents"
    body = json.object().put("document", "medical").put("applied_on", on(0)).finish()
    expect agnes.post(documents, body).text_at("error") == "not_allowed"
    expect alma.post(documents, body).status() == 200
    expect tasks_of(alma) == ["agnes set_terms due 0"] and tasks_of(agnes).is_empty()
  })
}

test "an employer who is replaced can't get the file back by repeating a request" with scenarios {
  has_rival = each(true, false)
  with_server(() => {
    case = ready_case()
    _ = (appointed("rita", "employer"), case.sign(case.verifier))
    (employer, seen) = (case.employer.with_header("idempotency-key", "signing"), case.revision())
    for _ in 0..2 {
      expect case.sign_at(employer, seen).text_at("nurse") == "ana"
    }

    if has_rival {
      expect case.set_contract(Offer { employer: "rita" }).status() == 200
    } else {
      _ = enter_steps(case.agent, "ireland", uk_steps)
      expect case.set_destination("ireland").status() == 200
    }

    expect case.sign_at(employer, seen).text_at("error") == "already_done"
  })
}

test "a stranger can't tell that a nurse has a file" with scenarios {
  set_time_limit(5m)
  two_worlds.run(
    with_server,
    worlds => {
      case = ready_case()
      cel = sign_up("cel")
      outsiders = [case.nurse, case.employer, log_in("admin"), anonymous()]
      opened = worlds.secretly(owner: cel, outsiders, () => {
        case.agent.post("/files", `{"nurse":"cel","destination":"uk"}`)
      })

      path = "/files/{opened.text_at("id")}"
      for outsider in outsiders {
        _ = outsider.post("{path}/sign", `{"revision":1}`)
        _ = outsider.post("{path}/documents/1/issue", `{"issued_on":"2027-03-01"}`)
      }

      worlds.also_get(["/files?limit=1", "/worklist?limit=1"])
    },
    except: ["PUT /roles/:name"],  // The administrator may make herself one of the staff.
  )
}

test "an employer can't tell which documents or offers a file has had" with scenarios {
  set_time_limit(5m)
  two_worlds.run(with_server, worlds => {
    case = open_case()
    _ = appointed("rita", "employer")
    _ = worlds.secretly_either(
      owner: case.nurse,
      outsiders: [case.employer],
      () => {
        _ = (case.record("medical", "2027-02-01", "2027-02-03"), case.review(1, "reject"))
        case.set_contract(Offer { employer: "rita" })
      },
      () => case.set_contract(Offer { employer: "rita", amount: "3100.50" }),
    )

    case.prepare()
    expect case.sign(case.verifier).status() == 200
    expect case.sign(case.employer).status() == 200

    // Only one world has a fifth document.
    _ = case.employer.post("{case.path}/documents/5/issue", `{"issued_on":"2027-03-01"}`)
  })
}

test "each route keeps one nurse's file from another nurse and her employer" with scenarios {
  set_time_limit(5m)
  access_test.run(with_agency, set_up_customer, [:shared("/destinations/*")])
}

test "no sequence of requests breaks a rule or gets a 500" (seed: request_search.Seed)
    with scenarios {
  set_time_limit(5m)
  request_search.run(with_agency, seed, set_up_customer)
}
