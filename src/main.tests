// These tests run the real server on a simulated network, disk and clock.
import json
import tasks
import server/access_test { Customer }
import server/request_search
import server/scenarios { anonymous, day, kill, Reply, start, TestClient, wait }
import server/two_worlds
import server/verbs { Verbs }
import ./routes/changes
import ./scenes {
  admin_settings, appointed, Case, day_of, enter_steps, give_role, log_in, medical, Offer, on,
  open_case, open_file, police, ready_case, remove_role, SeenTask, sign_up, slow_visa, Step,
  tasks_of, three_steps, uk_steps, visa, with_server, worklist_page,
}

// Follows `next` to the end of a worklist.
fn pages_of(reader: TestClient, query: Str) -> List<List<SeenTask>> {
  var pages = List<List<SeenTask>>(), from = ""
  loop {
    page = worklist_page(reader, "{query}&from={from}")
    pages.push(page.items)
    from = page.next else return pages
  }
}

test "a worklist has the applications that the plan has through a given day" with scenarios {
  with_server(() => {
    case = open_case(three_steps).with_booking(60, 66)
    first_two: List<Text> = [
      "ana apply police on 0 [] due 34",
      "ana apply visa on 5 [police] due 39",
    ]
    for reader in [case.nurse, case.agent] {
      expect tasks_of(reader) == first_two
      expect tasks_of(reader, "through={on(56)}") == first_two
      expect tasks_of(reader, "through={on(-3)}") == [first_two[0]]
      for through in [on(57), "9999-12-31"] {
        expect tasks_of(reader, "through={through}")
          == first_two + ["ana apply medical on 57 [] due 57"]
      }
    }

    first = worklist_page(case.nurse, "").items[0]
    expect "/files/{first.file}" == case.path and first.destination == "uk"
    for other in [case.verifier, case.officer, case.employer, sign_up("bea"), log_in("admin")] {
      expect other.get("/worklist").body == `{"items":[]}`
    }

    expect anonymous().get("/worklist").status() == 401
    for query in ["through=soon", "through=2027-02-30", "limit=0", "limit=201"] {
      expect case.nurse.get("/worklist?{query}").status() == 400
    }
  })
}

test "a worklist looks seven days ahead unless it's told otherwise" with scenarios {
  (processing_days, count) = each((7, 2), (8, 1))
  steps = [Step { ..police, processing_days }, visa, medical]
  with_server(() => {
    case = open_case(steps).with_booking(60, 66)
    expect tasks_of(case.agent).size == count
  })
}

test "a worklist's application waits for what has no cleared copy today, under the current steps"
    with scenarios {
  with_server(() => {
    case = open_case(three_steps).with_booking(60, 66)
    case.add_verified("police", on(-20), on(-15))
    expect tasks_of(case.nurse) == ["ana apply visa on 0 [] due 39"]

    for (validity_days, waits_for) in [(16, "medical"), (15, "medical police")] {
      steps = [
        Step { document: "police", processing_days: 5, validity_days },
        Step { ..medical, validity_days: none },
        Step { ..visa, requires: ["medical", "police"], processing_days: 1, validity_days: none },
      ]
      expect enter_steps(case.agent, "uk", steps).status() == 200
      expect tasks_of(case.nurse, "through={on(60)}")
        .any(it => it.starts_with("ana apply visa") and it.contains("[{waits_for}]"))
    }
  })
}

test "a worklist ends with the renewals that have no deadline" with scenarios {
  with_server(() => {
    case = open_case([police, slow_visa, medical]).with_booking(80, 86)
    expect tasks_of(case.agent, "through={on(100)}") == [
      "ana apply police on 0 [] due 15",
      "ana apply visa on 5 [police] due 20",
      "ana apply medical on 77 [] due 77",
      "ana apply police on 45 []",
    ]
  })
}

test "a worklist chases a document once its processing time has ended" with scenarios {
  applied = each(-8, -6, -5)
  with_server(() => {
    case = open_case(three_steps).with_booking(60, 66)
    _ = case.record("police", on(applied))
    chase: List<Text> = if applied < -5 { ["ana chase police #1 due {applied + 5}"] } else { [] }
    for reader in [case.agent, case.nurse] {
      expect tasks_of(reader) == chase + ["ana apply visa on 0 [police] due 39"]
    }
  })
}

// What each of the reader's `chase` tasks says will run out.
fn warnings_of(reader: TestClient) -> List<Text> {
  worklist_page(reader, "").items.filter(it => it.task == "chase").map(chase => {
    runs_out = chase.runs_out else panic("a chase has no runs_out")
    runs_out
      .map(it => "{it.document} through {day_of(it.valid_through)}, renew by {day_of(it.renew_by)}")
      .join("; ")
  })
}

// The visa was applied for on this day, 17 days after the police clearance came.
fn Case.with_overdue_visa(self, applied: Int) -> Case {
  @add_verified("police", on(applied - 22), on(applied - 17))
  expect @record("visa", on(applied)).status() == 200
  self
}

test "a chase warns that a prerequisite will run out, and the plan is left alone" with scenarios {
  with_server(() => {
    case = open_case(three_steps).with_overdue_visa(-22).with_booking(20, 26)
    expect case.plan().outline() == "keep police -44, wait visa -22, apply medical 0 by 17"
    for reader in [case.nurse, case.agent] {
      expect warnings_of(reader) == ["police through 5, renew by 1"]
    }

    _ = case.record("police", on(0))
    expect warnings_of(case.nurse) == ["police through 49, renew by 45"]
  })
}

test "a renewal that comes a day too late doesn't put off what will run out" with scenarios {
  with_server(() => {
    case = open_case(three_steps).with_overdue_visa(-25).with_booking(20, 26)
    expect warnings_of(case.nurse) == ["police through 2, renew by -2"]
    _ = case.record("police", on(-1))
    expect warnings_of(case.nurse) == ["police through 2, renew by -2"]
  })
}

test "a prerequisite that never expires won't run out" with scenarios {
  with_server(() => {
    steps = [Step { ..police, validity_days: none }, visa, medical]
    case = open_case(steps).with_overdue_visa(-22).with_booking(20, 26)
    expect case.nurse.get("/worklist").json_at("items.0.runs_out") == "[]"
  })
}

test "a prerequisite that lasts to the calendar's end may run out, if a day is left to renew it"
    with scenarios {
  (police_days, runs_out) = each(
    (0, "[]"),
    (1, `[{"document":"police","valid_through":"9999-12-31","renew_by":"9999-12-31"}]`),
  )
  with_server(() => {
    lasting_police = Step { ..police, processing_days: police_days, validity_days: none }
    case = open_case([lasting_police, visa, medical])
    _ = (case.record("police", on(-44)), case.record("visa", on(-22)))
    expect case.record_issue(1, on(-39), expires_on: "9999-12-31").status() == 200
    expect case.agent.get("/worklist").json_at("items.0.runs_out") == runs_out
  })
}

test "a worklist is sorted across files, and comes in pages" with scenarios {
  with_server(() => {
    ana = open_case(three_steps).with_booking(60, 66)
    (dee, _, bea) = (ana.for_nurse("dee"), ana.for_nurse("cai"), ana.for_nurse("bea"))
    _ = (bea.book(on(10), on(16)), dee.book(on(60), on(100)))
    all = tasks_of(ana.agent)
    expect all == [
      "bea late to 26 due 0",
      "bea apply police on 0 [] due 0",
      "dee no_plan no_window due 0",
      "bea apply visa on 5 [police] due 5",
      "bea apply medical on 0 [] due 23",
      "ana apply police on 0 [] due 34",
      "ana apply visa on 5 [police] due 39",
      "cai apply police on 0 []",
      "cai apply medical on 0 []",
      "cai apply visa on 5 [police]",
    ]
    expect tasks_of(bea.nurse) == all.filter(it => it.starts_with("bea"))
    expect tasks_of(dee.nurse) == [all[2]]

    expect pages_of(ana.agent, "limit=4").map(page => page.size) == [4, 4, 2]
    for limit in 1..=11 {
      pages = pages_of(ana.agent, "limit={limit}")
      expect pages.size == all.size.ceil_div(limit)
      expect pages.flat_map(page => page.map(SeenTask.outline)) == all
    }

    for unreadable in ["nonsense", "e30", "%FF"] {
      expect ana.agent.get("/worklist?from={unreadable}").status()
        == ana.agent.get("/files?from={unreadable}").status()
    }

    expect tasks_of(ana.agent, "from=nonsense") == all

    // The second page begins where it would have, though two of the first's tasks are gone.
    next = ana.agent.get("/worklist?limit=4").text_at("next")
    expect bea.withdraw().status() == 200
    expect tasks_of(ana.agent, "from={next}") == all[5..]
    expect tasks_of(ana.agent) == all.filter(it => not it.starts_with("bea"))
    expect tasks_of(bea.nurse).is_empty()
  })
}

test "a worklist's ties go by the nurse's name in any case, and then by the file" with scenarios {
  with_server(() => {
    case = open_case([medical])
    paths = [case.for_nurse("Bea").path, case.path, open_file(case.agent, "ana")]
    listed = pages_of(case.agent, "limit=1").map(page => "/files/{page[0].file}")
    expect listed == paths[1..].sorted() + [paths[0]]
  })
}

test "a worklist says that a file is late only once its first day can't be met" with scenarios {
  with_server(() => {
    case = open_case([medical]).with_booking(3, 9)
    expect tasks_of(case.agent) == ["ana apply medical on 0 [] due 0"]
    wait(day)
    expect tasks_of(case.agent) == ["ana late to 3 due 0", "ana apply medical on 0 [] due 0"]

    // The window has begun, and she could leave today.
    wait(day * 4)
    case.add_verified("medical", on(-3), on(0))
    expect tasks_of(case.agent) == ["ana set_terms due 0"]

    // It has passed, and the plan is for another.
    _ = case.review(1, "reject")
    wait(day * 5)
    expect tasks_of(case.agent) == ["ana late to 3 due 0", "ana apply medical on 0 [] due 0"]
  })
}

test "a worklist asks for new terms even if the plan is refused" with scenarios {
  with_server(() => {
    case = open_case(three_steps).with_booking(60, 66)
    _ = case.record("police", on(-9))
    endless = [Step { ..police, validity_days: 1 }, Step { ..visa, processing_days: 300 }, medical]
    expect enter_steps(case.agent, "uk", endless).status() == 200
    refused = "ana no_plan too_many_renewals due 0"
    expect tasks_of(case.agent) == [refused, "ana set_terms due 0"]

    // On her own file a nurse is only its nurse.
    give_role("ana", "agent")
    expect tasks_of(case.nurse) == [refused]
  })
}

test "an issued document is on the worklist of each verifier who didn't record it" with scenarios {
  with_server(() => {
    case = open_case(three_steps).with_booking(60, 66)
    _ = case.record("police", on(-8))
    expect tasks_of(case.verifier).is_empty()

    expect case.record_issue(1, on(0)).status() == 200
    expect tasks_of(case.agent) == ["ana apply visa on 0 [police] due 39"]
    expect tasks_of(case.verifier) == ["ana verify police #1 due 60"]
    expect tasks_of(case.officer).is_empty()

    give_role("agnes", "verifier")
    expect tasks_of(case.agent).is_empty()

    _ = case.review(1, "verify")
    expect tasks_of(case.verifier).is_empty()
    expect tasks_of(case.nurse) == ["ana apply visa on 0 [] due 39"]
  })
}

test "a verifier who works through her worklist a page at a time misses no document"
    with scenarios {
  with_server(() => {
    case = open_case([medical])
    for _ in 0..11 { _ = case.record("medical", on(-5), on(-2)) }
    var from = ""
    for number in 1..=11 {
      page = worklist_page(case.verifier, "limit=1&from={from}")
      expect page.items.map(SeenTask.outline) == ["ana verify medical #{number}"]
      expect case.review(number, "verify").status() == 200
      expect (page.next is none) == (number == 11)
      from = page.next else ""
    }
  })
}

test "a worklist asks for terms once a file has nothing to apply for" with scenarios {
  books_first = each(true, false)
  with_server(() => {
    case = open_case([medical]).with_medical()
    for books in [books_first, not books_first] {
      expect tasks_of(case.agent) == ["ana set_terms due 0"]
      expect tasks_of(case.nurse).is_empty() and tasks_of(case.verifier).is_empty()
      _ = if books { case.book(on(1), on(7)) } else { case.set_contract() }
    }

    expect tasks_of(case.agent).is_empty()
  })
}

test "a signature passes from one worklist to the next" with scenarios {
  with_server(() => {
    case = open_case([medical]).with_medical().with_contract().with_booking(1, 7)
    people = [
      ("agnes", case.agent),
      ("vera", case.verifier),
      ("vic", appointed("vic", "verifier")),
      ("emma", case.employer),
      ("rita", appointed("rita", "employer")),
      ("cora", case.officer),
      ("cleo", appointed("cleo", "compliance")),
      ("ana", case.nurse),
    ]
    turns: List<List<Text>> = [["vera", "vic"], ["emma"], ["cora", "cleo"], ["ana"], []]
    for turn, awaited in turns {
      if turn == 2 { give_role("vera", "compliance") }
      for (name, person) in people {
        expected: List<Text> = if awaited.has(name) { ["ana sign due 1"] } else { [] }
        expect tasks_of(person) == expected
      }

      if turn < 4 { expect case.sign(case.signers()[turn]).status() == 200 }
    }
  })
}

test "edited steps take a signature off the worklist until the destination is set again"
    with scenarios {
  with_server(() => {
    case = open_case([medical]).with_medical().with_contract().with_booking(1, 7)
    _ = case.sign(case.verifier)
    _ = enter_steps(case.agent, "uk", [Step { ..medical, validity_days: 60 }])
    expect tasks_of(case.agent) == ["ana set_terms due 0"] and tasks_of(case.employer).is_empty()

    _ = case.set_destination("uk")
    expect tasks_of(case.agent).is_empty() and tasks_of(case.verifier) == ["ana sign due 1"]
  })
}

test "after its window, a file is on no worklist if she has left, and is late if she hasn't"
    with scenarios {
  signed = each(0..4)
  with_server(() => {
    ana = open_case([medical]).with_medical().with_contract().with_booking(1, 7)
    bea = ana.for_nurse("bea").with_medical().with_contract().with_booking(1, 7)
    ana.sign_all()
    for signer in bea.signers()[..signed] { _ = bea.sign(signer) }
    _ = ana.record("medical", on(-1), on(0))

    wait(day * 7)
    expect tasks_of(ana.verifier).has("ana verify medical #2 due -6")
    expect tasks_of(bea.signers()[signed]).has("bea sign due -6")

    wait(day)
    for reader in [bea.agent, bea.nurse] { expect tasks_of(reader) == ["bea late to 0 due 0"] }
    for other in ana.signers() { expect tasks_of(other).is_empty() }
  })
}

test "an employer who is replaced can't get the file back by repeating a request" with scenarios {
  has_rival = each(true, false)
  with_server(() => {
    case = ready_case()
    _ = (appointed("rita", "employer"), case.sign(case.verifier))
    (employer, seen) = (case.employer.with_header("idempotency-key", "signing"), case.revision())
    for _ in 0..2 {
      expect case.sign_at(employer, seen).text_at("nurse") == "ana"
    }

    if has_rival {
      expect case.set_contract(Offer { employer: "rita" }).status() == 200
    } else {
      _ = enter_steps(case.agent, "ireland", uk_steps)
      expect case.set_destination("ireland").status() == 200
    }

    expect case.sign_at(employer, seen).text_at("error") == "already_done"
  })
}

// With BUILD=old, the server only lets anyone join, under any name, and takes a withdrawal, which
// it saves without withholding a reply.
fn either_build() -> u8 {
  if Env.get("BUILD") != "old" { return main() }

  serve_as_old_build() catch e { panic("{e}") }
  0
}

fn serve_as_old_build() {
  with saved_state.Store = database.open() {
    http.serve("127.0.0.1", 8090, http.Config {}, sign_in, http.coded_errors, router => {
      router.with(members.slow, group => group.write("POST /join", join_as_old_build))
      router.write("POST /files/:id/withdraw", withdraw_as_old_build)
    }, store: database.upkeep())
  }
}

fn join_as_old_build(_: http.Anyone<http.NoLimit>, request: http.Request) -> http.Response {
  members.sign_up_by_name(request, database)
}

fn withdraw_as_old_build(
  caller: http.SignedIn<Text>,
  request: http.Request,
  id: Str,
) -> http.Response {
  database.write(request, caller, (state, tx) => {
    var file = copy access.open(state, access.writer_for(state, tx), id, :withdraw).file
    file.withdraw()
    changes.save(edit state, tx, id, file, changes.actor_in(tx, :nurse), :withdrawn)
    http.empty(204)
  })
}

test "a withdrawal that an older build saved hides the stages too" with scenarios {
  scenarios.run(either_build, settings: admin_settings, () => {
    case = ready_case()
    signers = case.signers().map(it => it.with_header("idempotency-key", "signing"))
    seen = case.revision()
    for signer in signers { expect case.sign_at(signer, seen).status() == 200 }

    kill()
    start(["BUILD=old"])
    expect case.withdraw().status() == 204
    kill()
    start(["BUILD=new"])

    expect case.employer.get(case.path).json_at("stages") == "[]"
    for turn, signer in signers {
      repeat = case.sign_at(signer, seen)
      if turn == 1 {
        expect repeat.status() == 409 and repeat.text_at("error") == "already_done"
      } else {
        expect repeat.int_at("stages.size") == 4
      }
    }
  })
}

test "an account that an older build made under a name with an @ works as before" with scenarios {
  scenarios.run(either_build, settings: admin_settings + ["BUILD=old"], () => {
    _ = (sign_up("@ana"), sign_up("bea@example.com"))
    kill()
    start(["BUILD=new"])

    path = open_file(open_case().agent, "@ana")
    ana = log_in("@ana")
    expect ana.get(path).text_at("nurse") == "@ana"
    expect ana.post("{path}/withdraw", "").text_at("status") == "withdrawn"
    expect log_in("bea@example.com").get("/files").status() == 200
  })
}

fn record_once(case: Case, key: Int) -> Reply {
  body = `{"document":"police","applied_on":"2027-03-01"}`
  case.agent.with_header("idempotency-key", "key-{key}").post("{case.path}/documents", body)
}

// Each run has another fault: a crash, a power loss, a full disk or a failed sync.
test "whatever fails, an acknowledged document is kept, and a retry doesn't add it twice"
    with scenarios {
  set_time_limit(120s)
  with_server(() => {
    case = open_case()
    replies = simulate(() => tasks.map_index(2, key => record_once(case, key)))
    expect case.file().int_at("documents.size") >= replies.count(it => it.end is :status(200))

    for key in 0..2 { expect record_once(case, key).status() == 200 }
    expect case.file().int_at("documents.size") == 2
    expect case.history().int_at("items.size") == 3
  })
}

test "a cleared file is the same after a crash" with scenarios {
  with_server(() => {
    case = ready_case()
    case.sign_all()
    before = case.file().body
    kill()
    start([])
    expect case.file().body == before
  })
}

// Sends one request as each kind of caller in turn, and lists those who weren't turned away. The
// rest have to get the refusal that suits them, and leave the file as it was.
fn admitted(case: Case, strangers: [TestClient], send: fn(TestClient) -> Reply) -> Text {
  before = case.history().body
  expect send(anonymous()).status() == 401
  for stranger in strangers { expect send(stranger).status() == 404 }
  expect case.history().body == before

  parties = [
    ("agent", case.agent),
    ("verifier", case.verifier),
    ("employer", case.employer),
    ("officer", case.officer),
    ("nurse", case.nurse),
  ]
  var names = List<Text>()
  for (name, party) in reverse parties {
    earlier = case.history().body
    reply = send(party)
    if reply.status() == 200 {
      names.insert(0, name)
    } else {
      expect reply.text_at("error") is "not_allowed" | "out_of_turn"
      expect case.history().body == earlier
    }
  }

  names.join(" ")
}

// Another nurse, another file's employer, the administrator and a verifier who was dismissed.
fn strangers_to(case: Case) -> List<TestClient> {
  (admin, bea, rita) = (log_in("admin"), sign_up("bea"), appointed("rita", "employer"))
  other = Case { ..case, path: open_file(case.agent, "bea") }
  expect other.set_contract(Offer { employer: "rita" }).status() == 200
  leaver = appointed("lena", "verifier")
  remove_role("lena")
  [bea, rita, admin, leaver]
}

test "each of a file's routes admits just those whom README.md lists" with scenarios {
  with_server(() => {
    case = ready_case()
    (path, strangers) = (case.path, strangers_to(case))
    expect admitted(case, strangers, it => it.get(path)) == "agent verifier employer officer nurse"
    for detail in ["plan", "history"] {
      expect admitted(case, strangers, it => it.get("{path}/{detail}"))
        == "agent verifier officer nurse"
    }

    terms = [
      ("destination", `{"destination":"uk"}`),
      ("contract", Offer { months: 24 }.body()),
      ("departure", `{"first_day":"2027-03-11","last_day":"2027-03-12"}`),
    ]
    for (term, body) in terms {
      expect admitted(case, strangers, it => it.put("{path}/{term}", body)) == "agent"
    }

    posts = [
      ("documents", `{"document":"police","applied_on":"2027-03-01"}`, "agent"),
      ("documents/5/issue", `{"issued_on":"2027-03-01"}`, "agent"),
      ("documents/5/verify", "", "verifier"),
      ("documents/5/reject", "", "verifier"),
      ("withdraw", "", "nurse"),
    ]
    for (route, body, who) in posts {
      expect admitted(case, strangers, it => it.post("{path}/{route}", body)) == who
    }
  })
}

test "each signature is open to just one of a file's people, and to no stranger" with scenarios {
  with_server(() => {
    case = ready_case()
    (seen, strangers) = (case.revision(), strangers_to(case))
    for next in ["verifier", "employer", "officer", "nurse", ""] {
      expect admitted(case, strangers, it => case.sign_at(it, seen)) == next
    }
  })
}

test "a stranger can't tell that a nurse has a file" with scenarios {
  set_time_limit(5m)
  two_worlds.run(
    with_server,
    worlds => {
      case = ready_case()
      cel = sign_up("cel")
      outsiders = [case.nurse, case.employer, log_in("admin"), anonymous()]
      opened = worlds.secretly(owner: cel, outsiders, () => {
        case.agent.post("/files", `{"nurse":"cel","destination":"uk"}`)
      })

      path = "/files/{opened.text_at("id")}"
      for outsider in outsiders {
        _ = outsider.post("{path}/sign", `{"revision":1}`)
        _ = outsider.post("{path}/documents/1/issue", `{"issued_on":"2027-03-01"}`)
      }

      worlds.also_get(["/files?limit=1", "/worklist?limit=1"])
    },
    except: ["PUT /roles/:name"],  // The administrator may make herself one of the staff.
  )
}

test "an employer can't tell which documents or offers a file has had" with scenarios {
  set_time_limit(5m)
  two_worlds.run(with_server, worlds => {
    case = open_case()
    _ = appointed("rita", "employer")
    _ = worlds.secretly_either(
      owner: case.nurse,
      outsiders: [case.employer],
      () => {
        _ = (case.record("medical", "2027-02-01", "2027-02-03"), case.review(1, "reject"))
        case.set_contract(Offer { employer: "rita" })
      },
      () => case.set_contract(Offer { employer: "rita", amount: "3100.50" }),
    )

    case.prepare()
    expect case.sign(case.verifier).status() == 200
    expect case.sign(case.employer).status() == 200

    // Only one world has a fifth document.
    _ = case.employer.post("{case.path}/documents/5/issue", `{"issued_on":"2027-03-01"}`)
  })
}

fn with_agency(scene: fn()) {
  with_server(() => {
    expect enter_steps(appointed("agnes", "agent"), "uk", uk_steps).status() == 200
    _ = (appointed("vera", "verifier"), appointed("cora", "compliance"))
    scene()
  })
}

// A customer is a nurse and her employer.
fn set_up_customer(name: Str) -> Customer {
  same = json.object().put("password", "{name} password").put("new_password", "{name} password")
  _ = sign_up(name).post("/password", same.finish())
  (nurse, agent, admin) = (log_in(name), log_in("agnes"), log_in("admin"))
  _ = enter_steps(agent, "uk", uk_steps)
  case = Case {
    path: open_file(agent, name),
    agent,
    verifier: log_in("vera"),
    employer: appointed("{name}-employer", "employer"),
    officer: log_in("cora"),
    nurse,
  }

  case.add_every_document()
  for _ in 0..2 { _ = case.record("police", "2027-03-01") }
  _ = case.record_issue(5, "2027-03-01")
  _ = case.set_contract(Offer {
    employer: "{name}-employer",
    workplace: "{name} General Infirmary",
  })

  _ = case.book("2027-03-10", "2027-03-20")
  case.sign_all()

  // This leaves the nurse's approval for the test to try.
  _ = case.book("2027-03-10", "2027-03-21")
  for signer in case.signers()[..3] { expect case.sign(signer).status() == 200 }

  spare = log_in(name)
  Customer {
    people: [case.nurse, case.employer],
    staff: [case.agent, case.verifier, case.officer, admin],
    staff_only: [
      "/roles/*",
      "PUT /destinations/:name",
      "POST /files",
      "PUT /files/:id/*",
      "/files/:id/documents/*",
    ],
    refused: [(case.employer, "/files/:id/* except /files/:id /files/:id/sign")],
    leavers: [(spare, spare.new_request("POST", "/logout", ""))],
  }
}

test "each route keeps one nurse's file from another nurse and her employer" with scenarios {
  set_time_limit(5m)
  access_test.run(with_agency, set_up_customer, [:shared("/destinations/*")])
}

test "no sequence of requests breaks a rule or gets a 500" (seed: request_search.Seed)
    with scenarios {
  set_time_limit(5m)
  request_search.run(with_agency, seed, set_up_customer)
}

test "while the disk takes no write, a nurse can read, and is told to withdraw again"
    with scenarios {
  with_server(() => {
    case = ready_case()
    scenarios.set_disk_fault(:full)
    expect case.withdraw().status() == 507
    expect case.file().text_at("status") == "open"

    scenarios.set_disk_fault(:ok)
    wait(5s)
    expect case.withdraw().text_at("status") == "withdrawn"
  })
}
