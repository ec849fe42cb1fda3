// Whose worklist has which tasks, and in what order. chases.tests has the `chase` task.
import server/scenarios { anonymous, day, TestClient, wait }
import ../scenes {
  appointed, enter_steps, give_role, log_in, medical, on, open_case, open_file, police, SeenTask,
  sign_up, slow_visa, Step, tasks_of, three_steps, visa, with_server, worklist_page,
}

// Follows `next` to the end of a worklist.
fn pages_of(reader: TestClient, query: Str) -> List<List<SeenTask>> {
  var pages = List<List<SeenTask>>(), from = ""
  loop {
    page = worklist_page(reader, "{query}&from={from}")
    pages.push(page.items)
    from = page.next else return pages
  }
}

test "a worklist has the applications that the plan has through a given day" with scenarios {
  with_server(() => {
    case = open_case(three_steps).with_booking(60, 66)
    first_two: List<Text> = [
      "ana apply police on 0 [] due 34",
      "ana apply visa on 5 [police] due 39",
    ]
    for reader in [case.nurse, case.agent] {
      expect tasks_of(reader) == first_two
      expect tasks_of(reader, "through={on(56)}") == first_two
      expect tasks_of(reader, "through={on(-3)}") == [first_two[0]]
      for through in [on(57), "9999-12-31"] {
        expect tasks_of(reader, "through={through}")
          == first_two + ["ana apply medical on 57 [] due 57"]
      }
    }

    first = worklist_page(case.nurse, "").items[0]
    expect "/files/{first.file}" == case.path and first.destination == "uk"
    for other in [case.verifier, case.officer, case.employer, sign_up("bea"), log_in("admin")] {
      expect other.get("/worklist").body == `{"items":[]}`
    }

    expect anonymous().get("/worklist").status() == 401
    for query in ["through=soon", "through=2027-02-30", "limit=0", "limit=201"] {
      expect case.nurse.get("/worklist?{query}").status() == 400
    }
  })
}

test "a worklist looks seven days ahead unless it's told otherwise" with scenarios {
  (processing_days, count) = each((7, 2), (8, 1))
  steps = [Step { ..police, processing_days }, visa, medical]
  with_server(() => {
    case = open_case(steps).with_booking(60, 66)
    expect tasks_of(case.agent).size == count
  })
}

test "a worklist's application waits for what has no cleared copy today, under the current steps"
    with scenarios {
  with_server(() => {
    case = open_case(three_steps).with_booking(60, 66)
    case.add_verified("police", on(-20), on(-15))
    expect tasks_of(case.nurse) == ["ana apply visa on 0 [] due 39"]

    for (validity_days, waits_for) in [(16, "medical"), (15, "medical police")] {
      steps = [
        Step { document: "police", processing_days: 5, validity_days },
        Step { ..medical, validity_days: none },
        Step { ..visa, requires: ["medical", "police"], processing_days: 1, validity_days: none },
      ]
      expect enter_steps(case.agent, "uk", steps).status() == 200
      expect tasks_of(case.nurse, "through={on(60)}")
        .any(it => it.starts_with("ana apply visa") and it.contains("[{waits_for}]"))
    }
  })
}

test "a worklist ends with the renewals that have no deadline" with scenarios {
  with_server(() => {
    case = open_case([police, slow_visa, medical]).with_booking(80, 86)
    expect tasks_of(case.agent, "through={on(100)}") == [
      "ana apply police on 0 [] due 15",
      "ana apply visa on 5 [police] due 20",
      "ana apply medical on 77 [] due 77",
      "ana apply police on 45 []",
    ]
  })
}

test "a worklist is sorted across files, and comes in pages" with scenarios {
  with_server(() => {
    ana = open_case(three_steps).with_booking(60, 66)
    (dee, _, bea) = (ana.for_nurse("dee"), ana.for_nurse("cai"), ana.for_nurse("bea"))
    _ = (bea.book(on(10), on(16)), dee.book(on(60), on(100)))
    all = tasks_of(ana.agent)
    expect all == [
      "bea late to 26 due 0",
      "bea apply police on 0 [] due 0",
      "dee no_plan no_window due 0",
      "bea apply visa on 5 [police] due 5",
      "bea apply medical on 0 [] due 23",
      "ana apply police on 0 [] due 34",
      "ana apply visa on 5 [police] due 39",
      "cai apply police on 0 []",
      "cai apply medical on 0 []",
      "cai apply visa on 5 [police]",
    ]
    expect tasks_of(bea.nurse) == all.filter(it => it.starts_with("bea"))
    expect tasks_of(dee.nurse) == [all[2]]

    expect pages_of(ana.agent, "limit=4").map(page => page.size) == [4, 4, 2]
    for limit in 1..=11 {
      pages = pages_of(ana.agent, "limit={limit}")
      expect pages.size == all.size.ceil_div(limit)
      expect pages.flat_map(page => page.map(SeenTask.outline)) == all
    }

    for unreadable in ["nonsense", "e30", "%FF"] {
      expect ana.agent.get("/worklist?from={unreadable}").status()
        == ana.agent.get("/files?from={unreadable}").status()
    }

    expect tasks_of(ana.agent, "from=nonsense") == all

    // The second page begins where it would have, though two of the first's tasks are gone.
    next = ana.agent.get("/worklist?limit=4").text_at("next")
    expect bea.withdraw().status() == 200
    expect tasks_of(ana.agent, "from={next}") == all[5..]
    expect tasks_of(ana.agent) == all.filter(it => not it.starts_with("bea"))
    expect tasks_of(bea.nurse).is_empty()
  })
}

test "a worklist's ties go by the nurse's name in any case, and then by the file" with scenarios {
  with_server(() => {
    case = open_case([medical])
    paths = [case.for_nurse("Bea").path, case.path, open_file(case.agent, "ana")]
    listed = pages_of(case.agent, "limit=1").map(page => "/files/{page[0].file}")
    expect listed == paths[1..].sorted() + [paths[0]]
  })
}

test "a worklist says that a file is late only once its first day can't be met" with scenarios {
  with_server(() => {
    case = open_case([medical]).with_booking(3, 9)
    expect tasks_of(case.agent) == ["ana apply medical on 0 [] due 0"]
    wait(day)
    expect tasks_of(case.agent) == ["ana late to 3 due 0", "ana apply medical on 0 [] due 0"]

    // The window has begun, and she could leave today.
    wait(day * 4)
    case.add_verified("medical", on(-3), on(0))
    expect tasks_of(case.agent) == ["ana set_terms due 0"]

    // It has passed, and the plan is for another.
    _ = case.review(1, "reject")
    wait(day * 5)
    expect tasks_of(case.agent) == ["ana late to 3 due 0", "ana apply medical on 0 [] due 0"]
  })
}

test "a worklist asks for new terms even if the plan is refused" with scenarios {
  with_server(() => {
    case = open_case(three_steps).with_booking(60, 66)
    _ = case.record("police", on(-9))
    endless = [Step { ..police, validity_days: 1 }, Step { ..visa, processing_days: 300 }, medical]
    expect enter_steps(case.agent, "uk", endless).status() == 200
    refused = "ana no_plan too_many_renewals due 0"
    expect tasks_of(case.agent) == [refused, "ana set_terms due 0"]

    // On her own file a nurse is only its nurse.
    give_role("ana", "agent")
    expect tasks_of(case.nurse) == [refused]
  })
}

test "an issued document is on the worklist of each verifier who didn't record it" with scenarios {
  with_server(() => {
    case = open_case(three_steps).with_booking(60, 66)
    _ = case.record("police", on(-8))
    expect tasks_of(case.verifier).is_empty()

    expect case.record_issue(1, on(0)).status() == 200
    expect tasks_of(case.agent) == ["ana apply visa on 0 [police] due 39"]
    expect tasks_of(case.verifier) == ["ana verify police #1 due 60"]
    expect tasks_of(case.officer).is_empty()

    give_role("agnes", "verifier")
    expect tasks_of(case.agent).is_empty()

    _ = case.review(1, "verify")
    expect tasks_of(case.verifier).is_empty()
    expect tasks_of(case.nurse) == ["ana apply visa on 0 [] due 39"]
  })
}

test "a verifier who works through her worklist a page at a time misses no document"
    with scenarios {
  with_server(() => {
    case = open_case([medical])
    for _ in 0..11 { _ = case.record("medical", on(-5), on(-2)) }
    var from = ""
    for number in 1..=11 {
      page = worklist_page(case.verifier, "limit=1&from={from}")
      expect page.items.map(SeenTask.outline) == ["ana verify medical #{number}"]
      expect case.review(number, "verify").status() == 200
      expect (page.next is none) == (number == 11)
      from = page.next else ""
    }
  })
}

test "a worklist asks for terms once a file has nothing to apply for" with scenarios {
  books_first = each(true, false)
  with_server(() => {
    case = open_case([medical]).with_medical()
    for books in [books_first, not books_first] {
      expect tasks_of(case.agent) == ["ana set_terms due 0"]
      expect tasks_of(case.nurse).is_empty() and tasks_of(case.verifier).is_empty()
      _ = if books { case.book(on(1), on(7)) } else { case.set_contract() }
    }

    expect tasks_of(case.agent).is_empty()
  })
}

test "a signature passes from one worklist to the next" with scenarios {
  with_server(() => {
    case = open_case([medical]).with_medical().with_contract().with_booking(1, 7)
    people = [
      ("agnes", case.agent),
      ("vera", case.verifier),
      ("vic", appointed("vic", "verifier")),
      ("emma", case.employer),
      ("rita", appointed("rita", "employer")),
      ("cora", case.officer),
      ("cleo", appointed("cleo", "compliance")),
      ("ana", case.nurse),
    ]
    turns: List<List<Text>> = [["vera", "vic"], ["emma"], ["cora", "cleo"], ["ana"], []]
    for turn, awaited in turns {
      if turn == 2 { give_role("vera", "compliance") }
      for (name, person) in people {
        expected: List<Text> = if awaited.has(name) { ["ana sign due 1"] } else { [] }
        expect tasks_of(person) == expected
      }

      if turn < 4 { expect case.sign(case.signers()[turn]).status() == 200 }
    }
  })
}

test "edited steps take a signature off the worklist until the destination is set again"
    with scenarios {
  with_server(() => {
    case = open_case([medical]).with_medical().with_contract().with_booking(1, 7)
    _ = case.sign(case.verifier)
    _ = enter_steps(case.agent, "uk", [Step { ..medical, validity_days: 60 }])
    expect tasks_of(case.agent) == ["ana set_terms due 0"] and tasks_of(case.employer).is_empty()

    _ = case.set_destination("uk")
    expect tasks_of(case.agent).is_empty() and tasks_of(case.verifier) == ["ana sign due 1"]
  })
}

test "after its window, a file is on no worklist if she has left, and is late if she hasn't"
    with scenarios {
  signed = each(0..4)
  with_server(() => {
    ana = open_case([medical]).with_medical().with_contract().with_booking(1, 7)
    bea = ana.for_nurse("bea").with_medical().with_contract().with_booking(1, 7)
    ana.sign_all()
    for signer in bea.signers()[..signed] { _ = bea.sign(signer) }
    _ = ana.record("medical", on(-1), on(0))

    wait(day * 7)
    expect tasks_of(ana.verifier).has("ana verify medical #2 due -6")
    expect tasks_of(bea.signers()[signed]).has("bea sign due -6")

    wait(day)
    for reader in [bea.agent, bea.nurse] { expect tasks_of(reader) == ["bea late to 0 due 0"] }
    for other in ana.signers() { expect tasks_of(other).is_empty() }
  })
}
