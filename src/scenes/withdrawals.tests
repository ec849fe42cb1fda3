// A nurse's withdrawal, and what her employer sees after it.
import tasks
import server/scenarios
import ../scenes {
  Case, day_of, medical, open_case, open_file, ready_case, tasks_of, three_steps, with_server,
}

test "only the nurse withdraws, and she can still read her file" with scenarios {
  with_server(() => {
    case = open_case()
    expect case.agent.post("{case.path}/withdraw", "").status() == 403
    for _ in 0..2 { expect case.withdraw().status() == 200 }

    expect case.file().text_at("status") == "withdrawn"
  })
}

test "a nurse can withdraw after any signature, and then nothing changes" with scenarios {
  signed = each(0..=4)
  with_server(() => {
    case = ready_case()
    for signer in case.signers()[..signed] { _ = case.sign(signer) }
    withdrawn = case.withdraw()
    expect withdrawn.text_at("status") == "withdrawn"

    attempts = case.signers().map(signer => case.sign(signer)) + [
      case.set_contract(),
      case.book("2027-03-11", "2027-03-12"),
      case.record("police", "2027-03-01"),
      case.review(1, "reject"),
    ]
    expect attempts.all(reply => reply.text_at("error") == "withdrawn")
    expect case.file().body == withdrawn.body
  })
}

test "a withdrawn file gives no tasks, and the same plan as before" with scenarios {
  with_server(() => {
    case = open_case(three_steps).with_booking(60, 66)
    before = case.ask_for_plan().body
    expect case.withdraw().status() == 200
    expect tasks_of(case.nurse).is_empty() and case.ask_for_plan().body == before
    expect day_of(case.plan().first_day) == 60
    expect case.plan().outline()
      == "apply police 0 by 34, apply visa 5 by 39, delay medical 57 by 57"
  })
}

test "an employer learns that she withdrew, and no longer gets her stages" with scenarios {
  with_server(() => {
    case = open_case([medical]).with_contract().with_medical().with_booking(1, 7)
    _ = case.sign(case.verifier)
    (employer, seen) = (case.employer.with_header("idempotency-key", "signing"), case.revision())
    signed = case.sign_at(employer, seen)
    expect signed.int_at("stages.size") == 1
    expect case.withdraw().int_at("stages.size") == 1

    file = case.employer.get(case.path)
    expect file.text_at("status") == "withdrawn" and file.int_at("signatures.size") == 2
    for kept in ["id", "nurse", "destination", "revision", "contract", "departure", "signatures"] {
      expect file.json_at(kept) == signed.json_at(kept)
    }

    expect file.json_at("stages") == "[]"
    expect case.employer.get("/files").text_at("items.0.status") == "withdrawn"
    expect case.sign_at(employer, seen).text_at("error") == "already_done"
    for reader in [case.nurse, case.agent, case.verifier, case.officer] {
      expect reader.get(case.path).json_at("stages") == signed.json_at("stages")
    }
  })
}

test "a withdrawal withholds an employer's earlier replies, and none of their later ones"
    with scenarios {
  signs_first = each(true, false)
  with_server(() => {
    case = ready_case()
    other = Case { ..case, path: open_file(case.agent, "ana") }
    _ = (other.set_contract(), case.sign(case.verifier))
    (employer, seen) = (case.employer.with_header("idempotency-key", "signing"), case.revision())
    if signs_first { _ = case.sign_at(employer, seen) }
    for _ in 0..2 {
      expect other.withdraw().status() == 200
      expect case.sign_at(employer, seen).status() == if signs_first { 409 } else { 200 }
    }

    expect case.employer.get(case.path).int_at("stages.size") == 4
  })
}

test "a signature that races a withdrawal never comes after it" with scenarios {
  with_server(() => {
    case = ready_case()
    seen = case.revision()
    replies = simulate(only: [], () => tasks.map_index(2, turn => {
      if turn == 0 { case.withdraw() } else { case.sign_at(case.verifier, seen) }
    }))

    expect replies[0].text_at("status") == "withdrawn" and case.file().body == replies[0].body
    expect (replies[1].status() == 200) == (case.file().int_at("signatures.size") == 1)
  })
}

test "an employer whose signature races a withdrawal can't get the stages by repeating it"
    with scenarios {
  with_server(() => {
    case = ready_case()
    expect case.sign(case.verifier).status() == 200
    (employer, seen) = (case.employer.with_header("idempotency-key", "signing"), case.revision())
    replies = simulate(only: [], () => tasks.map_index(2, turn => {
      if turn == 0 { case.sign_at(employer, seen) } else { case.withdraw() }
    }))

    expect case.sign_at(employer, seen).text_at("error")
      == if replies[0].status() == 200 { "already_done" } else { "withdrawn" }
  })
}
