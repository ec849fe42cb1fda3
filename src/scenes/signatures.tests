// Who signs and when, and what undoes a signature.
import tasks
import server/scenarios { day, wait }
import ../scenes {
  appointed, enter_steps, give_role, medical, Offer, open_case, passport, ready_case, remove_role,
  sign_up, Step, uk_police, uk_visa, with_server,
}

test "the verifier, the employer, compliance and the nurse sign in turn" with scenarios {
  with_server(() => {
    case = ready_case()
    expect case.sign(case.agent).status() == 403
    strangers = [sign_up("bea"), appointed("rita", "employer")]
    for turn, signer in case.signers() {
      expect case.file().text_at("status") == "open"
      for stranger in strangers { expect case.sign(stranger).status() == 404 }
      for other, outsider in case.signers() {
        if other != turn { expect case.sign(outsider).text_at("error") == "out_of_turn" }
      }

      expect case.sign(signer).int_at("signatures.size") == turn + 1
    }

    expect case.file().text_at("status") == "cleared"
    expect case.sign(case.nurse).text_at("error") == "out_of_turn"
  })
}

test "nobody signs twice by changing roles, or clears her own file" with scenarios {
  with_server(() => {
    case = ready_case()
    give_role("ana", "verifier")
    expect case.sign(case.nurse).text_at("error") == "out_of_turn"
    expect case.nurse.post("{case.path}/documents/1/verify", "").status() == 403

    for signer in [case.verifier, case.employer] { _ = case.sign(signer) }
    give_role("vera", "compliance")
    expect case.sign(case.verifier).text_at("error") == "same_signer"
  })
}

test "a signature stands if its signer later loses her role" with scenarios {
  with_server(() => {
    case = open_case([medical]).with_medical().with_contract().with_booking(1, 7)
    expect case.sign(case.verifier).status() == 200
    remove_role("vera")
    for signer in case.signers()[1..] { expect case.sign(signer).status() == 200 }
    expect case.file().text_at("status") == "cleared"
    expect case.file().text_at("signatures.0.by") == "vera"
  })
}

test "a signature needs a contract, a window that hasn't passed and valid documents"
    with scenarios {
  with_server(() => {
    case = open_case()
    expect case.sign(case.verifier).text_at("error") == "no_contract"
    _ = case.set_contract()
    expect case.sign(case.verifier).text_at("error") == "no_departure"
    _ = case.book("2027-03-01", "2027-03-27")
    case.add_every_document()
    expect case.sign(case.verifier).text_at("error") == "not_valid"

    _ = case.book("2027-03-01", "2027-03-02")
    wait(day)
    expect case.sign(case.verifier).status() == 200
    wait(day)
    expect case.sign(case.employer).text_at("error") == "window_passed"
    expect case.file().text_at("status") == "window_passed"
  })
}

test "any change to the contract needs fresh consent, even if it's changed back" with scenarios {
  other_offer = each(
    Offer { amount: "2400.499" },
    Offer { currency: "PHP" },
    Offer { per: "year" },
    Offer { workplace: "York General Infirmary" },
    Offer { months: 37 },
  )
  with_server(() => {
    case = ready_case()
    case.sign_all()
    approved = case.revision()
    expect case.set_contract().text_at("status") == "cleared"

    for offer in [other_offer, Offer {}] {
      changed = case.set_contract(offer)
      expect changed.text_at("status") == "open" and changed.int_at("signatures.size") == 0
    }

    for signer in case.signers()[..3] { _ = case.sign(signer) }
    expect case.sign_at(case.nurse, approved).text_at("error") == "outdated"
    expect case.sign(case.nurse).text_at("status") == "cleared"
  })
}

test "a pay cut that races the nurse's approval never has her consent" with scenarios {
  with_server(() => {
    case = ready_case()
    for signer in case.signers()[..3] { _ = case.sign(signer) }
    seen = case.revision()
    _ = simulate(only: [], () => tasks.map_index(2, turn => {
      if turn == 0 {
        case.sign_at(case.nurse, seen)
      } else {
        case.set_contract(Offer { amount: "900.50" })
      }
    }))

    expect case.file().json_at("contract.pay.amount") == "900.500"
    expect case.file().int_at("signatures.size") == 0
  })
}

test "rejecting a document undoes the signatures only if they relied on it" with scenarios {
  with_server(() => {
    case = ready_case()
    case.sign_all()
    case.add_verified("medical", "2027-02-26", "2027-03-01")
    expect case.review(4, "reject").text_at("status") == "cleared"

    // The visa relied on the police clearance.
    expect case.review(2, "reject").int_at("signatures.size") == 0
    expect case.sign(case.verifier).text_at("error") == "not_valid"
  })
}

test "signatures outlast a rejection if a later copy covers the days that are left" with scenarios {
  (day_of_march, signatures) = each((5, 4), (20, 4), (21, 0))
  with_server(() => {
    case = open_case([medical]).with_contract()
    expect case.book("2027-03-04", "2027-03-20").status() == 200
    case.add_verified("medical", "2027-02-22", "2027-02-25")
    case.sign_all()
    wait(day * (day_of_march - 1))
    case.add_verified("medical", "2027-03-02", "2027-03-{day_of_march.zero_pad(2)}")
    expect case.review(1, "reject").int_at("signatures.size") == signatures
  })
}

test "a file isn't cleared under rules that have since changed" with scenarios {
  with_server(() => {
    case = ready_case()
    case.sign_all()
    shorter_visa = Step { ..uk_visa, validity_days: 80 }
    _ = enter_steps(case.agent, "uk", [passport, uk_police, shorter_visa, medical])
    expect case.file().text_at("status") == "rules_changed"
    expect case.sign(case.verifier).text_at("error") == "rules_changed"

    updated = case.set_destination("uk")
    expect updated.text_at("next_signer") == "verifier"
    case.sign_all()
  })
}
