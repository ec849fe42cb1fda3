// What spare days change in a plan and in a worklist, and what they leave alone.
import server/scenarios
import ../scenes { on, open_case, police, slow_visa, tasks_of, three_steps, with_server }

test "spare days bring an application forward, but not to before today or its prerequisites"
    with scenarios {
  with_server(() => {
    case = open_case(three_steps).with_booking(60, 66)
    expect case.plan("spare_days=7").in_full() == [
      "60 to 82",
      "apply police 0 by 34, valid 5 to 49",
      "apply visa 5 by 39, valid 26 to 115",
      "delay medical 50 by 57, valid 53 to 82",
    ]
    expect case.plan().window() == "60 to 89"
    expect case.ask_for_plan("spare_days=0").body == case.ask_for_plan().body
  })
}

test "spare days move a prerequisite first, whether the window is booked or asked for"
    with scenarios {
  with_server(() => {
    case = open_case(three_steps)
    expected: List<Text> = [
      "150 to 169",
      "delay police 114 by 124, valid 119 to 163",
      "delay visa 119 by 129, valid 140 to 229",
      "delay medical 137 by 147, valid 140 to 169",
    ]
    expect case.plan("not_before={on(150)}&spare_days=10").in_full() == expected
    _ = case.book(on(150), on(156))
    expect case.plan("spare_days=10").in_full() == expected
    expect case.plan().outline()
      == "delay police 124 by 124, delay visa 129 by 129, delay medical 147 by 147"
  })
}

test "a plan with spare days is in the order of its new dates, and then of the steps"
    with scenarios {
  with_server(() => {
    case = open_case(three_steps).with_booking(27, 33)
    expect case.plan().outline() == "apply police 0 by 1, apply visa 5 by 6, delay medical 24 by 24"
    expect case.plan("spare_days=21").in_full() == [
      "27 to 35",
      "apply police 0 by 1, valid 5 to 49",
      "delay medical 3 by 24, valid 6 to 35",
      "apply visa 5 by 6, valid 26 to 115",
    ]
    expect case.plan("spare_days=19").outline()
      == "apply police 0 by 1, apply visa 5 by 6, delay medical 5 by 24"
  })
}

test "with spare days, a step still waits for a prerequisite that's being processed"
    with scenarios {
  with_server(() => {
    case = open_case(three_steps).with_booking(60, 66)
    _ = case.record("police", on(-2))
    expect case.plan("spare_days=7").in_full() == [
      "60 to 82",
      "wait police -2, valid 3 to 47",
      "apply visa 3 by 39, valid 24 to 113",
      "delay medical 50 by 57, valid 53 to 82",
    ]
  })
}

test "spare days move a renewal, and no document on file" with scenarios {
  with_server(() => {
    case = open_case([police, slow_visa]).with_booking(60, 66)
    case.add_verified("police", on(-20), on(-15))
    _ = case.record("visa", on(-10))
    same: List<Text> = [
      "60 to 139",
      "keep police -20, valid -15 to 29",
      "wait visa -10, valid 50 to 139",
    ]
    expect case.plan().in_full() == same + ["renew police 25 by 25, valid 30 to 74"]
    expect case.plan("spare_days=7").in_full() == same + ["renew police 18 by 25, valid 23 to 67"]
  })
}

test "spare days never let a document run out before the booked window ends" with scenarios {
  with_server(() => {
    case = open_case(three_steps).with_booking(60, 66)
    for spare_days in [23, 24, 60] {
      dates = case.plan("spare_days={spare_days}").in_full()
      expect dates[0] == "60 to 66" and dates[3] == "delay medical 34 by 57, valid 37 to 66"
    }
  })
}

test "spare days don't change a plan that has none to give, or one that's refused" with scenarios {
  with_server(() => {
    ana = open_case(three_steps).with_booking(10, 16)
    bea = ana.for_nurse("bea").with_booking(60, 100)
    for case in [ana, bea] {
      expect case.ask_for_plan("spare_days=7").body == case.ask_for_plan().body
    }

    expect ana.ask_for_plan("spare_days=7").text_at("first_day") == on(26)
    refused = bea.ask_for_plan("spare_days=7")
    expect refused.status() == 409 and refused.text_at("error") == "no_window"
  })
}

test "spare days are a whole number up to 60, and asking for them changes nothing" with scenarios {
  with_server(() => {
    case = open_case(three_steps).with_booking(60, 66)
    expect case.set_contract().status() == 200
    (file, history) = (case.file().body, case.history().body)
    for path in ["{case.path}/plan", "/worklist"] {
      for value in ["-1", "61", "1.5", "week", ""] {
        expect case.nurse.get("{path}?spare_days={value}").status() == 400
      }

      expect case.nurse.get("{path}?spare_days=60").status() == 200
    }

    expect case.employer.get("{case.path}/plan?spare_days=7").status() == 403
    expect case.file().body == file and case.history().body == history
  })
}

test "with spare days, an application is on the worklist sooner, and is due as before"
    with scenarios {
  with_server(() => {
    case = open_case(three_steps).with_booking(60, 66)
    first_two: List<Text> = [
      "ana apply police on 0 [] due 34",
      "ana apply visa on 5 [police] due 39",
    ]
    for reader in [case.nurse, case.agent] {
      expect tasks_of(reader, "spare_days=7&through={on(50)}")
        == first_two + ["ana apply medical on 50 [] due 57"]
      expect tasks_of(reader, "spare_days=7&through={on(49)}") == first_two
      expect tasks_of(reader, "through={on(50)}") == first_two
      expect tasks_of(reader, "spare_days=60&through={on(50)}")
        == first_two + ["ana apply medical on 34 [] due 57"]
      expect reader.get("/worklist?spare_days=0&through={on(57)}").body
        == reader.get("/worklist?through={on(57)}").body
    }
  })
}

test "spare days change no other kind of task" with scenarios {
  with_server(() => {
    ana = open_case(three_steps).with_booking(10, 16)
    bea = ana.for_nurse("bea").with_booking(60, 100)
    expect ana.agent.get("/worklist?spare_days=7").body == ana.agent.get("/worklist").body

    cai = ana.for_nurse("cai")
    _ = (cai.record("police", on(-9), on(-4)), cai.record("visa", on(-4)))
    _ = (cai.record("medical", on(-5)), bea.record("police", on(-9), on(-4)))
    expect tasks_of(ana.agent).has("cai chase medical #3 due -2")
    expect tasks_of(ana.agent).has("cai set_terms due 0") and tasks_of(ana.verifier).size == 2
    for reader in [ana.agent, ana.verifier] {
      expect tasks_of(reader, "spare_days=60") == tasks_of(reader)
    }
  })
}
