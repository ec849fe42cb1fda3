// Which window a plan is for, its deadlines, and following it to a departure.
import server/scenarios { day, wait }
import ../scenes {
  Case, day_of, enter_steps, medical, on, open_case, passport, police, ready_case, slow_visa, Step,
  tasks_of, three_steps, uk_police, uk_visa, visa, with_server,
}

// The police clearance that the visa needed has since expired.
fn Case.with_visa_through_day_19(self) -> Case {
  @add_verified("police", on(-101), on(-96))
  @add_verified("visa", on(-91), on(-70))
  self
}

test "the plan is for the booked window, unless another is asked for" with scenarios {
  with_server(() => {
    case = ready_case()
    expect case.ask_for_plan().text_at("first_day") == "2027-03-10"
    expect not case.ask_for_plan().contains("renew")
    expect case.ask_for_plan("days=18").text_at("documents.3.advice") == "renew"
    expect case.ask_for_plan("not_before=2020-01-01").text_at("first_day") == "2027-03-01"
    expect case.ask_for_plan("not_before=9000-12-31").text_at("first_day") == "9000-12-31"
    expect case.ask_for_plan("not_before=9999-12-31").status() == 400
    expect case.ask_for_plan("days=31").text_at("field") == "medical"
    expect case.employer.get("{case.path}/plan").status() == 403
  })
}

test "a medical that comes a day into the booking doesn't cost her the rest of it" with scenarios {
  with_server(() => {
    case = open_case(three_steps).with_contract().with_visa_through_day_19()
    _ = (case.book(on(2), on(19)), case.record("medical", on(0)))
    for query in ["", "spare_days=7"] {
      expect case.plan(query).in_full() == [
        "3 to 19",
        "keep police -101, valid -96 to -52",
        "keep visa -91, valid -70 to 19",
        "wait medical 0, valid 3 to 32",
      ]
    }

    expect tasks_of(case.nurse) == ["ana late to 3 due 0"]
    for query in ["days=18", "not_before={on(2)}"] {
      expect case.ask_for_plan(query).text_at("first_day") == on(26)
    }

    first_day = on(3)
    for _ in 0..3 {
      wait(day)
      while case.follow_plan(first_day) {}
    }

    case.sign_all()
  })
}

test "a plan applies for what the rest of the booking lacks, if her other papers last"
    with scenarios {
  with_server(() => {
    case = open_case(three_steps).with_contract().with_visa_through_day_19().with_booking(0, 19)
    expect case.plan().window() == "3 to 19"
    expect case.plan().outline() == "keep police -101, keep visa -91, apply medical 0 by 0"
    expect tasks_of(case.nurse) == ["ana late to 3 due 0", "ana apply medical on 0 [] due 0"]

    _ = case.book(on(0), on(20))
    expect case.ask_for_plan().text_at("first_day") == on(26)
  })
}

test "nothing is renewed to last beyond the booking" with scenarios {
  steps = [Step { ..visa, requires: none, processing_days: 2 }, medical]
  with_server(() => {
    case = open_case(steps)
    case.add_verified("visa", on(-72), on(-70))
    _ = case.book(on(2), on(19))
    expect case.plan().window() == "3 to 19"
    expect case.plan().outline() == "keep visa -72, apply medical 0 by 0"
  })
}

test "what a request for a plan leaves out comes from the booking" with scenarios {
  with_server(() => {
    case = open_case([medical]).with_booking(60, 90)
    for query in ["", "not_before={on(100)}"] {
      expect case.ask_for_plan(query).text_at("error") == "no_window"
    }

    shorter = case.plan("days=30")
    expect day_of(shorter.first_day) == 60 and shorter.outline() == "delay medical 57 by 57"

    later = case.with_booking(60, 89).plan("not_before={on(100)}")
    expect day_of(later.first_day) == 100 and later.outline() == "delay medical 97 by 97"
  })
}

test "a document is kept for the rest of a booking only if it lasts for its margin too"
    with scenarios {
  with_server(() => {
    case = open_case([Step { ..visa, requires: none, margin_days: 10 }, medical])
    case.add_verified("visa", on(-81), on(-60))
    kept = case.with_booking(0, 19).plan()
    expect day_of(kept.first_day) == 3 and kept.outline() == "keep visa -81, apply medical 0 by 0"

    renewed = case.with_booking(0, 20).plan()
    expect day_of(renewed.first_day) == 21
    expect renewed.outline() == "renew visa 0 by 0, delay medical 18 by 18"
  })
}

test "a plan is as long as a booking that she'd miss, and is refused if that's too long"
    with scenarios {
  with_server(() => {
    case = open_case(three_steps).with_booking(10, 16)
    expect case.plan().window().starts_with("26 to ")
    expect case.plan().in_full() == case.plan("not_before={on(10)}&days=7").in_full()

    _ = case.book(on(60), on(100))
    expect case.ask_for_plan().text_at("error") == "no_window"
  })
}

test "a plan that would take too many renewals is refused" with scenarios {
  with_server(() => {
    case = open_case()
    daily_police = Step { ..uk_police, validity_days: 1 }
    slowest_visa = Step { ..uk_visa, processing_days: 300 }
    _ = enter_steps(case.agent, "uk", [passport, daily_police, slowest_visa, medical])
    expect case.ask_for_plan().text_at("error") == "too_many_renewals"
  })
}

test "a plan gives the last day to apply, for the window that was asked for" with scenarios {
  with_server(() => {
    case = open_case(three_steps).with_booking(60, 66)
    expect case.plan().outline()
      == "apply police 0 by 34, apply visa 5 by 39, delay medical 57 by 57"
    expect case.plan("not_before={on(0)}").outline()
      == "apply police 0 by 0, apply medical 0 by 23, apply visa 5 by 5"
  })
}

test "a deadline may cost a renewal, and a document that's kept has none" with scenarios {
  with_server(() => {
    case = open_case(three_steps).with_booking(60, 66)
    case.add_verified("police", on(-20), on(-15))
    expect case.plan().outline() == "keep police -20, apply visa 0 by 39, delay medical 57 by 57"
  })
}

test "only a document's first new application has a deadline" with scenarios {
  with_server(() => {
    case = open_case([police, slow_visa, medical]).with_booking(80, 86)
    expect case.plan().outline()
      == "apply police 0 by 15, apply visa 5 by 20, renew police 45, delay medical 77 by 77"
  })
}

test "a renewal is due in time for a document that's being processed" with scenarios {
  with_server(() => {
    case = open_case([police, slow_visa, medical]).with_booking(60, 66)
    case.add_verified("police", on(-20), on(-15))
    _ = case.record("visa", on(-10))
    expect case.plan().outline()
      == "keep police -20, wait visa -10, renew police 25 by 25, delay medical 57 by 57"
  })
}

test "a nurse who follows her plan is cleared for the window that it gave" with scenarios {
  with_server(() => {
    var case = open_case()
    plan = case.ask_for_plan()
    expect plan.text_at("last_day") == "2027-06-12"
    expect plan.text_at("documents.3.advice") == "delay"

    for days_waited in [0, 5, 9, 57, 3] {
      wait(day * days_waited)
      case = case.logged_in_again()
      while case.follow_plan("2027-05-14") {}
    }

    _ = case.set_contract()
    _ = case.book(plan.text_at("first_day"), plan.text_at("last_day"))
    case.sign_all()
  })
}

test "a nurse who follows her plan for a late departure gets just one visa" with scenarios {
  with_server(() => {
    var case = open_case()
    seminar = Step { document: "seminar", requires: ["visa"], processing_days: 1, reusable: false }
    steps = [Step { ..visa, requires: none }, seminar]
    expect enter_steps(case.agent, "uk", steps).status() == 200
    expect case.set_destination("uk").status() == 200
    expect case.book("2027-09-17", "2027-09-23").status() == 200  // in 200 days

    for days_waited in [0, 178, 21, 1] {
      wait(day * days_waited)
      case = case.logged_in_again()
      while case.follow_plan("2027-09-17") {}
    }

    expect case.file().int_at("documents.size") == 2
    _ = case.set_contract()
    case.sign_all()
  })
}

test "a nurse who waits until a deadline still leaves on time, and is late a day after"
    with scenarios {
  with_server(() => {
    ana = open_case(three_steps).with_booking(60, 66)
    _ = ana.for_nurse("bea").with_booking(60, 66)
    first_day = on(60)

    wait(day * 34)
    var case = ana.logged_in_again()
    expect tasks_of(case.nurse).first() == "ana apply police on 0 [] due 0"
    expect case.follow_plan(first_day)

    wait(day)
    expect tasks_of(case.agent).filter(it => it.contains("late")) == ["bea late to 26 due 0"]

    for days_waited in [4, 18, 3] {
      wait(day * days_waited)
      case = case.logged_in_again()
      while case.follow_plan(first_day) {}
    }

    _ = case.set_contract()
    case.sign_all()
    expect on(0) == first_day
  })
}
