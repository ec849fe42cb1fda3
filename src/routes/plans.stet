// A file's plan. It's worked out for each request, so it's always for today and the current rules.
import error
import json { Json }
import time { Date }
import server/http { Request, SignedIn }
import server/verbs { Verbs }
import ../access { Viewer }
import ../attainable
import ../days { Day, Span }
import ../deadlines
import ../destination { Destination }
import ../forecast { Forecast }
import ../goal { Goal }
import ../placement { Placement }
import ../planner { Advice, Item, Plan, TooManyApplications }
import ../spare { SpareDays }
import ../state { database, State }
import ../supply { TooShortLived }
import ../terms { FutureDate, Window }
import ../validity { Certificate }

pub fn add_routes(edit router: http.Router<Text>) { router.read("GET /files/:id/plan", show) }

const usual_window_days = 7

pub type WindowDays = Int where 1 <= it <= 36_500

pub data Wish is http.Query {
  not_before: FutureDate?,
  days: WindowDays?,
  spare_days: SpareDays = 0,
}

// What the caller leaves out comes from the booked window, unless that has passed.
fn Wish.goal(self, booked: Window?, today: Date) -> Goal {
  usual: Goal = if booked is some(window) and window.last_day >= today {
    :booking(window.days_left(today))
  } else {
    :earliest(not_before: today.day_number(), length: usual_window_days)
  }

  if @not_before is none and @days is none { return usual }

  not_before: Day = @not_before?.day_number() else usual.not_before()
  :earliest(not_before: max(not_before, today.day_number()), length: @days else usual.length())
}

// The plan behind both a reply and a worklist's tasks. It fails with the refusal to send.
pub fn Wish.plan(self, forecast: Forecast, booked: Window?) -> Plan {
  usual = planner.plan(forecast, @goal(booked, forecast.today)) catch e {
    fail match e {
      TooShortLived(short) => no_window(short.document)
      TooManyApplications(_) => error.conflict(
        "The file has no room for that many applications.",
        code: "too_many_renewals",
      )
    }
  }

  spare.bring_forward(usual, forecast, @spare_days)
}

fn no_window(document: Str) -> error.Error {
  refusal = error.conflict("That document can't last for so many days.", code: "no_window")
  error.with_field(refusal, document)
}

pub data ItemView {
  document: Text,
  advice: Advice,
  number: Int?,
  apply_on: Date,
  apply_by: Date?,
  issued_on: Date,
  valid_through: Date?,
}

pub data PlanView is Json { first_day: Date, last_day: Date?, documents: List<ItemView> }

fn show(caller: SignedIn<Text>, request: Request, id: Str, wish: Wish) -> PlanView {
  today = days.today(Clock.now())
  database.read(
    request,
    state => plan_for(state, access.viewer_for(state, caller), id, wish, today),
  )
}

pub fn plan_for(state: State, viewer: Viewer, id: Str, wish: Wish, today: Date) -> PlanView {
  claim if succeeds { viewer.has_right(state, id, :read_details) }

  file = access.open(state, viewer, id, :read_details).file
  plan_view(state.current_rules(file), file, wish, today)
}

// The day is booked and hasn't passed, and she can get these copies, which are valid from then
// until the booking ends.
spec fn can_use_booking(
  day: Day,
  copies: [Certificate],
  rules: Destination,
  file: Placement,
  today: Date,
) -> Bool {
  file.terms.departure is some(booked)
    and booked.span().has(day)
    and day >= today.day_number()
    and attainable.can_have(copies, rules, file.documents, today)
    and attainable.can_leave(copies, rules, Span { ..booked.span(), first: day })
}

fn plan_view(rules: Destination, file: Placement, wish: Wish, today: Date) -> PlanView {
  // Unless she asks for other days, the plan is for the first booked day that she can still use.
  claim if succeeds and wish.not_before is none and wish.days is none {
    every copies: List<Certificate> {
      every day: Day {
        if can_use_booking(day, copies, rules, file, today) { result.first_day.day_number() <= day }
      }
    }
  }

  claim if succeeds and wish.not_before is none and wish.days is none {
    if file.terms.departure is some(booked) and result.first_day <= booked.last_day {
      any copies: List<Certificate> {
        can_use_booking(result.first_day.day_number(), copies, rules, file, today)
      }
    }
  }

  forecast = Forecast(rules, file.documents, today)
  plan = wish.plan(forecast, file.terms.departure)
  last_days = deadlines.of_plan(plan, forecast)
  PlanView {
    first_day: days.date_of(plan.window.first),
    last_day: plan.last_day.map(day => days.date_of(day)),
    documents: List.filled_by(plan.items.size, at => item_view(plan.items[at], last_days[at])),
  }
}

fn item_view(item: Item, apply_by: Day?) -> ItemView {
  ItemView {
    document: item.certificate.document,
    advice: item.advice,
    number: item.number(),
    apply_on: days.date_of(item.certificate.applied),
    apply_by: apply_by.map(day => days.date_of(day)),
    issued_on: days.date_of(item.certificate.issued),
    valid_through: days.end_date(item.certificate.expires),
  }
}
