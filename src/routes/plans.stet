// A file's plan. It's worked out for each request, so it's always for today and the current rules.
import error
import json { Json }
import time { Date }
import server/http { Request, SignedIn }
import server/verbs { Verbs }
import ../access
import ../days
import ../planner { Advice, Item, TooManyApplications }
import ../state { database }
import ../supply { TooShortLived }
import ../terms { FutureDate, Window }

pub fn add_routes(edit router: http.Router<Text>) { router.read("GET /files/:id/plan", show) }

const usual_window_days = 7

type WindowDays = Int where 1 <= it <= 36_500

data Wish is http.Query { not_before: FutureDate?, days: WindowDays? }

// What the caller leaves out comes from the booked window, unless that has passed.
fn Wish.start_and_length(self, booked: Window?, today: Date) -> (Date, Int) {
  var start = today, length = usual_window_days
  if booked is some(window) and window.last_day >= today {
    if window.first_day > today { start = window.first_day }
    length = time.days_between(start, window.last_day) + 1
  }

  if @not_before is some(day) {
    start = if day > today { day } else { today }
  }

  (start, @days else length)
}

data ItemView {
  document: Text,
  advice: Advice,
  number: Int?,
  apply_on: Date,
  issued_on: Date,
  valid_through: Date?,
}

data PlanView is Json { first_day: Date, last_day: Date?, documents: List<ItemView> }

fn show(caller: SignedIn<Text>, request: Request, id: Str, wish: Wish) -> PlanView {
  today = days.today(Clock.now())
  database.read(request, state => {
    file = access.open(state, access.viewer_for(state, caller), id, :read_details).file
    (start, length) = wish.start_and_length(file.terms.departure, today)
    plan = planner.plan(state.current_rules(file), file.documents, today, start, length) catch e {
      fail match e {
        TooShortLived(short) => no_window(short.document)
        TooManyApplications(_) =>
          error.conflict("That would take too many renewals.", code: "too_many_renewals")
      }
    }

    PlanView {
      first_day: days.date_of(plan.window.first),
      last_day: plan.last_day.map(day => days.date_of(day)),
      documents: plan.items.map(item_view),
    }
  })
}

fn no_window(document: Str) -> error.Error {
  refusal = error.conflict("That document can't last for so many days.", code: "no_window")
  error.with_field(refusal, document)
}

fn item_view(item: Item) -> ItemView {
  ItemView {
    document: item.certificate.document,
    advice: item.advice,
    number: item.number,
    apply_on: days.date_of(item.certificate.applied),
    issued_on: days.date_of(item.certificate.issued),
    valid_through: days.end_date(item.certificate.expires),
  }
}
