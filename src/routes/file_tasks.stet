// What one person has to do about one file.
import json { Json }
import time { Date }
import ../access { Opened, Viewer }
import ../day_set { DaySet }
import ../days { Day, end_of_time }
import ../deadlines
import ../destination { Destination, Name, Step }
import ../document
import ../forecast { Forecast }
import ../placement { Capacity, Placement }
import ../planner { Item, Plan }
import ../spare { SpareDays }
import ../supply { Supply }
import ../terms { Window }
import ../validity { Certificate }
import ./plans { Wish }

pub data Late { first_day: Date }
pub data NoPlan { error: Text }
pub data Numbered { document: Text, number: Int }
pub data Expiry { document: Text, valid_through: Date, renew_by: Date }
pub data Chase { document: Text, number: Int, runs_out: List<Expiry> }
pub data Application { document: Text, apply_on: Date, waits_for: List<Name> }

pub type Work =
  | late(Late)
  | no_plan(NoPlan)
  | set_terms
  | chase(Chase)
  | apply(Application)
  | verify(Numbered)
  | sign

pub Work is Json { tag = :member("task") }

// `position` orders a file's tasks of one kind.
pub data Task { work: Work, due: Date?, position: Int = 0 }

// `rules` is the destination as the agency has it today.
pub fn list(
  opened: Opened,
  viewer: Viewer,
  rules: Destination,
  today: Date,
  through: Date,
  spare_days: SpareDays,
) -> List<Task> {
  proved require viewer.acts_as(opened.capacity, opened.file)

  // It has each signature and each verification that's waiting for the viewer, and no other.
  claim (any task in result { task.work is :sign })
    == (opened.file.can_be_signed(opened.file.revision, rules, today) and any capacity: Capacity {
      viewer.acts_as(capacity, opened.file) and opened.file.awaits(viewer.id, capacity)
    })

  claim every number: Int {
    has_verification(result, number)
      == (viewer.is_entitled_to(:review, opened.file)
        and not is_closed(opened.file, today)
        and awaits_verifier(opened.file, number, viewer.id))
  }

  // Only an agent or the nurse gets the rest, and only an agent is asked for terms.
  claim every task in result {
    task.work is :verify(_) | :sign
      or viewer.acts_as(:agent, opened.file)
      or (viewer.acts_as(:nurse, opened.file) and task.work is not :set_terms)
  }

  claim if is_closed(opened.file, today) { result.is_empty() }

  file = opened.file
  if file.is_withdrawn or has_left(file, today) { return [] }

  var found: List<Task> = match opened.capacity {
    :agent => preparations(file, rules, today, through, spare_days)
    :nurse =>
      preparations(file, rules, today, through, spare_days).filter(it => it.work is not :set_terms)
    :verifier => verifications(file, viewer.id)
    :employer | :compliance => []
  }

  file.check_signer(viewer.id, opened.capacity, rules, today) catch _ { return found }
  found.push(Task { work: :sign, due: file.terms.departure?.first_day })
  found
}

spec fn is_closed(file: Placement, today: Date) -> Bool {
  file.is_withdrawn
    or (file.signatures.size == 4
      and file.terms.departure is some(window)
      and window.last_day < today)
}

spec fn has_verification(tasks: [Task], number: Int) -> Bool {
  any task in tasks { task.work is :verify(named) and named.number == number }
}

// The document is issued and has had no review, and this person recorded neither it nor its issue.
spec fn awaits_verifier(file: Placement, number: Int, id: Str) -> Bool {
  1 <= number <= file.documents.size
    and file.documents[number - 1].review is :pending
    and file.documents[number - 1].recorded_by != id
    and file.documents[number - 1].issue is some(issue)
    and issue.recorded_by != id
}

fn has_left(file: Placement, today: Date) -> Bool {
  file.next_signer() is none and file.terms.departure is some(window) and window.last_day < today
}

fn preparations(
  file: Placement,
  rules: Destination,
  today: Date,
  through: Date,
  spare_days: SpareDays,
) -> List<Task> {
  claim every task in result { task.work is not :verify(_) | :sign }

  booked = file.terms.departure
  forecast = Forecast(rules, file.documents, today)
  wish = Wish { not_before: none, days: none, spare_days }

  var found = List<Task>()
  planned: Plan? = wish.plan(forecast, booked) catch refusal {
    found.push(Task { work: :no_plan(NoPlan { error: refusal.client_code() }), due: today })
    none
  }

  if needs_terms(file, planned, rules, today) { found.push(Task { work: :set_terms, due: today }) }

  plan = planned else return found
  if booked is some(window) and is_late(plan, window, today) {
    found.push(Task {
      work: :late(Late { first_day: days.date_of(plan.window.first) }),
      due: today,
    })
  }

  found.append(chases(plan, forecast))
  found.append(applications(plan, forecast, booked, through))
  found
}

fn needs_terms(file: Placement, planned: Plan?, rules: Destination, today: Date) -> Bool {
  lacks_terms = file.terms.contract is none or file.terms.departure is none
  has_applied_for_all = planned is some(plan) and not plan.items.any(Item.is_new)
  file.status(rules, today) is :rules_changed or (lacks_terms and has_applied_for_all)
}

fn is_late(plan: Plan, booked: Window, today: Date) -> Bool {
  booked.last_day < today or plan.window.first > booked.days_left(today).first
}

fn step_of(item: Item, forecast: Forecast) -> read Step {
  from forecast

  forecast.destination.step_for(item.certificate.document)
    else panic("a plan only has the destination's documents")
}

// The plan waits for these documents, though their processing time has ended.
fn chases(plan: Plan, forecast: Forecast) -> List<Task> {
  claim every task in result { task.work is :chase(_) }

  var found = List<Task>()
  for position, item in plan.items {
    (:wait, :on_file(number)) = (item.advice, item.origin) else continue
    step = step_of(item, forecast)
    applied = item.certificate.applied
    ended = applied + step.processing_days
    if ended >= forecast.today.day_number() { continue }

    chase = Chase { document: step.document, number, runs_out: expiries(step, applied, forecast) }
    found.push(Task { work: :chase(chase), due: days.date_of(ended), position })
  }

  found
}

// When each of the step's prerequisites runs out, for a copy that was applied for on this day.
fn expiries(step: Step, applied: Day, forecast: Forecast) -> List<Expiry> {
  forecast.supplies.filter_map(source => {
    if step.requires.has(source.step.document) { expiry(source, applied) } else { none }
  })
}

// How long the copies on file cover a prerequisite without a gap, from this day on. Returns none if
// that's for ever, or the day to renew it would be past the calendar's end.
fn expiry(source: Supply, from: Day) -> Expiry? {
  covered = DaySet.of(source.on_file.map(it => it.certificate.valid()))
  valid_through = try days.end_date(covered.first_gap_from(from) - 1)
  renew_by = try valid_through.plus_days(1 - source.step.processing_days)
  Expiry { document: source.step.document, valid_through, renew_by }
}

// The plan's new applications through this date. They're only due by a day if a window is booked.
fn applications(plan: Plan, forecast: Forecast, booked: Window?, through: Date) -> List<Task> {
  proved require plan.window.first <= end_of_time
  claim every task in result { task.work is :apply(_) }

  last_days = deadlines.of_plan(plan, forecast)
  held = document.cleared(forecast.destination, forecast.documents)
  var found = List<Task>()
  for position, item in plan.items {
    if not item.is_new() or item.certificate.applied > through.day_number() { continue }

    step = step_of(item, forecast)
    application = Application {
      document: step.document,
      apply_on: days.date_of(item.certificate.applied),
      waits_for: missing_prerequisites(step, held, forecast.today),
    }

    due: Date? = if booked is none {
      none
    } else {
      last_days[position].map(day => days.date_of(day))
    }

    found.push(Task { work: :apply(application), due, position })
  }

  found
}

fn missing_prerequisites(step: Step, held: [Certificate], today: Date) -> List<Name> {
  step.requires.filter(name => {
    not held.any(one => one.document == name and one.valid().has(today.day_number()))
  })
}

fn verifications(file: Placement, verifier_id: Str) -> List<Task> {
  claim every task in result { task.work is :verify(_) }
  claim every number: Int {
    has_verification(result, number)
      == (not file.is_withdrawn and awaits_verifier(file, number, verifier_id))
  }

  var found = List<Task>()
  for at, one in file.documents {
    if not one.awaits_review() { continue }
    number = at + 1
    file.check_verification(number, verifier_id) catch _ { continue }
    found.push(Task {
      work: :verify(Numbered { document: one.name, number }),
      due: file.terms.departure?.first_day,
      position: number,
    })
  }

  found
}
