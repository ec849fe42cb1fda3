// The second half of planning, which works back from the departure. Each document is covered on the
// days that it's needed, and the copies that do so add to the needs of their prerequisites.
import ./attainable
import ./day_set { DaySet }
import ./days { Day, end_of_time, Span }
import ./destination { is_ordered, Name, Step, Steps }
import ./forecast { Forecast }
import ./goal { Goal }
import ./needs { Needs }
import ./placement { max_documents }
import ./supply { OnFile, Supply }
import ./timing { Timing }
import ./validity { Certificate }

pub type Advice =
  | keep    // It's verified, and will do.
  | reuse   // The same, though it was obtained for another destination.
  | verify  // It's issued, and will do once it's verified.
  | wait    // It's being processed.
  | apply   // Apply as soon as its prerequisites allow.
  | delay   // Apply later than that, or it would expire too soon.
  | renew   // Apply for another, since an earlier copy doesn't last.

pub type Origin = on_file(number: Int) | new_application

pub data Item { advice: Advice, origin: Origin, certificate: Certificate }

pub fn Item.is_new(self) -> Bool { @origin is :new_application }

// Returns none for a new application.
pub fn Item.number(self) -> Int? {
  if @origin is :on_file(number) { number } else { none }
}

// `last_day` is how long the plan's documents keep the window open, or none if that's for good.
pub data Plan { window: Span, last_day: Int?, items: List<Item> }

// The file has no room for the applications that the plan would take.
pub data TooManyApplications {}

// Plans for the first window that meets the goal.
pub fn plan(forecast: Forecast, goal: Goal) -> Plan {
  require forecast.today.day_number() <= goal.not_before(), goal.length() >= 1
  claim if succeeds { is_workable(forecast.destination.steps, result) }

  // She can get the plan's documents, and they're valid whenever they're needed. This holds because
  // each plan is checked before it's returned.
  claim if succeeds {
    forecast.can_have(result.certificates())
      and attainable.can_leave(result.certificates(), forecast.destination, result.window)
  }

  // Her file has room for each application.
  claim if succeeds {
    forecast.documents.size + applications(result.items) <= max_documents
  }

  claim if succeeds {
    goal.is_met_exactly_by(result.window) and result.window.first <= end_of_time
  }

  // No documents that she could get would meet the goal any sooner.
  claim every copies: List<Certificate> {
    every window: Span {
      if succeeds
          and goal.is_met_by(window)
          and forecast.can_have(copies)
          and attainable.can_leave(copies, forecast.destination, window) {
        result.window.first <= window.first
      }
    }
  }

  // If she's told that there's no window, none would open one of the full length.
  claim every copies: List<Certificate> {
    every window: Span {
      if goal.is_met_in_full_by(window)
          and forecast.can_have(copies)
          and attainable.can_leave(copies, forecast.destination, window) {
        succeeds or fails TooManyApplications
      }
    }
  }

  window = supply.earliest_window(forecast.supplies, goal)
  items = fewest_items(forecast.destination.name, forecast.supplies, window)
  if forecast.documents.size + applications(items) > max_documents { fail TooManyApplications {} }
  checked_plan(forecast, window, items)
}

// Panics unless she can get these documents, and they're valid whenever they're needed.
pub fn checked_plan(forecast: Forecast, window: Span, take items: List<Item>) -> Plan {
  claim result.window == window and result.items == old items
  claim is_workable(forecast.destination.steps, result)
  claim forecast.can_have(result.certificates())
    and attainable.can_leave(result.certificates(), forecast.destination, window)

  steps = forecast.destination.steps
  planned = Plan { window, last_day: last_day_to_leave(steps, items, window), items }
  if not is_workable(steps, planned) { panic("the plan wouldn't clear the file") }
  if not items.all(item => item.is_attainable(forecast)) {
    panic("the plan counts on a document that she can't have")
  }

  planned
}

pub fn Plan.certificates(self) -> List<Certificate> { @items.map(item => copy item.certificate) }

fn Item.is_attainable(self, forecast: Forecast) -> Bool {
  claim if result {
    any step in forecast.destination.steps {
      attainable.is_new_copy(@certificate, step, forecast.today) or any held in forecast.documents {
        attainable.is_copy_on_file(
          @certificate, held, forecast.destination.name, step, forecast.today,
        )
      }
    }
  }

  (destination, today) = (forecast.destination, forecast.today)
  step = destination.step_for(@certificate.document) else return false
  match @origin {
    :new_application => attainable.is_new_copy(@certificate, step, today)
    :on_file(number) => forecast.documents.get(number - 1) is some(held)
      and attainable.is_copy_on_file(@certificate, held, destination.name, step, today)
  }
}

// Puts the plan's documents through the same tests that the real ones will have to pass.
fn is_workable(steps: Steps, planned: Plan) -> Bool {
  claim if result { validity.is_well_founded(steps, planned.certificates()) }
  claim if result {
    every step in steps {
      if step.needed_at_departure {
        validity.can_leave_with(step, planned.certificates(), planned.window)
      }
    }
  }

  held = validity.cleared(steps, planned.certificates())
  window = Span { ..planned.window, last: planned.last_day else planned.window.last }
  held.size == planned.items.size
    and window.last >= planned.window.last
    and validity.can_depart(steps, held, window)
}

// Steps wait for each other's copies only if that saves an application. Around a renewal that can't
// be avoided, it might even cost one.
fn fewest_items(destination: Str, supplies: [Supply], window: Span) -> List<Item> {
  proved require supply.are_ordered(supplies)

  // The first of these wins a tie. So the copy on file that's verified, or lasts longest, is only
  // passed over for another if that saves an application.
  found = timing.find(supplies, window)
  var timings: List<Timing> = [Timing {}, Timing { issue_days: found.issue_days }]
  if supplies.any(source => source.on_file.size > 1) { timings.push(found) }

  var options = List<List<Item>>()
  for timed in timings {
    items = choose_items(destination, supplies, window, timed) catch TooManyApplications(_) {
      continue
    }

    options.push(items)
  }

  options.min_by(items => applications(items)) else fail TooManyApplications {}
}

pub fn applications(items: [Item]) -> Int { items.count(Item.is_new) }

// How many times she applies for the document on this day or later.
spec fn applications_from(items: [Item], document: Str, day: Int) -> Int {
  items.count(item => {
    item.origin is :new_application
      and item.certificate.document == document
      and item.certificate.applied >= day
  })
}

// With the items of `now` in place of those of `was`, she applies for nothing later or more often.
pub spec fn asks_no_more(now: [Item], was: [Item]) -> Bool {
  every document: Name {
    every day: Int {
      applications_from(now, document, day) <= applications_from(was, document, day)
    }
  }
}

// Returns the items in the order of their applications, with a prerequisite first in a tie. `timed`
// suggests days of issue for new copies, and which copies on file to use.
fn choose_items(destination: Str, supplies: [Supply], window: Span, timed: Timing) -> List<Item> {
  proved require supply.are_ordered(supplies)

  var items = List<Item>(), needs = Needs()
  for source in reverse supplies {
    room = max_documents - applications(items)
    chosen = cover(destination, source, needs.days_for(source.step), window, timed, room)
    needs.add(source.step, chosen.map(item => item.certificate.processing()))
    items = chosen + items
  }

  apply_without_waiting(supplies, edit items)
  still_needed(supplies.map(source => copy source.step), window, items, Item.is_new)
}

// A step may have been timed for one copy of a prerequisite, when the plan has an earlier one too.
// If its advice is `apply`, even its earliest copy would last, so it has no reason to wait.
fn apply_without_waiting(supplies: [Supply], edit items: List<Item>) {
  var valid_days = Map<Name, DaySet>()
  for source in supplies {
    step = source.step
    var valid = List<Span>()
    for edit item in items {
      if item.certificate.document != step.document { continue }
      if item.advice is :apply {
        issued = source.issue_days_with(valid_days).first() else panic("its own day is one")
        item.certificate = new_certificate(step, issued)
      }

      valid.push(item.certificate.valid())
    }

    valid_days[step.document] = DaySet.of(valid)
  }
}

// Once a step goes in sooner, a renewal that was planned for it may have no use, and then nor
// may that renewal's own prerequisites. Of a document's copies that `may_go`, the last are tried
// first. Returns the rest in the order of their applications, with a prerequisite first in a tie.
pub fn still_needed(
  steps: [Step],
  window: Span,
  items: [Item],
  may_go: fn(Item) -> Bool,
) -> List<Item> {
  proved require is_ordered(steps)
  claim asks_no_more(result, items)

  var kept = List<Item>(), needs = Needs()
  for done, step in reverse steps {
    invariant asks_no_more(kept, items)
    invariant every item in kept {
      any later in done..steps.size { steps[later].document == item.certificate.document }
    }

    needed = needs.days_for(step)
    var copies = items.filter(item => item.certificate.document == step.document)
    for at in reverse 0..copies.size {
      invariant asks_no_more(copies, items)
      invariant every item in copies { item.certificate.document == step.document }

      if not may_go(copies[at]) { continue }
      others = copies[..at] + copies[at + 1..]
      if meets_needs(step, others, needed, window) { copies = others }
    }

    needs.add(step, copies.map(item => item.certificate.processing()))
    kept = copies + kept
  }

  kept.sorted_by(item => item.certificate.applied)
}

fn meets_needs(step: Step, copies: [Item], needed: DaySet, window: Span) -> Bool {
  held = copies.map(item => copy item.certificate)
  needed.spans.all(span => validity.first_gap(held, step.document, span) is none)
    and not validity.stops_departure(step, held, window)
}

// Chooses copies of one document for the days that other steps need it, and then for the departure.
fn cover(
  destination: Str,
  source: Supply,
  needed: DaySet,
  window: Span,
  timed: Timing,
  room: Int,
) -> List<Item> {
  step = source.step
  departure = supply.departure_days(step, window)
  last_needed: Day = departure?.last else needed.last() else panic("no step is idle")

  var chosen = List<Item>(), left = copy needed
  loop {
    // One copy has to be valid on all of these days.
    wanted = if left.first() is some(day) {
      Span { first: day, last: day }
    } else if departure is some(days)
        and not chosen.any(it => it.certificate.valid().covers(days)) {
      days
    } else {
      return chosen
    }

    // The timed copy goes before one on file, whose prerequisites might have to be renewed for it.
    finishing: Day? = if timed.issue_days.get(step.document) is some(day)
        and can_serve(source, day, wanted.first, last_needed) {
      day
    } else {
      none
    }

    item = if finishing is none and best_on_file(source, wanted, timed.relied_on) is some(found) {
      item_on_file(destination, found)
    } else {
      if applications(chosen) >= room { fail TooManyApplications {} }
      is_renewal = not chosen.is_empty() or not source.on_file.is_empty()
      new_item(source, widened(source, wanted, left, departure), is_renewal, finishing)
    }

    left = left.within(item.certificate.expires + 1, end_of_time)
    chosen.push(item)
  }
}

// Whether a new copy can be issued on this day, and would be valid from `first` to `last`.
fn can_serve(source: Supply, issued: Day, first: Day, last: Day) -> Bool {
  source.issue_days.has_all(Span { first: issued, last: issued })
    and issued <= first
    and last <= validity.last_valid_day(source.step, issued)
}

// A verified document is a surer thing than one that lasts longer.
fn best_on_file(source: Supply, wanted: Span, preferred: [Certificate]) -> OnFile? {
  source.on_file
    .filter(it => it.certificate.valid().covers(wanted))
    .max_by(
      it => (preferred.has(it.certificate), it.document.review is :verified, it.certificate.expires)
    )
}

pub fn item_on_file(destination: Str, found: OnFile) -> Item {
  advice: Advice = if found.document.issue is none {
    :wait
  } else if found.document.review is not :verified {
    :verify
  } else if found.document.obtained_for == destination {
    :keep
  } else {
    :reuse
  }

  Item { advice, origin: :on_file(found.number), certificate: found.certificate }
}

// Stretches `wanted` over each later need that the freshest possible copy would also meet, so that
// applying early never costs another copy of this document.
fn widened(source: Supply, wanted: Span, left: DaySet, departure: Span?) -> Span {
  freshest = source.issue_days.within(-end_of_time, wanted.first).last()
    else panic("the forecast has a copy for each day that's needed")
  reach = validity.last_valid_day(source.step, freshest)
  if departure is some(days) and days.last <= reach { return Span { ..wanted, last: days.last } }

  Span { ..wanted, last: left.within(wanted.first, reach).last() else wanted.last }
}

// Plans an application whose document is valid on all of the `wanted` days. Unless its issue is
// `timed`, it goes in on the first day that it can if the document would last, and otherwise on the
// last day that's in time. Days that need no new prerequisite come first, so that one in hand is
// used before it expires.
fn new_item(source: Supply, wanted: Span, is_renewal: Bool, timed: Day?) -> Item {
  step = source.step
  too_early: Day = if step.validity_days is some(days) { wanted.last - days } else { -end_of_time }
  for possible in [source.easy_issue_days, source.issue_days] {
    workable = possible.within(too_early + 1, wanted.first)
    (some(first), some(last)) = (workable.first(), workable.last()) else continue
    is_delayed = possible.first() != first
    issued = timed else if is_delayed { last } else { first }
    return Item {
      advice: if is_renewal { :renew } else if is_delayed { :delay } else { :apply },
      origin: :new_application,
      certificate: new_certificate(step, issued),
    }
  }

  panic("the forecast has a copy for each day that's needed")
}

fn new_certificate(step: Step, issued: Day) -> Certificate {
  Certificate {
    document: step.document,
    applied: issued - step.processing_days,
    issued,
    expires: validity.last_valid_day(step, issued),
  }
}

// Returns none if the departure's documents never expire.
fn last_day_to_leave(steps: [Step], items: [Item], window: Span) -> Int? {
  var limits = List<Int>()
  for step in steps {
    if not step.needed_at_departure { continue }
    in_hand = items.filter(item => {
      item.certificate.document == step.document and item.certificate.issued <= window.first
    })

    expires = in_hand.map(item => item.certificate.expires).max() else panic("each need is met")
    if expires < end_of_time { limits.push(expires - step.margin_days) }
  }

  limits.min()
}
