// Brings a plan's new applications forward, so that she has days in hand. A document that comes
// sooner also runs out sooner, so each begins with all of the spare days, and gives back those that
// would leave a need unmet. The plan's own dates meet every need, so it never has to give back
// more.
import time { Date }
import ./attainable
import ./day_set { DaySet }
import ./days { Day, end_of_time, Span }
import ./destination { Name, Step }
import ./forecast { Forecast }
import ./needs { Needs }
import ./planner { Item, Plan }
import ./supply
import ./validity { Certificate }

pub type SpareDays = Int where 0 <= it <= 60

pub fn bring_forward(take planned: Plan, forecast: Forecast, spare_days: SpareDays) -> Plan {
  claim if spare_days == 0 { identical(result, old planned) }

  // She applies for nothing later, or more often.
  claim planner.asks_no_more(result.items, (old planned).items)

  // She can still leave in the same window. That holds because the new dates are checked.
  claim result.window == (old planned).window
  claim if spare_days > 0 {
    forecast.can_have(result.certificates())
      and attainable.can_leave(result.certificates(), forecast.destination, result.window)
  }

  if spare_days == 0 { return planned }

  (steps, window, today) = (forecast.destination.steps, planned.window, forecast.today)
  moves = settled(planned.items.map(item => Move.of(item, spare_days)), steps, window, today)
  moved = in_order(to_items(moves), steps)

  // A copy that she got early may be of no use on the plan's own dates. If it didn't count here,
  // she'd be told to apply for it again each time that she asked.
  unused = unused_on_file(moved, forecast)
  further = settled(with_unused(moves, unused, spare_days), steps, window, today)
  trimmed = planner.still_needed(
    steps,
    window,
    to_items(further),
    item => item.is_new() or unused.has(item),
  )

  items = if planner.applications(trimmed) < planner.applications(moved) { trimmed } else { moved }
  planner.checked_plan(forecast, window, items)
}

// The copies on file that aren't among these items, though they'd clear with them.
fn unused_on_file(items: [Item], forecast: Forecast) -> List<Item> {
  claim every item in result { item.origin is :on_file(_) }

  destination = forecast.destination
  unused = forecast.supplies
    .flat_map(source => copy source.on_file)
    .map(found => planner.item_on_file(destination.name, found))
    .filter(item => not items.has(item))
  held = validity.cleared(destination.steps, (items + unused).map(item => copy item.certificate))
  unused.filter(item => held.has(item.certificate))
}

// Starts again from the new dates, with the spare days that each application has left.
fn with_unused(moves: [Move], unused: [Item], spare_days: SpareDays) -> List<Move> {
  proved require every item in unused { item.origin is :on_file(_) }
  claim planner.asks_no_more(unmoved(result), unmoved(moves))

  unused.map(item => Move.of(item, 0))
    + moves.map(move => Move.of(move.to_item(), spare_days - move.days))
}

// Sorts by the day of application, with ties in the order of the steps.
fn in_order(items: [Item], steps: [Step]) -> List<Item> {
  claim planner.asks_no_more(result, items)

  items.sorted_by(item => {
    position = steps.find_where(step => step.document == item.certificate.document)
      else panic("each document has a step")
    (item.certificate.applied, position)
  })
}

// One of the plan's items, and how many days sooner it comes.
type Move { item: Item, days: SpareDays }

fn Move.of(item: Item, spare_days: SpareDays) -> Move {
  Move { item, days: if item.is_new() { spare_days } else { 0 } }
}

fn Move.is_for(self, step: Step) -> Bool { @item.certificate.document == step.document }

fn Move.processing(self) -> Span {
  Span { first: @item.certificate.applied - @days, last: @item.certificate.issued - @days }
}

fn Move.valid(self) -> Span {
  planned = @item.certificate.valid()
  Span {
    first: planned.first - @days,
    last: if planned.last < end_of_time { planned.last - @days } else { planned.last },
  }
}

// The days on which it's valid, or would be if it gave back some of its spare days.
fn Move.reach(self) -> Span { Span { ..@valid(), last: @item.certificate.expires } }

fn Move.last_until(edit self, day: Day) { @days = min(@days, @item.certificate.expires - day) }

fn Move.certificate(self) -> Certificate {
  Certificate {
    document: @item.certificate.document,
    applied: @processing().first,
    issued: @processing().last,
    expires: @valid().last,
  }
}

fn Move.to_item(self) -> Item { Item { ..@item, certificate: @certificate() } }

spec fn unmoved(moves: [Move]) -> [Item] { moves.map(move => move.item) }

fn to_items(moves: [Move]) -> List<Item> {
  claim planner.asks_no_more(result, unmoved(moves))

  moves.map(Move.to_item)
}

// Takes spare days back until every need is met. A copy that's held back may keep another step
// waiting, which then needs its other prerequisites for longer, so this goes in rounds.
fn settled(take moves: List<Move>, steps: [Step], window: Span, today: Date) -> List<Move> {
  claim unmoved(result) == unmoved(old moves)

  for step in steps { last_for_departure(edit moves, step, window) }
  loop {
    wait_for_prerequisites(edit moves, steps, today)
    days_before = moves.sum(it => Int(it.days))
    last_for_later_steps(edit moves, steps)
    if moves.sum(it => Int(it.days)) == days_before { return moves }
  }
}

fn last_for_departure(edit moves: List<Move>, step: Step, window: Span) {
  departure = supply.departure_days(step, window) else return
  at = copy_for(moves, step, departure) else panic("the plan has a copy to leave with")
  moves[at].last_until(departure.last)
}

// Finds a copy that's valid on all of these days, or else the latest that could be held back for
// them.
fn copy_for(moves: [Move], step: Step, wanted: Span) -> Int? {
  moves.find_where(it => it.is_for(step) and it.valid().covers(wanted))
    else moves.find_last_where(it => it.is_for(step) and it.reach().covers(wanted))
}

// From the first step on, each application waits for today, and for days on which its
// prerequisites can be valid.
fn wait_for_prerequisites(edit moves: List<Move>, steps: [Step], today: Date) {
  var reaches = Map<Name, DaySet>()
  for step in steps {
    possible = supply.issue_days(step, supply.days_with_all(step.requires, reaches), today)
    var spans = List<Span>()
    for edit move in moves {
      if not move.is_for(step) { continue }
      if move.days > 0 {
        planned = move.item.certificate.issued
        issued = possible.within(planned - move.days, planned).first()
          else panic("the plan's own day is possible")
        move.days = planned - issued
      }

      spans.push(move.reach())
    }

    reaches[step.document] = DaySet.of(spans)
  }
}

// From the last step back, copies are held back until they cover the days that others need them.
fn last_for_later_steps(edit moves: List<Move>, steps: [Step]) {
  var needs = Needs()
  for step in reverse steps {
    var left = needs.days_for(step)
    while left.last() is some(day) {
      // If no copy can reach this day, whatever needs it will wait in the next round.
      at = copy_for(moves, step, Span { first: day, last: day }) else break
      moves[at].last_until(day)
      left = left.within(-end_of_time, moves[at].valid().first - 1)
    }

    needs.add(step, moves.filter_map(it => if it.is_for(step) { it.processing() } else { none }))
  }
}
