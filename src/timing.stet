// Finds days to apply on that let one copy of a document meet all of its needs. Every copy begins
// as early as it can, and is put off only when it has to be: to wait for a prerequisite, or to last
// until it's needed. So none is later than in another plan with one copy of each. Copies on file
// come before new ones, so this also keeps each of those that any such plan can keep. Once that's
// decided, the delayed copies move to the last day that's in time.
import ./day_set { DaySet }
import ./days { Day, end_of_time, Span }
import ./destination { Name, Step }
import ./supply { Supply }
import ./validity { Certificate }

pub data Timing {
  issue_days: Map<Name, Day> = Map(),  // for each document that needs a new copy
  relied_on: List<Certificate> = [],   // the copies on file that those days keep usable
}

// From the last step back, each document is held to one copy, unless that would miss the window.
pub fn find(supplies: [Supply], window: Span) -> Timing {
  proved require supply.are_ordered(supplies)

  route = Route.of(supplies, window)
  var choices = supplies.map(Choice.earliest)
  for at in reverse 0..choices.size {
    var tried = copy choices
    tried[at].is_single = true
    if route.settle(edit tried) { choices = tried }
  }

  for at in reverse 0..choices.size {
    if choices[at].is_new() and choices[at].is_delayed { route.delay_to_last_day(edit choices, at) }
  }

  var found = Timing { relied_on: route.free }
  for at, choice in choices {
    if choice.on_file.first() is some(kept) {
      found.relied_on.push(kept)
    } else {
      found.issue_days[route.steps[at].document] = choice.new_issue
    }
  }

  found
}

// The copy of a document that's chosen so far. It's the first of `on_file`, or else a new one.
type Choice {
  on_file: List<Certificate>,  // those that aren't ruled out, in the order of their issue
  new_issue: Day,
  is_single: Bool = false,   // If not, we assume that a new copy is renewed as often as it takes.
  is_delayed: Bool = false,  // The new copy was put off so that it would last.
  chain: Int = 0,            // how many new copies put each other off, in turn, to reach this day
}

fn Choice.earliest(source: Supply) -> Choice {
  Choice {
    on_file: source.on_file.map(it => copy it.certificate).sorted_by(it => it.issued),
    new_issue: source.issue_days.first() else panic("a new copy can be had in the end"),
  }
}

fn Choice.is_new(self) -> Bool { @on_file.is_empty() }

fn Choice.processing(self, step: Step) -> Span {
  @on_file.first()?.processing()
    else Span { first: @new_issue - step.processing_days, last: @new_issue }
}

fn Choice.valid(self, step: Step) -> Span {
  @on_file.first()?.valid() else Span {
    first: @new_issue,
    last: if @is_single { validity.last_valid_day(step, @new_issue) } else { end_of_time },
  }
}

// Moves on to the first copy that's applied for on `day` or later.
fn Choice.wait_until(edit self, step: Step, day: Day, chain: Int) {
  @chain = if @is_new() { chain } else { 0 }
  @on_file.retain(it => it.applied >= day)
  @new_issue = max(@new_issue, day + step.processing_days)
}

// Moves on to the first copy that's still valid on `day`.
fn Choice.last_until(edit self, step: Step, day: Day, chain: Int) {
  @chain = if @is_new() { chain } else { 0 }
  @on_file.retain(it => it.expires >= day)
  if @is_single and step.validity_days is some(days) and @new_issue + days <= day {
    @new_issue = day - days + 1
    @is_delayed = true
  }
}

// Each list but the last has an item for each step.
type Route {
  window: Span,
  steps: List<Step>,
  requires: List<List<Int>>,
  free_days: List<DaySet>,  // when it's valid with no new application, even for a prerequisite
  free: List<Certificate>,  // the copies that are valid on those days, whatever their step
}

fn Route.of(supplies: [Supply], window: Span) -> Route {
  proved require supply.are_ordered(supplies)

  steps = supplies.map(source => copy source.step)
  on_file = supplies.flat_map(source => source.on_file.map(it => copy it.certificate))
  free = validity.cleared(steps, on_file)
  requires = steps.map(step => step.requires.map(document => {
    steps.find_where(it => it.document == document) else panic("a prerequisite is a step")
  }))

  free_days = steps.map(step => {
    DaySet.of(free.filter(it => it.document == step.document).map(it => it.valid()))
  })

  Route { window, steps, requires, free_days, free }
}

// Puts copies off until every need is met. Returns false if that misses the window.
fn Route.settle(self, edit choices: List<Choice>) -> Bool {
  loop {
    var has_moved = false
    for at, step in @steps {
      if supply.departure_days(step, @window) is some(needed)
          and choices[at].valid(step).last < needed.last {
        choices[at].last_until(step, needed.last, chain: 0)
        has_moved = true
      }

      for before in @requires[at] {
        if @put_off_either(edit choices, before, at) { has_moved = true }
      }

      // A chain that long has come back to a copy that it began with, and would never end.
      if choices[at].chain >= @steps.size { return false }
      if choices[at].valid(step).first > @window.first { return false }
    }

    if not has_moved { return true }
  }
}

// Puts off a step that's too early for its prerequisite, or a prerequisite that would expire too
// soon. Returns false if neither has to move.
fn Route.put_off_either(self, edit choices: List<Choice>, before: Int, after: Int) -> Bool {
  needed = choices[after].processing(@steps[after])
  first_gap = @free_days[before].first_gap_from(needed.first)
  valid = choices[before].valid(@steps[before])
  if first_gap > needed.last or (valid.has(first_gap) and valid.has(needed.last)) { return false }

  if first_gap < valid.first {
    choices[after].wait_until(@steps[after], valid.first, choices[before].chain + 1)
  } else {
    choices[before].last_until(@steps[before], needed.last, choices[after].chain + 1)
  }

  true
}

// A copy that only just lasts would have to be renewed if it came a day early, as it often will
// with cautious processing times. So it goes in as late as it can without another new document.
fn Route.delay_to_last_day(self, edit choices: List<Choice>, at: Int) {
  var stride = @window.first - choices[at].new_issue
  while stride > 0 {
    var tried = copy choices
    tried[at].new_issue += stride
    tried[at].chain = 0
    if @settle(edit tried) and tried.count(Choice.is_new) == choices.count(Choice.is_new) {
      choices = tried
    } else {
      stride /= 2
    }
  }
}
