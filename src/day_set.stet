// A set of days, kept as runs, so that its cost doesn't depend on how long they are.
import ./days { Day, Span }

// The spans are in order, and each has a day, and a gap before the next.
pub type DaySet { pub readonly spans: List<Span> = [] }
  claim are_apart(@spans)

spec fn are_apart(spans: [Span]) -> Bool {
  every at, span in spans {
    span.first <= span.last and every earlier in 0..at { spans[earlier].last + 1 < span.first }
  }
}

pub spec fn includes(spans: [Span], day: Int) -> Bool {
  any span in spans { span.first <= day <= span.last }
}

pub spec fn DaySet.has(self, day: Int) -> Bool { includes(@spans, day) }

// The spans may overlap, be empty and come in any order.
pub fn DaySet.of(spans: [Span]) -> DaySet {
  claim every day: Int { result.has(day) == includes(spans, day) }

  var merged = List<Span>()
  sorted = spans.sorted_by(it => it.first)
  for done, span in sorted {
    invariant every one in merged {
      every at in done..sorted.size { one.first <= sorted[at].first }
    }

    invariant every day: Int { includes(merged, day) == includes(sorted[..done], day) }

    if span.last < span.first { continue }
    if merged.last() is some(previous) and span.first <= previous.last + 1 {
      merged[merged.size - 1].last = max(previous.last, span.last)
    } else {
      merged.push(span)
    }
  }

  DaySet { spans: merged }
}

pub fn DaySet.between(first: Day, last: Day) -> DaySet {
  claim every day: Int { result.has(day) == (first <= day <= last) }

  DaySet.of([Span { first, last }])
}

pub fn DaySet.first(self) -> Day? {
  claim if result is some(first) { @has(first) }
  claim every day: Int {
    if @has(day) { result is some(first) and first <= day }
  }

  @spans.first()?.first
}

pub fn DaySet.last(self) -> Day? { @spans.last()?.last }

// Days in a row can't be in two spans, since there's a gap after each.
pub proof fn run_is_in_one_span(set: DaySet, first: Int, last: Int) {
  claim if first <= last and every day in first..=last { set.has(day) } {
    any span in set.spans { span.first <= first and last <= span.last }
  }

  prove every span in set.spans { not set.has(span.last + 1) }
}

pub fn DaySet.has_all(self, wanted: Span) -> Bool {
  claim if wanted.first <= wanted.last {
    result == every day in wanted.first..=wanted.last { @has(day) }
  }

  proof run_is_in_one_span(self, wanted.first, wanted.last)
  @spans.any(span => span.first <= wanted.first and wanted.last <= span.last)
}

// Returns the first day, from `day` on, that isn't in the set.
pub fn DaySet.first_gap_from(self, day: Day) -> Day {
  if @spans.first_where(span => span.has(day)) is some(span) { span.last + 1 } else { day }
}

pub fn DaySet.intersection(self, other: DaySet) -> DaySet {
  claim every day: Int { result.has(day) == (@has(day) and other.has(day)) }

  var spans = List<Span>(), mine = 0, theirs = 0
  while mine < @spans.size and theirs < other.spans.size {
    invariant every span in spans {
      (every at in mine..@spans.size { span.last + 1 < @spans[at].first })
        or (every at in theirs..other.spans.size { span.last + 1 < other.spans[at].first })
    }

    invariant every i, a in @spans {
      every j, b in other.spans {
        if i < mine or j < theirs {
          every day in max(a.first, b.first)..=min(a.last, b.last) { includes(spans, day) }
        }
      }
    }

    (a, b) = (@spans[mine], other.spans[theirs])
    shared = Span { first: max(a.first, b.first), last: min(a.last, b.last) }
    if shared.first <= shared.last { spans.push(shared) }
    if a.last < b.last { mine += 1 } else { theirs += 1 }
  }

  DaySet { spans }
}

pub fn DaySet.within(self, first: Day, last: Day) -> DaySet {
  claim every day: Int { result.has(day) == (@has(day) and first <= day <= last) }

  @intersection(DaySet.between(first, last))
}
