// A set of days, kept as runs, so that its cost doesn't depend on how long they are.
import ./days { Day, Span }

// The spans are in order, and each has a day, and a gap before the next.
pub type DaySet { pub readonly spans: List<Span> = [] }

// The spans may overlap, be empty and come in any order.
pub fn DaySet.of(spans: [Span]) -> DaySet {
  var merged = List<Span>()
  for span in spans.sorted_by(it => it.first) {
    if span.last < span.first { continue }
    if merged.last() is some(previous) and span.first <= previous.last + 1 {
      merged[merged.size - 1].last = max(previous.last, span.last)
    } else {
      merged.push(span)
    }
  }

  DaySet { spans: merged }
}

pub fn DaySet.between(first: Day, last: Day) -> DaySet { DaySet.of([Span { first, last }]) }

pub fn DaySet.first(self) -> Day? { @spans.first()?.first }

pub fn DaySet.last(self) -> Day? { @spans.last()?.last }

pub fn DaySet.has_all(self, wanted: Span) -> Bool {
  @spans.any(span => span.first <= wanted.first and wanted.last <= span.last)
}

// Returns the first day, from `day` on, that isn't in the set.
pub fn DaySet.first_gap_from(self, day: Day) -> Day {
  if @spans.first_where(span => span.has(day)) is some(span) { span.last + 1 } else { day }
}

pub fn DaySet.intersection(self, other: DaySet) -> DaySet {
  var spans = List<Span>(), mine = 0, theirs = 0
  while mine < @spans.size and theirs < other.spans.size {
    (a, b) = (@spans[mine], other.spans[theirs])
    shared = Span { first: max(a.first, b.first), last: min(a.last, b.last) }
    if shared.first <= shared.last { spans.push(shared) }
    if a.last < b.last { mine += 1 } else { theirs += 1 }
  }

  DaySet { spans }
}

pub fn DaySet.within(self, first: Day, last: Day) -> DaySet {
  @intersection(DaySet.between(first, last))
}
