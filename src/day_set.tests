type Near = Int where 0 <= it <= 20

fn set_of(pairs: [(Near, Near)]) -> DaySet {
  DaySet.of(pairs.map(((first, last)) => Span { first, last }))
}

fn is_among(pairs: [(Near, Near)], day: Int) -> Bool {
  pairs.any(((first, last)) => first <= day <= last)
}

test "an intersection has the days that both sets have" (
  a: List<(Near, Near)>,
  b: List<(Near, Near)>,
) {
  both = set_of(a).intersection(set_of(b))
  expected = List.filled_by(21, day => day).filter(day => is_among(a, day) and is_among(b, day))
  expect both.first() == expected.first() and both.last() == expected.last()
  for first in 0..=20 {
    expect both.first_gap_from(first)
      == List.filled_by(22, day => day).first_where(day => day >= first and not expected.has(day))
    for last in first..=20 {
      count = expected.count(day => first <= day <= last)
      expect both.has_all(Span { first, last }) == (count == last - first + 1)
    }
  }
}
