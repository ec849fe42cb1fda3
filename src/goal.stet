// The departure window that a plan is asked to find.
import ./days { Day, Span }

pub type Goal =
  // The first window of this many days, from that day on.
  | earliest(not_before: Day, length: Int)
  // What she can use of these booked days, or else the first later window of as many.
  | booking(Span)

pub fn Goal.not_before(self) -> Day {
  match self {
    :earliest(not_before, _) => not_before
    :booking(booked) => booked.first
  }
}

// How many days the window has, unless it's the end of a booking.
pub fn Goal.length(self) -> Int {
  match self {
    :earliest(_, length) => length
    :booking(booked) => booked.last - booked.first + 1
  }
}

// The window that she needs if it begins on this day.
pub fn Goal.window_from(self, first: Day) -> Span {
  if self is :booking(booked) and first <= booked.last { return Span { ..booked, first } }
  Span { first, last: first + @length() - 1 }
}

// The last day whose window ends by `last`.
pub fn Goal.last_start(self, last: Int) -> Int {
  at_full_length = last - @length() + 1
  if self is :booking(booked) and booked.last <= last { return max(at_full_length, booked.last) }
  at_full_length
}

// The window begins no sooner than was asked, and has at least all of the days.
pub spec fn Goal.is_met_in_full_by(self, window: Span) -> Bool {
  match self {
    :earliest(not_before, length) =>
      not_before <= window.first and window.last - window.first + 1 >= length
    :booking(booked) =>
      booked.first <= window.first and window.last - window.first >= booked.last - booked.first
  }
}

// The same, or else the window has the rest of the booking.
pub spec fn Goal.is_met_by(self, window: Span) -> Bool {
  @is_met_in_full_by(window)
    or (self is :booking(booked) and booked.has(window.first) and booked.last <= window.last)
}

// A window that begins on a booked day ends with the booking, and any other has just the full
// length.
pub spec fn Goal.is_met_exactly_by(self, window: Span) -> Bool {
  match self {
    :earliest(not_before, length) =>
      not_before <= window.first and window.last - window.first + 1 == length
    :booking(booked) => if window.first <= booked.last {
      booked.first <= window.first and window.last == booked.last
    } else {
      window.last - window.first == booked.last - booked.first
    }
  }
}
