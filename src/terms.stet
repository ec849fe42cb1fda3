// What a file's signers agree to.
import json { Json }
import time { Date }
import ./days { Span }
import ./destination { Destination }

// The days on which the nurse may leave.
pub data Window is Json { first_day: Date, last_day: Date }
  where first_day <= last_day, "can't end before it begins"

pub fn Window.span(self) -> Span {
  Span { first: @first_day.day_number(), last: @last_day.day_number() }
}

// The file has its own copy of the destination's rules, so what was signed can't change under it.
pub data Terms { destination: Destination, departure: Window? = none }
