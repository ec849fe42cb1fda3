// What a file's signers agree to.
import json { Json }
import time { Date }
import ./days { Span }
import ./destination { Destination }

pub data Person { id: Text, name: Text }

// The dinars and rials of the Gulf have three places.
pub type Money = Decimal(3)
pub type Amount = Money where 0 < it <= 1_000_000_000_000

pub type Currency = Text
  where it.size == 3 and it.bytes.all(byte => byte is 'A'..='Z'), "must be three capital letters"

pub type Period = hour | week | month | year

pub data Pay is Json { amount: Amount, currency: Currency, per: Period }

pub type Workplace = Text where not it.is_blank() and it.size <= 500, "must be 1 to 500 bytes"
pub type Months = Int where 1 <= it <= 1_200

pub data Contract { employer: Person, pay: Pay, workplace: Workplace, months: Months }

// A contract as callers send and see it, with the employer's name and not their id.
pub data Offer is Json { employer: Text, pay: Pay, workplace: Workplace, months: Months }

pub fn Contract.to_offer(self) -> Offer {
  Offer { employer: @employer.name, pay: @pay, workplace: @workplace, months: @months }
}

// A plan that starts from one of these ends within the calendar, which stops at the year 9999.
pub type FutureDate = Date where it.year <= 9_000, "is too far ahead"

// The days on which the nurse may leave.
pub data Window is Json { first_day: FutureDate, last_day: FutureDate }
  where first_day <= last_day, "can't end before it begins"

pub fn Window.span(self) -> Span {
  Span { first: @first_day.day_number(), last: @last_day.day_number() }
}

// The days on which she can still leave, or just the last one once the window has passed.
pub fn Window.days_left(self, today: Date) -> Span {
  booked = @span()
  Span { first: today.day_number().clamp(booked.first, booked.last), last: booked.last }
}

// The file has its own copy of the destination's rules, so what was signed can't change under it.
pub data Terms { destination: Destination, contract: Contract? = none, departure: Window? = none }
