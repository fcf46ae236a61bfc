// Counting nights. A night lasts from noon to noon, local time, and is named by its evening's date.
import time { Date }
import zone

// The greatest age that a stale list may have without expiring.
pub type MaxAge = Int where it >= 0

pub fn night_at(local: zone.LocalTime) -> Date {
  // It's the date on the wall clock twelve hours earlier.
  claim result.day_number() == (local.date.day_number() * 24 + local.time.hour - 12).floor_div(24)

  if local.time.hour >= 12 { return local.date }
  local.date.plus_days(-1) else panic("the clock is within the calendar")
}

// Returns none if the last good run is dated after tonight. The clock was then wrong on one of the
// two nights, so the age can't be known.
pub fn age(last_good: Date, tonight: Date) -> Int? {
  claim (result is none) == (tonight.day_number() < last_good.day_number())
  claim if result is some(nights) {
    nights >= 0 and last_good.day_number() + nights == tonight.day_number()
  }

  nights = time.days_between(last_good, tonight)
  if nights < 0 { none } else { nights }
}

// Nothing expires without a `max_age`, and nor does a list whose age can't be known.
pub fn has_expired(last_good: Date, tonight: Date, max_age: MaxAge?) -> Bool {
  claim result == (max_age is some(most) and last_good.day_number() + most < tonight.day_number())

  max_age is some(most) and age(last_good, tonight) is some(nights) and nights > most
}
