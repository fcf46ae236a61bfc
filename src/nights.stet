// Counting nights. A night lasts from noon to noon, local time, and is named by its evening's date.
import time { Date }
import zone

pub fn night_at(local: zone.LocalTime) -> Date {
  // It's the date on the wall clock twelve hours earlier.
  claim result.day_number() == (local.date.day_number() * 24 + local.time.hour - 12).floor_div(24)

  if local.time.hour >= 12 { return local.date }
  local.date.plus_days(-1) else panic("the clock is within the calendar")
}

// Returns none if the last good run is dated after tonight. The clock was then wrong on one of the
// two nights, so the age can't be known.
pub fn age(last_good: Date, tonight: Date) -> Int? {
  claim (result is none) == (tonight.day_number() < last_good.day_number())
  claim if result is some(nights) {
    nights >= 0 and last_good.day_number() + nights == tonight.day_number()
  }

  nights = time.days_between(last_good, tonight)
  if nights < 0 { none } else { nights }
}
