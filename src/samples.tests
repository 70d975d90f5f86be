// Short ways to write the values that tests need.
import time
import ./calendar { Day, Period }
import ./light { DailyHours, Lighting, Lux }

pub fn day(text: Str) -> Day {
  (time.Date.parse(text) else panic("a test's dates are valid")).day_number()
}

pub fn period(first: Str, last: Str) -> Period { Period { first: day(first), last: day(last) } }

pub fn every_day(lux: Lux, hours: DailyHours) -> Lighting { Lighting { lux, hours: [hours; 7] } }
