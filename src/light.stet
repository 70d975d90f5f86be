// How much light falls on an object during its stays in cases and on loan.
import ./calendar { Day, Period }

// Hours have two decimal places, so lux-hours do too, and no amount of light is ever rounded.
pub type LuxHours = Decimal(2)
pub type Budget = LuxHours where it >= 0
pub type Hours = Decimal(2)
pub type DailyHours = Hours where 0 <= it <= 24

// Far brighter than the sun, yet the light of every day in the calendar still fits in a LuxHours.
pub type Lux = Int where 0 <= it <= 1_000_000_000, "must be from 0 to 1,000,000,000"

// The hours are those of each weekday, from Monday.
pub data Lighting { lux: Lux, hours: [DailyHours; 7] }

pub const dark = Lighting { lux: 0, hours: [0; 7] }

pub data Stay { days: Period, lighting: Lighting }

// What "light" means in claims: lux times hours, day by day, in hundredths of a lux-hour.
pub spec fn light_on(stays: [Stay], day: Int) -> Int {
  claim result >= 0

  stays.sum(stay => stay_light_on(stay, day))
}

spec fn stay_light_on(stay: Stay, day: Int) -> Int {
  claim result >= 0

  if stay.days.first <= day <= stay.days.last { day_light(stay.lighting, day) } else { 0 }
}

pub spec fn day_light(lighting: Lighting, day: Int) -> Int {
  claim result >= 0

  lighting.lux * lighting.hours[(day + 3).floor_mod(7)].units
}

// The light from the day `first` through the day `last`.
pub spec fn light_over(stays: [Stay], first: Int, last: Int) -> Int {
  decreases last - first + 1
  claim result >= 0

  if last < first { 0 } else { light_over(stays, first, last - 1) + light_on(stays, last) }
}

pub fn Lighting.on(self, day: Int) -> LuxHours {
  claim result >= 0 and result.units == day_light(self, day)

  LuxHours.units(@hours[calendar.weekday(day)].units * @lux)
}

pub fn Lighting.weekly(self) -> LuxHours {
  claim (result > 0) == any day in 0..7 { day_light(self, day) > 0 }

  LuxHours.units(@hours.sum().units * @lux)
}

// Returns the light that this stay gives on the days that it shares with `period`.
pub fn Stay.light_in(self, period: Period) -> LuxHours {
  claim result.units == light_over([self], period.first, period.last)

  proof only_shared_days_count(self, period.first, period.last)
  days = @days.overlap(period) else return 0
  var total: LuxHours = 0
  for offset in 0..min(7, days.day_count()) {
    invariant total.units == by_weekday(@lighting, days.first, days.day_count(), offset)

    repeats = (days.day_count() - offset).ceil_div(7)
    total += @lighting.on(days.first + offset) * repeats
  }

  proof weekdays_add_up(self, days.first, days.day_count())
  total
}

pub fn Stay.light(self) -> LuxHours {
  claim result.units == light_over([self], @days.first, @days.last)
  claim (result > 0) == any day in @days.first..@days.last + 1 { day_light(@lighting, day) > 0 }

  proof lit_on_some_day(self, @days.last)
  @light_in(@days)
}

// Formats an amount as people write it, such as 12,500 or 337.5.
pub fn amount_text(amount: LuxHours) -> Text {
  amount.text().without_trailing_zeros().with_commas()
}

pub proof fn no_stay_no_light(stays: [Stay], first: Int, last: Int) {
  require last < first or every stay in stays { stay.days.last < first or last < stay.days.first }
  decreases last + 1 - first
  claim light_over(stays, first, last) == 0

  if first <= last { no_stay_no_light(stays, first, last - 1) }
}

// A span that begins before any stay has no more light than one that begins with the stays.
pub proof fn earlier_span_has_less(stays: [Stay], first: Int, last: Int, start: Int, end: Int) {
  require first <= start and last <= end
  require every stay in stays { start <= stay.days.first }
  claim light_over(stays, first, last) <= light_over(stays, start, end)
}

pub proof fn longer_stay_has_more(stay: Stay, longer: Stay, first: Int, last: Int) {
  require longer.lighting == stay.lighting and longer.days.covers(stay.days)
  decreases last + 1 - first
  claim light_over([stay], first, last) <= light_over([longer], first, last)

  if first <= last { longer_stay_has_more(stay, longer, first, last - 1) }
}

proof fn lit_on_some_day(stay: Stay, last: Int) {
  require last <= stay.days.last
  decreases last + 1 - stay.days.first
  claim (light_over([stay], stay.days.first, last) > 0)
    == any day in stay.days.first..last + 1 { day_light(stay.lighting, day) > 0 }

  if stay.days.first <= last { lit_on_some_day(stay, last - 1) }
}

proof fn only_shared_days_count(stay: Stay, first: Int, last: Int) {
  decreases last + 1 - first
  claim light_over([stay], first, last)
    == light_over([stay], max(first, stay.days.first), min(last, stay.days.last))

  if first <= last { only_shared_days_count(stay, first, last - 1) }
}

// Of `count` days from `first`, the light of those that share a weekday with the first `weekdays`.
spec fn by_weekday(lighting: Lighting, first: Int, count: Int, weekdays: Int) -> Int {
  decreases weekdays

  if weekdays <= 0 { return 0 }
  offset = weekdays - 1
  by_weekday(lighting, first, count, offset)
    + day_light(lighting, first + offset) * (count - offset).ceil_div(7)
}

proof fn weekdays_add_up(stay: Stay, first: Int, count: Int) {
  require count >= 0 and stay.days.first <= first and first + count - 1 <= stay.days.last
  decreases count
  claim light_over([stay], first, first + count - 1)
    == by_weekday(stay.lighting, first, count, min(7, count))

  if count > 0 {
    weekdays_add_up(stay, first, count - 1)
    one_more_day(stay.lighting, first, count - 1, min(7, count))
  }
}

proof fn one_more_day(lighting: Lighting, first: Int, count: Int, weekdays: Int) {
  require count >= 0 and 0 <= weekdays <= 7
  decreases weekdays
  claim by_weekday(lighting, first, count + 1, weekdays)
    == by_weekday(lighting, first, count, weekdays)
      + if count % 7 < weekdays { day_light(lighting, first + count) } else { 0 }

  if weekdays > 0 {
    offset = weekdays - 1
    one_more_day(lighting, first, count, offset)

    // The new day adds one repeat to its own weekday, and none to the others.
    if count % 7 == offset {
      prove (count + 1 - offset).ceil_div(7) == (count - offset).ceil_div(7) + 1
      prove day_light(lighting, first + offset) == day_light(lighting, first + count)
    } else {
      prove (count + 1 - offset).ceil_div(7) == (count - offset).ceil_div(7)
    }
  }
}
