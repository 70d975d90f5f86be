// How much light falls on an object during its stays in cases and on loan.
import ./calendar { Day, Period }

// Hours have two decimal places, so lux-hours do too, and no amount of light is ever rounded.
pub type LuxHours = Decimal(2)
pub type Hours = Decimal(2)
pub type DailyHours = Hours where 0 <= it <= 24

// Far brighter than the sun, yet the light of every day in the calendar still fits in a LuxHours.
pub type Lux = Int where 0 <= it <= 1_000_000_000, "must be from 0 to 1,000,000,000"

// The hours are those of each weekday, from Monday.
pub data Lighting { lux: Lux, hours: [DailyHours; 7] }

pub const dark = Lighting { lux: 0, hours: [0; 7] }

pub data Stay { days: Period, lighting: Lighting }

pub fn Lighting.on(self, day: Int) -> LuxHours {
  claim result >= 0

  LuxHours.units(@hours[calendar.weekday(day)].units * @lux)
}

pub fn Lighting.weekly(self) -> LuxHours { LuxHours.units(@hours.sum().units * @lux) }

// Returns the light that this stay gives on the days that it shares with `period`.
pub fn Stay.light_in(self, period: Period) -> LuxHours {
  days = @days.overlap(period) else return 0
  var total: LuxHours = 0
  for offset in 0..min(7, days.day_count()) {
    repeats = (days.day_count() - offset).ceil_div(7)
    total += @lighting.on(days.first + offset) * repeats
  }

  total
}

pub fn Stay.light(self) -> LuxHours { @light_in(@days) }

// Formats an amount as people write it, such as 12,500 or 337.5.
pub fn amount_text(amount: LuxHours) -> Text {
  amount.text().without_trailing_zeros().with_commas()
}
