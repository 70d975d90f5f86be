// Days, runs of days, and the rolling spans of years that budgets cover.
import time { Date }

pub type Day = time.DayNumber
pub const first_day_ever: Day = -719_528  // 0000-01-01
pub const last_day_ever: Day = 2_932_896  // 9999-12-31

pub type Days = Int where it >= 1, "must be at least 1"

// The calendar has 10,000 years, so a longer span would mean nothing more.
pub type Years = Int where 1 <= it <= 10_000, "must be from 1 to 10,000"

// A run of days, with both ends included.
pub data Period { first: Day, last: Day } where first <= last

Period is Shown {
  fn text(self) -> Text { "{date(@first)} to {date(@last)}" }
}

pub fn date(day: Day) -> Date { Date.from_day_number(day) }

// Counts from 0 for Monday. Day 0 was a Thursday.
pub fn weekday(day: Int) -> Int {
  claim 0 <= result < 7

  (day.floor_mod(7) + 3) % 7
}

pub fn Period.day_count(self) -> Int { @last - @first + 1 }

pub fn Period.has(self, day: Int) -> Bool { @first <= day <= @last }

pub fn Period.covers(self, other: Period) -> Bool { @first <= other.first and other.last <= @last }

pub fn Period.overlaps(self, other: Period) -> Bool {
  @first <= other.last and other.first <= @last
}

// Says whether they overlap, or one begins the day after the other ends.
pub fn Period.meets(self, other: Period) -> Bool {
  @first <= other.last + 1 and other.first <= @last + 1
}

// Returns the days that are in both.
pub fn Period.overlap(self, other: Period) -> Period? {
  if not @overlaps(other) { return none }
  Period { first: max(@first, other.first), last: min(@last, other.last) }
}

// Says whether `later` comes before the date that is `years` years after `start`.
pub spec fn is_within_years(start: Date, later: Date, years: Int) -> Bool {
  (later.year - years, later.month, later.day) < (start.year, start.month, start.day)
}

// Returns the span that begins on `first`, and ends the day before the same date `years` later. One
// that begins on February 29 runs through February 28 if that later year has no leap day.
pub fn span_from(first: Day, years: Years) -> Period {
  claim result.first == first
  claim every day: Day {
    (day <= result.last) == is_within_years(date(first), date(day), years)
  }

  start = date(first)
  year = start.year + years
  anniversary = Date.of(year, start.month, start.day) else Date.of(year, 3, 1)
  last = if anniversary is some(next) { next.day_number() - 1 } else { last_day_ever }

  Period { first, last }
}

// Returns the first day of the earliest span that includes `day`.
pub fn earliest_span_start(day: Day, years: Years) -> Day {
  claim every first: Day {
    (first >= result) == is_within_years(date(first), date(day), years)
  }

  same_date = date(day).plus_months(-12 * years) else return first_day_ever

  same_date.day_number() + 1
}

pub proof fn later_spans_end_later(first: Day, later: Day, years: Years) {
  require first <= later
  claim span_from(first, years).last <= span_from(later, years).last
}
