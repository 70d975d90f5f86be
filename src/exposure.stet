// Running totals of an object's light, which give the light in any span at once.
import ./calendar { Period }
import ./light { LuxHours, Stay }

// What "light" means in claims: lux times hours, day by day, in hundredths of a lux-hour.
pub spec fn light_on(stays: [Stay], day: Int) -> Int {
  claim result >= 0

  stays.sum(stay => stay_light_on(stay, day))
}

spec fn stay_light_on(stay: Stay, day: Int) -> Int {
  claim result >= 0

  if stay.days.first <= day <= stay.days.last {
    stay.lighting.lux * stay.lighting.hours[(day + 3).floor_mod(7)].units
  } else {
    0
  }
}

// The light from the day `first` through the day `last`.
pub spec fn light_over(stays: [Stay], first: Int, last: Int) -> Int {
  decreases last - first + 1
  claim result >= 0

  if last < first { 0 } else { light_over(stays, first, last - 1) + light_on(stays, last) }
}

// `totals[n]` is the light in the first n of `days`.
pub type Exposure {
  pub readonly stays: List<Stay>,
  pub readonly days: Period,
  totals: List<LuxHours>,
}
  claim every stay in @stays {
    @days.first <= stay.days.first and stay.days.last <= @days.last
  }
  claim @totals.size == @days.day_count() + 1
  claim every n in 0..@totals.size {
    @totals[n].units == light_over(@stays, @days.first, @days.first + n - 1)
  }

pub fn Exposure.of(take stays: List<Stay>) -> Exposure {
  claim result.stays == old stays

  days = extent(stays)
  var totals: List<LuxHours> = [0]
  for at, amount in daily_light(stays, days) { totals.push(totals[at] + amount) }

  Exposure { stays, days, totals }
}

// Returns the shortest period that has all of the stays, or an arbitrary day if there are none.
fn extent(stays: [Stay]) -> Period {
  claim every stay in stays {
    result.first <= stay.days.first and stay.days.last <= result.last
  }

  earliest = stays.min_by(stay => stay.days.first) else return Period { first: 0, last: 0 }
  latest = stays.max_by(stay => stay.days.last) else panic("there is a stay")
  Period { first: earliest.days.first, last: latest.days.last }
}

fn daily_light(stays: [Stay], days: Period) -> List<LuxHours> {
  require every stay in stays {
    days.first <= stay.days.first and stay.days.last <= days.last
  }

  claim result.size == days.day_count()
  claim every n in 0..result.size { result[n].units == light_on(stays, days.first + n) }

  var daily = List.filled(days.day_count(), LuxHours(0))
  for at, stay in stays {
    invariant daily.size == days.day_count()

    // Each day has the light of the stays that are done.
    invariant every n in 0..daily.size { daily[n].units == light_on(stays[..at], days.first + n) }

    for day in stay.days.first..stay.days.last + 1 {
      daily[day - days.first] += stay.lighting.on(day)
    }
  }

  daily
}

pub fn Exposure.light_in(self, period: Period) -> LuxHours {
  claim result.units == light_over(@stays, period.first, period.last)

  lit = @days.overlap(period) else {
    proof no_stay_no_light(@stays, period.first, period.last)
    return 0
  }

  @totals[lit.last + 1 - @days.first] - @totals[lit.first - @days.first]
}

pub proof fn no_stay_no_light(stays: [Stay], first: Int, last: Int) {
  require last < first or every stay in stays { stay.days.last < first or last < stay.days.first }
  decreases last + 1 - first
  claim light_over(stays, first, last) == 0

  if first <= last { no_stay_no_light(stays, first, last - 1) }
}
