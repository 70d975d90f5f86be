// Running totals of an object's light, which give the light in any span at once.
import ./calendar { Period }
import ./light { LuxHours, Stay, light_on, light_over, no_stay_no_light }

// `totals[n]` is the light in the first n of `days`.
pub type Exposure {
  pub readonly stays: List<Stay>,
  pub readonly days: Period,
  totals: List<LuxHours>,
}
  claim every stay in @stays {
    @days.first <= stay.days.first and stay.days.last <= @days.last
  }
  claim @totals.size == @days.day_count() + 1
  claim every n in 0..@totals.size {
    @totals[n].units == light_over(@stays, @days.first, @days.first + n - 1)
  }

pub fn Exposure.of(take stays: List<Stay>) -> Exposure {
  claim result.stays == old stays

  days = extent(stays)
  var totals: List<LuxHours> = [0]
  for at, amount in daily_light(stays, days) { totals.push(totals[at] + amount) }

  Exposure { stays, days, totals }
}

// Returns the shortest period that has all of the stays, or an arbitrary day if there are none.
fn extent(stays: [Stay]) -> Period {
  claim every stay in stays {
    result.first <= stay.days.first and stay.days.last <= result.last
  }

  earliest = stays.min_by(stay => stay.days.first) else return Period { first: 0, last: 0 }
  latest = stays.max_by(stay => stay.days.last) else panic("there is a stay")
  Period { first: earliest.days.first, last: latest.days.last }
}

fn daily_light(stays: [Stay], days: Period) -> List<LuxHours> {
  require every stay in stays {
    days.first <= stay.days.first and stay.days.last <= days.last
  }

  claim result.size == days.day_count()
  claim every n in 0..result.size { result[n].units == light_on(stays, days.first + n) }

  var daily = List.filled(days.day_count(), LuxHours(0))
  for at, stay in stays {
    // Each day has the light of the stays that are done.
    invariant every n in 0..daily.size { daily[n].units == light_on(stays[..at], days.first + n) }

    for day in stay.days.first..stay.days.last + 1 {
      daily[day - days.first] += stay.lighting.on(day)
    }
  }

  daily
}

pub fn Exposure.light_in(self, period: Period) -> LuxHours {
  claim result.units == light_over(@stays, period.first, period.last)

  lit = @days.overlap(period) else {
    proof no_stay_no_light(@stays, period.first, period.last)
    return 0
  }

  @totals[lit.last + 1 - @days.first] - @totals[lit.first - @days.first]
}
