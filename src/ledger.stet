// The light that an object has left in each span that a plan can affect.
import ./calendar { Day, Period, Years }
import ./exposure { Exposure }
import ./holdings { Object }
import ./light { LuxHours, Stay }

// `left[n]` is the budget less the light in the span that begins on the day `first_start + n`. It
// is negative where the records alone are over budget.
pub type Ledger { years: Years, first_start: Day, left: List<LuxHours> }

// A span that hasn't enough light left for a stay, and the light that the stay would add to it.
pub data Shortfall { span: Period, left: LuxHours, needed: LuxHours }

// The stays that are later given to the ledger have to be within `horizon`.
pub fn Ledger.new(object: Object, horizon: Period) -> Ledger {
  on_file = Exposure.of(object.stays())

  // A span that begins before any light can't have more than one that begins with it.
  first_light = if on_file.stays.is_empty() {
    horizon.first
  } else {
    min(horizon.first, on_file.days.first)
  }

  first_start = max(calendar.earliest_span_start(horizon.first, object.years), first_light)
  left = List.filled_by(horizon.last - first_start + 1, n => {
    object.budget - on_file.light_in(calendar.span_from(first_start + n, object.years))
  })

  Ledger { years: object.years, first_start, left }
}

// The positions of the spans that include any of a stay's days. Those from `whole_from` up to
// `whole_to` include all of them, which is nearly all the spans, so they need no date arithmetic.
type Reach { from: Size, to: Size, whole_from: Size, whole_to: Size }

fn Ledger.reach(self, days: Period) -> Reach {
  Reach {
    from: @first_span_with(days.first),
    to: days.last - @first_start + 1,
    whole_from: @first_span_with(days.last),
    whole_to: days.first - @first_start + 1,
  }
}

fn Ledger.first_span_with(self, day: Day) -> Size {
  max(calendar.earliest_span_start(day, @years) - @first_start, 0)
}

fn Ledger.span(self, at: Size) -> Period { calendar.span_from(@first_start + at, @years) }

pub fn Ledger.can_afford(self, stay: Stay) -> Bool {
  reach = @reach(stay.days)
  whole = stay.light()
  for at in reach.from..reach.to {
    if @left[at] < whole and is_short(@left[at], stay.light_in(@span(at))) { return false }
  }

  true
}

// Days in the dark are always affordable, even in a span that is over budget.
fn is_short(left: LuxHours, needed: LuxHours) -> Bool { needed > 0 and needed > left }

// Returns the span that the stay would put furthest over budget, or the latest of those that tie.
pub fn Ledger.shortfall(self, stay: Stay) -> Shortfall? {
  reach = @reach(stay.days)
  whole = stay.light()
  var worst: Size? = none, worst_excess: LuxHours = 0
  for at in reach.from..reach.to {
    if @left[at] >= whole { continue }
    needed = if reach.whole_from <= at < reach.whole_to { whole } else { stay.light_in(@span(at)) }
    if is_short(@left[at], needed) and needed - @left[at] >= worst_excess {
      worst = at
      worst_excess = needed - @left[at]
    }
  }

  span = @span(try worst)
  Shortfall { span, left: @left[try worst], needed: stay.light_in(span) }
}

// Returns the least that is left in any span that includes one of these days.
pub fn Ledger.least_left(self, days: Period) -> LuxHours {
  reach = @reach(days)
  @left[reach.from..reach.to].min() else panic("every day of the horizon begins a span")
}

pub fn Ledger.spend(edit self, stay: Stay) { @add(stay, -1) }

pub fn Ledger.refund(edit self, stay: Stay) { @add(stay, 1) }

fn Ledger.add(edit self, stay: Stay, sign: Int) {
  reach = @reach(stay.days)
  whole = stay.light()
  for at in reach.from..reach.to {
    amount = if reach.whole_from <= at < reach.whole_to { whole } else { stay.light_in(@span(at)) }
    @left[at] += amount * sign
  }
}
