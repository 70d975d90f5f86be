// The light that an object has left in each span that a plan can affect.
import ./calendar { Day, Period, Years }
import ./exposure { Exposure }
import ./holdings { Object }
import ./light { Lighting, LuxHours, Stay, dark }
import ./minima { Minima }

// The nth value of `left` is the budget less the light in the span that begins on the day
// `first_start + n`. It is negative where the records alone are over budget.
pub type Ledger { years: Years, first_start: Day, left: Minima }

// A span that hasn't enough light left for a stay, and the light that the stay would add to it.
pub data Shortfall { span: Period, left: LuxHours, needed: LuxHours }

// The stays that are later given to the ledger have to be within `horizon`.
pub fn Ledger.new(object: Object, horizon: Period) -> Ledger {
  on_file = Exposure.of(object.stays())

  // A span that begins before any light can't have more than one that begins with it.
  first_light = if on_file.stays.is_empty() {
    horizon.first
  } else {
    min(horizon.first, on_file.days.first)
  }

  first_start = max(calendar.earliest_span_start(horizon.first, object.years), first_light)
  left = List.filled_by(horizon.last - first_start + 1, n => {
    object.budget - on_file.light_in(calendar.span_from(first_start + n, object.years))
  })

  Ledger { years: object.years, first_start, left: Minima.of(left) }
}

// The positions of the spans that include any of a stay's days. Those in `whole_from..whole_to`
// include all of them. That's nearly all the spans, and they all get the same light from the stay.
type Reach { from: Size, to: Size, whole_from: Size, whole_to: Size }

fn Ledger.reach(self, days: Period) -> Reach {
  whole_from = @first_span_with(days.last)
  Reach {
    from: @first_span_with(days.first),
    to: days.last - @first_start + 1,
    whole_from,
    whole_to: max(whole_from, days.first - @first_start + 1),
  }
}

fn Ledger.first_span_with(self, day: Day) -> Size {
  max(calendar.earliest_span_start(day, @years) - @first_start, 0)
}

fn Ledger.span(self, at: Size) -> Period { calendar.span_from(@first_start + at, @years) }

// `instead_of` is the lighting that was already spent for those days, if the stay replaces another.
pub fn Ledger.can_afford(self, stay: Stay, instead_of: Lighting = dark) -> Bool {
  // A long stay lies partly in many spans, which are slow to add up. So this stops at the first
  // span that is short, and begins with those that include all of the stay.
  reach = @reach(stay.days)
  whole = stay.light()
  if reach.whole_from < reach.whole_to {
    at = @left.lowest(reach.whole_from, reach.whole_to)
    if whole > @left.values[at] and @shortfall_at(at, stay, instead_of) is not none { return false }
  }

  for (from, to) in [(reach.whole_to, reach.to), (reach.from, reach.whole_from)] {
    for at in from..to {
      if whole > @left.values[at] and @shortfall_at(at, stay, instead_of) is not none {
        return false
      }
    }
  }

  true
}

fn Ledger.shortfall_at(self, at: Size, stay: Stay, instead_of: Lighting) -> Shortfall? {
  span = @span(at)
  left = @left.values[at]
  needed = stay.light_in(span) - Stay { days: stay.days, lighting: instead_of }.light_in(span)
  if needed > max(left, 0) { Shortfall { span, left, needed } } else { none }
}

// Returns the span that the stay would put furthest over budget, or the latest of those that tie.
// Days in the dark are always affordable, even in a span that is over budget.
pub fn Ledger.shortfall(self, stay: Stay) -> Shortfall? {
  reach = @reach(stay.days)
  whole = stay.light()
  var worst: Shortfall? = none, worst_excess: LuxHours = 0
  reach.each_candidate(@left, at => {
    if whole - @left.values[at] <= worst_excess { return }
    if @shortfall_at(at, stay, dark) is some(found) and found.needed - found.left > worst_excess {
      worst = found
      worst_excess = found.needed - found.left
    }
  })

  worst
}

// Visits the spans that could be the worst, latest first. Of those that include the whole stay,
// that's only the one with the least left.
fn Reach.each_candidate(self, left: Minima, visit: fn(Size)) {
  for at in reverse @whole_to..@to { visit(at) }
  if @whole_from < @whole_to { visit(left.lowest(@whole_from, @whole_to)) }
  for at in reverse @from..@whole_from { visit(at) }
}

// Returns the least that is left in any span that includes one of these days.
pub fn Ledger.least_left(self, days: Period) -> LuxHours {
  reach = @reach(days)
  @left.values[@left.lowest(reach.from, reach.to)]
}

pub fn Ledger.spend(edit self, stay: Stay) { @add(stay, -1) }

pub fn Ledger.refund(edit self, stay: Stay) { @add(stay, 1) }

fn Ledger.add(edit self, stay: Stay, sign: Int) {
  reach = @reach(stay.days)
  whole = stay.light()
  (first_start, years) = (@first_start, @years)
  @left.add(reach.from, reach.to, at => {
    if reach.whole_from <= at < reach.whole_to { return whole * sign }
    stay.light_in(calendar.span_from(first_start + at, years)) * sign
  })
}
