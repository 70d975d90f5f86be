import ./holdings { Record }
import ./light { Lighting }
import ./samples { every_day, period, stay }

const horizon = period("2027-01-01", "2029-12-31")

// It may have ten such days in any year.
fn ledger_with(on_file: [Stay]) -> Ledger {
  records = on_file.map(each_stay => Record { place: :other_display, stay: each_stay })
  Ledger.new(Object { name: "T1", budget: 1000, years: 1, records }, horizon)
}

test "a budget may be used up, but not exceeded, and a refund restores it" {
  var ledger = ledger_with([])
  expect ledger.can_afford(stay("2027-01-01", "2027-01-10"))
  expect not ledger.can_afford(stay("2027-01-01", "2027-01-11"))

  ledger.spend(stay("2027-06-01", "2027-06-07"))
  expect ledger.least_left(period("2027-01-01", "2027-01-01")) == 300
  expect not ledger.can_afford(stay("2027-01-01", "2027-01-04"))
  ledger.refund(stay("2027-06-01", "2027-06-07"))
  expect ledger == ledger_with([])
}

test "moving to a brighter case only costs the difference" {
  var ledger = ledger_with([])
  week = stay("2027-06-01", "2027-06-07")
  ledger.spend(week)
  expect ledger.can_afford(Stay { ..week, lighting: every_day(14, 10) }, instead_of: week.lighting)
  expect not ledger.can_afford(
    Stay { ..week, lighting: every_day(15, 10) },
    instead_of: week.lighting,
  )
}

test "light comes back a day at a time, as the span rolls on" {
  ledger = ledger_with([stay("2026-03-01", "2026-03-10")])
  expect ledger.can_afford(stay("2027-03-01", "2027-03-10"))
  expect ledger.shortfall(stay("2027-02-27", "2027-03-02"))
    == Shortfall { span: period("2026-03-03", "2027-03-02"), left: 200, needed: 400 }
}

test "light is kept for a loan that comes after the horizon" {
  ledger = ledger_with([stay("2030-06-01", "2030-06-10")])
  expect ledger.can_afford(stay("2029-06-01", "2029-06-10"))
  expect not ledger.can_afford(stay("2029-06-11", "2029-06-11"))
}

test "a day in the dark is affordable, even when the records are over budget" {
  ledger = ledger_with([stay("2026-12-01", "2026-12-31")])
  unlit = Stay { days: period("2027-01-04", "2027-01-04"), lighting: every_day(0, 8) }
  expect ledger.can_afford(unlit) and ledger.shortfall(unlit) is none
}

type Offset = Int where 0 <= it < 700
type Length = Int where 0 <= it < 390

test "each span's entry is the budget less its light" (spent: List<(Offset, Length, Lighting)>) {
  var ledger = ledger_with([stay("2026-05-01", "2026-05-03")])
  var stays: List<Stay> = [stay("2026-05-01", "2026-05-03")]
  for (offset, length, lighting) in spent.first_items(4) {
    first = horizon.first + offset
    added = Stay { days: Period { first, last: first + length }, lighting }
    var is_affordable = true
    for at, left in ledger.left.values {
      if added.light_in(ledger.span(at)) > max(left, 0) { is_affordable = false }
    }

    expect ledger.can_afford(added) == is_affordable
    ledger.spend(added)
    stays.push(added)
  }

  light = Exposure.of(stays)
  for at, left in ledger.left.values { expect left == 1000 - light.light_in(ledger.span(at)) }
}
