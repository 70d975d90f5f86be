import ./light { Lighting }

fn short_period(first: u8, length: u8) -> Period {
  Period { first: Int(first) - 100, last: Int(first) - 100 + length }
}

test "running totals agree with each stay's own light" (
  drawn: List<(u8, u8, Lighting)>,
  first: u8,
  length: u8,
) {
  stays = drawn.map(((start, days, lighting)) => Stay { days: short_period(start, days), lighting })
  period = short_period(first, length)
  expect Exposure.of(stays).light_in(period) == stays.sum(stay => stay.light_in(period))
}
