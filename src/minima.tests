import random

test "the lowest position is the one that reading every value finds" (seed: u64) {
  var rng = random.new(seed)
  size = 1 + rng.below(400)
  var minima = Minima.of(List.filled_by(size, _ => LuxHours(rng.below(100))))
  for _ in 0..20 {
    from = rng.below(size)
    to = from + 1 + rng.below(size - from)
    values = minima.values[from..to]
    expect values.find_last_where(value => value == values.min()) == minima.lowest(from, to) - from

    change = LuxHours(rng.below(21) - 10)
    start = rng.below(size)
    minima.add(start, start + rng.below(size - start + 1), _ => change)
  }
}
