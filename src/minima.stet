// A list of amounts that finds the least in a range without reading all of them.
import ./light { LuxHours }

const block_size = 64

// `floors` has the least value of each block.
pub type Minima { pub readonly values: List<LuxHours>, floors: List<LuxHours> }

pub fn Minima.of(take values: List<LuxHours>) -> Minima {
  floors = List.filled_by(values.size.ceil_div(block_size), block => {
    least_in_block(values, block, 0, values.size)
  })

  Minima { values, floors }
}

// Returns the least value that is both in the block and in `from..to`.
fn least_in_block(values: [LuxHours], block: Size, from: Size, to: Size) -> LuxHours {
  values[max(from, block * block_size)..min(to, (block + 1) * block_size)].min()
    else panic("the block overlaps the range")
}

// Returns the position of the least value in `from..to`, or of the last of those that tie.
pub fn Minima.lowest(self, from: Size, to: Size) -> Size {
  require from < to

  first_block = from / block_size
  last_block = (to - 1) / block_size
  var best_block = last_block, least = least_in_block(@values, last_block, from, to)
  for block in reverse first_block..last_block {
    if @floors[block] >= least { continue }
    floor = if block == first_block {
      least_in_block(@values, block, from, to)
    } else {
      @floors[block]
    }

    if floor < least {
      best_block = block
      least = floor
    }
  }

  @values[..min(to, (best_block + 1) * block_size)].find_last_where(value => value == least)
    else panic("the block has its own least value")
}

// Adds `amount(at)` to the value at each position in `from..to`.
pub fn Minima.add(edit self, from: Size, to: Size, amount: fn(Size) -> LuxHours) {
  for at in from..to { @values[at] += amount(at) }
  for block in from / block_size..to.ceil_div(block_size) {
    @floors[block] = least_in_block(@values, block, 0, @values.size)
  }
}
