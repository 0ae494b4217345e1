// What README.md says that a receiver costs, written out for the tests. Change the two together.
import reassembly { Fragment, IdLimit, PoolSize }

// The part of a receiver's memory that doesn't depend on its settings.
pub const fixed_bytes = 6 << 20

pub fn bytes_for(pool_size: PoolSize, remember: IdLimit) -> Int {
  pool_size + pool_size * 14 / 100 + 44 * remember
}

// The blocks of a partial datagram that has had these fragments, without the one for its sender.
pub fn blocks_for(fragments: [Fragment], most_holes: Int) -> Int {
  var blocks = 1 + most_holes.ceil_div(13)
  for size in [256, 8 << 10, 256 << 10, 8 << 20, 256 << 20, 2 << 30] {
    numbers = stretches(fragments, size)
    blocks += numbers.size
    if numbers.all(number => number == 0) { break }
  }

  blocks
}

// Cuts a datagram into stretches of this size, and returns the numbers of those that have a byte.
fn stretches(fragments: [Fragment], size: Int) -> Set<Int> {
  var numbers = Set<Int>()
  for fragment in fragments {
    if fragment.payload.is_empty() { continue }
    for number in fragment.offset / size..=(fragment.end() - 1) / size { numbers.add(number) }
  }

  numbers
}
