// What README.md says that a receiver costs, written out for the tests. Change the two together.
import reassembly { IdLimit, PoolSize }

// The part of a receiver's memory that doesn't depend on its settings.
pub const fixed_bytes = 6 << 20

pub fn bytes_for(pool_size: PoolSize, remember: IdLimit) -> Int {
  pool_size + pool_size * 14 / 100 + 44 * remember
}
