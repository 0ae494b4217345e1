// The settings that the generated tests try.
import reassembly { IdLimit, PoolSize, Reassembler }

pub data Settings { remember: IdLimit = 0, stalled_first: Bool = false }

// These remember fewer ids than the traffic has, so that some are pushed out.
pub const all_settings = [
  Settings {},
  Settings { stalled_first: true },
  Settings { remember: 2 },
  Settings { remember: 9, stalled_first: true },
]

pub fn Settings.receiver(self, pool_size: PoolSize, share: Size) -> Reassembler {
  Reassembler.new(pool_size, share, [7; 16], @remember, @stalled_first)
}
