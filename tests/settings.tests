// The settings that the generated tests try.
import reassembly { PoolSize, Reassembler }

pub data Settings { stalled_first: Bool = false }

pub const all_settings = [Settings {}, Settings { stalled_first: true }]

pub fn Settings.receiver(self, pool_size: PoolSize, share: Size) -> Reassembler {
  Reassembler.new(pool_size, share, [7; 16], stalled_first: @stalled_first)
}
