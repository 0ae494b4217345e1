// Runs traffic that peaks at 1,233 KiB through a pool of 1,024 KiB.
import reassembly { DatagramId, Fragment }
import ./settings { Settings }

const datagram: List<u8> = List.filled_by(8000, i => u8(i % 251))

// Returns 3,000 datagrams' fragments, each delayed by up to the time that 300 take to send.
fn delayed_fragments() -> List<Fragment> {
  var arrivals = List<(Int, Fragment)>()
  for i in 0..3000 {
    id = DatagramId { sender: u32(i % 100), number: u32(i) }
    for j, piece in Fragment.whole(id, datagram).split(1500).list() {
      arrivals.push((i + (6 * i + j).pow(3) % 10_007 % 300, piece))
    }
  }

  arrivals.sort_by_int(arrival => arrival.0)
  arrivals.map(arrival => arrival.1)
}

// Returns how many datagrams were delivered, and how many reports were made.
fn overloaded(settings: Settings) -> (Int, Int) {
  var receiver = settings.receiver(1024 << 10, 64 << 10), delivered = 0, reports = 0
  for fragment in delayed_fragments() {
    :delivered(bytes) = receiver.receive(fragment, _ => { reports += 1 }) else continue
    expect bytes == datagram
    delivered += 1
  }

  (delivered, reports)
}

test "a pool that's slightly too small delivers more with each setting, and most with both" {
  expect overloaded(Settings {}) == (286, 5334)
  expect overloaded(Settings { stalled_first: true }) == (648, 5299)
  expect overloaded(Settings { remember: 4096 }) == (1663, 1337)
  expect overloaded(Settings { remember: 4096, stalled_first: true }) == (2303, 697)
}
