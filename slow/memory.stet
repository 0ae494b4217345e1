// Fills a receiver, and fails if the process has grown by more than README.md says. memory.sh runs
// it. It needs Linux, and a process of its own, in which there's no freed memory to use again.
import io
import reassembly { DatagramId, Fragment, Reassembler }
import /tests/readme

// Returns a figure from the process's status, in KiB.
fn status(name: Str) -> Int {
  text = io.read("/proc/self/status").utf8_lossy()
  line = text.lines().first_where(line => line.starts_with(name)) else panic("there's no {name}")
  line.words().get(1)?.to_int() else panic("{name} isn't a number")
}

fn main() -> u8 {
  [mebibytes, remember, stalled] = Env.args().filter_map(arg => arg.to_int()) else {
    Log.line("usage: memory MEBIBYTES IDS STALLED_FIRST(0 or 1)")
    return 2
  }

  pool_size = mebibytes << 20
  before = status("VmRSS:")
  var receiver = Reassembler.new(pool_size, 1 << 20, Random.bytes(16), remember, stalled == 1)

  // This is enough to use every block, and then every slot for an id.
  for number in 0..max(5_000_000, pool_size / 256 + remember) {
    id = DatagramId { sender: 1, number: u32(number) }
    _ = receiver.receive(Fragment { id, offset: 0, is_last: false, payload: "a" }, _ => {})
  }

  // The receiver is used after this, or it could be freed before it's measured.
  grown = status("VmHWM:") - before
  if pool_size - receiver.used() > 1024 { panic("the pool wasn't filled") }

  allowed = (readme.bytes_for(pool_size, remember) + readme.fixed_bytes) >> 10
  Console.print("{mebibytes} MiB, {remember} ids: grew by {grown} KiB, and may by {allowed}")
  if grown <= allowed { 0 } else { 1 }
}
