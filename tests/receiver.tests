// Short ways to drive a receiver, for the tests in rules/.
import reassembly { Abandoned, DatagramId, Fate, Fragment, IdLimit, Offset, Outcome, PoolSize }
import reassembly { Reason, Reassembler }

pub const block_size = 256

// No test's sender is ever charged this many blocks.
pub const ample_share = 4096

// A reassembler, and the reports that it has made.
pub data Receiver { reassembler: Reassembler, reports: List<(u32, u32, Reason)> = [] }

// Sizes are in blocks.
pub fn Receiver.new(
  blocks: Int,
  share: Int = ample_share,
  remember: IdLimit = 0,
  stalled_first: Bool = false,
) -> Receiver {
  reassembler =
    Reassembler.new(blocks * block_size, share * block_size, [7; 16], remember, stalled_first)
  Receiver { reassembler }
}

pub fn Receiver.in_bytes(pool_size: PoolSize, share: Size) -> Receiver {
  Receiver { reassembler: Reassembler.new(pool_size, share, [7; 16]) }
}

pub fn Receiver.receive(edit self, fragment: Fragment) -> Outcome {
  @reassembler.receive(fragment, report => @reports.push(flattened(report)))
}

pub fn Receiver.sweep(edit self) {
  @reassembler.sweep(report => @reports.push(flattened(report)))
}

fn flattened(report: Abandoned) -> (u32, u32, Reason) {
  (report.id.sender, report.id.number, report.reason)
}

// Starts a datagram that takes three blocks: its record, its holes and a page. A sender's first
// takes one more, for the account.
pub fn Receiver.start(edit self, sender: u32, number: u32) {
  expect @receive(middle(sender, number, 0, "a")) == :incomplete
}

pub fn Receiver.can_finish(edit self, sender: u32, number: u32) -> Bool {
  @receive(last(sender, number, 1, "b")) == delivered("ab")
}

pub fn Receiver.fate(self, sender: u32, number: u32) -> Fate? {
  @reassembler.fate(DatagramId { sender, number })
}

pub fn Receiver.forget(edit self, sender: u32, number: u32) {
  @reassembler.forget(DatagramId { sender, number })
}

pub fn Receiver.pin(edit self, sender: u32, number: u32) -> Bool {
  @reassembler.pin(DatagramId { sender, number })
}

pub fn Receiver.pinned(self) -> (u32, u32)? {
  @reassembler.pinned().map(id => (id.sender, id.number))
}

pub fn middle(sender: u32, number: u32, offset: Offset, payload: [u8]) -> Fragment {
  Fragment { id: DatagramId { sender, number }, offset, is_last: false, payload }
}

pub fn last(sender: u32, number: u32, offset: Offset, payload: [u8]) -> Fragment {
  Fragment { ..middle(sender, number, offset, payload), is_last: true }
}

pub fn delivered(datagram: [u8]) -> Outcome { :delivered(datagram.list()) }

pub fn pages(count: Int) -> List<u8> { List.filled(count * block_size, 'a') }
