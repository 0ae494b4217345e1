// Makes each call on both a real receiver and the plain version, and compares their answers. The
// tests that use it differ only in their traffic.
import reassembly { Abandoned, DatagramId, Fragment, Outcome, Reassembler }
import ./plain { PlainReassembler }
import ./settings { Settings }

// `ids` are the datagrams to ask about, which include every one that has had a fragment.
pub type Pair {
  pub readonly real: Reassembler,
  model: PlainReassembler,
  ids: Set<DatagramId>,
  pub readonly reports: List<Abandoned> = [],
}

// Sizes are in blocks. It asks about `ids` even before they've had a fragment.
pub fn Pair.new(
  capacity: Int,
  share: Int,
  settings: Settings = Settings {},
  ids: [DatagramId] = [],
) -> Pair {
  Pair {
    real: settings.receiver(capacity * 256, share * 256),
    model: PlainReassembler { capacity, share, settings },
    ids: Set.of(ids),
  }
}

pub fn Pair.receive(edit self, fragment: Fragment) -> Outcome {
  @ids.add(fragment.id)
  outcome = @real.receive(fragment, report => @reports.push(report))
  expect outcome == @model.receive(fragment)
  @compare_totals()
  @compare_datagram(fragment.id)
  @compare_sender(fragment.id.sender)
  outcome
}

pub fn Pair.sweep(edit self) {
  @compare_all()
  @real.sweep(report => @reports.push(report))
  @model.sweep()
  @compare_all()
}

pub fn Pair.forget(edit self, id: DatagramId) {
  @real.forget(id)
  @model.forget(id)
  expect @real.fate(id) == @model.fate(id)
}

pub fn Pair.pin(edit self, id: DatagramId) {
  expect @real.pin(id) == @model.pin(id) and @real.pinned() == @model.pinned
}

pub fn Pair.unpin(edit self) {
  @real.unpin()
  @model.pinned = none
  expect @real.pinned() == @model.pinned
}

// Compares every answer about every datagram. Doing so after each call would leave time for far
// fewer runs, so `receive` asks about just its own datagram.
pub fn Pair.compare_all(self) {
  @compare_totals()
  for id in @ids { @compare_datagram(id) }
  for sender in Set.of(@ids.map(id => id.sender)) { @compare_sender(sender) }
}

fn Pair.compare_totals(self) {
  expect @reports == @model.reports
  expect @real.pinned() == @model.pinned
  expect @real.used() == @model.blocks() * 256
}

fn Pair.compare_datagram(self, id: DatagramId) {
  expect @real.holes(id) == @model.holes(id)
  expect @real.fate(id) == @model.fate(id)
}

fn Pair.compare_sender(self, sender: u32) {
  expect @real.used_by(sender) == @model.blocks_of(sender) * 256
}
