// Remembers the most ids that a receiver can, which takes about 750 MB. If a fragment's cost grew
// with their number, this would run for days.
import reassembly { DatagramId, Fragment, Outcome, Reassembler }

const most = 1 << 24

// A hash that used only a sender, or only a number, would put 4,096 of these in each bucket.
fn id_for(index: Int) -> DatagramId {
  DatagramId { sender: u32(index % 4096) << 16, number: u32(index / 4096) << 16 }
}

fn send(edit receiver: Reassembler, index: Int) -> Outcome {
  receiver.receive(Fragment { id: id_for(index), offset: 0, is_last: true, payload: "" }, _ => {})
}

fn main() {
  var receiver = Reassembler.new(0, 0, Random.bytes(16), remember: most)
  for index in 0..=most {
    if send(edit receiver, index) is not :delivered(_) { panic("{index} was refused") }
  }

  if receiver.fate(id_for(0)) is not none { panic("the first wasn't pushed out") }
  receiver.sweep(_ => {})
  for index in 1..=most by 17 {
    if send(edit receiver, index) is not :duplicate { panic("{index} was forgotten") }
  }

  receiver.sweep(_ => {})
  if receiver.fate(id_for(most)) is not none { panic("the last outlived two sweeps") }
}
