// Uses every call and both settings, and prints each answer. importer.sh releases it from a project
// of its own, and has the right answers.
import reassembly { Abandoned, DatagramId, Fragment, Outcome, Reassembler }

const image = DatagramId { sender: 1, number: 1 }
const reading = DatagramId { sender: 2, number: 1 }

fn described(outcome: Outcome) -> Text {
  match outcome {
    :delivered(bytes) => "delivered {bytes.utf8_lossy()}"
    :incomplete => "incomplete"
    :discarded => "discarded"
    :duplicate => "duplicate"
  }
}

fn fate_of(receiver: Reassembler, id: DatagramId) -> Text {
  if receiver.fate(id) is some(fate) { "{fate}" } else { "unknown" }
}

fn main() {
  // The pool has room for two partial datagrams from different senders.
  var receiver = Reassembler.new(2048, 1024, Random.bytes(16), remember: 4096, stalled_first: true)
  var reports = List<Abandoned>()
  packets = Fragment.whole(image, "firmware").split(mtu: 20).map(piece => piece.encode())
  [first_packet, last_packet] = packets else panic("eight bytes take two packets")
  first = Fragment.decode(first_packet)
  last = Fragment.decode(last_packet)
  Console.print("header {first.header().size}, end {first.end()}, packet {first.packet_size()}")

  Console.print(described(receiver.receive(first, report => reports.push(report))))
  Console.print("pin {receiver.pin(image)}, pinned {receiver.pinned() == image}")
  for sender in [reading.sender, 3] {
    piece = Fragment {
      id: DatagramId { sender, number: 1 },
      offset: 0,
      is_last: false,
      payload: "a",
    }

    Console.print(described(receiver.receive(piece, report => reports.push(report))))
  }

  for hole in receiver.holes(image) else [] { Console.print("hole {hole.start}..{hole.end}") }
  Console.print("used {receiver.used()}, by sender 1 {receiver.used_by(1)}")
  receiver.unpin()
  Console.print("pinned {receiver.pinned() is not none}")

  for _ in 0..2 {
    Console.print(described(receiver.receive(last, report => reports.push(report))))
  }

  Console.print("fates {fate_of(receiver, image)}, {fate_of(receiver, reading)}")
  receiver.forget(image)
  Console.print("fate {fate_of(receiver, image)}")

  for _ in 0..2 { receiver.sweep(report => reports.push(report)) }
  for report in reports { Console.print("{report}") }
  Console.print("used {receiver.used()}")
}
