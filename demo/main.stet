// A camera sends photos over three ever narrower links, which shuffle their packets. Meanwhile
// another sender floods the receiver with datagrams that it never finishes. One photo loses a
// fragment on the way, and another meets a forged one.
import random { Rng }
import reassembly { Abandoned, DatagramId, Fragment, Mtu, Reassembler }

const camera: u32 = 1
const flooder: u32 = 2
const lossy_photo: u32 = 1
const forged_photo: u32 = 3
const path: [Mtu; 3] = [1500, 576, 280]

type Packet = List<u8>

// What a router does: it splits whatever is too large for the next link.
fn forward(packets: [Packet], mtu: Mtu) -> List<Packet> {
  packets.flat_map(packet => Fragment.decode(packet).split(mtu).map(piece => piece.encode()))
}

// Returns the packets that reach the end of the path.
fn send_photo(edit rng: Rng, number: u32, photo: [u8]) -> List<Packet> {
  id = DatagramId { sender: camera, number }
  var packets: List<Packet> = [Fragment.whole(id, photo).encode()]
  for mtu in path { packets = forward(packets, mtu) }

  if number == lossy_photo { packets.remove(rng.below(packets.size)) }
  packets
}

fn flood(edit rng: Rng) -> List<Packet> {
  junk = rng.bytes(264)
  List.filled_by(20_000, number => {
    id = DatagramId { sender: flooder, number: u32(number) }
    Fragment { id, offset: 0, is_last: false, payload: junk }.encode()
  })
}

fn forgery() -> Packet {
  id = DatagramId { sender: camera, number: forged_photo }
  Fragment { id, offset: 100, is_last: false, payload: "forgery" }.encode()
}

// The flooder's losses are too many to print.
fn print_if_photo(report: Abandoned) {
  if report.id.sender == camera { Console.print("{report}") }
}

fn main() {
  var rng = random.new(1)
  photos = List.filled_by(5, _ => rng.bytes(8000))
  var packets = flood(edit rng)
  for number, photo in photos { packets.append(send_photo(edit rng, u32(number), photo)) }
  rng.shuffle(edit packets)
  packets.insert(0, forgery())

  var receiver = Reassembler.new(pool_size: 4 << 20, share: 64 << 10, secret: Random.bytes(16))
  var flood_losses = 0
  for packet in packets {
    // Anyone can send a bad packet, so that mustn't stop the receiver.
    fragment = Fragment.decode(packet) catch _ { continue }
    outcome = receiver.receive(fragment, report => {
      print_if_photo(report)
      if report.id.sender == flooder { flood_losses += 1 }
    })

    if outcome is :delivered(photo) {
      state = if photo == photos[fragment.id.number] { "intact" } else { "damaged" }
      Console.print("photo {fragment.id.number} arrived {state}")
    }
  }

  Console.print("the flooder lost {flood_losses} datagrams when room ran out")
  if receiver.holes(DatagramId { sender: camera, number: lossy_photo }) is some([hole]) {
    Console.print("photo {lossy_photo} still lacks bytes {hole.start}..{hole.end}")
  }

  // A real receiver sweeps on a timer.
  for _ in 0..2 { receiver.sweep(print_if_photo) }
  Console.print("{receiver.used()} bytes of the pool are in use")
}
