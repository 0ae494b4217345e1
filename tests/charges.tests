// Checks that a sender is never charged more blocks than README.md says.
import reassembly { DatagramId, Fragment, Offset, Reassembler }
import ./readme

const id = DatagramId { sender: 1, number: 1 }
const image: List<u8> = List.filled(65_000, 'a')

fn piece(offset: Offset, size: Size) -> Fragment {
  Fragment { id, offset, is_last: false, payload: image[..size] }
}

// Returns the bytes that their sender is charged. None of these may fill a hole.
fn charge_for(fragments: [Fragment]) -> Int {
  var receiver = Reassembler.new(4 << 20, 64 << 10, [7; 16])
  for fragment in fragments {
    expect receiver.receive(fragment, _ => {}) == :incomplete
  }

  holes = receiver.holes(id) else panic("it's incomplete")
  expect receiver.used_by(id.sender) <= (1 + readme.blocks_for(fragments, holes.size)) * 256
  receiver.used_by(id.sender)
}

test "single bytes cost more the further they're spread, and no more than the README says" {
  expect charge_for([piece(0, 1)]) == 1024
  expect charge_for([piece(2_147_483_646, 1)]) == 2304
  for (gap, charge) in [(256, 9728), (8 << 10, 17_920), (64 << 20, 36_352)] {
    expect charge_for(List.filled_by(32, i => piece(i * gap, 1))) == charge
  }
}

test "65,000 bytes in order take more than 64 KiB, and no more than the README says" {
  expect charge_for(piece(0, 65_000).split(1500).list()) == 68_096
}
