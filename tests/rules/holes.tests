// `holes` lists the runs of bytes that are missing.
import reassembly { DatagramId, Hole, max_datagram_size }
import ../receiver { Receiver, last }

test "the holes say what's missing" {
  var receiver = Receiver.new(100)
  id = DatagramId { sender: 1, number: 1 }
  expect receiver.reassembler.holes(id) is none
  receiver.start(1, 1)
  expect receiver.reassembler.holes(id) == [Hole { start: 1, end: max_datagram_size }].list()
  expect receiver.receive(last(1, 1, 8, "z")) == :incomplete
  expect receiver.reassembler.holes(id) == [Hole { start: 1, end: 8 }].list()
}
