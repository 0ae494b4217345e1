import system { FakeLog, FakeStdout }

test "the flood costs the camera nothing" {
  var stdout = FakeStdout.new()
  code = with Console = edit stdout, Log = FakeLog.new() { main() }
  expect code == 0
  expect stdout.out.utf8_lossy().lines() == [
    "abandoned datagram 3 from sender 1: overlapping fragments disagree",
    "photo 2 arrived intact",
    "photo 4 arrived intact",
    "photo 0 arrived intact",
    "the flooder lost 16731 datagrams when room ran out",
    "photo 1 still lacks bytes 2308..2572",
    "abandoned datagram 1 from sender 1: it was still incomplete at a second sweep",
    "0 bytes of the pool are in use",
  ]
}
