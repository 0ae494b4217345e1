import ./fragments { DatagramId, max_datagram_size }

fn new_pages() -> Pages {
  Pages.new(proof_only(:pages(DatagramId { sender: 1, number: 1 })))
}

fn Pages.bytes(self, pool: Pool, start: Offset, end: Offset) -> List<u8> {
  var bytes = List<u8>()
  @read(pool, start, end, edit bytes)
  bytes
}

test "a byte at the farthest offset takes one page and five index blocks" {
  var pool = Pool.new(6), pages = new_pages()
  pages.write(edit pool, max_datagram_size - 1, "z")
  expect pool.used == 6
  expect pages.bytes(pool, max_datagram_size - 1, max_datagram_size) == "z"
}

// Writes begin near these offsets, where the tree needs another level.
const edges = [128, 256, 1 << 13, 1 << 18, 1 << 23, 1 << 28]

data Write { edge: u8, shift: i8, size: u8 }
type Writes = List<Write> where it.size <= 20

test "writes read back, take the blocks that were forecast, and are all freed" (writes: Writes) {
  var pool = Pool.new(200), pages = new_pages(), model = Map<Int, u8>()
  for step, write in writes {
    start = edges[Int(write.edge) % edges.size] + write.shift
    bytes = List.filled_by(Int(write.size) * 3, i => u8((i + step) % 251))
    forecast = pool.used + pages.blocks_needed(pool, start, start + bytes.size)
    pages.write(edit pool, start, bytes)
    expect pool.used == forecast
    for i, byte in bytes { model[start + i] = byte }
  }

  expect model.all((offset, byte) => pages.bytes(pool, offset, offset + 1) == [byte])
  pages.free(edit pool)
  expect pool.used == 0
}
