import random
import ./fragments { DatagramId }

fn new_holes(edit pool: Pool) -> HoleList {
  HoleList.new(edit pool, proof_only(:holes(DatagramId { sender: 1, number: 1 })))
}

fn hole(start: Offset, end: Offset = max_datagram_size) -> Hole { Hole { start, end } }

test "a hole is split, trimmed at each end, and removed" {
  var pool = Pool.new(1)
  var holes = new_holes(edit pool)
  expect holes.fill_first(edit pool, 10, 20) == hole(10, 20)
  expect holes.list(pool) == [hole(0, 10), hole(20)]
  expect holes.fill_first(edit pool, 10, 20) is none
  expect holes.fill_first(edit pool, 15, 25) == hole(20, 25)
  expect holes.fill_first(edit pool, 5, 30) == hole(5, 10)
  expect holes.list(pool) == [hole(0, 5), hole(25)]
  expect holes.fill_first(edit pool, 0, max_datagram_size) == hole(0, 5)
  expect holes.fill_first(edit pool, 0, max_datagram_size) == hole(25)
  expect holes.is_empty()
}

fn holes_in(present: [Bool]) -> List<Hole> {
  var holes = List<Hole>(), start = 0
  for at, is_present in present {
    if not is_present { continue }
    if start < at { holes.push(hole(start, at)) }
    start = at + 1
  }

  holes + [hole(start)]
}

test "the holes match a flag for each byte, and their slots are reused" (seed: u32) {
  var rng = random.new(seed), pool = Pool.new(20), present = [false; 500], most_holes = 1
  var holes = new_holes(edit pool)
  for _ in 0..300 {
    start = rng.below(460)
    end = start + rng.below(if rng.chance(0.05) { 40 } else { 4 })
    while holes.fill_first(edit pool, start, end) is some(filled) {
      expect start <= filled.start < filled.end <= end
      expect not present[start..filled.start].has(false)
      expect not present[filled.start..filled.end].has(true)
      present[filled.start..filled.end].fill(true)
    }

    expect not present[start..end].has(false)
    expected = holes_in(present)
    expect holes.list(pool) == expected
    most_holes = max(most_holes, expected.size)
    expect pool.used == most_holes.ceil_div(holes_per_block)
  }

  holes.free(edit pool)
  expect pool.used == 0
}
