type Step = add(u8, Fate) | forget(u8) | sweep

data Remembered { id: DatagramId, fate: Fate, was_swept: Bool = false }

fn id_for(key: u8) -> DatagramId { DatagramId { sender: key % 2, number: key / 2 % 4 } }

test "it remembers what a plain list does" (steps: List<Step>) {
  limit = each(0, 1, 3, 8)
  var history = History.new(limit, [7; 16]), plain = List<Remembered>()
  for step in steps {
    match step {
      :add(key, fate) => {
        id = id_for(key)
        if plain.any(known => known.id == id) { continue }
        history.add(id, fate)
        plain.push(Remembered { id, fate })
        if plain.size > limit { _ = plain.remove(0) }
      }
      :forget(key) => {
        history.forget(id_for(key))
        plain.retain(known => known.id != id_for(key))
      }
      :sweep => {
        history.forget_stale()
        history.begin_period()
        plain.retain(known => not known.was_swept)
        for edit known in plain { known.was_swept = true }
      }
    }

    for key in 0..8 {
      id = id_for(u8(key))
      expect history.fate(id) == plain.first_where(known => known.id == id)?.fate
    }
  }
}

test "ids age as usual when the period wraps around" {
  var history = History { ..History.new(2, [7; 16]), period: 0xffff_ffff }
  history.add(id_for(0), :delivered)
  history.begin_period()
  history.add(id_for(1), :delivered)
  history.forget_stale()
  expect history.fate(id_for(0)) is none and history.fate(id_for(1)) == :delivered
}
