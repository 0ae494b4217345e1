type Step = join | leave(u8)

test "slots stay in the order that they were taken, and none is taken twice" (steps: List<Step>) {
  size = each(1, 2, 5)
  var lineup = Lineup.new(u32(size)), taken = List<Slot>()
  for step in steps {
    match step {
      :join if taken.size < size => taken.push_unique(lineup.join())
      :leave(which) if not taken.is_empty() => lineup.leave(taken.remove(which % taken.size))
      else => {}
    }

    expect lineup.count == taken.size and lineup.earliest() == taken.first()
  }

  for slot in taken {
    expect lineup.earliest() == slot
    lineup.leave(slot)
  }

  expect lineup.earliest() is none
}
