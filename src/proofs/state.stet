// What holds between calls of a Reassembler, and between the steps of one call.
part of reassembly

spec fn State.entry(self, id: DatagramId) -> Partial? { @ledger.entry(@pool, id) }

spec fn status_of(entry: Partial?) -> Status {
  partial = entry else return :unknown
  if partial.assembly is some(assembly) { :partial(assembly.received) } else { :discarded }
}

spec fn State.is_stale(self, id: DatagramId) -> Bool {
  @entry(id) is some(partial) and partial.opened_in != @ledger.period
}

spec fn State.blocks_of(self, sender: u32) -> Int { @ledger.blocks_of(@pool, sender) }

spec fn State.is_over_share(self, sender: u32) -> Bool { @blocks_of(sender) > @ledger.share }

// Each block that's in use is charged for, and they all fit.
spec fn State.is_sound(self) -> Bool {
  @is_sound_but_for(none) and @pool.used == @ledger.blocks <= @capacity
}

// Each datagram is charged for the blocks that it has, and they hold what it has received.
spec fn State.is_sound_but_for(self, unsettled: DatagramId?) -> Bool {
  @pool.size() == @capacity + spare_blocks
    and @pool.size() <= max_pool_blocks
    and @ledger.is_valid(@pool)
    and @remembers_only_the_finished()
    and every id: DatagramId {
      if @entry(id) is some(partial) and unsettled != id {
        partial.id == id
          and partial.blocks == partial.blocks_held()
          and if partial.assembly is some(assembly) {
            assembly.id == id and assembly.is_settled(@pool)
          }
      }
    }
}

// All that the pool can have of a remembered datagram is a tombstone.
spec fn State.remembers_only_the_finished(self) -> Bool {
  every id: DatagramId {
    if @entry(id) is some(partial) and @history.memory(id) is some(memory) {
      partial.assembly is none and memory.fate is :abandoned(_)
    }
  }
}

spec fn State.remembers_reports(self, history_before: History) -> Bool {
  @history.follows(history_before, @reports)
}

// The pin is as it was when the call began, unless its datagram has been reported.
spec fn State.pin_follows(self, start: State) -> Bool {
  @pinned == if start.pinned is some(id) and @reports.has(id) { none } else { start.pinned }
}

spec fn State.pinned_entry(self) -> Partial? { @entry(try @pinned) }

spec fn State.is_unaffordable(self, partial: Partial) -> Bool {
  @ledger.is_unaffordable(@pool, partial, @pinned_entry(), @capacity)
}

spec fn State.has_same_settings(self, start: State) -> Bool {
  @capacity == start.capacity
    and @ledger.share == start.ledger.share
    and @ledger.period == start.ledger.period
}

spec fn State.can_free(self, record: BlockId) -> Bool {
  @pool.partials.get(record) is some(partial)
    and if partial.assembly is some(assembly) {
      assembly.id == partial.id and assembly.is_intact(@pool)
    }
}

// Since the call began, only this record has changed.
spec fn State.is_working_on(self, record: BlockId, start: State) -> Bool {
  @pool.partials.get(record) is some(partial)
    and start.is_sound()
    and @is_sound_but_for(partial.id)
    and @has_same_settings(start)
    and @can_free(record)
    and @ledger.records.get(partial.id) == record
    and (start.entry(partial.id) is none or start.ledger.records.get(partial.id) == record)
    and @is_stale(partial.id) == start.is_stale(partial.id)
    and @reports.is_empty()
    and identical(@history, start.history)
    and @pinned == start.pinned
    and @keeps_others(start, partial.id)
    and (every sender: u32 {
      sender == partial.id.sender or @blocks_of(sender) == start.blocks_of(sender)
    })
    and @blocks_of(partial.id.sender) - start.blocks_of(partial.id.sender)
      == @ledger.blocks - start.ledger.blocks
    and @pool.used <= start.pool.used + spare_blocks
    and @ledger.blocks - partial.blocks == @pool.used - partial.blocks_held()
    and @ledger.blocks_without(@pool, partial) <= start.ledger.blocks
    and if start.entry(partial.id) is some(was) {
      @ledger.blocks - partial.blocks == start.ledger.blocks - was.blocks
    }
}

spec fn State.is_charged_exactly(self, record: BlockId) -> Bool {
  @pool.partials.get(record) is some(partial) and partial.blocks == partial.blocks_held()
}

// Making room hasn't touched this record.
spec fn State.still_has(self, record: BlockId, was: State) -> Bool {
  was.pool.partials.get(record) is some(partial)
    and identical(@pool.partials.get(record), some(partial))
    and @ledger.records.get(partial.id) == record
    and not @reports.has(partial.id)
    and @pool.used - @ledger.blocks == was.pool.used - was.ledger.blocks
    and identical(@pool.holding(:holes(partial.id)), was.pool.holding(:holes(partial.id)))
    and identical(@pool.holding(:pages(partial.id)), was.pool.holding(:pages(partial.id)))
}

spec fn State.keeps(self, was: State, id: DatagramId) -> Bool {
  identical(@entry(id), was.entry(id)) and not @reports.has(id)
}

spec fn State.keeps_others(self, was: State, id: DatagramId) -> Bool {
  every other: DatagramId { other == id or @keeps(was, other) }
}

spec fn State.loses(self, was: State, id: DatagramId, reason: Reason) -> Bool {
  was.entry(id) is some(partial)
    and @entry(id) is none
    and @reports.get(id) == if partial.assembly is none { none } else { some(reason) }
}

spec fn State.lost_only(self, was: State, id: DatagramId, reason: Reason) -> Bool {
  @has_same_settings(was)
    and @ledger.changed_only(@pool, was.ledger, was.pool, id)
    and @pool.keeps_all_but(was.pool, id)
    and @ledger.blocks < was.ledger.blocks
    and @loses(was, id, reason)
    and every other: DatagramId { other == id or @reports.get(other) == was.reports.get(other) }
}

spec fn State.charged_no_others(self, start: State, id: DatagramId) -> Bool {
  every sender: u32 {
    sender == id.sender or @blocks_of(sender) <= start.blocks_of(sender)
  }
}

// To make room for one datagram, other senders have only lost blocks. One that was within its share
// only did so once nobody was over.
spec fn State.made_room_fairly(self, start: State, id: DatagramId) -> Bool {
  @charged_no_others(start, id) and every other: DatagramId {
    other == id
      or @keeps(start, other)
      or (@loses(start, other, :over_share)
        and (other.sender == id.sender or start.is_over_share(other.sender)))
      or (@loses(start, other, :pool_full) and not @ledger.is_anyone_over(@pool))
  }
}

// The sender that needed the room has lost nothing for being over its share.
spec fn State.spared_sender(self, start: State, id: DatagramId) -> Bool {
  @reports.get(id) != :over_share and every other: DatagramId {
    if other != id and other.sender == id.sender {
      @keeps(start, other)
        or (@loses(start, other, :pool_full) and not @ledger.is_anyone_over(@pool))
    }
  }
}

// The pinned datagram has only gone for another's room if its sender was the last over its share.
spec fn State.spared_pin(self, start: State, id: DatagramId) -> Bool {
  if start.pinned is some(pinned) and pinned != id and not @keeps(start, pinned) {
    @loses(start, pinned, :over_share)
      and pinned.sender != id.sender
      and not @ledger.is_anyone_over(@pool)
  }
}

// The datagram that needed the room only went for a full pool in place of a pinned one.
spec fn State.gave_way_only_to_pin(self, id: DatagramId) -> Bool {
  if @reports.get(id) == :pool_full { @pinned is not none and not @ledger.is_anyone_over(@pool) }
}

// No other datagram has been lost, except by other senders that were over their share.
spec fn State.cost_only_others_over_share(self, start: State, id: DatagramId) -> Bool {
  every other: DatagramId {
    other == id
      or @keeps(start, other)
      or (other.sender != id.sender and start.is_over_share(other.sender))
  }
}

proof fn State.begins(self, start: State, record: BlockId) {
  require @is_working_on(record, start)
    or (identical(self, start)
      and @is_sound()
      and @reports.is_empty()
      and @pool.partials.has(record))
  claim @is_working_on(record, start)

  @ledger.covers(@pool, record)
}

// Losing another datagram never makes this one harder to keep.
proof fn State.stays_affordable(self, was: State, growing: Partial, lost: DatagramId) {
  require @ledger.changed_only(@pool, was.ledger, was.pool, lost) and @capacity == was.capacity
  require @ledger.blocks < was.ledger.blocks and @entry(lost) is none
  require @pinned == was.pinned or (@pinned is none and was.pinned == lost)
  claim if @is_unaffordable(growing) { was.is_unaffordable(growing) }
}

// A change to one datagram leaves the others sound.
proof fn stay_sound(was: State, now: State, id: DatagramId) {
  require was.is_sound_but_for(id) and now.capacity == was.capacity
  require now.ledger.changed_only(now.pool, was.ledger, was.pool, id)
    and now.pool.keeps_all_but(was.pool, id)
  require now.remembers_only_the_finished()
  claim now.is_sound_but_for(id)
}
