// The steps of receiving a fragment and of sweeping. Between two of them, one datagram may be out
// of step with the pool, so they can't be methods of Reassembler, whose claims always hold.
//
// For proofs, `start` is the state when the call began, and `history_before` is the history before
// the call's first report.
part of reassembly

// A fragment is checked before anything is abandoned for it. That can take a block each for its
// sender's account, its datagram's record and its holes, so the pool has these beyond its capacity.
const spare_blocks = 3

// `capacity` is in blocks.
internal type State {
  pool: Pool,
  ledger: Ledger,
  history: History,
  capacity: Size,
  pinned: DatagramId? = none,
  reports: ProofOnly<SpecMap<DatagramId, Reason>> = proof_only(SpecMap()),
}

// What taking in a fragment came to. A `whole` datagram came in one fragment, and has no record.
internal type Intake = incomplete | discarded | duplicate | whole | complete(BlockId)

internal spec fn State.is_ready(self) -> Bool { @is_sound() and @reports.is_empty() }

// All of receiving but the delivery, which is the only part that needs the heap.
internal inline fn State.take_in(edit self, fragment: Fragment, report: fn(Abandoned)) -> Intake {
  proved require @is_ready()

  match @history.fate(fragment.id) {
    some(:delivered) => return :duplicate
    some(:abandoned(_)) => return :discarded
    none => {}
  }

  start: ProofOnly<State> = proof_only(self)
  record = @ledger.find(@pool, fragment.id) else {
    if fragment.offset == 0 and fragment.is_last {
      @history.add(fragment.id, :delivered)
      return :whole
    }

    @open(fragment.id)
  }

  var assembly = @pool.partial(record).assembly else return :discarded
  proof @begins(start, record)
  match @admit(record, edit assembly, fragment, start) {
    :advanced | :stalled => @hold(record, assembly, fragment, report, start)
    :conflicting_bytes => @discard(record, :conflicting_bytes, report, start)
    :conflicting_lengths => @discard(record, :conflicting_lengths, report, start)
    :complete => :complete(record)
  }
}

fn State.open(edit self, id: DatagramId) -> BlockId {
  proved require @is_sound() and not @ledger.records.has(id) and @reports.is_empty()
  proved require @history.memory(id) is none
  claim @is_working_on(result, old self)
    and @is_charged_exactly(result)
    and @pool.partials[result].id == id
  claim @pool.partials[result].assembly is some(assembly) and assembly.is_new(@pool, id)

  record = @ledger.open(edit @pool, id)
  proof stay_sound(old self, self, id)
  record
}

// Checks a fragment, fills its holes, charges for any block that this takes, and notes progress.
inline fn State.admit(
  edit self,
  record: BlockId,
  edit assembly: Assembly,
  fragment: Fragment,
  start: ProofOnly<State>,
) -> Verdict {
  spec earlier = (old assembly).received

  proved require @is_working_on(record, start) and @is_charged_exactly(record)
  proved require identical(@pool.partials[record].assembly, some(assembly))
    and assembly.is_settled(@pool)
  proved require @pool.used + (if assembly.has_slot() { 0 } else { 1 })
    <= start.pool.used + spare_blocks
  claim @is_working_on(record, start) and @is_charged_exactly(record)
  claim @pool.partials[record].id == (old @pool).partials[record].id
  claim identical(@pool.partials[record].assembly, some(assembly))
  claim (result is :conflicting_lengths) == earlier.disputes_length(fragment)
  claim if result is not :conflicting_lengths {
    (result is :conflicting_bytes) == earlier.disputes_bytes(fragment)
  }

  claim if result is :complete | :advanced | :stalled {
    identical(assembly.received, earlier.plus(fragment))
      and assembly.awaits(@pool, fragment)
      and (result is :complete) == assembly.received.is_whole()
  }

  used_before = @pool.used
  verdict = assembly.admit(edit @pool, fragment)
  @ledger.update(edit @pool, record, assembly, @pool.used - used_before)
  if verdict is :advanced { @ledger.note_progress(edit @pool, record) }
  proof stay_sound(old self, self, assembly.id)
  verdict
}

// Makes room for an admitted fragment's bytes, and stores them. They're charged first, so that a
// sender can't push others out with the very fragment that takes it over its share.
fn State.hold(
  edit self,
  record: BlockId,
  take assembly: Assembly,
  fragment: Fragment,
  report: fn(Abandoned),
  start: ProofOnly<State>,
) -> Intake {
  spec id = (old @pool).partials[record].id

  proved require @is_working_on(record, start) and @is_charged_exactly(record)
  proved require identical(@pool.partials[record].assembly, some(assembly))
    and assembly.awaits(@pool, fragment)
  claim @is_sound() and @has_same_settings(start) and @made_room_fairly(start, id)
  claim @remembers_reports(start.history)
  claim @pin_follows(start) and @spared_pin(start, id) and @gave_way_only_to_pin(id)
  claim match result {
    :incomplete => identical(status_of(@entry(id)), :partial(assembly.received))
      and @is_stale(id) == start.is_stale(id)
      and not @reports.has(id)
    :discarded => @entry(id) is none
      and @reports.get(id) is some(:over_share | :pool_full | :too_large)
      and @cost_only_others_over_share(start, id)
    :duplicate | :whole | :complete(_) => false
  }

  claim if start.blocks_of(id.sender) + spare_blocks + most_blocks_for(fragment.payload.size)
      <= @ledger.share {
    @spared_sender(start, id)
  }

  claim if start.pool.used + spare_blocks + most_blocks_for(fragment.payload.size) <= @capacity {
    result is :incomplete and @keeps_others(start, id)
  }

  @ledger.update(edit @pool, record, assembly, assembly.blocks_needed(@pool, fragment))
  proof stay_sound(old self, self, id)
  proof @ledger.covers(@pool, record)
  prove @remembers_reports(start.history)

  if @pool.partial(record).is_too_large(@capacity) {
    @abandon(record, :too_large, report, proof_only(id), proof_only(start.history))
    return :discarded
  }

  if not @make_room(record, report, proof_only(fragment), start) { return :discarded }
  spec roomy = self
  assembly.store(edit @pool, fragment)
  @ledger.update(edit @pool, record, assembly, 0)
  proof stay_sound(roomy, self, id)
  :incomplete
}

// Abandons the datagrams that victims.stet chooses, until all that's charged fits. Returns false if
// this one was among them.
fn State.make_room(
  edit self,
  record: BlockId,
  report: fn(Abandoned),
  fragment: ProofOnly<Fragment>,
  start: ProofOnly<State>,
) -> Bool {
  spec growing = (old @pool).partials[record]
  spec id = growing.id

  proved require @is_working_on(record, start) and growing.blocks < @capacity

  // Nothing is lost for a block that the fragment won't use.
  proved require growing.assembly is some(assembly)
    and growing.blocks == growing.blocks_held() + assembly.cost(fragment)

  claim @has_same_settings(start) and @made_room_fairly(start, id)
  claim @remembers_reports(start.history)
  claim @pin_follows(start) and @spared_pin(start, id) and @gave_way_only_to_pin(id)
  claim if not (old self).is_over_share(id.sender) { @spared_sender(start, id) }
  claim if old @ledger.blocks <= @capacity { result and @keeps_others(start, id) }
  claim if result {
    @is_sound_but_for(id) and @still_has(record, old self) and @ledger.blocks <= @capacity
  } else {
    @is_sound() and @entry(id) is none and @reports.get(id) is some(:over_share | :pool_full)
  }

  // Rule: Refusals
  //
  // It's only given up if losing the rest of its sender's, but for the pin, wouldn't have saved it.
  claim if not result {
    (old self).is_unaffordable(growing) and @cost_only_others_over_share(start, id)
  }

  while @ledger.blocks > @capacity {
    invariant @has_same_settings(start) and @is_sound_but_for(id) and @still_has(record, old self)
    invariant @made_room_fairly(start, id) and @ledger.blocks_without(@pool, growing) <= @capacity
    invariant @remembers_reports(start.history)
    invariant @pin_follows(start) and @spared_pin(start, id)
    invariant (old self).is_over_share(id.sender)
      or (@spared_sender(start, id) and not @is_over_share(id.sender))
    invariant if old @ledger.blocks <= @capacity {
      @ledger.blocks <= @capacity and @keeps_others(start, id)
    }

    invariant if @is_unaffordable(growing) {
      (old self).is_unaffordable(growing) and @cost_only_others_over_share(start, id)
    }

    decreases @ledger.blocks

    pinned = if @pinned is some(pinned_id) { @ledger.find(@pool, pinned_id) } else { none }
    victim = @ledger.choose_victim(@pool, Shortage { growing: record, pinned, capacity: @capacity })
    spec before = self
    spec lost = @pool.partials[victim.record]
    prove (victim.record == pinned) == (@pinned == lost.id)
    prove if lost.id.sender == id.sender or not victim.is_over_share {
      (victim.record == record) == @is_unaffordable(growing)
    }

    @abandon(
      victim.record,
      if victim.is_over_share { :over_share } else { :pool_full },
      report,
      proof_only(id),
      proof_only(start.history),
    )
    if victim.record == record { return false }
    proof @stays_affordable(before, growing, lost.id)
  }

  true
}

// Leaves a tombstone. Without one, a second copy of the bad fragment could start the datagram
// again, and the good fragments that are still on their way would finish it.
fn State.discard(
  edit self,
  record: BlockId,
  reason: Reason,
  report: fn(Abandoned),
  start: ProofOnly<State>,
) -> Intake {
  spec id = (old @pool).partials[record].id

  proved require @is_working_on(record, start)
    and @is_charged_exactly(record)
    and start.entry(id) is not none
  proved require @pool.partials[record].assembly is not none
  claim result is :discarded
    and @is_sound()
    and @has_same_settings(start)
    and @keeps_others(start, id)
  claim status_of(@entry(id)) is :discarded
    and @is_stale(id) == start.is_stale(id)
    and @reports.get(id) == reason
  claim @remembers_reports(start.history) and @pin_follows(start) and @charged_no_others(start, id)

  partial = copy @pool.partial(record)
  assembly = partial.assembly else panic("a datagram is only discarded once")
  assembly.free(edit @pool)
  @ledger.update(edit @pool, record, none, 1 - partial.blocks)
  @tell(partial.id, reason, report, proof_only(start.history))
  proof stay_sound(old self, self, id)
  :discarded
}

// Frees a datagram that's complete, and remembers it.
fn State.close(edit self, record: BlockId, start: ProofOnly<State>) {
  spec id = (old @pool).partials[record].id

  proved require @is_working_on(record, start) and @is_charged_exactly(record)
  proved require @pool.partials[record].assembly is some(assembly) and assembly.received.is_whole()
  claim never allocates
  claim @is_sound() and @has_same_settings(start) and @keeps_others(start, id)
  claim @entry(id) is none and not @reports.has(id) and @charged_no_others(start, id)
  claim @history.has_added_only(start.history, id, :delivered)
  claim @pinned == if start.pinned == id { none } else { start.pinned }

  @note_fate(@pool.partial(record).id, :delivered)
  @ledger.close(edit @pool, record)
}

fn State.time_out(edit self, report: fn(Abandoned)) {
  proved require @is_sound() and @reports.is_empty()
  claim @is_sound() and @capacity == old @capacity and @ledger.share == old @ledger.share
  claim every id: DatagramId {
    if (old self).is_stale(id) { @loses(old self, id, :timed_out) } else { @keeps(old self, id) }
  }

  claim every id: DatagramId { @entry(id) is none or @is_stale(id) }
  claim @pin_follows(old self)

  claim @history.limit() == (old @history).limit()
  claim every id: DatagramId {
    if @reports.get(id) is some(reason) {
      @history.has_added(old @history, id, :abandoned(reason))
    } else if (old @history).is_stale(id) {
      @history.memory(id) is none
    } else {
      @history.has_kept(old @history, id)
    }
  }

  claim every id: DatagramId { @history.memory(id) is none or @history.is_stale(id) }

  @history.forget_stale()
  history_before: ProofOnly<History> = proof_only(@history)

  // `stet prove` lists these invariants as not proved for each program here that never sweeps. They
  // are proved for those that do, such as proved.stet.
  while @ledger.first_stale(@pool) is some(record) {
    invariant @is_sound() and @has_same_settings(old self) and @remembers_reports(history_before)
    invariant @pin_follows(old self)
    invariant every id: DatagramId {
      @keeps(old self, id) or ((old self).is_stale(id) and @loses(old self, id, :timed_out))
    }

    decreases @ledger.blocks

    proof @ledger.covers(@pool, record)
    @abandon(record, :timed_out, report, proof_only(@pool.partials[record].id), history_before)
  }

  @ledger.begin_period(proof_only(@pool))
  @history.begin_period()
}

// Every datagram that's lost for room or for its age goes through here. `growing` is the one that
// may be out of step with the pool.
fn State.abandon(
  edit self,
  record: BlockId,
  reason: Reason,
  report: fn(Abandoned),
  growing: ProofOnly<DatagramId>,
  history_before: ProofOnly<History>,
) {
  spec was = old self
  spec lost = was.pool.partials[record]

  proved require @is_sound_but_for(growing) and @can_free(record) and not @reports.has(lost.id)
  proved require @remembers_reports(history_before)
    and (lost.assembly is none or history_before.memory(lost.id) is none)

  // Rule: Shares
  // Rule: Losses
  //
  // The reason is true at the moment of each loss. So nobody within their share loses a datagram
  // for room while anyone is over theirs, unless it could never have fit.
  proved require match reason {
    :over_share => @ledger.blocks > @capacity and @is_over_share(lost.id.sender)
    :pool_full => @ledger.blocks > @capacity and every sender: u32 { not @is_over_share(sender) }
    :too_large => lost.blocks + 1 > @capacity
    :timed_out => @is_stale(lost.id)
    :conflicting_bytes | :conflicting_lengths => false
  }

  // Rule: Pinned datagrams
  //
  // The pinned datagram only goes for room when the rule on shares leaves no other choice.
  proved require if @pinned == lost.id and reason is :over_share | :pool_full {
    reason is :over_share and @ledger.is_last_over(@pool, lost)
  }

  claim @pinned
    == if was.pinned == lost.id and lost.assembly is not none { none } else { was.pinned }
  claim @is_sound_but_for(if lost.id == growing { none } else { some(growing) })
    and @lost_only(was, lost.id, reason)
  claim @remembers_reports(history_before)
  claim @ledger.blocks == was.ledger.blocks_without(was.pool, lost)
  claim @pool.used - @ledger.blocks
    == was.pool.used - was.ledger.blocks + lost.blocks - lost.blocks_held()

  proof @ledger.covers(@pool, record)
  partial = copy @pool.partial(record)
  @ledger.close(edit @pool, record)

  // A tombstone's datagram was reported when it was discarded.
  if partial.assembly is not none { @tell(partial.id, reason, report, history_before) }
}

// Every report goes through here, so ids are remembered in the order of their reports. No call
// reports a datagram twice.
inline fn State.tell(
  edit self,
  id: DatagramId,
  reason: Reason,
  report: fn(Abandoned),
  history_before: ProofOnly<History>,
) {
  proved require not @reports.has(id)
    and @remembers_reports(history_before)
    and history_before.memory(id) is none
  claim @remembers_reports(history_before)
    and @history.has_added_only(old @history, id, :abandoned(reason))
  claim identical(self, State {
    ..old self,
    history: @history,
    pinned: if old @pinned == id { none } else { old @pinned },
    reports: (old @reports).with_entry(id, reason),
  })

  @note_fate(id, :abandoned(reason))
  proof @history.still_follows(old @history, history_before, @reports, id, reason)
  report(Abandoned { id, reason })
  @reports = proof_only(@reports.with_entry(id, reason))
}

// Remembers how a partial datagram finished, and ends its pin if it has it.
inline fn State.note_fate(edit self, id: DatagramId, fate: Fate) {
  @history.add(id, fate)
  if @pinned == id { @pinned = none }
}

// This only changes what proofs know.
inline fn State.forget_reports(edit self) { @reports = proof_only(SpecMap()) }
