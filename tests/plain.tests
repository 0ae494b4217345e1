// A slow and obvious reassembler to compare the real one with. It keeps every fragment as it came,
// works out every total afresh, and calls none of the package's code.
import reassembly { Abandoned, DatagramId, Fate, Fragment, Hole, Outcome, Reason }
import ./settings { Settings }

pub data Run { start: Int, end: Int, bytes: List<u8> }

pub data PlainDatagram {
  id: DatagramId,
  // These are in order of their starts.
  runs: List<Run> = [],
  has_end: Bool = false,
  is_discarded: Bool = false,
  was_swept: Bool = false,
  last_progress: Int,
  most_holes: Int = 1,
  blocks: Int = 0,
}

pub data Finished { id: DatagramId, fate: Fate, was_swept: Bool = false }

// Sizes are in blocks of 256 bytes, and each list is oldest first.
pub data PlainReassembler {
  capacity: Int,
  share: Int,
  settings: Settings,
  fragments_seen: Int = 0,
  datagrams: List<PlainDatagram> = [],
  finished: List<Finished> = [],
  senders_over: List<u32> = [],
  pinned: DatagramId? = none,
  reports: List<Abandoned> = [],
}

pub fn PlainReassembler.receive(edit self, fragment: Fragment) -> Outcome {
  id = fragment.id
  if @fate(id) is some(fate) {
    return if fate is :delivered { :duplicate } else { :discarded }
  }

  @fragments_seen += 1
  now = @fragments_seen
  if not @datagrams.any(other => other.id == id) {
    @datagrams.push(PlainDatagram { id, last_progress: now })
  }

  edit datagram = @datagrams.first_where(other => other.id == id) else panic("it was just added")
  if datagram.is_discarded { return :discarded }

  if datagram.conflict(fragment) is some(reason) {
    datagram.is_discarded = true
    datagram.blocks = 1
    @report(id, reason)
    @review(id.sender)
    return :discarded
  }

  if datagram.gains_from(fragment) { datagram.last_progress = now }
  datagram.add(fragment)
  if datagram.has_end and datagram.holes().is_empty() {
    bytes = datagram.joined()
    @remove(id)
    @finish(id, :delivered)
    return :delivered(bytes)
  }

  if 1 + datagram.blocks > @capacity { @abandon(id, :too_large) }
  @review(id.sender)
  @make_room(id)
  if @datagrams.any(other => other.id == id) { :incomplete } else { :discarded }
}

pub fn PlainReassembler.sweep(edit self) {
  @finished.retain(known => not known.was_swept)
  for stale in @datagrams.filter(datagram => datagram.was_swept) { @abandon(stale.id, :timed_out) }
  for edit datagram in @datagrams { datagram.was_swept = true }
  for edit known in @finished { known.was_swept = true }
}

pub fn PlainReassembler.fate(self, id: DatagramId) -> Fate? {
  @finished.first_where(known => known.id == id)?.fate
}

pub fn PlainReassembler.forget(edit self, id: DatagramId) {
  @finished.retain(known => known.id != id)
}

pub fn PlainReassembler.pin(edit self, id: DatagramId) -> Bool {
  if @holes(id) is none { return false }
  @pinned = id
  true
}

pub fn PlainReassembler.holes(self, id: DatagramId) -> List<Hole>? {
  datagram = try @datagrams.first_where(other => other.id == id and not other.is_discarded)
  datagram.holes()
}

pub fn PlainReassembler.blocks_of(self, sender: u32) -> Int {
  own = @datagrams.sum(datagram => if datagram.id.sender == sender { datagram.blocks } else { 0 })
  if own == 0 { 0 } else { own + 1 }
}

pub fn PlainReassembler.blocks(self) -> Int {
  accounts = Set.of(@datagrams.map(datagram => datagram.id.sender)).size
  accounts + @datagrams.sum(datagram => datagram.blocks)
}

// It tries on a copy first. If `growing` is lost anyway, only other senders that are over their
// share pay for it.
fn PlainReassembler.make_room(edit self, growing: DatagramId) {
  if @blocks() <= @capacity { return }
  var trial = copy self
  trial.shrink(growing, is_lost: false)
  @shrink(growing, is_lost: trial.holes(growing) is none)
}

fn PlainReassembler.shrink(edit self, growing: DatagramId, is_lost: Bool) {
  while @blocks() > @capacity {
    line = @line(growing, is_lost)
    victim = line.first_where(id => id != @pinned) else line[0]
    @abandon(victim, if @senders_over.is_empty() { :pool_full } else { :over_share })
  }
}

// Returns the datagrams that shares allow to go next, in order.
fn PlainReassembler.line(self, growing: DatagramId, is_lost: Bool) -> List<DatagramId> {
  var line = @datagrams
    .sorted_by(datagram => if @settings.stalled_first { datagram.last_progress } else { 0 })
    .map(datagram => datagram.id)
    .filter(id => id != growing)
  if is_lost or (growing == @pinned and @would_pay_alone(growing)) {
    line.retain(id => id.sender != growing.sender and @senders_over.has(id.sender))
  }

  line.push(growing)
  if @senders_over.is_empty() { return line }
  @senders_over.flat_map(sender => line.filter(id => id.sender == sender))
}

fn PlainReassembler.would_pay_alone(self, id: DatagramId) -> Bool {
  var trial = copy self
  trial.datagrams.retain(other => other.id == id or other.id.sender != id.sender)
  trial.blocks() > @capacity and trial.blocks_of(id.sender) > @share
}

fn PlainReassembler.abandon(edit self, id: DatagramId, reason: Reason) {
  if @datagrams.any(datagram => datagram.id == id and not datagram.is_discarded) {
    @report(id, reason)
  }

  @remove(id)
}

fn PlainReassembler.report(edit self, id: DatagramId, reason: Reason) {
  @reports.push(Abandoned { id, reason })
  @finish(id, :abandoned(reason))
}

fn PlainReassembler.finish(edit self, id: DatagramId, fate: Fate) {
  if id == @pinned { @pinned = none }
  @finished.push(Finished { id, fate })
  if @finished.size > @settings.remember { _ = @finished.remove(0) }
}

fn PlainReassembler.remove(edit self, id: DatagramId) {
  @datagrams.retain(datagram => datagram.id != id)
  @review(id.sender)
}

fn PlainReassembler.review(edit self, sender: u32) {
  if @blocks_of(sender) > @share {
    @senders_over.push_unique(sender)
  } else {
    @senders_over.retain(other => other != sender)
  }
}

// How far any fragment has reached.
fn PlainDatagram.reach(self) -> Int { @runs.map(run => run.end).max() else 0 }

fn PlainDatagram.conflict(self, fragment: Fragment) -> Reason? {
  end = fragment.offset + fragment.payload.size
  if (@has_end and end > @reach()) or (fragment.is_last and end < @reach()) {
    return :conflicting_lengths
  }

  for run in @runs {
    for at in max(run.start, fragment.offset)..min(run.end, end) {
      if run.bytes[at - run.start] != fragment.payload[at - fragment.offset] {
        return :conflicting_bytes
      }
    }
  }

  none
}

fn PlainDatagram.gains_from(self, fragment: Fragment) -> Bool {
  end = fragment.offset + fragment.payload.size
  (fragment.is_last and not @has_end)
    or @holes().any(hole => max(hole.start, fragment.offset) < min(hole.end, end))
}

fn PlainDatagram.add(edit self, fragment: Fragment) {
  end = fragment.offset + fragment.payload.size
  @runs.push(Run { start: fragment.offset, end, bytes: fragment.payload.list() })
  @runs.sort_by(run => run.start)
  if fragment.is_last { @has_end = true }
  @most_holes = max(@most_holes, @holes().size)
  @blocks = 1 + @most_holes.ceil_div(13) + @page_and_index_blocks()
}

fn PlainDatagram.holes(self) -> List<Hole> {
  var holes = List<Hole>(), start = 0
  for run in @runs {
    if run.bytes.is_empty() { continue }
    if start < run.start { holes.push(Hole { start, end: run.start }) }
    start = max(start, run.end)
  }

  end = if @has_end { @reach() } else { 0x7fff_ffff }
  if start < end { holes.push(Hole { start, end }) }
  holes
}

fn PlainDatagram.joined(self) -> List<u8> {
  var bytes = List.filled(@reach(), u8(0))
  for run in @runs { bytes[run.start..run.end].copy_from(run.bytes) }
  bytes
}

// Counts the pages that have a byte, then the groups of 32 that have a page, and so on until the
// first group has everything.
fn PlainDatagram.page_and_index_blocks(self) -> Int {
  var pages = Set<Int>()
  for run in @runs {
    if run.bytes.is_empty() { continue }
    for page in run.start / 256..=(run.end - 1) / 256 { pages.add(page) }
  }

  var level = pages.keys().sorted()
  var blocks = level.size
  while level.any(number => number > 0) {
    level = level.map(number => number / 32)
    level.dedup()
    blocks += level.size
  }

  blocks
}
