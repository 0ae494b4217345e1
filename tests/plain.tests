// A slow and obvious reassembler to compare the real one with. It has a cell for each byte, works
// out every total afresh, and calls none of the package's code.
import reassembly { Abandoned, DatagramId, Fragment, Hole, Outcome, Reason }

pub data PlainDatagram {
  id: DatagramId,
  // These reach as far as any fragment has.
  cells: List<u8?> = [],
  has_end: Bool = false,
  is_discarded: Bool = false,
  was_swept: Bool = false,
  most_holes: Int = 1,
  blocks: Int = 0,
}

// Sizes are in blocks of 256 bytes, and each list is oldest first.
pub data PlainReassembler {
  capacity: Int,
  share: Int,
  datagrams: List<PlainDatagram> = [],
  senders_over: List<u32> = [],
  reports: List<Abandoned> = [],
}

pub fn PlainReassembler.receive(edit self, fragment: Fragment) -> Outcome {
  id = fragment.id
  if not @datagrams.any(other => other.id == id) { @datagrams.push(PlainDatagram { id }) }
  edit datagram = @datagrams.first_where(other => other.id == id) else panic("it was just added")
  if datagram.is_discarded { return :discarded }

  if datagram.conflict(fragment) is some(reason) {
    datagram.is_discarded = true
    datagram.blocks = 1
    @reports.push(Abandoned { id, reason })
    @review(id.sender)
    return :discarded
  }

  datagram.add(fragment)
  if datagram.has_end and datagram.cells.all(cell => cell is not none) {
    bytes = datagram.cells.filter_map(cell => cell)
    @forget(id)
    return :delivered(bytes)
  }

  if 1 + datagram.blocks > @capacity { @abandon(id, :too_large) }
  @review(id.sender)
  @make_room(id)
  if @datagrams.any(other => other.id == id) { :incomplete } else { :discarded }
}

pub fn PlainReassembler.sweep(edit self) {
  for stale in @datagrams.filter(datagram => datagram.was_swept) { @abandon(stale.id, :timed_out) }
  for edit datagram in @datagrams { datagram.was_swept = true }
}

pub fn PlainReassembler.holes(self, id: DatagramId) -> List<Hole>? {
  datagram = try @datagrams.first_where(other => other.id == id and not other.is_discarded)
  datagram.holes()
}

pub fn PlainReassembler.blocks_of(self, sender: u32) -> Int {
  own = @datagrams.sum(datagram => if datagram.id.sender == sender { datagram.blocks } else { 0 })
  if own == 0 { 0 } else { own + 1 }
}

pub fn PlainReassembler.blocks(self) -> Int {
  Set.of(@datagrams.map(datagram => datagram.id.sender)).keys().sum(sender => @blocks_of(sender))
}

fn PlainReassembler.make_room(edit self, growing: DatagramId) {
  while @blocks() > @capacity {
    others = @datagrams.map(datagram => datagram.id).filter(id => id != growing)
    if @senders_over.first() is some(sender) {
      @abandon(others.first_where(id => id.sender == sender) else growing, :over_share)
    } else {
      @abandon(others[0], :pool_full)
    }
  }
}

fn PlainReassembler.abandon(edit self, id: DatagramId, reason: Reason) {
  if @datagrams.any(datagram => datagram.id == id and not datagram.is_discarded) {
    @reports.push(Abandoned { id, reason })
  }

  @forget(id)
}

fn PlainReassembler.forget(edit self, id: DatagramId) {
  @datagrams.retain(datagram => datagram.id != id)
  @review(id.sender)
}

fn PlainReassembler.review(edit self, sender: u32) {
  if @blocks_of(sender) > @share {
    @senders_over.push_unique(sender)
  } else {
    @senders_over.retain(other => other != sender)
  }
}

fn PlainDatagram.conflict(self, fragment: Fragment) -> Reason? {
  end = fragment.offset + fragment.payload.size
  if (@has_end and end > @cells.size) or (fragment.is_last and end < @cells.size) {
    return :conflicting_lengths
  }

  for i, byte in fragment.payload {
    at = fragment.offset + i
    if at < @cells.size and @cells[at] is some(held) and held != byte { return :conflicting_bytes }
  }

  none
}

fn PlainDatagram.add(edit self, fragment: Fragment) {
  while @cells.size < fragment.offset + fragment.payload.size { @cells.push(none) }
  for i, byte in fragment.payload { @cells[fragment.offset + i] = byte }
  if fragment.is_last { @has_end = true }
  @most_holes = max(@most_holes, @holes().size)
  @blocks = 1 + @most_holes.ceil_div(13) + @page_and_index_blocks()
}

fn PlainDatagram.holes(self) -> List<Hole> {
  var holes = List<Hole>(), start = 0
  for at, cell in @cells {
    if cell is none { continue }
    if start < at { holes.push(Hole { start, end: at }) }
    start = at + 1
  }

  end = if @has_end { @cells.size } else { 0x7fff_ffff }
  if start < end { holes.push(Hole { start, end }) }
  holes
}

// Counts the pages that have a byte, then the groups of 32 that have a page, and so on until the
// first group has everything.
fn PlainDatagram.page_and_index_blocks(self) -> Int {
  var level = List<Int>()
  for page in 0..@cells.size.ceil_div(256) {
    if @cells[page * 256..].first_items(256).any(cell => cell is not none) { level.push(page) }
  }

  var blocks = level.size
  while level.any(number => number > 0) {
    level = level.map(number => number / 32)
    level.dedup()
    blocks += level.size
  }

  blocks
}
