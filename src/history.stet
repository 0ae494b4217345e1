// Remembers how the latest datagrams finished, in memory of its own that's set aside at the start.

must not panic

import ./directory { Directory, Hash, hash_id }
import ./fates { Fate, Reason }
import ./fragments { DatagramId }
import ./lineup { Lineup }
import ./periods { Period }
import ./slots { Slot }

// How many ids to remember.
pub type IdLimit = Int where 0 <= it <= 1 << 24

data Entry { id: DatagramId, hash: Hash, fate: Fate, finished_in: Period }

// What proofs know of a remembered id. One that finished later has a higher turn.
pub spec data Memory { fate: Fate, turn: Int, finished_in: Period, slot: Slot }

type Memories = SpecMap<DatagramId, Memory>

// There's an entry for each slot of the lineup, and it means nothing while that slot is free.
pub type History {
  entries: List<Entry>,
  lineup: Lineup,
  directory: Directory,
  period: Period = 0,
  memories: ProofOnly<Memories> = proof_only(SpecMap()),
}
  claim @entries.size == @lineup.size() <= @directory.size() and @lineup.count == @memories.size()
  claim are_listed(@entries, @lineup, @directory, @memories)
  claim are_in_order(@memories, @period, @lineup.next_turn())

pub spec fn History.limit(self) -> Int { @entries.size }
pub spec fn History.is_full(self) -> Bool { @memories.size() == @limit() }
pub spec fn History.memory(self, id: DatagramId) -> Memory? { @memories.get(id) }
pub spec fn History.next_turn(self) -> Int { @lineup.next_turn() }

// It has been remembered ever since this period began.
pub spec fn History.is_stale(self, id: DatagramId) -> Bool {
  @memory(id) is some(memory) and memory.finished_in != @period
}

// Nothing has been done to it since then but to add ids.
pub spec fn History.continues(self, was: History) -> Bool {
  @limit() == was.limit() and @period == was.period and @next_turn() >= was.next_turn()
}

// Every slot is taken, and all by ids that finished at this turn or later.
pub spec fn History.is_full_from(self, turn: Int) -> Bool {
  @is_full() and every id: DatagramId {
    if @memory(id) is some(memory) { memory.turn >= turn }
  }
}

// The id is remembered as it was, or not at all as before, unless later ones have pushed it out.
pub spec fn History.has_kept(self, was: History, id: DatagramId) -> Bool {
  identical(@memory(id), was.memory(id))
    or (@memory(id) is none and was.memory(id) is some(memory) and @is_full_from(memory.turn + 1))
}

// The id has been remembered since then, unless other new ones have taken every slot.
pub spec fn History.has_added(self, was: History, id: DatagramId, fate: Fate) -> Bool {
  was.memory(id) is none
    and if @memory(id) is some(memory) {
      memory.fate == fate and memory.turn >= was.next_turn() and memory.finished_in == was.period
    } else {
      @is_full_from(was.next_turn())
    }
}

// Since then, just this id has been added.
pub spec fn History.has_added_only(self, was: History, id: DatagramId, fate: Fate) -> Bool {
  @continues(was)
    and @has_added(was, id, fate)
    and (@memory(id) is none) == (@limit() == 0)
    and (@is_full() or not was.is_full())
    and every other: DatagramId { other == id or @has_kept(was, other) }
}

// Since then, just the ids in these reports have been added.
pub spec fn History.follows(self, was: History, reports: SpecMap<DatagramId, Reason>) -> Bool {
  opaque
  @continues(was) and every id: DatagramId {
    if reports.get(id) is some(reason) {
      @has_added(was, id, :abandoned(reason))
    } else {
      @has_kept(was, id)
    }
  }
}

pub fn History.new(limit: IdLimit, secret: [u8; 16]) -> History {
  claim result.limit() == limit and every id: DatagramId { result.memory(id) is none }

  id = DatagramId { sender: 0, number: 0 }
  History {
    entries: List.filled(limit, Entry { id, hash: Hash(0), fate: :delivered, finished_in: 0 }),
    lineup: Lineup.new(u32(limit)),
    // A hash table needs at least one bucket.
    directory: Directory.new(u32(max(limit, 1)), secret),
  }
}

// This mustn't be `inline`. Its index would then be checked as part of each importer's `receive`,
// whose release can't prove it.
pub fn History.fate(self, id: DatagramId) -> Fate? {
  claim never allocates
  claim result == @memory(id)?.fate

  // A receiver that remembers nothing doesn't pay for a hash.
  if @lineup.count == 0 { return none }
  @entries[u32(try @find(id))].fate
}

// Remembers an id. If there's no slot for it, the one that finished first is forgotten.
pub fn History.add(edit self, id: DatagramId, fate: Fate) {
  proved require @memory(id) is none
  claim never allocates
  claim @has_added_only(old self, id, fate)

  if @entries.is_empty() { return }
  if @lineup.count == @entries.size {
    @remove(@lineup.earliest() else panic("a full lineup has a first slot"))
  }

  spec turn = @lineup.next_turn()
  hash = hash_id(@directory.secret, id)
  slot = @lineup.join()
  @entries[u32(slot)] = Entry { id, hash, fate, finished_in: @period }
  @directory.add(hash, slot)
  @memories =
    proof_only(@memories.with_entry(id, Memory { fate, turn, finished_in: @period, slot }))
}

pub fn History.forget(edit self, id: DatagramId) {
  claim never allocates
  claim @limit() == (old self).limit() and @period == old @period
  claim @memory(id) is none
  claim every other: DatagramId {
    other == id or identical(@memory(other), (old self).memory(other))
  }

  if @find(id) is some(slot) { @remove(slot) }
}

// Forgets the ids that have been remembered ever since this period began.
pub fn History.forget_stale(edit self) {
  spec was = old self

  claim never allocates
  claim @limit() == was.limit() and @period == was.period and @next_turn() == was.next_turn()
  claim every id: DatagramId {
    identical(@memory(id), if was.is_stale(id) { none } else { was.memory(id) })
  }

  while @lineup.earliest() is some(slot) and @entries[u32(slot)].finished_in != @period {
    invariant every id: DatagramId {
      identical(@memory(id), was.memory(id)) or (was.is_stale(id) and @memory(id) is none)
    }

    decreases @lineup.count

    @remove(slot)
  }
}

pub fn History.begin_period(edit self) {
  proved require every id: DatagramId { not @is_stale(id) }
  claim @period != old @period and identical(self, History { ..old self, period: @period })

  @period +%= 1
}

fn History.find(self, id: DatagramId) -> Slot? {
  claim result == @memory(id)?.slot

  hash = hash_id(@directory.secret, id)
  @directory.find(hash, slot => @entries.get(u32(slot))?.id == id)
}

// A full history calls this for every id that it adds, so it's `inline`.
inline fn History.remove(edit self, slot: Slot) {
  proved require @lineup.turn(slot) is not none
  claim identical(@memories, (old @memories).without(@entries[u32(slot)].id))
  claim identical(@entries, old @entries) and @period == old @period
  claim @next_turn() == (old self).next_turn() and @lineup.count == old @lineup.count - 1

  entry = @entries[u32(slot)]
  @directory.remove(entry.hash, slot)
  @lineup.leave(slot)
  @memories = proof_only(@memories.without(entry.id))
}

pub proof fn History.still_follows(
  self,
  was: History,
  original: History,
  reports: SpecMap<DatagramId, Reason>,
  id: DatagramId,
  reason: Reason,
) {
  require was.follows(original, reports) and not reports.has(id) and original.memory(id) is none
  require @has_added_only(was, id, :abandoned(reason))
  claim @follows(original, reports.with_entry(id, reason))
}

// Each remembered id has one slot, and the lineup and the hash table have just those.
spec fn are_listed(
  entries: [Entry],
  lineup: Lineup,
  directory: Directory,
  memories: Memories,
) -> Bool {
  opaque
  (every id: DatagramId {
    if memories.get(id) is some(memory) {
      entries.get(u32(memory.slot)) is some(entry)
        and entry.id == id
        and entry.hash == hash_id(directory.secret, id)
        and entry.fate == memory.fate
        and entry.finished_in == memory.finished_in
        and lineup.turn(memory.slot) == memory.turn
        and directory.listed_under(memory.slot) == entry.hash
    }
  })
    and every slot: Slot {
      if lineup.turn(slot) is not none or directory.listed_under(slot) is not none {
        entries.get(u32(slot)) is some(entry) and memories.get(entry.id)?.slot == slot
      }
    }
}

// The ids of this period come last.
spec fn are_in_order(memories: Memories, period: Period, next_turn: Int) -> Bool {
  opaque
  every id: DatagramId {
    if memories.get(id) is some(memory) {
      memory.turn < next_turn and every other: DatagramId {
        if memory.finished_in == period
            and memories.get(other) is some(later)
            and memory.turn <= later.turn {
          later.finished_in == period
        }
      }
    }
  }
}
