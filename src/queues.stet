// Doubly linked queues of records. The links are in the records, so a queue takes no memory of its
// own, and a record can leave from anywhere in it.
import ./pool { BlockId, Pool }

pub data Links { previous: BlockId? = none, next: BlockId? = none }

// Says which records a queue holds, and which of their links it uses.
pub type Kind = all_partials | own_partials | accounts_over_share

pub type Queue { kind: Kind, pub readonly first: BlockId?, last: BlockId? }

pub fn Queue.new(kind: Kind) -> Queue { Queue { kind, first: none, last: none } }

pub fn Queue.push(edit self, edit pool: Pool, record: BlockId) {
  pool.set_links(@kind, record, Links { previous: @last })
  if @last is some(last) {
    pool.set_links(@kind, last, Links { ..pool.links(@kind, last), next: record })
  } else {
    @first = record
  }

  @last = record
}

pub fn Queue.remove(edit self, edit pool: Pool, record: BlockId) {
  Links { previous, next } = pool.links(@kind, record)
  if previous is some(other) {
    pool.set_links(@kind, other, Links { ..pool.links(@kind, other), next })
  } else {
    @first = next
  }

  if next is some(other) {
    pool.set_links(@kind, other, Links { ..pool.links(@kind, other), previous })
  } else {
    @last = previous
  }

  pool.forget_links(@kind, record)
}

// Returns the first record, or the second if the first is `spared`.
pub fn Queue.first_except(self, pool: Pool, spared: BlockId) -> BlockId? {
  if @first == spared { pool.links(@kind, spared).next } else { @first }
}
