// Doubly linked queues of records. The links are in the records, so a queue takes no memory of its
// own, and a record can leave from anywhere in it.
import ./pool { BlockId, Pool }

pub type Links { previous: BlockId?, next: BlockId? }

// Says which records a queue holds, and which of their links it uses.
pub type Kind = all_partials | own_partials | accounts_over_share

pub type Queue { kind: Kind, pub readonly first: BlockId?, last: BlockId? }

pub fn Links.new() -> Links { Links { previous: none, next: none } }

pub fn Queue.new(kind: Kind) -> Queue { Queue { kind, first: none, last: none } }

pub fn Queue.push(edit self, edit pool: Pool, record: BlockId) {
  links(edit pool, @kind, record) = Links { previous: @last, next: none }
  if @last is some(last) { links(edit pool, @kind, last).next = record } else { @first = record }
  @last = record
}

pub fn Queue.remove(edit self, edit pool: Pool, record: BlockId) {
  Links { previous, next } = copy links(pool, @kind, record)
  if previous is some(other) { links(edit pool, @kind, other).next = next } else { @first = next }
  if next is some(other) {
    links(edit pool, @kind, other).previous = previous
  } else {
    @last = previous
  }
}

// Returns the first record, or the second if the first is `spared`.
pub fn Queue.first_except(self, pool: Pool, spared: BlockId) -> BlockId? {
  if @first == spared { links(pool, @kind, spared).next } else { @first }
}

fn links(pool: Pool, kind: Kind, record: BlockId) -> edit Links {
  match kind {
    :all_partials => pool.partial(record).in_pool
    :own_partials => pool.partial(record).in_account
    :accounts_over_share => pool.account(record).in_over_share
  }
}
