// A hash table that finds which slot holds a key. The ledger has one for the pool's records, and
// the history one for remembered ids. It has a bucket and a link for each slot, so it never fills
// up or grows. The keys stay in the slots.

must not panic

import siphash
import ./fragments { DatagramId }
import ./slots { Slot, max_slots }

pub type Hash = distinct u32

// What proofs know of a slot that was added. Ranks fall along a bucket's chain.
pub spec data Listing { hash: Hash, rank: Int }

pub type Directory {
  pub readonly secret: [u8; 16],
  buckets: List<Slot?>,
  next_in_bucket: List<Slot?>,
  listings: ProofOnly<SpecMap<Slot, Listing>> = proof_only(SpecMap()),
}
  claim 0 < @buckets.size <= max_slots and @next_in_bucket.size == @buckets.size
  claim are_chained(@buckets, @next_in_bucket, @listings)

pub spec fn Directory.size(self) -> Int { @buckets.size }

// The hash that a slot was added with, unless it isn't in the table.
pub spec fn Directory.listed_under(self, slot: Slot) -> Hash? { @listings.get(slot)?.hash }

// Senders choose the keys, so the secret stops them from aiming all of those at one bucket.
pub fn Directory.new(slot_count: u32, secret: [u8; 16]) -> Directory {
  proved require 0 < slot_count <= max_slots
  claim result.size() == slot_count and every slot: Slot { result.listed_under(slot) is none }

  empty: List<Slot?> = List.filled(slot_count, none)
  Directory { secret, buckets: empty, next_in_bucket: empty }
}

pub fn hash_id(secret: [u8; 16], id: DatagramId) -> Hash {
  keyed_hash(secret, (u64(id.sender) << 32) | u64(id.number))
}

pub fn hash_sender(secret: [u8; 16], sender: u32) -> Hash { keyed_hash(secret, sender) }

fn keyed_hash(secret: [u8; 16], key: u64) -> Hash {
  claim never panics
  claim terminates

  Hash.wrap(siphash.siphash13(secret, key, []))
}

// This mustn't be `pub`. Its indexes would then have to be proved without the claims, for any
// closure that an importer might pass, and `stet add` would refuse the package.
internal fn Directory.find(self, hash: Hash, has_key: pure fn(Slot) -> Bool) -> Slot? {
  claim if result is some(slot) { @listed_under(slot) is not none and has_key(slot) }
  claim if result is none {
    every slot: Slot {
      if @listed_under(slot) == hash { not has_key(slot) }
    }
  }

  spec bucket = bucket_for(hash, @buckets.size)
  var slot = try @buckets[bucket_for(hash, @buckets.size)]
  while not has_key(slot) {
    invariant is_in(@listings, @buckets.size, bucket, slot)
    invariant every other: Slot {
      if @listed_under(other) == hash and rank(@listings, other) > rank(@listings, slot) {
        not has_key(other)
      }
    }

    decreases rank(@listings, slot)

    slot = try @next_in_bucket[u32(slot)]
  }

  slot
}

pub fn Directory.add(edit self, hash: Hash, slot: Slot) {
  proved require u32(slot) < @size() and @listed_under(slot) is none
  claim @size() == (old self).size() and @secret == old @secret
  claim every other: Slot {
    @listed_under(other) == if other == slot { some(hash) } else { (old self).listed_under(other) }
  }

  bucket = bucket_for(hash, @buckets.size)
  spec highest = if @buckets[bucket] is some(first) { rank(@listings, first) + 1 } else { 0 }
  @next_in_bucket[u32(slot)] = @buckets[bucket]
  @buckets[bucket] = slot
  @listings = proof_only(@listings.with_entry(slot, Listing { hash, rank: highest }))
}

pub fn Directory.remove(edit self, hash: Hash, slot: Slot) {
  proved require @listed_under(slot) == hash
  claim @size() == (old self).size() and @secret == old @secret
  claim every other: Slot {
    @listed_under(other) == if other == slot { none } else { (old self).listed_under(other) }
  }

  bucket = bucket_for(hash, @buckets.size)
  next = @next_in_bucket[u32(slot)]
  if @buckets[bucket] == slot {
    @buckets[bucket] = next
  } else {
    previous = @previous(bucket, slot) else panic("only a slot that was added is removed")
    @next_in_bucket[u32(previous)] = next
  }

  @listings = proof_only(@listings.without(slot))
}

fn Directory.previous(self, bucket: Size, slot: Slot) -> Slot? {
  proved require is_in(@listings, @buckets.size, bucket, slot) and @buckets[bucket] != slot
  claim result is some(previous)
    and is_in(@listings, @buckets.size, bucket, previous)
    and @next_in_bucket[u32(previous)] == slot

  var previous = try @buckets[bucket]
  while @next_in_bucket[u32(previous)] != slot {
    invariant is_in(@listings, @buckets.size, bucket, previous)
    invariant rank(@listings, previous) > rank(@listings, slot)
    decreases rank(@listings, previous)

    previous = try @next_in_bucket[u32(previous)]
  }

  previous
}

// Scales a hash to the number of buckets, which is cheaper than a remainder.
fn bucket_for(hash: Hash, buckets: Int) -> Size {
  require 0 < buckets <= max_slots
  claim result < buckets

  (Int(u32(hash)) * buckets) >> 32
}

spec fn rank(listings: SpecMap<Slot, Listing>, slot: Slot) -> Int {
  listings.get(slot)?.rank else -1
}

spec fn is_in(listings: SpecMap<Slot, Listing>, size: Int, bucket: Int, slot: Slot) -> Bool {
  0 < size <= max_slots
    and u32(slot) < size
    and listings.get(slot) is some(listing)
    and listing.rank >= 0
    and bucket_for(listing.hash, size) == bucket
}

// Each bucket's chain has exactly the slots whose hashes belong in it, from the highest rank down.
spec fn are_chained(buckets: [Slot?], next: [Slot?], listings: SpecMap<Slot, Listing>) -> Bool {
  opaque
  size = buckets.size
  0 < size <= max_slots
    and next.size == size
    and (every bucket in 0..size {
      if buckets[bucket] is some(first) { is_in(listings, size, bucket, first) }
    })
    and (every slot: Slot {
      if listings.get(slot) is some(listing) {
        bucket = bucket_for(listing.hash, size)
        is_in(listings, size, bucket, slot)
          and buckets[bucket] is some(first)
          and listing.rank <= rank(listings, first)
          and (if next[u32(slot)] is some(after) {
            is_in(listings, size, bucket, after) and rank(listings, after) < listing.rank
          })
          and every other: Slot {
            if other != slot
                and is_in(listings, size, bucket, other)
                and rank(listings, other) <= listing.rank {
              next[u32(slot)] is some(after) and rank(listings, other) <= rank(listings, after)
            }
          }
      }
    })
}
