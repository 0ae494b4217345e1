// A hash table that finds blocks of a pool. It has a bucket and a link for each block, so it never
// fills up or grows. The keys stay in the blocks.

must not panic

import siphash
import ./pool { BlockId, max_blocks }

pub type Hash = distinct u32

// What proofs know of a block that was added. Ranks fall along a bucket's chain.
pub spec data Listing { hash: Hash, rank: Int }

pub type Directory {
  pub readonly secret: [u8; 16],
  buckets: List<BlockId?>,
  next_in_bucket: List<BlockId?>,
  listings: ProofOnly<SpecMap<BlockId, Listing>> = proof_only(SpecMap()),
}
  claim 0 < @buckets.size <= max_blocks and @next_in_bucket.size == @buckets.size
  claim are_chained(@buckets, @next_in_bucket, @listings)

pub spec fn Directory.size(self) -> Int { @buckets.size }

// The hash that a block was added with, unless it isn't in the table.
pub spec fn Directory.hash_of(self, block: BlockId) -> Hash? { @listings.get(block)?.hash }

// Senders choose the keys, so the secret stops them from aiming all of those at one bucket.
pub fn Directory.new(pool_size: u32, secret: [u8; 16]) -> Directory {
  proved require 0 < pool_size <= max_blocks
  claim result.size() == pool_size and every block: BlockId { result.hash_of(block) is none }

  empty: List<BlockId?> = List.filled(pool_size, none)
  Directory { secret, buckets: empty, next_in_bucket: empty }
}

pub fn Directory.hash(self, key: u64) -> Hash { keyed_hash(@secret, key) }

pub fn keyed_hash(secret: [u8; 16], key: u64) -> Hash {
  claim never panics
  claim terminates

  Hash.wrap(siphash.siphash13(secret, key, []))
}

pub fn Directory.find(self, hash: Hash, has_key: pure fn(BlockId) -> Bool) -> BlockId? {
  claim if result is some(block) { @hash_of(block) is not none and has_key(block) }
  claim if result is none {
    every block: BlockId {
      if @hash_of(block) == hash { not has_key(block) }
    }
  }

  spec bucket = bucket_for(hash, @buckets.size)
  var block = try @buckets[bucket_for(hash, @buckets.size)]
  while not has_key(block) {
    invariant is_in(@listings, @buckets.size, bucket, block)
    invariant every other: BlockId {
      if @hash_of(other) == hash and rank(@listings, other) > rank(@listings, block) {
        not has_key(other)
      }
    }

    decreases rank(@listings, block)

    block = try @next_in_bucket[u32(block)]
  }

  block
}

pub fn Directory.add(edit self, hash: Hash, block: BlockId) {
  proved require u32(block) < @size() and @hash_of(block) is none
  claim @size() == (old self).size() and @secret == old @secret
  claim every other: BlockId {
    @hash_of(other) == if other == block { some(hash) } else { (old self).hash_of(other) }
  }

  bucket = bucket_for(hash, @buckets.size)
  spec highest = if @buckets[bucket] is some(first) { rank(@listings, first) + 1 } else { 0 }
  @next_in_bucket[u32(block)] = @buckets[bucket]
  @buckets[bucket] = block
  @listings = proof_only(@listings.with_entry(block, Listing { hash, rank: highest }))
}

pub fn Directory.remove(edit self, hash: Hash, block: BlockId) {
  proved require @hash_of(block) == hash
  claim @size() == (old self).size() and @secret == old @secret
  claim every other: BlockId {
    @hash_of(other) == if other == block { none } else { (old self).hash_of(other) }
  }

  bucket = bucket_for(hash, @buckets.size)
  next = @next_in_bucket[u32(block)]
  if @buckets[bucket] == block {
    @buckets[bucket] = next
  } else {
    previous = @previous(bucket, block) else panic("only a block that was added is removed")
    @next_in_bucket[u32(previous)] = next
  }

  @listings = proof_only(@listings.without(block))
}

fn Directory.previous(self, bucket: Size, block: BlockId) -> BlockId? {
  proved require is_in(@listings, @buckets.size, bucket, block) and @buckets[bucket] != block
  claim result is some(previous)
    and is_in(@listings, @buckets.size, bucket, previous)
    and @next_in_bucket[u32(previous)] == block

  var previous = try @buckets[bucket]
  while @next_in_bucket[u32(previous)] != block {
    invariant is_in(@listings, @buckets.size, bucket, previous)
    invariant rank(@listings, previous) > rank(@listings, block)
    decreases rank(@listings, previous)

    previous = try @next_in_bucket[u32(previous)]
  }

  previous
}

// Scales a hash to the number of buckets, which is cheaper than a remainder.
fn bucket_for(hash: Hash, buckets: Int) -> Size {
  require 0 < buckets <= max_blocks
  claim result < buckets

  (Int(u32(hash)) * buckets) >> 32
}

spec fn rank(listings: SpecMap<BlockId, Listing>, block: BlockId) -> Int {
  listings.get(block)?.rank else -1
}

spec fn is_in(listings: SpecMap<BlockId, Listing>, size: Int, bucket: Int, block: BlockId) -> Bool {
  0 < size <= max_blocks
    and u32(block) < size
    and listings.get(block) is some(listing)
    and listing.rank >= 0
    and bucket_for(listing.hash, size) == bucket
}

// Each bucket's chain has exactly the blocks whose hashes belong in it, from the highest rank down.
spec fn are_chained(
  buckets: [BlockId?],
  next: [BlockId?],
  listings: SpecMap<BlockId, Listing>,
) -> Bool {
  opaque
  size = buckets.size
  0 < size <= max_blocks
    and next.size == size
    and (every bucket in 0..size {
      if buckets[bucket] is some(first) { is_in(listings, size, bucket, first) }
    })
    and (every block: BlockId {
      if listings.get(block) is some(listing) {
        bucket = bucket_for(listing.hash, size)
        is_in(listings, size, bucket, block)
          and buckets[bucket] is some(first)
          and listing.rank <= rank(listings, first)
          and (if next[u32(block)] is some(after) {
            is_in(listings, size, bucket, after) and rank(listings, after) < listing.rank
          })
          and every other: BlockId {
            if other != block
                and is_in(listings, size, bucket, other)
                and rank(listings, other) <= listing.rank {
              next[u32(block)] is some(after) and rank(listings, other) <= rank(listings, after)
            }
          }
      }
    })
}
