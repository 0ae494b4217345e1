// A hash table that finds blocks of a pool. It has a bucket and a link for each block, so it never
// fills up or grows. The keys stay in the blocks.
import siphash
import ./pool { BlockId }

pub type Hash = distinct u32

pub type Directory { secret: [u8; 16], buckets: List<BlockId?>, next_in_bucket: List<BlockId?> }

// Senders choose the keys, so the secret stops them from aiming all of those at one bucket.
pub fn Directory.new(pool_size: u32, secret: [u8; 16]) -> Directory {
  empty: List<BlockId?> = List.filled(pool_size, none)
  Directory { secret, buckets: empty, next_in_bucket: empty }
}

pub fn Directory.hash(self, key: u64) -> Hash { Hash.wrap(siphash.siphash13(@secret, key, [])) }

pub fn Directory.find(self, hash: Hash, has_key: fn(BlockId) -> Bool) -> BlockId? {
  var block = try @buckets[@bucket(hash)]
  while not has_key(block) { block = try @next_in_bucket[u32(block)] }
  block
}

pub fn Directory.add(edit self, hash: Hash, block: BlockId) {
  bucket = @bucket(hash)
  @next_in_bucket[u32(block)] = @buckets[bucket]
  @buckets[bucket] = block
}

pub fn Directory.remove(edit self, hash: Hash, block: BlockId) {
  bucket = @bucket(hash)
  next = @next_in_bucket[u32(block)]
  if @buckets[bucket] == block {
    @buckets[bucket] = next
    return
  }

  previous = @find(hash, other => @next_in_bucket[u32(other)] == block)
    else panic("only a block that was added is removed")

  @next_in_bucket[u32(previous)] = next
}

// Scales a hash to the number of buckets, which is cheaper than a remainder.
fn Directory.bucket(self, hash: Hash) -> Int { (Int(u32(hash)) * @buckets.size) >> 32 }
