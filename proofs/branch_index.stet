// Why a search of the index ends, and finds each node that was added.

part of branch_index

spec fn used_slots(bucket: Bucket) -> Int { bucket.count(slot => slot != 0) }

// The nodes are all in the buckets that are in use, and a bucket's last slot is the last to fill.
spec fn are_filled_in_order(buckets: [Bucket], in_use: Int, node_count: Int) -> Bool {
  node_count == buckets.sum(bucket => used_slots(bucket))
    and (every at, bucket in buckets { at < in_use or bucket == empty_bucket })
    and every bucket in buckets { has_room(bucket) or used_slots(bucket) == bucket_slots }
}

// The bucket that a search reads after passing over this many.
spec fn probed(in_use: Int, probe: Probe, step: Int) -> Int {
  at = probe.overflow + step - 1
  if step == 0 { probe.home } else if at < in_use { at } else { at - in_use }
}

// Whether a search gets this far, because the buckets before are full.
spec fn is_reached(buckets: [Bucket], in_use: Int, probe: Probe, step: Int) -> Bool {
  every earlier in 0..step {
    at = probed(in_use, probe, earlier)
    0 <= at < buckets.size and not has_room(buckets[at])
  }
}

spec fn is_on_route(buckets: [Bucket], in_use: Int, probe: Probe, slot: u32) -> Bool {
  slot != 0 and any step in 0..=in_use {
    at = probed(in_use, probe, step)
    is_reached(buckets, in_use, probe, step) and 0 <= at < buckets.size and buckets[at].has(slot)
  }
}

// A step by which a search has to stop. If there were none, every slot would have a node.
spec fn step_with_room(buckets: [Bucket], in_use: Int, node_count: Int, probe: Probe) -> Int {
  opaque

  require 0 <= probe.overflow < in_use <= buckets.size and node_count < in_use * bucket_slots
  require are_filled_in_order(buckets, in_use, node_count)
  claim 1 <= result <= in_use and has_room(buckets[probed(in_use, probe, result)])

  proof full_buckets_have_many_nodes(buckets, in_use)

  at = buckets[..in_use].find_where(bucket => has_room(bucket)) else never
  if at < probe.overflow { at + in_use - probe.overflow + 1 } else { at - probe.overflow + 1 }
}

proof fn full_buckets_have_many_nodes(buckets: [Bucket], count: Int) {
  require 0 <= count <= buckets.size
  claim if every at in 0..count { used_slots(buckets[at]) == bucket_slots } {
    buckets.sum(bucket => used_slots(bucket)) >= count * bucket_slots
  }
}
