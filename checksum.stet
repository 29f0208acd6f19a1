// Tells whether two passes had the same fingerprints in any order, from three running sums.

import splitmix

// It's this wide so that an Int and a u64 can both be passed as they are.
pub type Fingerprint = i128

// `count` and `total` can't miss one change. `scrambled` catches several that cancel in those.
pub type Checksum { count: i128 = 0, total: i128 = 0, scrambled: i128 = 0 }

pub fn Checksum.new() -> Checksum { Checksum {} }

pub fn Checksum.plus(self, fingerprint: Fingerprint) -> Checksum {
  Checksum {
    count: @count +% 1,
    total: @total +% fingerprint,
    scrambled: @scrambled +% i128(scramble(fingerprint)),
  }
}

// A bare `mix` wouldn't do. For about one small n in 16 it gives `n, n` the sum of `0, 2 * n`.
fn scramble(fingerprint: Fingerprint) -> u64 {
  low = splitmix.mix(u64.wrap(fingerprint) +% splitmix.increment)
  splitmix.mix(low +% u64.wrap(fingerprint >> 64))
}

// The rest is only for proofs. A pass's list has an entry for each item, even one that came without
// a fingerprint.

pub spec fn Checksum.is_of(self, fingerprints: [Fingerprint?]) -> Bool {
  opaque  // The wrapping sums would otherwise swamp the other proofs about a pass.

  @count == i128.wrap(count_of(fingerprints))
    and @total == i128.wrap(total_of(fingerprints))
    and @scrambled == i128.wrap(scrambled_of(fingerprints))
}

spec fn count_of(fingerprints: [Fingerprint?]) -> Int {
  fingerprints.sum(one => Int(one is not none))
}

spec fn total_of(fingerprints: [Fingerprint?]) -> Int { fingerprints.sum(one => one else 0) }

spec fn scrambled_of(fingerprints: [Fingerprint?]) -> Int {
  fingerprints.sum(one => if one is some(given) { scramble(given) } else { 0 })
}

// Whether `replay` is `earlier` in any order, but with one fingerprint changed, added or left out.
pub spec fn differ_in_one(earlier: [Fingerprint?], replay: [Fingerprint?]) -> Bool {
  any at in 0..earlier.size {
    any other: Fingerprint? {
      other != earlier[at] and is_permutation(replay, earlier.with_item_at(at, other))
    }
  }
}

// A checksum ignores the order, and never misses one change.
pub proof fn checksums_compare(
  before: Checksum,
  earlier: [Fingerprint?],
  now: Checksum,
  replay: [Fingerprint?],
) {
  require before.is_of(earlier), now.is_of(replay)
  claim if is_permutation(replay, earlier) { now == before }
  claim if differ_in_one(earlier, replay) { now != before }

  prove every at in 0..earlier.size {
    every other: Fingerprint? {
      if is_permutation(replay, earlier.with_item_at(at, other)) {
        count_of(replay) - count_of(earlier)
            == Int(other is not none) - Int(earlier[at] is not none)
          and total_of(replay) - total_of(earlier) == (other else 0) - (earlier[at] else 0)
      }
    }
  }
}

pub proof fn checksum_grows(before: Checksum, earlier: [Fingerprint?], next: Fingerprint?) {
  require before.is_of(earlier)

  spec all = earlier + [next]
  claim if next is some(given) { before.plus(given).is_of(all) } else { before.is_of(all) }

  prove count_of(all) == count_of(earlier) + Int(next is not none)
  prove total_of(all) == total_of(earlier) + (next else 0)
  prove scrambled_of(all)
    == scrambled_of(earlier) + if next is some(given) { scramble(given) } else { 0 }
  if next is some(given) {
    wrapped_sum(count_of(earlier), 1)
    wrapped_sum(total_of(earlier), given)
    wrapped_sum(scrambled_of(earlier), scramble(given))  // All three sums wrap the same way.
  }
}

proof fn wrapped_sum(sum: Int, more: i128) { claim i128.wrap(sum) +% more == i128.wrap(sum + more) }
