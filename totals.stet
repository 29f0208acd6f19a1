// What a pass has been fed in all, whatever the items were. A replay has to have the same totals.

import ./checksum { Checksum, Fingerprint, checksum_grows }

pub type Totals {
  pub readonly weight: Size = 0,
  // These two are only for the items that were given a weight, so the rest add to just one total.
  pub readonly given_weight: Size = 0,
  given_item_count: Size = 0,
  pub readonly checksum: Checksum = Checksum.new(),
  pub readonly fingerprints: ProofOnly<List<Fingerprint?>> = proof_only([]),
}
  claim @given_weight <= @weight
  claim @fingerprints.size == @weight - @given_weight + @given_item_count
  claim @checksum.is_of(@fingerprints)

pub fn Totals.new() -> Totals { Totals {} }

// Counts one item, which weighs 1 if it wasn't given a weight.
pub inline fn Totals.add(edit self, given_weight: Size?, fingerprint: Fingerprint?) {
  claim @weight == old @weight + (given_weight else 1)
  claim @given_weight == old @given_weight + (given_weight else 0)
  claim identical(@fingerprints, old @fingerprints + [fingerprint])

  @weight = count_up(@weight, given_weight else 1)
  if given_weight is some(weight) {
    @given_weight += weight
    @given_item_count = count_up(@given_item_count, 1)
  }

  proof checksum_grows(@checksum, @fingerprints, fingerprint)
  @fingerprints = proof_only(@fingerprints + [fingerprint])
  if fingerprint is some(given) { @checksum = @checksum.plus(given) }
}

// Returns how many items were fed, whatever they weigh.
pub fn Totals.item_count(self) -> Size {
  claim result == @fingerprints.size

  count_up(@weight - @given_weight, @given_item_count)
}

// Adds to a weight, or to a number of items or passes. This is the package's only panic. Counting
// that far takes years, even at a billion a second.
pub fn count_up(total: Size, more: Size) -> Size {
  if total > Size.largest() - more { panic("can't count past 2^56") }
  total + more
}

// The claims about panics let `count_up` off, so this says how far it's sure to count.
pub proof fn counts_far_enough(total: Size, more: Size) {
  claim if total + more <= 1 << 56 {
    count_up(total, more) returns _ and count_up(total, more) == total + more
  }
}
