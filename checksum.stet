// Tells whether two passes had the same fingerprints.

// It's this wide so that an Int and a u64 can both be passed as they are.
pub type Fingerprint = i128

pub type Checksum {
  // There's an entry for each item, which is none if it came without a fingerprint.
  pub readonly fingerprints: ProofOnly<List<Fingerprint?>> = proof_only([]),
}

pub fn Checksum.new() -> Checksum { Checksum {} }

pub fn Checksum.add(edit self, fingerprint: Fingerprint?) {
  claim identical(@fingerprints, old @fingerprints + [fingerprint])

  @fingerprints = proof_only(@fingerprints + [fingerprint])
}

// Whether `replay` is `earlier` in any order, but with one fingerprint changed, added or left out.
pub spec fn differ_in_one(earlier: [Fingerprint?], replay: [Fingerprint?]) -> Bool {
  any at in 0..earlier.size {
    any other: Fingerprint? {
      other != earlier[at] and is_permutation(replay, earlier.with_item_at(at, other))
    }
  }
}
