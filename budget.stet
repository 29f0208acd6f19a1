// How a search's memory limit is spent, and why 32 items a rank is enough.
//
// Each rank has a reserve for the items that aren't in a stretch. It's fullest as a pass ends:
//
//     its two bounds, old and new                                  2 + 2
//     its pivot, old and new                                       1 + 1
//     a fence on each of those, in that pass and in the next       3 + 3
//                                                                  -----
//                                                                     12
//
// The open stretches share the rest, and each needs 5 items: the least summary, and a sample. Three
// fences a rank make at most four stretches a rank, so the least limit is 12 + 4 * 5, or 32.

import ./pass { least_share }
import ./ranks { Rank }

const reserved_per_rank = 12

// A search for no ranks is budgeted as one for a single rank. Its first pass still has a summary,
// and needs a reserve too, since a new sample is copied before the old one goes.
pub fn budgeted_ranks(ranks: [Rank]) -> Int { max(ranks.size, 1) }

// Returns the part of the limit that a pass's open stretches share.
pub fn summary_memory(ranks: [Rank], memory_limit: Int) -> Int {
  memory_limit - reserved_per_rank * budgeted_ranks(ranks)
}

// The rest is only for proofs. The code doesn't use these figures, so that a slip in its own can't
// change the claims that check it.

pub const bounds_per_rank = 2
pub const pivots_per_rank = 1
pub const fences_per_rank = bounds_per_rank + pivots_per_rank

// What even a full pass leaves free. That's all of the reserve but the pass's own fences.
pub const spare_per_rank = 2 * (bounds_per_rank + pivots_per_rank) + fences_per_rank

// The sums at the top of this file.
pub proof fn budget_adds_up() {
  claim reserved_per_rank == spare_per_rank + fences_per_rank
  claim reserved_per_rank + (fences_per_rank + 1) * least_share == 32
}
