// Finds exact ranks, such as the median, in a stream that's too large to hold, by reading it a few
// times.

pub module

import ./ranks

pub type Rank = ranks.Rank
