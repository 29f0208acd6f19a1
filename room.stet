// The rule for how much room each of a pass's summaries gets.
//
// A summary starts with the least capacity, and takes room for one more item each time that it
// fills, up to a ceiling that the memory limit sets. From then on it keeps less detail instead.
//
// Taking room late is what makes a change of the limit cheap. While no summary has taken more than
// the new ceiling, only the ceiling has to change, however many summaries there are.

import ./summary { Capacity, Summary, least_capacity }

// All of a pass's summaries have one Room between them.
pub type Room {
  pub readonly ceiling: Capacity,  // Each summary's capacity may grow to this.
  pub readonly most_taken: Capacity = least_capacity,  // None has a capacity that's more than this.
  has_given_back: Bool = false,  // Whether any has had to give up room that it had taken.
}
  claim @most_taken <= @ceiling
  claim if @has_given_back { @most_taken == @ceiling }

pub fn Room.new(ceiling: Capacity) -> Room { Room { ceiling } }

// Finds a full summary a place for one more item. Returns how many items it dropped for that.
// One that has already merged its items doesn't grow again, even if the ceiling has risen since.
pub inline fn Room.make_way<T: Ordered + Owned + Copy>(
  edit self,
  edit summary: Summary<T>,
) -> Size {
  claim not summary.is_full() and identical(summary.items(), (old summary).items())
  claim result == (old summary).held() - summary.held()
  claim @ceiling == old @ceiling and @most_taken >= old @most_taken
  claim if old summary.capacity <= old @most_taken { summary.capacity <= @most_taken }

  if summary.has_merged() or summary.capacity >= @ceiling { return summary.make_room() }
  summary.grow()
  @most_taken = max(@most_taken, summary.capacity)
  0
}

// Moves the ceiling to `most`, or as near below it as the rule allows. Returns whether room has to
// be given back, in which case the caller shrinks every summary to the new ceiling.
pub fn Room.resize(edit self, most: Capacity) -> Bool {
  claim @ceiling <= most
  claim @most_taken == if result { @ceiling } else { old @most_taken }

  if most >= @most_taken {
    if not @has_given_back { @ceiling = most }
    return false
  }

  // Giving room back visits every summary, and moves its marks. So that it's rare however often the
  // limit changes, the ceiling falls by at least an eighth, and doesn't rise again in this pass.
  @ceiling = min(most, @ceiling - @ceiling / 8)
  @most_taken = @ceiling
  @has_given_back = true
  true
}
