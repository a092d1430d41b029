// Which clocks follow which, by their layers' names.

import ./frames { Frames }

// A follower keeps time by its leader's frames of play, plus `offset`, and not by the output's
// frames. So a leader's cue holds or releases all its followers without touching them.
pub data Tie { leader: Text, offset: Frames, hides: Bool = false }

pub type Ties {
  pub readonly by_follower: Map<Text, Tie> = Map(),
  follower_counts: Map<Text, Size> = Map(),  // This saves a search on each `text` and `follow`.
}
  claim every leader: Text {
    (@follower_counts.get(leader) else 0) == @by_follower.count((_, tie) => tie.leader == leader)
  }

pub fn Ties.new() -> Ties {
  claim result.by_follower.is_empty()

  Ties {}
}

pub fn Ties.is_follower(self, name: Str) -> Bool { @by_follower.has(name) }

pub fn Ties.is_leader(self, name: Str) -> Bool {
  claim result == any _, tie in @by_follower { tie.leader == name }

  @follower_counts.get(name) is some(count) and count > 0
}

// Replaces any tie that the follower had.
pub fn Ties.set(edit self, follower: Str, take tie: Tie?) {
  claim never panics
  claim @by_follower.get(follower) == tie
  claim every other: Text {
    other == follower or @by_follower.get(other) == (old @by_follower).get(other)
  }

  if @by_follower.swap_remove(follower) is some(ended) { @follower_counts[ended.leader] -= 1 }
  if take tie is some(begun) {
    @follower_counts.get_or_insert(begun.leader, 0) += 1
    @by_follower[follower] = begun
  }
}
