// Which passage a student should read next.

// `need` adds up the student's needs for the passage's constructions. `last_tried` is the number of
// their latest attempt at it, or 0 if they've made none.
pub data Candidate { id: Text, need: Size, last_tried: Size }

// `latest` is the passage that the student started last.
pub fn choose(candidates: [Candidate], latest: Text?) -> Candidate? {
  claim (result is none) == candidates.is_empty()
  claim if result is some(chosen) { candidates.has(chosen) }
  claim if result is some(chosen) {
    every other in candidates {
      if other.id != latest {
        // The same sentence doesn't come twice running, and a missed construction comes first.
        chosen.id != latest
          and (other.need == 0 or chosen.need > 0)
          // Among those that are as useful, none waits forever behind one that's been tried since.
          and ((other.need > 0) != (chosen.need > 0) or chosen.last_tried <= other.last_tried)
      }
    }
  }

  // A tie goes to the first, which is the one that the instructor added first.
  candidates.min_by(it => (it.id == latest, it.need == 0, it.last_tried, -it.need))
}
