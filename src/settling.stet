// Decides whether a queue is still filling or draining. While one is, the threads on its two sides
// go at different rates, which they can't keep up.

// What a queue held during a stretch of time, and how many items were pushed.
pub data Traffic { lowest: Int = 0, highest: Int = 0, pushes: Int = 0 }

// A level may move by one item for this many pushes. Where the two sides are evenly matched, random
// costs make it wander for good, though by an ever smaller share of the items.
const pushes_per_stray_item = 500

// A queue that's filling or draining moves its lowest and its highest level alike. One that has
// settled keeps coming back to at least one of them, which is usually empty or full, however far
// bursts and random costs swing it in between.
pub fn has_settled(stretches: [Traffic]) -> Bool {
  // The rule as README.md gives it.
  spec pushes = stretches.sum(stretch => stretch.pushes)
  claim if pushes >= 0 {
    result
      == (stretches.all(a => stretches.all(b => 500 * (a.lowest - b.lowest) <= pushes))
        or stretches.all(a => stretches.all(b => 500 * (a.highest - b.highest) <= pushes)))
  }

  leeway = stretches.sum(stretch => stretch.pushes) / pushes_per_stray_item
  are_within(leeway, stretches.map(stretch => stretch.lowest))
    or are_within(leeway, stretches.map(stretch => stretch.highest))
}

fn are_within(leeway: Int, levels: [Int]) -> Bool {
  levels.all(one => levels.all(other => one - other <= leeway))
}
