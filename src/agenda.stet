// Keeps track of which thread acts next.
//
// It's a tournament tree: each thread has a leaf, and each other node holds the smaller of its two
// children. An entry packs a time above a thread's number, so a single `min` compares times and
// breaks ties, and an update has no branches to mispredict.
import ./workloads { thread_limit }

const thread_bits = (thread_limit - 1).bit_width()
const absent = Int.max_value()

pub type Time = Int where 0 <= it < absent >> thread_bits

// The root is at 1, and the second half of the list has the leaves.
pub type Agenda { nodes: List<Int> } where nodes.size >= 2

pub fn Agenda.new(thread_count: Int) -> Agenda {
  require 1 <= thread_count <= thread_limit

  Agenda { nodes: List.filled(2 * thread_count, absent) }
}

// Replaces any time that the thread already has.
pub fn Agenda.schedule(edit self, thread: Int, time: Time) {
  @set(thread, (time << thread_bits) | thread)
}

pub fn Agenda.remove(edit self, thread: Int) { @set(thread, absent) }

// Returns the thread with the earliest time, or the lowest numbered of several, as long as that
// time is before the deadline.
pub fn Agenda.first_before(self, deadline: Time) -> Int? {
  entry = @nodes[1]
  if entry >> thread_bits < deadline { entry & ((1 << thread_bits) - 1) } else { none }
}

inline fn Agenda.set(edit self, thread: Int, entry: Int) {
  var at = @nodes.size / 2 + thread, winner = entry
  @nodes[at] = winner
  while at > 1 {
    winner = min(winner, @nodes[at ^ 1])
    at >>= 1
    @nodes[at] = winner
  }
}
