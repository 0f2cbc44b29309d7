// Keeps track of which thread acts next.
//
// It's a tournament tree: each thread has a leaf, and each other node holds the smaller of its two
// children. An entry packs a time above a thread's number, so a single `min` compares times and
// breaks ties, and an update has no branches to mispredict.
import ./workloads { thread_limit }

const thread_bits = (thread_limit - 1).bit_width()
const absent = Int.max_value()

pub type Time = Int where 0 <= it < absent >> thread_bits

// The root is at 1, and the second half of the list has the leaves.
pub type Agenda { nodes: List<Int> } where nodes.size >= 2
  claim @nodes.size % 2 == 0 and @nodes.size <= 2 * thread_limit
  claim every at in 1..@nodes.size / 2 { holds_winner(@nodes, at) }
  claim every at in @nodes.size / 2..@nodes.size { is_entry_for(@nodes[at], at - @nodes.size / 2) }

pub spec fn Agenda.thread_count(self) -> Int { @nodes.size / 2 }

// It's none if the thread isn't on the agenda.
pub spec fn Agenda.time_of(self, thread: Int) -> Int? {
  if not 0 <= thread < @thread_count() { return none }
  entry = @nodes[@thread_count() + thread]
  if entry == absent { none } else { entry / thread_limit }
}

pub fn Agenda.new(thread_count: Int) -> Agenda {
  require 1 <= thread_count <= thread_limit
  claim result.thread_count() == thread_count
  claim every thread in 0..thread_count { result.time_of(thread) is none }

  Agenda { nodes: List.filled(2 * thread_count, absent) }
}

// Replaces any time that the thread already has.
pub fn Agenda.schedule(edit self, thread: Int, time: Time) {
  proved require 0 <= thread < @thread_count()
  claim @time_of(thread) == time and others_keep_their_times(old self, self, thread)

  @set(thread, (time << thread_bits) | thread)
}

pub fn Agenda.remove(edit self, thread: Int) {
  proved require 0 <= thread < @thread_count()
  claim @time_of(thread) is none and others_keep_their_times(old self, self, thread)

  @set(thread, absent)
}

pub fn Agenda.scheduled_time(self, thread: Int) -> Int {
  proved require @time_of(thread) is not none
  claim @time_of(thread) == result

  @nodes[@nodes.size / 2 + thread] >> thread_bits
}

pub spec fn others_keep_their_times(before: Agenda, after: Agenda, thread: Int) -> Bool {
  after.thread_count() == before.thread_count() and every other in 0..after.thread_count() {
    other == thread or after.time_of(other) == before.time_of(other)
  }
}

// Returns the thread with the earliest time, or the lowest numbered of several, as long as that
// time is before the deadline.
pub fn Agenda.first_before(self, deadline: Time) -> Int? {
  claim if result is some(first) {
    @time_of(first) is some(earliest)
      and earliest < deadline
      and every other in 0..@thread_count() {
        if @time_of(other) is some(time) {
          earliest < time or (earliest == time and first <= other)
        }
      }
  }

  claim if result is none {
    every thread in 0..@thread_count() {
      if @time_of(thread) is some(time) { time >= deadline }
    }
  }

  // No entry is below the root's, and the root's is some thread's.
  prove every at in 1..@nodes.size { @nodes[1] <= @nodes[at] }
  spec leaf = winning_leaf(@nodes, 1)
  prove @nodes[leaf] == @nodes[1]

  entry = @nodes[1]
  if entry >> thread_bits < deadline { entry & ((1 << thread_bits) - 1) } else { none }
}

inline fn Agenda.set(edit self, thread: Int, entry: Int) {
  proved require 0 <= thread < @thread_count() and is_entry_for(entry, thread)
  claim @nodes.size == old @nodes.size
  claim every leaf in @nodes.size / 2..@nodes.size {
    @nodes[leaf] == if leaf == @nodes.size / 2 + thread { entry } else { (old @nodes)[leaf] }
  }

  var at = @nodes.size / 2 + thread, winner = entry
  @nodes[at] = winner
  while at > 1 {
    invariant 1 <= at < @nodes.size and @nodes[at] == winner and @nodes.size == old @nodes.size
    invariant every node in 1..@nodes.size / 2 { node == at / 2 or holds_winner(@nodes, node) }

    winner = min(winner, @nodes[at ^ 1])
    at >>= 1
    @nodes[at] = winner
  }
}

spec fn holds_winner(nodes: [Int], at: Int) -> Bool {
  1 <= at and 2 * at + 1 < nodes.size and nodes[at] == min(nodes[2 * at], nodes[2 * at + 1])
}

spec fn is_entry_for(entry: Int, thread: Int) -> Bool {
  entry == absent or (0 <= entry < absent - thread_limit + 1 and entry % thread_limit == thread)
}

// Follows a node's entry down to the leaf that it came from.
spec fn winning_leaf(nodes: [Int], at: Int) -> Int {
  require nodes.size % 2 == 0, 1 <= at < nodes.size
  require every node in 1..nodes.size / 2 { holds_winner(nodes, node) }
  claim nodes.size / 2 <= result < nodes.size and nodes[result] == nodes[at]
  decreases nodes.size - at

  if at >= nodes.size / 2 { return at }
  prove holds_winner(nodes, at)
  winning_leaf(nodes, if nodes[at] == nodes[2 * at] { 2 * at } else { 2 * at + 1 })
}
