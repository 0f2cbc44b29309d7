// Decides how long a pool of threads that work in batches needs to spread out. They all start their
// batches together and take turns in one line, so at first they all finish together too, and crowd
// the cores. A thread only slips a few places in each lap, so the longer the line, the more laps it
// takes for that to end.
import ./workloads { GroupId, Step, Workload }

// Threads in a line no longer than this spread out within an ordinary warm-up.
const short_line = 8

// This was found by trial, and leaves nearly all pools within 1.5% of the rate that they end up at.
const turns_per_place = 16

// The groups that have the same pop, push or acquire more than once in their steps.
pub data Pool { step: Step, members: List<Member> }

// Its batch is how many times it has that step.
pub data Member { group: GroupId, first_thread: Int, threads: Int, batch: Int }

// Only the influential groups can be members.
pub fn find(workload: Workload, influential: Set<GroupId>) -> List<Pool> {
  var pools = Map<Step, List<Member>>(), first_thread = 0
  for i, group in workload.groups {
    id = GroupId.at(workload.groups, i)
    var batches = Map<Step, Int>()
    for step in group.steps {
      if step is :pop(_) | :push(_) | :acquire(_) { batches.increment(step) }
    }

    for step, batch in batches {
      if batch == 1 or not influential.has(id) { continue }
      member = Member { group: id, first_thread, threads: group.count, batch }
      pools.get_or_insert(step, []).push(member)
    }

    first_thread += group.count
  }

  pools.map((step, members) => Pool { step, members })
}

// Returns how many laps its threads need between them, given the longest line at its step.
pub fn Pool.laps_to_spread(self, longest_line: Int) -> Int {
  places = min(longest_line, @members.sum(member => member.threads))
  if places <= short_line { return 0 }
  @members.sum(member => member.threads * (places + turns_per_place * places / member.batch))
}

// Adds up its own threads' laps, given every thread's.
pub fn Pool.laps_among(self, laps: [Int]) -> Int {
  @members.sum(member => laps[member.first_thread..member.first_thread + member.threads].sum())
}
