// A threaded program, and the size of the machine that it runs on.

// These limits keep every clock within 64 bits, even when all threads insert delays at once.
pub const thread_limit = 4096
pub const cost_limit = 1_000_000_000

// A step can hold two of these. With Ints, the wider steps slow the machine down by up to 5%.
pub type Cost = u32 where 1 <= it <= cost_limit

pub type RoutineId = index of Workload.routines
pub type LockId = index of Workload.locks
pub type QueueId = index of Workload.queues
pub type BarrierId = index of Workload.barriers
pub type GroupId = index of Workload.groups

// Each call costs a number of cycles that's drawn evenly from this range.
pub data Routine { name: Text, min_cost: Cost, max_cost: Cost } where min_cost <= max_cost

pub data Queue { name: Text, capacity: Int }

// Only `run` and `sleep` take time.
pub type Step =
  | run(RoutineId)
  | sleep(low: Cost, high: Cost)  // its cycles are drawn as a routine's are
  | acquire(LockId)
  | release(LockId)
  | push(QueueId)
  | pop(QueueId)
  | wait(BarrierId)
  | done

// Threads that each repeat the same steps forever.
pub data Group { name: Text, count: Int, steps: List<Step> = [] }

pub data Workload {
  cores: Int = 0,
  routines: List<Routine> = [],
  locks: List<Text> = [],
  queues: List<Queue> = [],
  barriers: List<Text> = [],
  groups: List<Group> = [],
}

pub fn Workload.thread_count(self) -> Int { @groups.sum(group => group.count) }

pub fn Workload.thread_names(self) -> List<Text> {
  @groups.flat_map(group => List.filled_by(group.count, i => if group.count == 1 {
    group.name
  } else {
    "{group.name} {i + 1}"
  }))
}

pub fn Workload.thread_groups(self) -> List<GroupId> {
  List.filled_by(@groups.size, i => List.filled(@groups[i].count, GroupId.at(@groups, i))).join([])
}

// Returns the groups that could affect the throughput: those that do jobs, and those that share
// anything with such a group, directly or through others.
pub fn Workload.influential_groups(self) -> Set<GroupId> {
  if @thread_count() > @cores { return Set.of(@thread_groups()) }

  var users = Map<Step, List<GroupId>>()
  for i, group in @groups {
    for step in group.steps.filter_map(step => resource_of(step)) {
      users.get_or_insert(step, []).push(GroupId.at(@groups, i))
    }
  }

  var found = Set<GroupId>()
  var reached: List<Step> = [:done]
  while reached.pop() is some(resource) {
    for group in users.swap_remove(resource) else [] {
      if found.has(group) { continue }
      found.add(group)
      reached.extend(@groups[group].steps.filter_map(step => resource_of(step)))
    }
  }

  found
}

// One step stands for all that use the same lock, queue or barrier, or the count of jobs.
fn resource_of(step: Step) -> Step? {
  match step {
    :run(_) | :sleep(_, _) => none
    :acquire(lock) | :release(lock) => :acquire(lock)
    :push(queue) | :pop(queue) => :push(queue)
    :wait(_) | :done => step
  }
}

pub fn Workload.find_routine(self, name: Str) -> RoutineId? {
  RoutineId.at(@routines, try @routines.find_where(routine => routine.name == name))
}

pub fn Workload.called_routines(self) -> Set<RoutineId> {
  steps = @groups.flat_map(group => group.steps)
  Set.of(steps.filter_map(step => if step is :run(routine) { routine } else { none }))
}

// Returns the step as it's written in a file.
pub fn Workload.describe(self, step: Step) -> Text {
  match step {
    :run(routine) => "run {@routines[routine].name}"
    :sleep(low, high) => if low == high { "sleep {low}" } else { "sleep {low}..{high}" }
    :acquire(lock) => "acquire {@locks[lock]}"
    :release(lock) => "release {@locks[lock]}"
    :push(queue) => "push {@queues[queue].name}"
    :pop(queue) => "pop {@queues[queue].name}"
    :wait(barrier) => "wait {@barriers[barrier]}"
    :done => "done"
  }
}
