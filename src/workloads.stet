// A threaded program, and the size of the machine that it runs on.

// These limits keep every clock within 64 bits, even when all threads insert delays at once.
pub const thread_limit = 4096
pub const cost_limit = 1_000_000_000

pub type Cost = Int where 1 <= it <= cost_limit

pub type RoutineId = index of Workload.routines
pub type LockId = index of Workload.locks
pub type QueueId = index of Workload.queues
pub type BarrierId = index of Workload.barriers
pub type GroupId = index of Workload.groups

// Each call costs a number of cycles that's drawn evenly from this range.
pub data Routine { name: Text, min_cost: Cost, max_cost: Cost } where min_cost <= max_cost

pub data Queue { name: Text, capacity: Int }

// Only `run` takes time.
pub type Step =
  | run(RoutineId)
  | acquire(LockId)
  | release(LockId)
  | push(QueueId)
  | pop(QueueId)
  | wait(BarrierId)
  | done

// Threads that each repeat the same steps forever.
pub data Group { name: Text, count: Int, steps: List<Step> = [] }

pub data Workload {
  cores: Int = 0,
  routines: List<Routine> = [],
  locks: List<Text> = [],
  queues: List<Queue> = [],
  barriers: List<Text> = [],
  groups: List<Group> = [],
}

pub fn Workload.thread_count(self) -> Int { @groups.sum(group => group.count) }

pub fn Workload.thread_names(self) -> List<Text> {
  @groups.flat_map(group => List.filled_by(group.count, i => if group.count == 1 {
    group.name
  } else {
    "{group.name} {i + 1}"
  }))
}

pub fn Workload.thread_groups(self) -> List<GroupId> {
  List.filled_by(@groups.size, i => List.filled(@groups[i].count, GroupId.at(@groups, i))).join([])
}

// Its threads do no jobs and share nothing, not even a core, so they can't affect the throughput.
pub fn Workload.keeps_to_itself(self, group: GroupId) -> Bool {
  @groups[group].steps.all(step => step is :run(_)) and @thread_count() <= @cores
}

pub fn Workload.find_routine(self, name: Str) -> RoutineId? {
  RoutineId.at(@routines, try @routines.find_where(routine => routine.name == name))
}

pub fn Workload.called_routines(self) -> Set<RoutineId> {
  steps = @groups.flat_map(group => group.steps)
  Set.of(steps.filter_map(step => if step is :run(routine) { routine } else { none }))
}

// Returns the step as it's written in a file.
pub fn Workload.describe(self, step: Step) -> Text {
  match step {
    :run(routine) => "run {@routines[routine].name}"
    :acquire(lock) => "acquire {@locks[lock]}"
    :release(lock) => "release {@locks[lock]}"
    :push(queue) => "push {@queues[queue].name}"
    :pop(queue) => "pop {@queues[queue].name}"
    :wait(barrier) => "wait {@barriers[barrier]}"
    :done => "done"
  }
}
