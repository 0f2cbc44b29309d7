// A simulated multicore machine. It jumps from one event to the next, and not cycle by cycle.
//
// A thread keeps its core until it blocks or reaches the end of its steps, where it gives way
// unless its first step is a sleep. Cores, locks and queues serve their waiters in order of
// arrival, and threads that act in the same cycle go by number.
part deadlock, records, waiting

import random
import ./agenda { Time }
import ./circuits { Circuits }
import ./delays { Account }
import ./settling { Traffic }
import ./timeline { Timeline }
import ./workloads { BarrierId, Cost, LockId, QueueId, RoutineId, Step, Workload }

// It stops short of 100, since a thread could then go round forever in no time.
pub type Percent = Int where 1 <= it <= 99

// With 0, a routine is left alone.
pub type PercentOrZero = Int where 0 <= it <= 99

// A virtual speedup delays the other threads, and a real one lowers the routine's cost.
pub type Method = virtual | real

// Saves a percentage of each routine's cycles, all at once.
pub data Speedups { percents: List<PercentOrZero>, method: Method }

// Speeds up one routine, and leaves the others alone.
pub fn Speedups.only(
  workload: Workload,
  routine: RoutineId,
  percent: Percent,
  method: Method,
) -> Speedups {
  var percents = List.filled(workload.routines.size, PercentOrZero(0))
  percents[Int(routine)] = percent
  Speedups { percents, method }
}

// Threads that wait for the same thing, first come first served.
type Waiters = Deque<Int>

type Hundredths = Int where 0 <= it < 100

type Thread {
  group: Int,
  first_step: Int,
  next_step: Int,
  laps: Int = 0,  // how often it has reached the end of its steps
  // what's left over from rounding each routine's savings down to whole cycles
  saved_hundredths: Map<RoutineId, Hundredths> = Map(),
  // With a generator for each thread, it draws the same cycles however the threads interleave.
  rng: random.Rng,
}

type LockState { holder: Int? = none, line: Line = Line {} }
type QueueState { level: Level = Level {}, pushers: Line = Line {}, poppers: Line = Line {} }
type BarrierState { members: Int, waiters: Waiters = Deque() }

pub type Machine {
  timeline: Timeline,
  jobs: Int = 0,
  calls: Int = 0,
  steps: Int = 0,
  usage: List<Usage>,  // for each routine, counted as a call starts
  workload: Workload,
  speedups: Speedups?,
  code: List<Step?>,  // every group's steps, with a none after each group's last
  threads: List<Thread>,
  idle_cores: Int,
  runnable: Waiters = Deque(),  // the threads that only lack a core
  locks: List<LockState>,
  queues: List<QueueState>,
  barriers: List<BarrierState>,
  pub readonly circuits: Circuits,
  circuit_levels: List<Level>,
}

pub fn Machine.new(workload: Workload, seed: i128, speedups: Speedups? = none) -> Machine {
  claim result.is_sound()

  var threads = List<Thread>(), code = List<Step?>()
  for index, group in workload.groups {
    for _ in 0..group.count {
      rng = random.stream(seed, threads.size)
      threads.push(Thread { group: index, first_step: code.size, next_step: code.size, rng })
    }

    for step in group.steps { code.push(step) }
    code.push(none)
  }

  found = circuits.find(workload)
  var machine = Machine {
    timeline: Timeline.new(threads.size),
    usage: workload.routines.map(_ => Usage {}),
    workload,
    speedups,
    code,
    threads,
    idle_cores: workload.cores,
    locks: workload.locks.map(_ => LockState {}),
    queues: workload.queues.map(_ => QueueState {}),
    barriers: barriers_of(workload),
    circuit_levels: found.all.map(_ => Level {}),
    circuits: found,
  }

  for thread in 0..machine.threads.size {
    invariant every other: Int {
      if thread <= other < machine.threads.size {
        machine.timeline.is_waiting(other) and machine.surplus(other) == -1
      } else {
        machine.surplus(other) == 0
      }
    }

    machine.wake(thread)
  }

  machine
}

// A barrier's members are the threads that have a step to wait at it.
fn barriers_of(workload: Workload) -> List<BarrierState> {
  var barriers = workload.barriers.map(_ => BarrierState { members: 0 })
  for group in workload.groups {
    used = group.steps.filter_map(step => if step is :wait(barrier) { barrier } else { none })
    for barrier in Set.of(used) { barriers[Int(barrier)].members += group.count }
  }

  barriers
}

pub fn Machine.effective_time(self) -> Int { @timeline.effective_time() }

pub spec fn Machine.now(self) -> Int { @timeline.now() }

// The step that a thread is busy with, or blocked at.
fn Machine.latest_step(self, thread: Int) -> Step {
  @code[@threads[thread].next_step - 1] else panic("the thread has taken a step")
}

// Runs everything that happens before the effective time reaches the deadline.
pub fn Machine.run_until(edit self, deadline: Time) {
  require deadline >= @effective_time()
  proved require @is_sound()
  claim @is_sound() and @now() == deadline

  // It gets there by running the threads, and leaves none with a step or an alarm that was due
  // earlier.
  claim @timeline.is_quiet_before(deadline)
  claim keeps_alarms_from(deadline, old @timeline, @timeline)

  _ = @run_within(deadline, none)
  @timeline.skip_to(deadline)
}

// Takes the turns that are due before the deadline. It stops short, and returns false, if its
// effort reaches the limit.
pub fn Machine.run_within(edit self, deadline: Time, effort_limit: Int?) -> Bool {
  proved require @is_sound()
  claim @is_sound() and @now() <= max((old self).now(), deadline)
  claim if effort_limit is none { @timeline.is_quiet_before(deadline) }
  claim keeps_alarms_from(deadline, old @timeline, @timeline)

  while @timeline.next_turn(deadline) is some(turn) {
    invariant keeps_alarms_from(deadline, old @timeline, @timeline)

    match turn {
      :act(thread) => @take_steps(thread)
      :wake(thread) => @wake(thread)
    }

    if effort_limit is some(limit) and @effort() >= limit { return false }
  }

  true
}

// Takes the thread's steps until it starts a routine or gives up its core.
inline fn Machine.take_steps(edit self, thread: Int) {
  proved require @is_sound() and @timeline.may_act(thread)
  claim @is_sound() and is_one_turn(old @timeline, @timeline, thread)

  // It never gives way just before a sleep, or it would wait for a core only to give it up.
  claim if @needs_core(thread) {
    @code.get(@threads[thread].next_step) is not some(some(:sleep(_, _)))
  }

  var at = @threads[thread].next_step
  loop {
    // The thread has paused for all that it owes before each step, and not only its first.
    invariant @timeline.may_act(thread)
    invariant @is_sound() and only_wakes(old @timeline, @timeline)

    step = @code[at] else {
      at = @threads[thread].first_step
      @count_lap(thread)
      if @runnable.is_empty() or @code[at] is some(:sleep(_, _)) { continue }
      @runnable.push_back(thread)
      break
    }

    // A step that blocks is completed by the thread that ends the wait, so it's never retried.
    at += 1
    @steps += 1
    match step {
      :run(routine) => {
        @threads[thread].next_step = at
        return @call(thread, routine)
      }
      :sleep(low, high) => {
        @threads[thread].next_step = at
        return @sleep(thread, low, high)
      }
      :acquire(lock) => if not @acquire(thread, lock) { break }
      :release(lock) => @release(lock)
      :push(queue) => if not @push(thread, queue) { break }
      :pop(queue) => if not @pop(thread, queue) { break }
      :wait(barrier) => if not @arrive(thread, barrier) { break }
      :done => @jobs += 1
    }
  }

  @threads[thread].next_step = at
  @leave_core(thread)
}

inline fn Machine.call(edit self, thread: Int, routine: RoutineId) {
  proved require @is_sound() and @timeline.may_act(thread)
  claim @is_sound() and is_one_turn(old @timeline, @timeline, thread)

  // By either method, the call ends in the effective cycle that it would with its cost lowered.
  // What it saves is inserted as a delay if the speedup is virtual, and otherwise nothing is.
  claim any cost in @workload.routines[routine].min_cost..=@workload.routines[routine].max_cost {
    saved = (old self).saving_on(thread, routine, cost)
    @timeline.due(thread) == (old self).now() + cost - saved
      and @timeline.ledger.total - old @timeline.ledger.total
        == if @speedups?.method == :virtual { saved } else { 0 }
  }

  low = @workload.routines[routine].min_cost
  high = @workload.routines[routine].max_cost
  var cost = @threads[thread].draw(low, high)
  var delay = 0
  if @speedups is some(speedups) and speedups.percents[Int(routine)] > 0 {
    saved = @threads[thread].saving(routine, cost, speedups.percents[Int(routine)])
    match speedups.method {
      :virtual => delay = saved
      :real => cost -= saved
    }
  }

  @calls += 1
  edit usage = @usage[Int(routine)]
  usage.calls += 1
  usage.cycles += cost
  @timeline.work(thread, cost, delay)
}

inline fn Thread.draw(edit self, low: Cost, high: Cost) -> Int {
  if low == high { low } else { @rng.between(low, high) }
}

spec fn Machine.saving_on(self, thread: Int, routine: RoutineId, cost: Int) -> Int {
  speedups = @speedups else return 0
  carried = @threads.get(thread)?.carried(routine) else 0
  (cost * (speedups.percents.get(Int(routine)) else 0) + carried) / 100
}

spec fn Thread.carried(self, routine: RoutineId) -> Int { @saved_hundredths.get(routine) else 0 }

// Carries the fraction of a cycle over to the routine's next call, so that a cheap one gets faster
// too.
inline fn Thread.saving(edit self, routine: RoutineId, cost: Int, percent: PercentOrZero) -> Int {
  claim if cost >= 0 {
    100 * result + @carried(routine) == cost * percent + (old self).carried(routine)
  }

  // No other routine gets any of it.
  claim every other: RoutineId {
    other == routine or @carried(other) == (old self).carried(other)
  }

  edit carried = @saved_hundredths.get_or_insert(routine, 0)
  hundredths = cost * percent + carried
  carried = hundredths % 100
  hundredths / 100
}

fn Machine.sleep(edit self, thread: Int, low: Cost, high: Cost) {
  proved require @is_sound() and @timeline.may_act(thread)
  claim @is_sound() and is_one_turn(old @timeline, @timeline, thread)

  claim @timeline.alarm(thread) is some(alarm) and low <= alarm - (old self).now() <= high

  // Its core goes to the first thread in line, or is idle. It keeps its locks, and isn't busy.
  claim not @timeline.has_core(thread)
  claim if (old @runnable).first() is some(next) {
    @timeline.may_act(next) and @idle_cores == old @idle_cores
  } else {
    @idle_cores == old @idle_cores + 1
  }

  claim identical(@locks, old @locks) and @usage == old @usage

  cycles = @threads[thread].draw(low, high)
  @leave_core(thread)
  @timeline.set_alarm(thread, cycles)
}

// This and the other steps that can block return whether the thread may go on.
fn Machine.acquire(edit self, thread: Int, id: LockId) -> Bool {
  proved require @is_sound() and @timeline.may_act(thread)
  claim @is_sound_but_for(thread, if result { 0 } else { 1 })
    and only_wakes(old @timeline, @timeline)
    and not @needs_core(thread)

  edit lock = @locks[Int(id)]
  if lock.holder is not none {
    lock.line.join(thread)
    return false
  }

  lock.holder = thread
  true
}

fn Machine.release(edit self, id: LockId) {
  proved require @is_sound()
  claim @is_sound() and only_wakes(old @timeline, @timeline)

  edit lock = @locks[Int(id)]
  lock.holder = lock.line.waiters.pop_front()
  if lock.holder is some(next) { @wake(next) }
}

fn Machine.push(edit self, thread: Int, id: QueueId) -> Bool {
  proved require @is_sound() and @timeline.may_act(thread)
  claim @is_sound_but_for(thread, if result { 0 } else { 1 })
    and only_wakes(old @timeline, @timeline)
    and not @needs_core(thread)

  edit queue = @queues[Int(id)]
  queue.level.count_pushes(1)
  if queue.poppers.waiters.pop_front() is some(popper) {
    @wake(popper)
  } else if queue.level.items < @workload.queues[id].capacity {
    queue.level.move_by(1)
  } else {
    queue.pushers.join(thread)
    return false
  }

  true
}

fn Machine.pop(edit self, thread: Int, id: QueueId) -> Bool {
  proved require @is_sound() and @timeline.may_act(thread)
  claim @is_sound_but_for(thread, if result { 0 } else { 1 })
    and only_wakes(old @timeline, @timeline)
    and not @needs_core(thread)

  edit queue = @queues[Int(id)]
  if queue.pushers.waiters.pop_front() is some(pusher) {
    @wake(pusher)  // Its item replaces the one that's taken.
  } else if queue.level.items > 0 {
    queue.level.move_by(-1)
  } else {
    queue.poppers.join(thread)
    return false
  }

  true
}

fn Machine.arrive(edit self, thread: Int, id: BarrierId) -> Bool {
  proved require @is_sound() and @timeline.may_act(thread)
  claim @is_sound_but_for(thread, if result { 0 } else { 1 })
    and only_wakes(old @timeline, @timeline)
    and not @needs_core(thread)

  edit barrier = @barriers[Int(id)]
  if barrier.waiters.size + 1 < barrier.members {
    barrier.waiters.push_back(thread)
    return false
  }

  while @barriers[Int(id)].waiters.pop_front() is some(waiter) {
    invariant @is_sound() and only_wakes(old @timeline, @timeline)

    @wake(waiter)
  }

  true
}

fn Machine.wake(edit self, thread: Int) {
  proved require @timeline.is_waiting(thread)
  claim every other: Int {
    @surplus(other) == (old self).surplus(other) + if other == thread { 1 } else { 0 }
  }

  claim only_wakes(old @timeline, @timeline)
    and timeline.others_carry_on(old @timeline, @timeline, thread)

  if @idle_cores == 0 { return @runnable.push_back(thread) }
  @idle_cores -= 1
  @timeline.wake(thread)
}

fn Machine.leave_core(edit self, thread: Int) {
  proved require @timeline.may_act(thread)

  // The thread has joined a line, or else is about to sleep.
  proved require @is_sound_but_for(thread, 1) or @is_sound()
  claim @is_sound_but_for(thread, (old self).surplus(thread) - 1)
  claim @timeline.is_waiting(thread) or (old @runnable).first() == thread
  claim if @needs_core(thread) { (old self).needs_core(thread) }
  claim is_one_turn(old @timeline, @timeline, thread)
  claim @timeline.ledger.total == old @timeline.ledger.total

  @timeline.block(thread)
  if @runnable.pop_front() is some(next) { @timeline.wake(next) } else { @idle_cores += 1 }
}
