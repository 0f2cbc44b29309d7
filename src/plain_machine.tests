// A slow and obvious machine to test the real one against. It goes cycle by cycle, searches every
// thread for whatever it needs, and shares no code with the real one. It has no delay counters: a
// delay is added at once to the pause of each other thread that has a core, and to each sleep.
import random
import ./machine { Speedups }
import ./settling { Traffic }
import ./workloads { Step, Workload }

type State = on_core | needs_core | blocked(Step) | asleep

type Thread {
  steps: List<Step>,
  rng: random.Rng,
  at: Int = 0,
  laps: Int = 0,
  state: State = :needs_core,
  ticket: Int,       // orders the threads that wait for the same thing
  routine: Int = 0,  // the latest that it called
  work_left: Int = 0,
  pause_left: Int = 0,
  sleep_left: Int = 0,
  full_costs: List<Int>,  // of all its calls of each routine
}

// Every level that a queue has had in this stretch, and how often a thread came to push.
type History { levels: List<Int>, pushes: Int = 0 }

pub type PlainMachine {
  pub clock: Int = 0,
  pub inserted: Int = 0,
  pub jobs: Int = 0,
  pub calls: Int = 0,
  pub steps: Int = 0,
  pub routine_cycles: List<Int>,
  workload: Workload,
  speedups: Speedups?,
  threads: List<Thread> = [],
  tickets: Int = 0,
  is_held: List<Bool>,
  items: List<Int>,
  histories: List<History>,
}

pub fn PlainMachine.new(workload: Workload, seed: Int, speedups: Speedups?) -> PlainMachine {
  var machine = PlainMachine {
    routine_cycles: workload.routines.map(_ => 0),
    workload,
    speedups,
    is_held: workload.locks.map(_ => false),
    items: workload.queues.map(_ => 0),
    histories: workload.queues.map(_ => History { levels: [0] }),
  }

  for group in workload.groups {
    for _ in 0..group.count {
      rng = random.stream(seed, machine.threads.size)
      full_costs = workload.routines.map(_ => 0)
      machine.threads.push(Thread { steps: group.steps, rng, ticket: machine.tickets, full_costs })
      machine.tickets += 1
    }
  }

  machine.share_out_cores()
  machine
}

pub fn PlainMachine.run_until(edit self, deadline: Int) {
  while @clock - @inserted < deadline {
    while @threads.find_where(thread => thread.can_act() or thread.can_wake()) is some(id) {
      if @threads[id].can_wake() {
        @enter(id, :needs_core)
        @share_out_cores()
      }

      // Starting a routine ends a thread's turn, even if a speedup has left it no cycles to run.
      while @threads[id].can_act() {
        is_call = @threads[id].steps.get(@threads[id].at) is some(:run(_))
        @step(id)
        for queue, level in @items { @histories[queue].levels.push(level) }
        if is_call { break }
      }

      @share_out_cores()
    }

    @clock += 1
    for edit thread in @threads {
      if thread.work_left > 0 {
        thread.work_left -= 1
        @routine_cycles[thread.routine] += 1
      } else if thread.pause_left > 0 {
        thread.pause_left -= 1
      } else if thread.sleep_left > 0 {
        thread.sleep_left -= 1
      }
    }
  }
}

// Ends one stretch, and begins the next.
pub fn PlainMachine.take_traffic(edit self) -> List<Traffic> {
  histories = replace(edit @histories, @items.map(level => History { levels: [level] }))
  histories.map(history => {
    levels = history.levels.sorted()
    Traffic { lowest: levels[0], highest: levels[levels.size - 1], pushes: history.pushes }
  })
}

pub fn PlainMachine.laps(self) -> List<Int> { @threads.map(thread => thread.laps) }

fn Thread.can_act(self) -> Bool { @state == :on_core and @work_left == 0 and @pause_left == 0 }

fn Thread.can_wake(self) -> Bool { @state == :asleep and @sleep_left == 0 }

fn PlainMachine.step(edit self, id: Int) {
  if @threads[id].at == @threads[id].steps.size {
    @threads[id].at = 0
    @threads[id].laps += 1
    if @threads[id].steps[0] is :sleep(_, _) { return }
    if @first_in(:needs_core) is not none { @enter(id, :needs_core) }
    return
  }

  step = @threads[id].steps[@threads[id].at]
  @threads[id].at += 1
  @steps += 1
  match step {
    :run(routine) => {
      @calls += 1
      low = @workload.routines[routine].min_cost
      high = @workload.routines[routine].max_cost
      cost = if low == high { low } else { @threads[id].rng.between(low, high) }
      @threads[id].routine = Int(routine)
      @threads[id].work_left = cost
      if @speedups is some(speedups) { @speed_up(id, Int(routine), cost, speedups) }
    }
    :sleep(low, high) => {
      @threads[id].sleep_left = if low == high { low } else { @threads[id].rng.between(low, high) }
      @enter(id, :asleep)
    }
    :acquire(lock) => {
      if @is_held[Int(lock)] { @enter(id, :blocked(step)) }
      @is_held[Int(lock)] = true
    }
    :release(lock) => @is_held[Int(lock)] = @unblock(:acquire(lock))
    :push(queue) => {
      @histories[Int(queue)].pushes += 1
      if @unblock(:pop(queue)) { return }
      is_full = @items[Int(queue)] == @workload.queues[queue].capacity
      if is_full { @enter(id, :blocked(step)) } else { @items[Int(queue)] += 1 }
    }
    :pop(queue) => {
      if @unblock(:push(queue)) { return }
      if @items[Int(queue)] == 0 { @enter(id, :blocked(step)) } else { @items[Int(queue)] -= 1 }
    }
    :wait(_) => {
      members = @threads.count(thread => thread.steps.has(step))
      arrived = @threads.count(thread => thread.state == :blocked(step))
      if arrived + 1 < members { return @enter(id, :blocked(step)) }
      for _ in 0..arrived { _ = @unblock(step) }
    }
    :done => @jobs += 1
  }
}

fn PlainMachine.speed_up(edit self, id: Int, routine: Int, cost: Int, speedups: Speedups) {
  saved_before = @threads[id].full_costs[routine] * speedups.percents[routine] / 100
  @threads[id].full_costs[routine] += cost
  saved = @threads[id].full_costs[routine] * speedups.percents[routine] / 100 - saved_before
  if speedups.method == :real {
    @threads[id].work_left -= saved
    return
  }

  @inserted += saved
  for other, edit thread in @threads {
    if other != id and thread.state == :on_core { thread.pause_left += saved }
    if thread.state == :asleep { thread.sleep_left += saved }
  }
}

// Returns false if no thread is blocked at this step.
fn PlainMachine.unblock(edit self, step: Step) -> Bool {
  id = @first_in(:blocked(step)) else return false
  @enter(id, :needs_core)
  @share_out_cores()
  true
}

fn PlainMachine.share_out_cores(edit self) {
  while @threads.count(thread => thread.state == :on_core) < @workload.cores {
    id = @first_in(:needs_core) else return
    @enter(id, :on_core)
  }
}

fn PlainMachine.enter(edit self, id: Int, state: State) {
  @threads[id].state = state
  @threads[id].ticket = @tickets
  @tickets += 1
}

fn PlainMachine.first_in(self, state: State) -> Int? {
  tickets = @threads.filter(thread => thread.state == state).map(thread => thread.ticket)
  first = try tickets.min()
  @threads.find_where(thread => thread.ticket == first)
}
