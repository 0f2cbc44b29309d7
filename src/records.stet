// What the machine records as it runs, for an experiment to report and to judge its rounds by.
part of machine

pub data Usage { calls: Int = 0, cycles: Int = 0 }

// A call takes about as long to simulate as this many steps that don't block.
const steps_per_call = 8

// The machine's totals since it started, or between two readings.
pub data Reading {
  clock: Int,
  inserted: Int,
  jobs: Int,
  effort: Int,
  usage: List<Usage>,
  accounts: List<Account>,
  laps: List<Int>,  // for each thread
}

// How much it has had to simulate, in calls. It goes by the steps if those come to more.
pub fn Machine.effort(self) -> Int { max(@calls, @steps / steps_per_call) }

pub fn Machine.reading(self) -> Reading {
  claim result.clock == @timeline.clock and result.inserted == @timeline.ledger.total
  claim result.clock - result.inserted == @now()

  Reading {
    clock: @timeline.clock,
    inserted: @timeline.ledger.total,
    jobs: @jobs,
    effort: @effort(),
    usage: @usage_so_far(),
    accounts: List.filled_by(@threads.size, thread => @timeline.ledger.statement(thread)),
    laps: @threads.map(thread => thread.laps),
  }
}

// Returns what has happened since an earlier reading.
pub fn Reading.since(self, start: Reading) -> Reading {
  claim result.clock == @clock - start.clock
  claim result.inserted == @inserted - start.inserted

  Reading {
    clock: @clock - start.clock,
    inserted: @inserted - start.inserted,
    jobs: @jobs - start.jobs,
    effort: @effort - start.effort,
    usage: List.filled_by(@usage.size, i => Usage {
      calls: @usage[i].calls - start.usage[i].calls,
      cycles: @usage[i].cycles - start.usage[i].cycles,
    }),
    accounts: List.filled_by(@accounts.size, i => Account {
      ..@accounts[i],
      own: @accounts[i].own - start.accounts[i].own,
      paused: @accounts[i].paused - start.accounts[i].paused,
      sat_through: @accounts[i].sat_through - start.accounts[i].sat_through,
    }),
    laps: List.filled_by(@laps.size, i => @laps[i] - start.laps[i]),
  }
}

// Leaves out the cycles that the calls in progress have yet to run.
fn Machine.usage_so_far(self) -> List<Usage> {
  var usage = @usage
  for thread, end in @timeline.busy_until {
    if end <= @timeline.clock { continue }
    :run(routine) = @latest_step(thread) else panic("only a routine takes time")
    usage[Int(routine)].cycles -= end - @timeline.clock
  }

  usage
}

// How many items a queue or a circuit holds, and its traffic since that was last taken.
type Level { items: Int = 0, traffic: Traffic = Traffic {} }
  // No level escapes the record that says whether it has settled.
  claim @traffic.lowest <= @items <= @traffic.highest

inline fn Level.move_by(edit self, items: Int) {
  @items += items
  if items > 0 {
    @traffic.highest = max(@traffic.highest, @items)
  } else {
    @traffic.lowest = min(@traffic.lowest, @items)
  }
}

inline fn Level.count_pushes(edit self, pushes: Int) { @traffic.pushes += pushes }

fn Level.take_traffic(edit self) -> Traffic {
  replace(edit @traffic, Traffic { lowest: @items, highest: @items })
}

// Returns the traffic since the last call: each queue's, and then each circuit's.
pub fn Machine.take_traffic(edit self) -> List<Traffic> {
  claim if (old self).is_sound() { @is_sound() }

  var taken = List<Traffic>()
  for edit queue in @queues { taken.push(queue.level.take_traffic()) }
  for edit level in @circuit_levels { taken.push(level.take_traffic()) }
  taken
}

// A circuit's level only changes as a lap ends, so an item that's put back never leaves it.
inline fn Machine.count_lap(edit self, thread: Int) {
  @threads[thread].laps += 1

  // This test is only for speed. Most programs have no circuit, and it saves them a lookup each
  // lap.
  if @circuits.all.is_empty() { return }
  for addition in @circuits.additions[@threads[thread].group] {
    edit level = @circuit_levels[Int(addition.circuit)]
    level.move_by(addition.items)
    if addition.items > 0 { level.count_pushes(addition.items) }
  }
}

// The threads that wait at a step, and the most that have at once.
type Line { waiters: Waiters = Deque(), longest: Int = 0 }

inline fn Line.join(edit self, thread: Int) {
  @waiters.push_back(thread)
  @longest = max(@longest, @waiters.size)
}

fn Line.forget(edit self) { @longest = @waiters.size }

// Returns the most threads that have stood in line at this step at once, since `forget_lines`.
pub fn Machine.longest_line(self, step: Step) -> Int {
  match step {
    :acquire(lock) => @locks[Int(lock)].line.longest
    :push(queue) => @queues[Int(queue)].pushers.longest
    :pop(queue) => @queues[Int(queue)].poppers.longest
    :run(_) | :sleep(_, _) | :release(_) | :wait(_) | :done => 0
  }
}

pub fn Machine.forget_lines(edit self) {
  claim if (old self).is_sound() { @is_sound() }

  for edit lock in @locks { lock.line.forget() }
  for edit queue in @queues {
    queue.pushers.forget()
    queue.poppers.forget()
  }
}
