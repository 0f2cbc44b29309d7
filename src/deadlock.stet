// Finds threads that can never run again. The others may well carry on, but the throughput of such
// a program would only say how soon it got stuck.
part of machine

// Says where threads are stuck, if any are.
pub fn Machine.deadlock(self) -> Text? {
  proved require @is_sound()

  var places = Set<Text>()
  for thread in @stuck_threads() {
    group = @workload.groups[@threads[thread].group]
    places.add("{group.name} is stuck at `{@workload.describe(@latest_step(thread))}`")
  }

  if places.is_empty() { none } else { places.keys().join("; ") }
}

// Supposes that each thread that's running, asleep or in line for a core goes on to take all of its
// steps, and that so does each thread that this would wake. Whichever threads are still waiting
// after that are stuck.
fn Machine.stuck_threads(self) -> List<Int> {
  proved require @is_sound()

  // No sleeping thread is ever among them.
  claim every thread in result { @timeline.is_waiting(thread) }

  prove every lock in @locks {
    every thread in lock.line.waiters.items() { @places(thread) > 0 }
  }

  prove every queue in @queues {
    every thread in queue.pushers.waiters.items() { @places(thread) > 0 }
  }

  prove every queue in @queues {
    every thread in queue.poppers.waiters.items() { @places(thread) > 0 }
  }

  prove every barrier in @barriers {
    every thread in barrier.waiters.items() { @places(thread) > 0 }
  }

  var locks = copy @locks, queues = copy @queues, barriers = copy @barriers
  blocked = Set.of(all_waiters(locks, queues, barriers))
  var live = List.filled_by(@threads.size, thread => thread).filter(id => not blocked.has(id))
  waking_steps = @workload.groups.map(group => Set.of(group.steps.filter(can_wake_others)))
  while live.pop() is some(thread) {
    invariant @are_all_waiting(locks, queues, barriers)

    for step in waking_steps[@threads[thread].group] {
      invariant @are_all_waiting(locks, queues, barriers)

      match step {
        :release(id) => {
          edit lock = locks[Int(id)]
          if lock.holder == thread { move_all(edit lock.line.waiters, edit live) }
        }
        :push(id) => move_all(edit queues[Int(id)].poppers.waiters, edit live)
        :pop(id) => move_all(edit queues[Int(id)].pushers.waiters, edit live)
        :wait(id) => {
          edit barrier = barriers[Int(id)]
          barrier.members -= 1
          if barrier.waiters.size == barrier.members { move_all(edit barrier.waiters, edit live) }
        }
        :run(_) | :sleep(_, _) | :acquire(_) | :done => {}
      }
    }
  }

  all_waiters(locks, queues, barriers).sorted()
}

fn can_wake_others(step: Step) -> Bool { step is :release(_) | :push(_) | :pop(_) | :wait(_) }

spec fn Machine.are_all_waiting(
  self,
  locks: [LockState],
  queues: [QueueState],
  barriers: [BarrierState],
) -> Bool {
  (every lock in locks { @are_waiting(lock.line.waiters) })
    and (every queue in queues {
      @are_waiting(queue.pushers.waiters) and @are_waiting(queue.poppers.waiters)
    })
    and (every barrier in barriers { @are_waiting(barrier.waiters) })
}

spec fn Machine.are_waiting(self, line: Waiters) -> Bool {
  every thread in line.items() { @timeline.is_waiting(thread) }
}

fn all_waiters(locks: [LockState], queues: [QueueState], barriers: [BarrierState]) -> List<Int> {
  locks.flat_map(lock => lock.line.waiters.into_list())
    + queues.flat_map(
      queue => queue.pushers.waiters.into_list() + queue.poppers.waiters.into_list()
    )
    + barriers.flat_map(barrier => barrier.waiters.into_list())
}

fn move_all(edit waiters: Waiters, edit live: List<Int>) {
  while waiters.pop_front() is some(thread) { live.push(thread) }
}
