// Finds threads that can never run again. The others may well carry on, but the throughput of such
// a program would only say how soon it got stuck.
part of machine

// Says where threads are stuck, if any are.
pub fn Machine.deadlock(self) -> Text? {
  var places = Set<Text>()
  for thread in @stuck_threads() {
    group = @workload.groups[@threads[thread].group]
    places.add("{group.name} is stuck at `{@workload.describe(@latest_step(thread))}`")
  }

  if places.is_empty() { none } else { places.keys().join("; ") }
}

// Supposes that each thread that's running, asleep or in line for a core goes on to take all of its
// steps, and that so does each thread that this would wake. Whichever threads are still waiting
// after that are stuck.
fn Machine.stuck_threads(self) -> List<Int> {
  var locks = copy @locks, queues = copy @queues, barriers = copy @barriers
  blocked = Set.of(all_waiters(locks, queues, barriers))
  var live = List.filled_by(@threads.size, thread => thread).filter(id => not blocked.has(id))
  while live.pop() is some(thread) {
    for step in Set.of(@workload.groups[@threads[thread].group].steps) {
      match step {
        :release(id) => {
          edit lock = locks[Int(id)]
          if lock.holder == thread { move_all(edit lock.waiters, edit live) }
        }
        :push(id) => move_all(edit queues[Int(id)].poppers, edit live)
        :pop(id) => move_all(edit queues[Int(id)].pushers, edit live)
        :wait(id) => {
          edit barrier = barriers[Int(id)]
          barrier.members -= 1
          if barrier.waiters.size == barrier.members { move_all(edit barrier.waiters, edit live) }
        }
        :run(_) | :sleep(_, _) | :acquire(_) | :done => {}
      }
    }
  }

  all_waiters(locks, queues, barriers).sorted()
}

fn all_waiters(locks: [LockState], queues: [QueueState], barriers: [BarrierState]) -> List<Int> {
  locks.flat_map(lock => lock.waiters.into_list())
    + queues.flat_map(queue => queue.pushers.into_list() + queue.poppers.into_list())
    + barriers.flat_map(barrier => barrier.waiters.into_list())
}

fn move_all(edit waiters: Waiters, edit live: List<Int>) {
  while waiters.pop_front() is some(thread) { live.push(thread) }
}
