// The terms for the machine's claims about threads that wait.
part of machine

// A thread counts as blocked, and so is charged for no delay, just while it sleeps or waits for a
// lock, a queue, a barrier or a core. No thread is lost, or waits in two places or in its sleep.
pub spec fn Machine.is_sound(self) -> Bool {
  every thread: Int { @surplus(thread) == 0 }
}

// The same, except that one thread is in `count` more lines than it should be.
spec fn Machine.is_sound_but_for(self, thread: Int, count: Int) -> Bool {
  every other: Int {
    @surplus(other) == if other == thread { count } else { 0 }
  }
}

// How many lines the thread is in, less the one that it should be in if it's waiting.
spec fn Machine.surplus(self, thread: Int) -> Int {
  @places(thread) - if @timeline.is_waiting(thread) { 1 } else { 0 }
}

spec fn Machine.places(self, thread: Int) -> Int {
  claim result >= 0

  @runnable.items().count_of(thread)
    + @locks.sum(lock => lock.line.waiters.items().count_of(thread))
    + @queues.sum(
      queue => queue.pushers.waiters.items().count_of(thread)
        + queue.poppers.waiters.items().count_of(thread)
    )
    + @barriers.sum(barrier => barrier.waiters.items().count_of(thread))
}

spec fn Machine.needs_core(self, thread: Int) -> Bool { @runnable.items().count_of(thread) > 0 }

// No time has passed, and all that has changed is that some threads have woken, owing nothing.
spec fn only_wakes(before: Timeline, after: Timeline) -> Bool {
  after.clock == before.clock
    and after.ledger.total == before.ledger.total
    and after.ledger.accounts.size == before.ledger.accounts.size
    and every thread in 0..after.ledger.accounts.size {
      if before.has_core(thread) {
        after.ledger.accounts[thread] == before.ledger.accounts[thread]
          and after.due(thread) == before.due(thread)
      } else {
        (after.is_blocked(thread) or after.may_act(thread))
          and after.alarm(thread) == before.alarm(thread)
      }
    }
}

// The thread's steps took no time. Whatever delay it inserted, each other thread is still due when
// it was in effective time, or is still blocked, or woke and is due in the cycle of those steps.
// None has had its sleep cut short or drawn out.
spec fn is_one_turn(before: Timeline, after: Timeline, thread: Int) -> Bool {
  after.clock == before.clock
    and after.ledger.total >= before.ledger.total
    and after.ledger.accounts.size == before.ledger.accounts.size
    and every other in 0..after.ledger.accounts.size {
      other == thread
        or if before.has_core(other) {
          after.has_core(other) and after.due(other) == before.due(other)
        } else {
          (after.is_blocked(other) or after.due(other) == before.now())
            and after.alarm(other) == before.alarm(other)
        }
    }
}

// Each thread that was to sleep until this time or later still is, and has no core.
pub spec fn keeps_alarms_from(time: Int, before: Timeline, after: Timeline) -> Bool {
  every thread: Int {
    if before.alarm(thread) is some(alarm) and alarm >= time {
      after.alarm(thread) == alarm and not after.has_core(thread)
    }
  }
}
