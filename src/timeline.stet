// Keeps the machine's clock, and says when each thread acts.
//
// The clock runs on through inserted delays, and the *effective time* is the clock less those
// delays. A thread always pauses for what it owes before it takes a step, so steps happen in the
// order that they would if the routine were really faster.
import ./agenda { Agenda, Time }
import ./delays { Ledger }

pub type Timeline {
  pub readonly clock: Int = 0,
  pub readonly ledger: Ledger,
  pub readonly busy_until: List<Int>,  // for each thread, on the clock, and without what it owes
  agenda: Agenda,                      // the threads that have a core, by effective time
}

// Threads start out blocked.
pub fn Timeline.new(thread_count: Size) -> Timeline {
  Timeline {
    ledger: Ledger.new(thread_count),
    busy_until: List.filled(thread_count, 0),
    agenda: Agenda.new(thread_count),
  }
}

pub fn Timeline.effective_time(self) -> Int { @clock - @ledger.total }

// Moves the clock on to when the next thread has finished its routine and then its pause, and
// returns that thread. It does nothing if none is due before the deadline.
pub fn Timeline.next_turn(edit self, deadline: Time) -> Int? {
  thread = try @agenda.first_before(deadline)
  @clock = @busy_until[thread] + @ledger.pay(thread)
  @busy_until[thread] = @clock
  thread
}

// Moves the clock on through a time in which no thread acts.
pub fn Timeline.skip_to(edit self, deadline: Time) { @clock = deadline + @ledger.total }

// Starts the thread on a routine, and delays the other threads by `delay`. That can't wait until
// the routine ends, or another thread could get ahead in the meantime.
pub fn Timeline.work(edit self, thread: Int, cycles: Int, delay: Int) {
  if delay > 0 { @ledger.insert(thread, delay) }

  // The thread owes nothing now. A later delay puts off its next step and adds to the total by the
  // same amount, so its effective time stays put, and the agenda never has to be reordered.
  @busy_until[thread] = @clock + cycles
  @agenda.schedule(thread, Time(@clock + cycles - @ledger.total))
}

pub fn Timeline.block(edit self, thread: Int) {
  @agenda.remove(thread)
  @ledger.block(thread)
}

pub fn Timeline.wake(edit self, thread: Int) {
  @ledger.wake(thread)
  @busy_until[thread] = @clock
  @agenda.schedule(thread, Time(@clock - @ledger.total))
}
