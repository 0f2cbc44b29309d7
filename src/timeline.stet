// Keeps the machine's clock, and says when each thread acts.
//
// The clock runs on through inserted delays, and the *effective time* is the clock less those
// delays. A thread always pauses for what it owes before it takes a step, so steps happen in the
// order that they would if the routine were really faster. For the same reason, a sleep ends at an
// effective time, its *alarm*: a delay holds up the disk or the network as it does the threads.
import ./agenda { Agenda, Time }
import ./delays { Ledger }

pub type Timeline {
  pub readonly clock: Int = 0,
  pub readonly ledger: Ledger,
  pub readonly busy_until: List<Int>,  // for each thread, on the clock, and without what it owes
  agenda: Agenda,  // the threads that have a core or an alarm, by effective time
}
  claim @ledger.accounts.size == @busy_until.size and @agenda.thread_count() == @busy_until.size
  // A thread that has a core is on the agenda for when its routine and its pause are over. Any
  // other is only there for an alarm, which the clock never runs past.
  claim every thread, end in @busy_until {
    if @ledger.accounts[thread].is_blocked {
      if @agenda.time_of(thread) is some(alarm) { @clock - @ledger.total <= alarm }
    } else {
      @agenda.time_of(thread) == end + @ledger.debt(thread) - @ledger.total
    }
  }
  // The clock never runs past a thread that's ready to act.
  claim every thread, end in @busy_until {
    @ledger.accounts[thread].is_blocked or @clock <= end + @ledger.debt(thread)
  }
  // A thread is never charged for a delay that it sits through, whether then or as it wakes.
  claim every method {
    every thread, account in old @ledger.accounts {
      if account.is_blocked {
        @ledger.debt(thread) == 0 and @ledger.accounts.get(thread)?.paused == account.paused
      }
    }
  }

pub spec fn Timeline.now(self) -> Int { @clock - @ledger.total }

pub spec fn Timeline.has_core(self, thread: Int) -> Bool {
  0 <= thread < @ledger.accounts.size and not @ledger.accounts[thread].is_blocked
}

pub spec fn Timeline.is_blocked(self, thread: Int) -> Bool {
  0 <= thread < @ledger.accounts.size and @ledger.accounts[thread].is_blocked
}

// It's none unless the thread is asleep.
pub spec fn Timeline.alarm(self, thread: Int) -> Int? {
  if @is_blocked(thread) { @agenda.time_of(thread) } else { none }
}

// The thread is blocked, and won't wake by itself.
pub spec fn Timeline.is_waiting(self, thread: Int) -> Bool {
  @is_blocked(thread) and @alarm(thread) is none
}

// When the thread will have finished its routine and then its pause, on the clock.
pub spec fn Timeline.ready_at(self, thread: Int) -> Int {
  (@busy_until.get(thread) else 0) + @ledger.debt(thread)
}

// The same, in effective time.
pub spec fn Timeline.due(self, thread: Int) -> Int { @ready_at(thread) - @ledger.total }

// The thread has finished its routine, and has paused for every delay that it owed.
pub spec fn Timeline.may_act(self, thread: Int) -> Bool {
  @has_core(thread) and @ledger.debt(thread) == 0 and @ready_at(thread) == @clock
}

// No other thread has blocked, woken or paused, and each is due when it was.
pub spec fn others_carry_on(before: Timeline, after: Timeline, thread: Int) -> Bool {
  after.ledger.accounts.size == before.ledger.accounts.size
    and every other in 0..after.ledger.accounts.size {
      if other != thread {
        after.ledger.accounts[other] == before.ledger.accounts[other]
          and after.alarm(other) == before.alarm(other)
          and if after.has_core(other) { after.due(other) == before.due(other) }
      }
    }
}

// Threads start out blocked.
pub fn Timeline.new(thread_count: Size) -> Timeline {
  claim result.clock == 0 and result.ledger.total == 0
  claim result.ledger.accounts == List.filled(thread_count, delays.Account {})
  claim every thread in 0..thread_count { result.is_waiting(thread) }

  Timeline {
    ledger: Ledger.new(thread_count),
    busy_until: List.filled(thread_count, 0),
    agenda: Agenda.new(thread_count),
  }
}

pub fn Timeline.effective_time(self) -> Int { @clock - @ledger.total }

pub type Turn =
  | act(thread: Int)   // it has finished its routine and then its pause
  | wake(thread: Int)  // its sleep is over, but it's still blocked, since it has no core yet

// Moves the clock on to the next turn. It does nothing if no thread is due before the deadline.
pub fn Timeline.next_turn(edit self, deadline: Time) -> Turn? {
  claim @ledger.total == old @ledger.total and @clock >= old @clock

  // The clock includes the whole pause, and subtracting the delays takes all of it out again.
  claim if result is some(:act(thread)) {
    (old self).has_core(thread)
      and @may_act(thread)
      and @clock == (old @busy_until)[thread] + (old @ledger).debt(thread)
      and @now() == (old self).due(thread)
      and @now() < deadline
      and others_carry_on(old self, self, thread)
  }

  // A sleep ends in just the cycle of its alarm.
  claim if result is some(:wake(thread)) {
    (old self).alarm(thread) == @now()
      and @is_waiting(thread)
      and @now() < deadline
      and others_carry_on(old self, self, thread)
  }

  // Of the threads that are due in the same cycle, the lowest numbered goes first.
  claim if result is some(:act(thread) | :wake(thread)) {
    every other in 0..thread {
      if @has_core(other) {
        @due(other) > @now()
      } else if @alarm(other) is some(alarm) {
        alarm > @now()
      }
    }
  }

  claim if result is none { self == old self and @is_quiet_before(deadline) }

  thread = try @agenda.first_before(deadline)
  if @ledger.accounts[thread].is_blocked {
    @clock = @agenda.scheduled_time(thread) + @ledger.total
    @agenda.remove(thread)
    return :wake(thread)
  }

  @clock = @busy_until[thread] + @ledger.pay(thread)
  @busy_until[thread] = @clock
  :act(thread)
}

pub spec fn Timeline.is_quiet_before(self, deadline: Int) -> Bool {
  every thread in 0..@ledger.accounts.size {
    if @has_core(thread) {
      @due(thread) >= deadline
    } else if @alarm(thread) is some(alarm) {
      alarm >= deadline
    }
  }
}

// Moves the clock on through a time in which no thread acts.
pub fn Timeline.skip_to(edit self, deadline: Time) {
  proved require @now() <= deadline and @is_quiet_before(deadline)
  claim @now() == deadline and @ledger == old @ledger and @busy_until == old @busy_until
  claim every thread: Int { @alarm(thread) == (old self).alarm(thread) }

  @clock = deadline + @ledger.total
}

// Starts the thread on a routine, and delays the other threads by `delay`. That can't wait until
// the routine ends, or another thread could get ahead in the meantime.
pub fn Timeline.work(edit self, thread: Int, cycles: Int, delay: Int) {
  proved require @may_act(thread) and 0 <= delay <= cycles
  claim @clock == old @clock and @ledger.total == old @ledger.total + delay

  // In effective time, it's just as if the routine cost `delay` less.
  claim @has_core(thread) and @due(thread) == (old self).now() + cycles - delay
  claim others_carry_on(old self, self, thread)

  if delay > 0 { @ledger.insert(thread, delay) }

  // The thread owes nothing now. A later delay puts off its next step and adds to the total by the
  // same amount, so its effective time stays put, and the agenda never has to be reordered.
  @busy_until[thread] = @clock + cycles
  @agenda.schedule(thread, Time(@clock + cycles - @ledger.total))
}

pub fn Timeline.block(edit self, thread: Int) {
  proved require @may_act(thread)
  claim @clock == old @clock and @ledger.total == old @ledger.total
  claim @is_waiting(thread) and others_carry_on(old self, self, thread)

  @agenda.remove(thread)
  @ledger.block(thread)
}

// Gives a blocked thread a turn after this many effective cycles.
pub fn Timeline.set_alarm(edit self, thread: Int, cycles: Int) {
  proved require @is_waiting(thread) and cycles >= 0
  claim @clock == old @clock and @ledger == old @ledger and @busy_until == old @busy_until
  claim @alarm(thread) == @now() + cycles and others_carry_on(old self, self, thread)

  @agenda.schedule(thread, Time(@clock + cycles - @ledger.total))
}

pub fn Timeline.wake(edit self, thread: Int) {
  proved require @is_waiting(thread)
  claim @clock == old @clock and @ledger.total == old @ledger.total

  // It may act at once, however many delays it sat through.
  claim @may_act(thread) and others_carry_on(old self, self, thread)

  @ledger.wake(thread)
  @busy_until[thread] = @clock
  @agenda.schedule(thread, Time(@clock - @ledger.total))
}
