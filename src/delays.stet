// The bookkeeping for inserted delays.
//
// To delay every other thread, a thread adds to one total and to its own counter. A thread whose
// counter is behind the total owes the difference, and pauses for that long before it next acts. So
// a delay takes two additions, however many threads there are.

// A thread's counter, split by how the thread got through each cycle of delay.
pub data Account {
  own: Int = 0,          // it inserted the delay itself
  paused: Int = 0,       // it paused
  sat_through: Int = 0,  // it was blocked anyway
  is_blocked: Bool = true,
}

pub fn Account.counter(self) -> Int { @own + @paused + @sat_through }

pub type Ledger { pub readonly total: Int = 0, pub readonly accounts: List<Account> }
  // No thread is ever charged for more delay than was inserted.
  claim every account in @accounts { account.own + account.paused + account.sat_through <= @total }

// The cycles that the thread still has to pause for.
pub spec fn Ledger.debt(self, thread: Int) -> Int {
  if not 0 <= thread < @accounts.size or @accounts[thread].is_blocked { return 0 }
  account = @accounts[thread]
  @total - account.own - account.paused - account.sat_through
}

// Threads start out blocked.
pub fn Ledger.new(thread_count: Size) -> Ledger {
  claim result.total == 0 and result.accounts.size == thread_count
  claim every thread in 0..thread_count { result.debt(thread) == 0 }

  Ledger { accounts: List.filled(thread_count, Account {}) }
}

pub fn Ledger.insert(edit self, thread: Int, cycles: Int) {
  require cycles >= 0, @is_settled(thread)
  claim @total == old @total + cycles and others_are_unchanged(old self, self, thread)

  // The delay is charged in full to every other thread that isn't blocked, and to nobody else.
  claim every other in 0..@accounts.size {
    @debt(other)
      == (old self).debt(other)
        + if other == thread or @accounts[other].is_blocked { 0 } else { cycles }
  }

  @total += cycles
  @accounts[thread].own += cycles
}

// Returns how long the thread has to pause, and takes it that the thread does.
pub fn Ledger.pay(edit self, thread: Int) -> Int {
  require not @accounts[thread].is_blocked
  claim result == (old self).debt(thread) and result >= 0 and @debt(thread) == 0
  claim @total == old @total and others_are_unchanged(old self, self, thread)

  owed = @total - @accounts[thread].counter()
  @accounts[thread].paused += owed
  owed
}

// The thread has to pay first, or waking would let it off a delay from before it blocked.
pub fn Ledger.block(edit self, thread: Int) {
  require @is_settled(thread)
  claim @accounts[thread].is_blocked and (old self).debt(thread) == 0
  claim @total == old @total and others_are_unchanged(old self, self, thread)

  @accounts[thread].is_blocked = true
}

// Whoever wakes a thread has just paid for every delay so far, so those have already made the wait
// that much longer.
pub fn Ledger.wake(edit self, thread: Int) {
  require @accounts[thread].is_blocked
  claim not @accounts[thread].is_blocked and @debt(thread) == 0
  claim @total == old @total and others_are_unchanged(old self, self, thread)

  edit account = @accounts[thread]
  account.sat_through += @total - account.counter()
  account.is_blocked = false
}

// Returns the account as it will stand once the thread has paid or woken.
pub fn Ledger.statement(self, thread: Int) -> Account {
  // Each cycle of delay is accounted for exactly once.
  claim result.own + result.paused + result.sat_through == @total
  claim result.own == @accounts[thread].own
  claim result.paused == @accounts[thread].paused + @debt(thread)

  var account = @accounts[thread]
  behind = @total - account.counter()
  if account.is_blocked { account.sat_through += behind } else { account.paused += behind }
  account
}

fn Ledger.is_settled(self, thread: Int) -> Bool {
  not @accounts[thread].is_blocked and @accounts[thread].counter() == @total
}

spec fn others_are_unchanged(before: Ledger, after: Ledger, thread: Int) -> Bool {
  after.accounts.size == before.accounts.size and every other in 0..after.accounts.size {
    other == thread or after.accounts[other] == before.accounts[other]
  }
}

// The harm that must never happen, from any state: a thread that sat through one delay, and was
// awake for another, pauses for the second alone and only once. Nothing calls this. It's here to be
// proved.
pub fn is_charged_once(
  take ledger: Ledger,
  sleeper: Int,
  runner: Int,
  first: Int,
  second: Int,
) -> Bool {
  require sleeper != runner
  claim result

  ledger.block(sleeper)
  ledger.insert(runner, first)
  ledger.wake(sleeper)
  ledger.insert(runner, second)
  ledger.pay(sleeper) == second and ledger.pay(sleeper) == 0 and ledger.pay(runner) == 0
}
