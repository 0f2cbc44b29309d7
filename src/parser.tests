const every_form = """
  # Every kind of line.
  cores 2
  routine fill 10
  routine drain 5..20  # a range
  lock table
  queue items 0
  barrier round

  thread producer
    run fill
    push items
    sleep 7
  thread consumer 3
    pop items
    acquire table
    run drain
    sleep 1..1000000000
    release table
    wait round
    done
  """

// Semicolons stand for line breaks.
fn mistake(lines: Str) -> Text {
  _ = parse(lines.replace("; ", "\n")) catch e { return "{e.line else 0}: {e.message}" }
  "none"
}

test "every kind of line is read" {
  parsed = parse(every_form)
  expect parsed.cores == 2 and parsed.thread_count() == 4
  expect parsed.routines == [
    Routine { name: "fill", min_cost: 10, max_cost: 10 },
    Routine { name: "drain", min_cost: 5, max_cost: 20 },
  ]
  expect parsed.queues == [Queue { name: "items", capacity: 0 }]

  drain = parsed.find_routine("drain") else panic("it's declared")
  items = QueueId.at(parsed.queues, 0)
  lock = LockId.at(parsed.locks, 0)
  round = BarrierId.at(parsed.barriers, 0)
  expect parsed.groups[0].steps.last() == :sleep(7, 7)
  expect parsed.groups[1].steps == [
    :pop(items),
    :acquire(lock),
    :run(drain),
    :sleep(1, 1_000_000_000),
    :release(lock),
    :wait(round),
    :done,
  ]
}

test "a file from Windows reads the same" {
  expect parse("\u{feff}" + every_form.replace("\n", "\r\n")) == parse(every_form)
}

test mistake {
  ""                                       => "0: say how many cores there are, as in `cores 4`"
  "cores 1"                                => "0: no thread has a `done` step, so no job can complete"
  "cores 0"                                => "1: the number of cores has to be a whole number from 1 up"
  "cores 1; cores 1"                       => "2: the cores were already given"
  "cpus 1"                                 => "1: `cpus` isn't a declaration or a step"
  "queue q"                                => "1: expected `queue NAME CAPACITY`"
  "queue q -1"                             => "1: a capacity has to be a whole number from 0 up"
  "routine a 0"                            => "1: a cost has to be a whole number from 1 to 1,000,000,000"
  "routine a 1000000001"                   => "1: a cost has to be a whole number from 1 to 1,000,000,000"
  "routine a 9..8"                         => "1: the top of this range has to be a whole number from 9 to 1,000,000,000"
  "lock a; lock a"                         => "2: there's already a lock named a"
  "lock a/b"                               => "1: a name can only have letters, digits, `_`, `.` and `:`"
  "done"                                   => "1: a step has to follow a `thread` line"
  "lock a; thread t; run a"                => "3: no routine named a is declared above"
  "thread t 0"                             => "1: a number of threads has to be a whole number from 1 to 4,096"
  "thread t; done"                         => "1: t never runs a routine"
  "lock l; thread t; release l"            => "3: this thread doesn't hold l"
  "lock l; thread t; acquire l; acquire l" => "4: this thread already holds l"
  "lock l; routine a 1; thread t; acquire l; run a; thread u" => "3: t never releases l"
  "routine a 1; thread t 4096; run a; thread u" => "4: there can be at most 4,096 threads"
}

test "a sleep with a missing or bad number is refused" {
  expect mistake("thread t; sleep {each("", "1 2", "1 .. 2")}")
    == "2: expected `sleep CYCLES[..CYCLES]`"
  for cycles in ["0", "-1", "1000000001", "2.5", "disk", "..5", "0..5"] {
    expect mistake("thread t; sleep {cycles}")
      == "2: a sleep's length has to be a whole number from 1 to 1,000,000,000"
  }

  for top in ["", "8", "1000000001", "10..11"] {
    expect mistake("thread t; sleep 9..{top}")
      == "2: the top of this range has to be a whole number from 9 to 1,000,000,000"
  }
}

test "a sleep is a step, and not a routine or a reserved word" {
  expect mistake("sleep 5") == "1: a step has to follow a `thread` line"
  expect mistake("thread t; sleep 5; done") == "1: t never runs a routine"
  expect mistake("cores 1; routine sleep 1; lock sleep; thread sleep; run sleep; sleep 5; done")
    == "none"
}

test "a damaged file is read or refused, and never panics" (position: u16, new_byte: u8?) {
  var bytes = copy every_form.bytes
  at = Int(position) % bytes.size
  if new_byte is some(byte) { bytes[at] = byte } else { bytes.truncate(at) }
  expect mistake(bytes.utf8_lossy()).size > 0
}
