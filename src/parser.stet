// Reads a workload file. README.md describes the format.
import ./workloads {
  BarrierId, Cost, Group, LockId, Queue, QueueId, Routine, RoutineId, Step, Workload,
}

// `line` is none if the mistake is in the file as a whole.
pub data ParseError { line: Int?, message: Text }

type Kind = routine | lock | queue | barrier | thread

type Parser {
  workload: Workload = Workload {},
  line: Int = 0,
  positions: Map<(Kind, Text), Int> = Map(),  // where each name is in the list of its kind
  thread_count: Int = 0,
  group_line: Int = 0,        // where the latest thread was declared
  held: Set<LockId> = Set(),  // the locks that its steps so far leave it holding
}

const name_bytes = ascii_set_where(c => c is 'a'..='z' | 'A'..='Z' | '0'..='9' | '_' | '.' | ':')
const byte_order_mark = "\u{feff}"

pub fn parse(text: Str) -> Workload {
  var parser = Parser {}
  for line in text.trim_prefix(byte_order_mark).lines() {
    parser.line += 1
    (before_comment, _) = line.cut('#')
    parser.read_line(before_comment.words().list())
  }

  parser.end_group()
  if parser.workload.cores == 0 {
    fail ParseError { line: none, message: "say how many cores there are, as in `cores 4`" }
  }

  if not parser.workload.groups.any(group => group.steps.has(:done)) {
    fail ParseError { line: none, message: "no thread has a `done` step, so no job can complete" }
  }

  parser.workload
}

fn Parser.read_line(edit self, words: [Str]) {
  match words {
    [] => {}
    ["cores", count] => {
      if @workload.cores != 0 { fail @error("the cores were already given") }
      @workload.cores = @number(count, "the number of cores", 1, Int.max_value())
    }
    ["routine", name, cost] => @add_routine(name, cost)
    ["lock", name] => {
      @declare(:lock, name, @workload.locks.size)
      @workload.locks.push(name)
    }
    ["queue", name, size] => {
      @declare(:queue, name, @workload.queues.size)
      capacity = @number(size, "a capacity", 0, Int.max_value())
      @workload.queues.push(Queue { name, capacity })
    }
    ["barrier", name] => {
      @declare(:barrier, name, @workload.barriers.size)
      @workload.barriers.push(name)
    }
    ["thread", name] => @add_group(name, 1)
    ["thread", name, count] =>
      @add_group(name, @number(count, "a number of threads", 1, workloads.thread_limit))
    ["run", name] => @add_step(:run(RoutineId.at(@workload.routines, @position(:routine, name))))
    ["sleep", cycles] => {
      (low, high) = @cycle_range(cycles, "a sleep's length")
      @add_step(:sleep(low, high))
    }
    ["acquire", name] => {
      lock = LockId.at(@workload.locks, @position(:lock, name))
      if @held.has(lock) { fail @error("this thread already holds {name}") }
      @held.add(lock)
      @add_step(:acquire(lock))
    }
    ["release", name] => {
      lock = LockId.at(@workload.locks, @position(:lock, name))
      if not @held.has(lock) { fail @error("this thread doesn't hold {name}") }
      @held.swap_remove(lock)
      @add_step(:release(lock))
    }
    ["push", name] => @add_step(:push(QueueId.at(@workload.queues, @position(:queue, name))))
    ["pop", name] => @add_step(:pop(QueueId.at(@workload.queues, @position(:queue, name))))
    ["wait", name] => @add_step(:wait(BarrierId.at(@workload.barriers, @position(:barrier, name))))
    ["done"] => @add_step(:done)
    [keyword, ..] => {
      form = form_of(keyword) else fail @error("`{keyword}` isn't a declaration or a step")
      fail @error("expected `{form}`")
    }
  }
}

table form_of(keyword: Str) -> Str? {
  "cores"   => "cores COUNT"
  "routine" => "routine NAME CYCLES[..CYCLES]"
  "lock"    => "lock NAME"
  "queue"   => "queue NAME CAPACITY"
  "barrier" => "barrier NAME"
  "thread"  => "thread NAME [COUNT]"
  "run"     => "run ROUTINE"
  "sleep"   => "sleep CYCLES[..CYCLES]"
  "acquire" => "acquire LOCK"
  "release" => "release LOCK"
  "push"    => "push QUEUE"
  "pop"     => "pop QUEUE"
  "wait"    => "wait BARRIER"
  "done"    => "done"
  else      => none
}

fn Parser.add_routine(edit self, name: Str, cost: Str) {
  @declare(:routine, name, @workload.routines.size)
  (min_cost, max_cost) = @cycle_range(cost, "a cost")
  @workload.routines.push(Routine { name, min_cost, max_cost })
}

fn Parser.add_group(edit self, name: Str, count: Int) {
  @end_group()
  @declare(:thread, name, @workload.groups.size)
  @thread_count += count
  if @thread_count > workloads.thread_limit {
    fail @error("there can be at most {workloads.thread_limit.with_commas()} threads")
  }

  @workload.groups.push(Group { name, count })
  @group_line = @line
}

fn Parser.add_step(edit self, step: Step) {
  if @workload.groups.is_empty() { fail @error("a step has to follow a `thread` line") }
  @workload.groups[@workload.groups.size - 1].steps.push(step)
}

fn Parser.end_group(self) {
  group = @workload.groups.last() else return

  // Such a thread could go round forever while the clock stands still.
  if not group.steps.any(step => step is :run(_)) {
    fail ParseError { line: @group_line, message: "{group.name} never runs a routine" }
  }

  if @held.keys().first() is some(lock) {
    message = "{group.name} never releases {@workload.locks[lock]}"
    fail ParseError { line: @group_line, message }
  }
}

fn Parser.declare(edit self, kind: Kind, name: Str, position: Int) {
  if name.skip(0, name_bytes) < name.size {
    fail @error("a name can only have letters, digits, `_`, `.` and `:`")
  }

  if @positions.has((kind, name)) { fail @error("there's already a {kind.name} named {name}") }
  @positions[(kind, name)] = position
}

fn Parser.position(self, kind: Kind, name: Str) -> Int {
  @positions.get((kind, name)) else fail @error("no {kind.name} named {name} is declared above")
}

// Reads `300..500`, or a single number, which is then both ends.
fn Parser.cycle_range(self, word: Str, what: Str) -> (Cost, Cost) {
  (first, second) = word.cut_text("..")
  low = @number(first, what, 1, workloads.cost_limit)
  high = @number(second else first, "the top of this range", low, workloads.cost_limit)
  (Cost(low), Cost(high))
}

fn Parser.number(self, word: Str, what: Str, low: Int, high: Int) -> Int {
  claim if succeeds { low <= result <= high }

  if word.to_int() is some(number) and low <= number <= high { return number }
  upward = if high == Int.max_value() { "up" } else { "to {high.with_commas()}" }
  fail @error("{what} has to be a whole number from {low.with_commas()} {upward}")
}

fn Parser.error(self, message: Str) -> ParseError { ParseError { line: @line, message } }
