// A causal profiler for threaded programs on a simulated machine. README.md says how to use it.
import cli
import io
import system
import ./checks
import ./experiments { Bench, Deadlock }
import ./lengths
import ./machine { Percent, PercentOrZero, Speedups }
import ./parser
import ./planner { Gain, Limit }
import ./profiler
import ./report
import ./workloads { Workload }

const max_file_bytes = 10_000_000
const default_limit = 90

// No file is read past the limit that README.md gives, so an endless one can't use up the memory.
claim before io.read_text(_, max_bytes) { max_bytes == 10_000_000 }
claim never uses files except [io.read_text]

// Predicts which routine of a threaded program is worth optimizing.
data Options {
  cycles: Length?,  // measure N cycles in each experiment, whether or not the queues have settled
  min_jobs: JobCount = 100,  // an experiment with fewer jobs is inconclusive
  seed: Int = 1,  // seed the random numbers
  // for plan: the LIMIT of every other routine (0 to 90, a multiple of 10) (90 by default)
  limit: Limit?,
  command: Command,
} where limit is none or command is :plan(_, _, _), "--limit only goes with plan"

type Command =
  | profile(file: cli.File)  // chart predicted throughput against speedup for each routine
  | run(file: cli.File)      // show the throughput and the busiest routines
  // run one experiment, and show its delays
  | experiment(file: cli.File, routine: Text, percent: Percent, MoreSpeedups)
  // predict what the speedups gain together, and compare that with really lowering the costs
  | check(file: cli.File, routine: Text, percent: Percent, MoreSpeedups)
  // find speedups that raise the throughput by GAIN percent, each at most its routine's LIMIT
  | plan(file: cli.File, gain: Gain, Limits)

data MoreSpeedups { words: List<Text> }
data Limits { words: List<Text> }

type Length = Int where 1 <= it <= experiments.length_limit
type JobCount = Int where it >= 1

Options is cli.Cli { command as "COMMAND" }
MoreSpeedups is cli.Cli { words as "ROUTINE PERCENT" }
Limits is cli.Cli { words as "ROUTINE LIMIT" }

data BadInput { message: Text }

table Exit    | code: u8 {
  success     | 0
  unconfirmed | 1
  no_plan     | 1
  bad_input   | 2
  deadlock    | 3
  output_lost | 4
}

data Answer { output: Text, warning: Text?, exit: Exit = :success }

fn load(file: cli.File) -> Workload {
  text = io.read_text(file.path(), max_file_bytes) catch e {
    fail BadInput { message: e.unquoted().text() }
  }

  parser.parse(text) catch e {
    place = if e.line is some(line) { "{file.text()}:{line}" } else { "{file.text()}" }
    fail BadInput { message: "{place}: {e.message}" }
  }
}

fn set_up_bench(take workload: Workload, options: Options) -> Bench {
  Options { seed, min_jobs, .. } = options
  if options.cycles is some(length) {
    return Bench { workload, length, seed, min_jobs, on_doubt: :warn }
  }

  length = lengths.choose(workload, seed, min_jobs)
  Bench { workload, length, seed, min_jobs, on_doubt: :wait(experiments.settling_effort) }
}

// Reads words such as `decode 30 filter 50`, and returns each routine's number, if it was given
// one.
fn read_pairs(
  workload: Workload,
  words: [Text],
  expected: Str,
  allowed: fn(Int) -> PercentOrZero?,
) -> List<PercentOrZero?> {
  var numbers: List<PercentOrZero?> = List.filled(workload.routines.size, none)
  for pair in words.chunks(2) {
    name = pair[0]
    routine = workload.find_routine(name)
      else fail BadInput { message: "the program has no routine named {name}" }
    if numbers[Int(routine)] is not none { fail BadInput { message: "{name} is named twice" } }

    if pair.get(1)?.to_int() is some(number) and allowed(number) is some(percent) {
      numbers[Int(routine)] = percent
    } else {
      fail BadInput { message: "{name} has to be followed by {expected}" }
    }
  }

  numbers
}

fn read_speedups(workload: Workload, name: Str, percent: Percent, more: MoreSpeedups) -> Speedups {
  first: List<Text> = [name, "{percent}"]
  expected = "its speedup, a whole percent from 1 to 99"
  given = read_pairs(workload, first + more.words, expected, number => Percent.of(number))
  Speedups { percents: given.map(number => number else 0), method: :virtual }
}

fn read_limits(workload: Workload, limits: Limits, otherwise: Limit) -> List<PercentOrZero> {
  expected = "its limit, a multiple of 10 from 0 to 90"
  given = read_pairs(workload, limits.words, expected, number => Limit.of(number))
  given.map(number => number else otherwise)
}

fn carry_out(options: Options) -> Answer {
  match options.command {
    :profile(file) => {
      bench = set_up_bench(load(file), options)
      profile = profiler.profile(bench)
      Answer {
        output: report.causal_profile(bench, profile),
        warning: report.warning(bench, profile.warnings),
      }
    }
    :run(file) => {
      bench = set_up_bench(load(file), options)
      details = bench.observe(0, none)
      Answer {
        output: report.busy_profile(bench, details),
        warning: report.warning(bench, details.measurement.warnings),
      }
    }
    :experiment(file, routine, percent, more) => {
      workload = load(file)
      speedups = read_speedups(workload, routine, percent, more)
      bench = set_up_bench(workload, options)
      details = bench.observe(0, speedups)
      Answer {
        output: report.experiment(bench, speedups, details),
        warning: report.warning(bench, details.measurement.warnings),
      }
    }
    :check(file, routine, percent, more) => {
      workload = load(file)
      speedups = read_speedups(workload, routine, percent, more)
      bench = set_up_bench(workload, options)
      checked = checks.check(bench, speedups.percents)
      Answer {
        output: report.check(bench, speedups, checked),
        warning: report.warning(bench, checked.warnings),
        exit: if checked.verdict() == :confirmed { :success } else { :unconfirmed },
      }
    }
    :plan(file, gain, pairs) => {
      workload = load(file)
      limits = read_limits(workload, pairs, options.limit else default_limit)
      bench = set_up_bench(workload, options)
      search = planner.search(bench, gain, limits)
      Answer {
        output: report.plan(bench, gain, search.outcome),
        warning: report.warning(bench, search.warnings),
        exit: if search.outcome is :found(_) { :success } else { :no_plan },
      }
    }
  }
}

fn complain(exit: Exit, message: Str) -> u8 {
  io.report(exit.code, "whatif: {system.unquoted_line(message)}")
}

// Returns the exit code.
fn deliver(answer: Answer) -> u8 {
  io.with_stdout(add => add(answer.output)) catch e {
    return complain(:output_lost, "the output is incomplete: {e.text()}")
  }

  if answer.warning is some(warning) { io.print_error("whatif: {warning}") }
  answer.exit.code
}

fn main() -> u8 {
  // A warning only follows a report that was printed, and leaves the exit code to that report.
  claim before io.print_error(_) { io.with_stdout returned _ }
  claim io.print_error never called
    or (result <= 1 and any carry_out(_) returned answer { result == answer.exit.code })

  // If cli printed the help itself, losing it would exit with 101.
  options = cli.read<Options>("whatif", prints_help: false) catch e {
    if e.reason != :help { return cli.report(e) }
    return deliver(Answer { output: e.help.map(line => "{line}\n").join(""), warning: none })
  }

  answer = carry_out(options) catch e {
    return match e {
      BadInput(bad) => complain(:bad_input, bad.message)
      Deadlock(deadlock) => complain(:deadlock, deadlock.message)
    }
  }

  deliver(answer)
}
