// What plan prints, and the gains and limits that it takes.
import server/scenarios { CommandResult }
import ../main { output_for, refusal, result_for }
import ../samples { logger, serial, tuned }

test "plan speeds up the stages that only help together, and no others" with scenarios {
  expect output_for(tuned, "plan program 20 {each("", "unused 50")}") == """
    To gain 20%, speed up 3 routines.

    routine  speedup  gain without it
    decode       20%             0.0%
    filter       20%             0.0%
    encode       20%             0.0%

    Baseline: 1,000 jobs per million cycles
    Planned: 1,250 jobs per million cycles, +25.0% ±0.1
    Pairs for check: decode 20 filter 20 encode 20

    """
}

test "plan leaves out a routine that it can do without" with scenarios {
  expect output_for(serial(500, 500), "plan program 20") == """
    To gain 20%, speed up 1 routine.

    routine  speedup  gain without it
    b            40%             0.0%

    Baseline: 1,000 jobs per million cycles
    Planned: 1,250 jobs per million cycles, +25.0% ±0.1
    Pairs for check: b 40

    """
}

test "a pair sets one routine's limit, and --limit the others', which is 90 by default"
    with scenarios {
  expect output_for(serial(500, 500), "plan program 60 b 20 --limit 70") == """
    To gain 60%, speed up 2 routines.

    routine  speedup  gain without it
    a            60%           +11.1%
    b            20%           +42.9%

    Baseline: 1,000 jobs per million cycles
    Planned: 1,667 jobs per million cycles, +66.7% ±0.1
    Pairs for check: a 60 b 20

    """
  expect output_for(serial(500, 500), "--limit 0 plan program 20 a 90").ends_with("check: a 40\n")
  expect output_for(serial(500, 500), "plan program 800 --cycles 100000")
    .ends_with("check: a 90 b 90\n")
}

test "there's no plan if the gain at the limits, less its margin, falls short" with scenarios {
  expect result_for(serial(500, 500), "plan program 25 a 0 --limit 40") == CommandResult {
    exit_code: 1,
    stdout: "No plan found: with every routine at its limit, the gain is +25.0% ±0.1.\n",
  }
}

test "plan is inconclusive if its baselines have too few jobs" with scenarios {
  expect result_for(serial(500, 500), "plan program 20 --cycles 50000") == CommandResult {
    exit_code: 1,
    stdout: "Inconclusive: too few jobs were completed. Try more --cycles.\n",
  }
}

test "plan is inconclusive if a pool would take too long to spread out" with scenarios {
  program = """
    cores 4; routine read 1000; routine work 500; queue rows 16
    thread reader; run read; push rows
    thread worker 1000; pop rows; pop rows; run work; done
    """
  expect result_for(program, "plan program 10") == CommandResult {
    exit_code: 1,
    stdout: "Inconclusive: the batches of thread worker hadn't had time to spread out. Try more --cycles.\n",
  }
}

test "without --cycles, plan waits for the queues to settle" with scenarios {
  expect output_for(logger(8192), "plan program 20") == """
    To gain 20%, speed up 1 routine.

    routine    speedup  gain without it
    write_log      20%             0.0%

    Baseline: 800.0 jobs per million cycles
    Planned: 1,000 jobs per million cycles, +25.0% ±0.1
    Pairs for check: write_log 20

    """
}

test "a bad gain or limit is refused, with the reason" with scenarios {
  no_limit = "a has to be followed by its limit, a multiple of 10 from 0 to 90"
  bad_option = "--limit: has to be a multiple of 10 from 0 to 90 (see --help)"
  (arguments, reason) = each(
    ("0", "GAIN must be 1 to 900 (see --help)"),
    ("901", "GAIN must be 1 to 900 (see --help)"),
    ("2.5", "GAIN has to be an integer (see --help)"),
    ("20 c 10", "the program has no routine named c"),
    ("20 a 0 a 0", "a is named twice"),
    ("20 a", no_limit),
    ("20 a b 10", no_limit),
    ("20 a 15", no_limit),
    ("20 a 100", no_limit),
    ("20 a -10", no_limit),
    ("20 --limit 15", bad_option),
    ("20 --limit 100", bad_option),
    ("20 --limit -10", bad_option),
  )
  expect result_for(serial(500, 500), "plan program {arguments}") == refusal(2, reason)
}

test "no other command takes --limit" with scenarios {
  command = each("run program", "profile program", "experiment program a 5", "check program a 5")
  expect result_for(serial(500, 500), "{command} --limit 90")
    == refusal(2, "--limit only goes with plan (see --help)")
}
