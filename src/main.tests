// These tests run the real main, with its files simulated.
import server/scenarios { CommandResult, run_command, start_command }

// The workers could do a job every 100 cycles, but the saver takes 200.
const pipeline = """
  cores 5
  routine crunch 400
  routine save 200
  queue results 1
  thread worker 4
    run crunch
    push results
  thread saver
    pop results
    run save
    done
  """

fn with_tool(scene: fn()) {
  files: List<(Str, [u8])> = [
    ("pipeline", pipeline),
    ("typo", "cores 1\nrutine a 1"),
    ("empty", ""),
    ("stuck", "cores 1\nroutine a 1\nqueue q 1\nthread t\nrun a\npop q\ndone"),
  ]
  scenarios.run(main, autostart: false, files: files, scene)
}

fn refusal(exit_code: Int, message: Str) -> CommandResult {
  CommandResult { exit_code, stderr: "whatif: {message}\n" }
}

test "run shows the throughput and the busiest routines" with scenarios {
  with_tool(() => {
    expect run_command("run pipeline --cycles 40000") == CommandResult {
      stdout: """
        200 jobs in 40,000 cycles: 5,000 jobs per million cycles

        routine  calls  cycles   busy
        crunch     200  80,000  66.7%
        save       200  40,000  33.3%

        """,
    }

    expect run_command("run pipeline").stdout.starts_with("5,000 jobs in 1,000,000 cycles")
  })
}

test "a bad file, a bad option and a deadlock are reported" with scenarios {
  with_tool(() => {
    expect run_command("run missing") == refusal(2, "missing: no such file or folder")
    expect run_command("run typo") == refusal(2, "typo:2: `rutine` isn't a declaration or a step")
    expect run_command("run empty")
      == refusal(2, "empty: say how many cores there are, as in `cores 4`")
    expect run_command("run pipeline --cycles 0").exit_code == 2
    expect run_command("run stuck") == refusal(3, "deadlock: t is stuck at `pop q`")
  })
}

test "a reader that goes away ends the tool with 141" with scenarios {
  with_tool(() => {
    process = start_command("run pipeline --cycles 1000")
    process.close_output()
    expect process.wait_for_exit(1m) == 141
  })
}
