// Runs the real main, with its files simulated. The tests here are of its options and its errors,
// and those in end_to_end/ use the same helpers on a subject each.
import server/scenarios { CommandResult, run_command, start_command }
import ./samples { one_worker, slow_saver, tuned }

// The program's file is named `program`, unless another name is given.
fn with_program(program: Str, file_name: Str = "program", scene: fn()) {
  text = samples.file_text(program)
  files: List<(Str, [u8])> = [(file_name, text)]
  scenarios.run(main, autostart: false, files: files, scene)
}

pub fn result_for(program: Str, command: Str, file_name: Str = "program") -> CommandResult {
  var ran = CommandResult {}
  with_program(program, file_name, () => { ran = run_command(command) })
  ran
}

pub fn output_for(program: Str, command: Str) -> Text {
  ran = result_for(program, command)
  expect ran.exit_code == 0 and ran.stderr == ""
  ran.stdout
}

pub fn refusal(exit_code: Int, message: Str) -> CommandResult {
  CommandResult { exit_code, stderr: "whatif: {message}\n" }
}

pub fn reported_rate(output: Str) -> F64? {
  (before, _) = output.cut_text(" jobs per million cycles")
  (try before.words().last()).replace(",", "").to_float()
}

test "a report depends on --seed, which is 1 unless it's given" with scenarios {
  program = "cores 1; routine a 1..99; thread t; run a; done"
  command = each("run program", "experiment program a 9", "profile program")
  usual = output_for(program, "{command} --cycles 9000")
  expect output_for(program, "{command} --cycles 9000 --seed 1") == usual
  expect output_for(program, "{command} --cycles 9000 --seed 2") != usual
}

test "without --cycles, a higher --min-jobs makes experiments longer" with scenarios {
  expect output_for(one_worker, "run program --min-jobs 6000")
    .starts_with("20,000 jobs in 200,000 cycles: 100,000 jobs")
}

test "a bad file, a bad option and a deadlock are reported" with scenarios {
  expect result_for(slow_saver, "run missing") == refusal(2, "missing: no such file or folder")
  expect result_for("cores 1; rutine a 1", "run typo", file_name: "typo")
    == refusal(2, "typo:2: `rutine` isn't a declaration or a step")
  expect result_for("", "run empty", file_name: "empty")
    == refusal(2, "empty: say how many cores there are, as in `cores 4`")
  expect result_for(slow_saver, "run program --cycles 0").exit_code == 2
  expect result_for(slow_saver, "experiment program save {each(0, 100)}").exit_code == 2
  expect result_for(slow_saver, "experiment program sav 5 --cycles 9")
    == refusal(2, "the program has no routine named sav")

  stuck = "cores 1; routine a 1; queue q 1; thread t; run a; pop q; done"
  expect result_for(stuck, "experiment program a 5 --cycles 9")
    == refusal(3, "deadlock with a sped up by 5%: t is stuck at `pop q`")
  expect result_for(stuck, "run program") == refusal(3, "deadlock: t is stuck at `pop q`")
}

test "a bad pair is refused, with the reason" with scenarios {
  command = "{each("experiment", "check")} program decode 20"
  expect result_for(tuned, "{command} flter 20")
    == refusal(2, "the program has no routine named flter")
  expect result_for(tuned, "{command} filter 20 decode 20") == refusal(2, "decode is named twice")
  for number in ["", "0", "100", "-5", "2.5", "20%", "encode 20", "99999999999999999999"] {
    expect result_for(tuned, "{command} filter {number}")
      == refusal(2, "filter has to be followed by its speedup, a whole percent from 1 to 99")
  }
}

test "a deadlock lists every speedup, but a bad pair is refused first" with scenarios {
  program = "cores 1; routine a 1; routine b 1; queue q 1; thread t; run a; pop q; done"
  expect result_for(program, "experiment program b 99 a 1 --cycles 9")
    == refusal(3, "deadlock with a sped up by 1%, b sped up by 99%: t is stuck at `pop q`")
  expect result_for(program, "check program a 5 a 5") == refusal(2, "a is named twice")
}

test "check reports a deadlock that only comes with the speedup, unless a routine is unknown"
    with scenarios {
  program = """
    cores 2; routine a 100; routine b 400; routine c 10; lock x; lock y; barrier end
    thread one; run a; acquire x; run c; acquire y; release y; release x; wait end; done
    thread two; run b; acquire y; run c; acquire x; release x; release y; wait end
    """
  expect result_for(program, "check program b 75") == refusal(
    3,
    "deadlock with b sped up by 75%: one is stuck at `acquire y`; two is stuck at `acquire x`",
  )
  expect result_for(program, "check program b 75 d 10")
    == refusal(2, "the program has no routine named d")
}

test "a deadlock in any set that plan tries ends it, with no report or warning" with scenarios {
  // The threads only reach their locks together if b is sped up by half.
  program = """
    cores 2; routine a 100; routine b 200; routine c 10; lock x; lock y; barrier end
    thread one; run a; acquire x; run c; acquire y; release y; release x; wait end; done
    thread two; run b; acquire y; run c; acquire x; release x; release y; wait end
    """
  options = "b 90 --limit 0 --cycles 2000 --min-jobs 1"
  stopped_short = result_for(program, "plan program 10 {options}")
  expect stopped_short.exit_code == 0 and stopped_short.stderr.contains("warning: threads one, two")
  expect result_for(program, "plan program 50 {options}") == refusal(
    3,
    "deadlock with b sped up by 50%: one is stuck at `acquire y`; two is stuck at `acquire x`",
  )
}

test "a reader that goes away ends the tool with 141" with scenarios {
  with_program(slow_saver, () => {
    process = start_command(each("run program --cycles 1000", "--help"))
    process.close_output()
    expect process.wait_for_exit(1m) == 141
  })
}
