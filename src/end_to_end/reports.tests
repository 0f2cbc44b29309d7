// What profile, run, experiment and check print.
import server/scenarios
import ../main { output_for, result_for }
import ../samples { backlog, balanced, one_worker, slow_saver, tuned }

// Whenever one runner has the baton, the other is blocked.
const relay = """
  cores 3; routine carry 100; routine cheer 50; lock baton
  thread runner 2; acquire baton; run carry; run cheer; release baton; done
  thread bystander; run cheer
  """

// The shaders use the most cycles, but every frame waits for the physics.
const frames = """
  cores 5; routine shade 400; routine physics 1000; barrier frame
  thread shader 4; run shade; wait frame
  thread world; run physics; wait frame; done
  """

test "profile ranks the routines and charts each one" with scenarios {
  expect output_for(slow_saver, "profile program --cycles 168000") == """
    Optimize save, even though crunch is the busiest routine.

    Baseline: 5,000 jobs per million cycles
    252 experiments of 168,000 cycles each

    routine   busy  gain at 30%  gain at 60%  gain at 90%  experiments
    save     33.3%       +42.9%      +100.0%      +100.0%          216
    crunch   66.7%         0.0%         0.0%         0.0%           12

    save
    speedup  throughput     gain
         0%       5,000                 ░░░░░░░░░░░░░░░░░░░░
        10%       5,556   +11.1%  ±0.3  ░░░░░░░░░░░░░░░░░░░░██
        20%       6,250   +25.0%  ±0.3  ░░░░░░░░░░░░░░░░░░░░█████
        30%       7,143   +42.9%  ±0.3  ░░░░░░░░░░░░░░░░░░░░████████▌
        40%       8,333   +66.7%  ±0.4  ░░░░░░░░░░░░░░░░░░░░█████████████▌
        50%      10,000  +100.0%  ±0.4  ░░░░░░░░░░░░░░░░░░░░████████████████████
        60%      10,000  +100.0%  ±0.4  ░░░░░░░░░░░░░░░░░░░░████████████████████
        70%      10,000  +100.0%  ±0.4  ░░░░░░░░░░░░░░░░░░░░████████████████████
        80%      10,000  +100.0%  ±0.4  ░░░░░░░░░░░░░░░░░░░░████████████████████
        90%      10,000  +100.0%  ±0.4  ░░░░░░░░░░░░░░░░░░░░████████████████████

    crunch
    speedup  throughput  gain
         0%       5,000              ░░░░░░░░░░░░░░░░░░░░
        30%       5,000  0.0%  ±0.3  ░░░░░░░░░░░░░░░░░░░░
        60%       5,000  0.0%  ±0.3  ░░░░░░░░░░░░░░░░░░░░
        90%       5,000  0.0%  ±0.3  ░░░░░░░░░░░░░░░░░░░░

    """
}

test "profile gives no advice and no numbers if jobs are too few" with scenarios {
  output = output_for(slow_saver, "profile program --cycles 19800")
  expect output.starts_with("Inconclusive: 36 experiments completed fewer than 100 jobs.")
  expect output.count("%  inconclusive\n") == 8 and not output.contains("±")
}

test "profile says if the busiest routine is the best, or if none helps" with scenarios {
  expect output_for(relay, "profile program --cycles 30000")
    .starts_with("Optimize carry, even though cheer is the busiest routine.")
  expect output_for(one_worker, "profile program --cycles 2000")
    .starts_with("Optimize a, which is also the busiest routine.")
  expect output_for(balanced(1), "profile program --cycles 5000")
    .starts_with("No routine, sped up alone, clearly averages a gain of +1.0% or more.")
}

test "at a barrier, a speedup only helps until another thread is the slowest" with scenarios {
  expect output_for(frames, "profile program --cycles 504000") == """
    Optimize physics, even though shade is the busiest routine.

    Baseline: 1,000 jobs per million cycles
    252 experiments of 504,000 cycles each

    routine   busy  gain at 30%  gain at 60%  gain at 90%  experiments
    physics  38.5%       +42.9%      +150.0%      +150.0%          216
    shade    61.5%         0.0%         0.0%         0.0%           12

    physics
    speedup  throughput     gain
         0%       1,000                 ░░░░░░░░░░░░░░░░
        10%       1,111   +11.1%  ±0.5  ░░░░░░░░░░░░░░░░██
        20%       1,250   +25.0%  ±0.5  ░░░░░░░░░░░░░░░░████
        30%       1,429   +42.9%  ±0.5  ░░░░░░░░░░░░░░░░███████
        40%       1,667   +66.7%  ±0.6  ░░░░░░░░░░░░░░░░██████████▌
        50%       2,000  +100.0%  ±0.6  ░░░░░░░░░░░░░░░░████████████████
        60%       2,500  +150.0%  ±0.7  ░░░░░░░░░░░░░░░░████████████████████████
        70%       2,500  +150.0%  ±0.7  ░░░░░░░░░░░░░░░░████████████████████████
        80%       2,500  +150.0%  ±0.7  ░░░░░░░░░░░░░░░░████████████████████████
        90%       2,500  +150.0%  ±0.7  ░░░░░░░░░░░░░░░░████████████████████████

    shade
    speedup  throughput  gain
         0%       1,000              ░░░░░░░░░░░░░░░░
        30%       1,000  0.0%  ±0.4  ░░░░░░░░░░░░░░░░
        60%       1,000  0.0%  ±0.4  ░░░░░░░░░░░░░░░░
        90%       1,000  0.0%  ±0.4  ░░░░░░░░░░░░░░░░

    """
}

test "run shows the throughput and the busiest routines" with scenarios {
  expect output_for(slow_saver, "run program --cycles 40000") == """
    200 jobs in 40,000 cycles: 5,000 jobs per million cycles

    routine  calls  cycles   busy
    crunch     200  80,000  66.7%
    save       200  40,000  33.3%

    """

  expect output_for(slow_saver, "run program").starts_with("5,000 jobs in 1,000,000 cycles")
}

test "a run with too few jobs still shows the busiest routines" with scenarios {
  expect output_for(frames, "run program --cycles 20700 --min-jobs 22 --seed 3") == """
    21 jobs in 20,700 cycles: inconclusive (fewer than 22 jobs)

    routine  calls  cycles   busy
    shade       84  32,400  61.0%
    physics     21  20,700  39.0%

    """
}

// Three threads back up all the time, in calls that last longer than an experiment.
const backups = """
  cores 4
  routine handle 100
  routine backup 1000000
  thread worker
    run handle
    done
  thread archiver 3
    run backup
  """

test "a call that outlasts an experiment is only busy for the cycles that were measured"
    with scenarios {
  expect output_for(backups, "run program --cycles 900000").ends_with("""
    routine  calls     cycles   busy
    backup       3  2,700,000  75.0%
    handle   9,000    900,000  25.0%

    """)
  expect output_for(backups, "profile program --cycles 20000")
    .starts_with("Optimize handle, even though backup is the busiest routine.")
}

test "experiment shows the subtraction, and each thread's delays" with scenarios {
  expect output_for(relay, "experiment program carry 50 --cycles 20000") == """
    Experiment: carry sped up by 50%

    cycles on the clock   30,000
    less inserted delays  10,000
    effective cycles      20,000

    200 jobs in 20,000 cycles: 10,000 jobs per million cycles

    thread     inserted  paused for  sat through blocked
    runner 1      5,000           0                5,000
    runner 2      5,000           0                5,000
    bystander         0      10,000                    0

    """
}

test "at a barrier, the threads that a speedup has overtaken pause for every delay" with scenarios {
  expect output_for(frames, "experiment program physics 70 --cycles 200000") == """
    Experiment: physics sped up by 70%

    cycles on the clock   550,000
    less inserted delays  350,000
    effective cycles      200,000

    500 jobs in 200,000 cycles: 2,500 jobs per million cycles

    thread    inserted  paused for  sat through blocked
    shader 1         0     350,000                    0
    shader 2         0     350,000                    0
    shader 3         0     350,000                    0
    shader 4         0     350,000                    0
    world      350,000           0                    0

    """
}

test "experiment applies several speedups, and lists them in the file's order" with scenarios {
  cheap = """
    cores 2; routine a 3; routine b 7; routine c 2; lock l
    thread t 2; run a; acquire l; run b; release l; done
    thread u; acquire l; run c; release l; run a
    """
  expect output_for(cheap, "experiment program b 30 a 50 --cycles 2000") == """
    Experiment: a sped up by 50%, b sped up by 30%

    cycles on the clock   3,471
    less inserted delays  1,471
    effective cycles      2,000

    339 jobs in 2,000 cycles: 169,500 jobs per million cycles

    thread  inserted  paused for  sat through blocked
    t 1          608         608                  255
    t 2          610         253                  608
    u            253         610                  608

    """
}

test "an experiment with one job too few is labeled inconclusive" with scenarios {
  command = each("run program", "experiment program crunch 50")
  expect output_for(slow_saver, "{command} --cycles 20000")
    .contains("100 jobs in 20,000 cycles: 5,000 jobs")
  expect output_for(slow_saver, "{command} --cycles 19800")
    .contains("99 jobs in 19,800 cycles: inconclusive (fewer than 100 jobs)")
  expect output_for(slow_saver, "{command} --cycles 200 --min-jobs 1")
    .contains("0 jobs in 200 cycles: inconclusive (fewer than 1 job)")
  expect result_for(slow_saver, "{command} --cycles 4000 --min-jobs 20").stdout
    .contains("20 jobs in 4,000 cycles: 5,000 jobs")
}

test "check compares a prediction with the real thing" with scenarios {
  expect output_for(slow_saver, "check program save 20 --cycles 40000") == """
    Throughput with save sped up by 20%

    predicted  +25.0% ±1.2  24 runs of 40,000 cycles, delaying the other threads
    real       +25.0% ±0.2  8 runs of 400,000 cycles, with its costs lowered

    Confirmed: they agree, within their margins of error.

    """

  wrong = result_for(backlog(500), "check program make 50 --cycles 2000")
  expect wrong.exit_code == 1 and wrong.stdout.contains("Refuted: they differ")

  short = result_for(slow_saver, "check program save 20 --cycles 4000")
  expect short.exit_code == 1 and short.stdout.contains("predicted  inconclusive (fewer than 100")
  expect short.stdout.contains("Inconclusive: too few jobs were completed.")
}

test "check lowers the costs of several routines together" with scenarios {
  expect output_for(tuned, "check program decode 20 filter 20 encode 50") == """
    Throughput with decode sped up by 20%, filter sped up by 20%, encode sped up by 50%

    predicted  +25.0% ±0.1  24 runs of 5,000,000 cycles, delaying the other threads
    real       +25.0% ±0.1  8 runs of 50,000,000 cycles, with their costs lowered

    Confirmed: they agree, within their margins of error.

    """
}
