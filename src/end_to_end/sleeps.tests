// What the commands make of threads that sleep.
import server/scenarios { CommandResult }
import ../main { output_for, refusal, reported_rate, result_for }

const napping = "cores 1; routine work 400; thread t; run work; sleep 600; done"

test "a sleep takes time, but has no row and adds no busy cycles" with scenarios {
  expect output_for(napping, "run program") == """
    5,000 jobs in 5,000,000 cycles: 1,000 jobs per million cycles

    routine  calls     cycles    busy
    work     5,000  2,000,000  100.0%

    """
}

test "workers that sleep leave their cores to the others" with scenarios {
  program = "cores 2; routine handle 1000; thread worker 6; run handle; sleep 3000; done"
  expect output_for(program, "run program --cycles 4000000") == """
    6,000 jobs in 4,000,000 cycles: 1,500 jobs per million cycles

    routine  calls     cycles    busy
    handle   6,000  6,000,000  100.0%

    """
}

test "workers do as many jobs with their sleep written first" with scenarios {
  server = "cores 2; routine work 1000; thread worker 6; sleep 3000; run work; done"
  expect output_for(server, "run program --cycles 4000000") == """
    6,000 jobs in 4,000,000 cycles: 1,500 jobs per million cycles

    routine  calls     cycles    busy
    work     6,000  6,000,000  100.0%

    """

  // The exact gain is 17.647%.
  expect result_for(server, "plan program 40 work 60").stdout
    == "No plan found: with every routine at its limit, the gain is +17.7% ±0.1.\n"
}

test "workers that begin with two sleeps get no plan that would miss its gain" with scenarios {
  program = """
    cores 2; routine work 1000
    thread worker 6; sleep 3000..3600; sleep 1500; run work; done
    """
  expect reported_rate(output_for(program, "run program")) is some(rate) and 997.0 <= rate <= 1002.0
  expect result_for(program, "plan program 25 --limit 30") == CommandResult {
    exit_code: 1,
    stdout: "No plan found: with every routine at its limit, the gain is +8.6% ±0.1.\n",
  }
}

test "a thread whose sleep isn't its very first step still gives way" with scenarios {
  program = """
    cores 1; routine a 100; routine b 200; routine c 300; lock disk
    thread first; sleep 150; run a; done
    thread second; acquire disk; sleep 150; release disk; run b; done
    thread third; run c
    """
  expect output_for(program, "run program --cycles 1200000") == """
    3,600 jobs in 1,200,000 cycles: 3,000 jobs per million cycles

    routine  calls   cycles   busy
    c        2,400  720,000  60.0%
    a        2,400  240,000  20.0%
    b        1,200  240,000  20.0%

    """
}

test "a thread that sleeps with a lock holds the others up" with scenarios {
  program = """
    cores 4; routine prepare 300; routine write 100; lock log
    thread writer 3; run prepare; acquire log; run write; sleep 1900; release log; done
    """
  expect output_for(program, "run program") == """
    5,000 jobs in 10,000,000 cycles: 500.0 jobs per million cycles

    routine  calls     cycles   busy
    prepare  5,000  1,500,000  75.0%
    write    5,000    500,000  25.0%

    """
}

test "threads that wake as another acts go in the file's order" with scenarios {
  program = """
    cores 1; routine a 100; routine b 200; routine c 300
    thread first; run a; sleep 200; run a; done
    thread middle; run b
    thread last; run c; sleep 200; run c; done
    """
  expect output_for(program, "run program --cycles 1000000") == """
    1,668 jobs in 1,000,000 cycles: 1,668 jobs per million cycles

    routine  calls   cycles   busy
    c        1,666  499,976  50.0%
    b        1,667  333,324  33.3%
    a        1,667  166,700  16.7%

    """
}

test "a sleep can have a range, beside a routine that's named sleep" with scenarios {
  program = """
    cores 2; routine sleep 100; routine eat 1000; queue q 0
    thread maker; run sleep; push q; sleep 300..800
    thread eater; pop q; run eat; done
    """
  expect output_for(program, "run program --cycles 1000000") == """
    1,000 jobs in 1,000,000 cycles: 1,000 jobs per million cycles

    routine  calls     cycles   busy
    eat      1,000  1,000,000  90.9%
    sleep    1,000    100,000   9.1%

    """
}

test "no command speeds up a sleep, or charts one" with scenarios {
  expect output_for(napping, "check program work 50") == """
    Throughput with work sped up by 50%

    predicted  +25.0% ±0.1  24 runs of 5,000,000 cycles, delaying the other threads
    real       +25.0% ±0.1  8 runs of 50,000,000 cycles, with its costs lowered

    Confirmed: they agree, within their margins of error.

    """
  expect reported_rate(output_for(napping, "experiment program work 50")) == 1250.0
  expect output_for(napping, "plan program 20").ends_with("check: work 50\n")

  profile = output_for(napping, "profile program")
  expect profile.starts_with("Optimize work") and not profile.contains("sleep")
  expect result_for(napping, "check program sleep 50")
    == refusal(2, "the program has no routine named sleep")
}

test "a bad sleep is reported, and so is a deadlock beside a good one" with scenarios {
  bad = "cores 1; routine work 400; thread t; run work; sleep 1..1000000000; sleep 0; done"
  expect result_for(bad, "run program")
    == refusal(2, "program:6: a sleep's length has to be a whole number from 1 to 1,000,000,000")

  stuck = """
    cores 4; routine work 100; queue q 1
    thread napper; run work; sleep 900; done
    thread starved; pop q; run work
    """
  expect result_for(stuck, "run program") == refusal(3, "deadlock: starved is stuck at `pop q`")
}
