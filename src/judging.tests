import ./experiments { Bench, label, measure_patiently }
import ./samples

test "a queue that swings between the same levels has settled in the first round" (trial: u8) {
  // Each stretch sees it empty and with three items, and may end with any number.
  lines = """
    cores 1; routine a 7; queue q 9
    thread t; push q; run a; push q; run a; push q; run a; pop q; run a; pop q; run a; pop q; run a
    done
    """
  expect measure_patiently(lines, trial, effort_limit: 0).doubts.is_empty()
}

test "requests and replies that only go round have nothing to wait for" (trial: u8) {
  lines = """
    cores 4; routine ask 5..15; routine serve 5..15; queue requests 99; queue replies 99
    thread client 8; run ask; push requests; pop replies; sleep 1..99
    thread server; pop requests; run serve; push replies; done
    """
  expect measure_patiently(lines, trial, effort_limit: 0).doubts.is_empty()
}

// Two workers do 400 jobs each, beside a thread with these steps.
fn doubts_beside(steps: Str, cores: Int, cost: Int) -> List<Text> {
  measure_patiently(
    """
      cores {cores}; routine a 10; routine slow {cost}; lock l; lock own
      thread worker 2; run a; acquire l; release l; done
      thread other; {steps}
      """,
    0,
  ).doubts.map(doubt => label(doubt))
}

test "a thread needs 10 laps, unless it can't affect the jobs" {
  steps = each("run slow; done", "acquire l; release l; run slow")
  expect doubts_beside(steps, 3, 400) == []
  expect doubts_beside(steps, 3, 445) == ["thread 1"]

  expect doubts_beside(each("run slow", "acquire own; run slow; release own"), 3, 9999) == []
  expect doubts_beside("run slow", 2, 9999) == ["thread 1"]
}

test "a thread that's slow because it sleeps needs its laps too" {
  expect doubts_beside("run slow; sleep 390; done", 3, 10) == []
  expect doubts_beside("run slow; sleep 435; done", 3, 10) == ["thread 1"]
  expect doubts_beside("run slow; sleep 9999", 3, 10) == []
}

// Twenty workers that stand in line need 100 laps each, which take 10,000 calls in all.
fn pool_doubts(effort_limit: Int, min_jobs: Int) -> List<Text> {
  workload = samples.parse("""
    cores 21; routine read 10; routine work 5; queue q 99
    thread reader; run read; push q
    thread worker 20; pop q; pop q; pop q; pop q; run work; done
    """)
  found =
    Bench { workload, length: 16_000, min_jobs, on_doubt: :wait(effort_limit) }.measure(0, none)
  found.doubts.map(doubt => label(doubt))
}

test "a pool is waited for if that's within the limit, and otherwise named" {
  expect pool_doubts(10_000, 100) == []
  expect pool_doubts(9_999, 100) == ["pool 1"]

  // Too few jobs are reason enough.
  expect pool_doubts(0, 401) == []
}

test "a pool whose threads only stood in line as they started has nothing to wait for" {
  lines = """
    cores 99; routine a 1; routine b 100..300; lock l
    thread t 30; acquire l; run a; release l; run b; acquire l; release l; done
    """
  expect measure_patiently(lines, 0, effort_limit: 0).doubts.is_empty()
}
