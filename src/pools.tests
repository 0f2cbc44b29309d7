import ./samples

fn pools_of(threads: Str) -> List<Pool> {
  workload =
    samples.parse("cores 999; routine a 1; queue q 1; queue r 1; lock l; barrier b; {threads}")
  find(workload, workload.influential_groups())
}

test "threads are only a pool if they repeat a step that has a line, and could affect the jobs" {
  steps = each(
    "pop q; pop r; push q; acquire l; release l; done",
    "wait b; wait b; sleep 1; sleep 1; run a; done; done",
    "pop q; pop q; thread other; run a; done",
  )
  expect pools_of("thread t 100; run a; {steps}") == []
}

test "a pool needs more laps for a longer line and for smaller batches, and none for a short line" {
  [pool] = pools_of("""
    thread single 2; pop q; run a
    thread pairs 10; pop q; run a; pop q; done
    thread fours 20; pop q; pop q; pop q; pop q; run a
    """)
    else panic("there's one pool")
  expect pool.laps_to_spread(8) == 0
  expect pool.laps_to_spread(9) == 10 * 81 + 20 * 45
  expect pool.laps_to_spread(each(30, 32)) == 10 * 270 + 20 * 150
  expect pool.laps_among(List.filled(2, 1000) + List.filled(30, 1)) == 30
}
