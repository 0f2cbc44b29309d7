import random
import ./plain_planner
import ./samples { lock_poller, serial }

data Request { bench: Bench, wanted: Gain, limits: List<PercentOrZero> }

// Experiments are short, so that they're noisy, and some have too few jobs, doubts or warnings.
fn generate_request(seed: Int) -> Request {
  var rng = random.new(seed + 1)
  Request {
    bench: Bench {
      workload: samples.generate(seed, false),
      length: rng.between(200, 600),
      seed,
      min_jobs: rng.between(1, 8),
      on_doubt: if rng.chance(0.25) { :wait(100) } else { :warn },
    },
    wanted: Gain(rng.between(1, 80)),
    limits: List.filled_by(3, _ => PercentOrZero(10 * rng.between(0, 9))),
  }
}

test "a search gives what the steps do, with the predictions that check makes" (seed: u32) {
  Request { bench, wanted, limits } = generate_request(seed)
  expect search(bench, wanted, limits) == plain_planner.search(bench, wanted, limits)
}

fn outcome_for(lines: Str, length: Int, wanted: Gain, limits: [PercentOrZero]) -> Outcome {
  search(Bench { workload: samples.parse(lines), length }, wanted, limits).outcome
}

fn plan_for(lines: Str, length: Int, wanted: Gain, limits: [PercentOrZero]) -> List<Int>? {
  :found(plan) = outcome_for(lines, length, wanted, limits) else return none
  plan.percents.map(percent => Int(percent))
}

test "the least busy routine is lowered first, and ties go in the file's order" {
  expect plan_for(serial(51, 49), 50_000, 20, [90, 90]) == [40, 0]
  expect plan_for(serial(49, 51), 50_000, 20, [90, 90]) == [0, 40]
  expect plan_for(serial(50, 50), 50_000, 20, [90, 90]) == [0, 40]
}

test "a gain less its margin that's exactly the wanted one reaches it" {
  // With 100 jobs in each baseline, these gain 100% ±3, 400% ±6 and 900% ±11.
  lines = "cores 1; routine a 10; thread t; run a; done"
  (limit, wanted) = each((50, 97), (80, 394), (90, 889))
  expect plan_for(lines, 1000, Gain(wanted), [PercentOrZero(limit)]) == [limit]
  expect plan_for(lines, 1000, Gain(wanted + 1), [PercentOrZero(limit)]) is none
}

test "with every limit at 0, nothing is gained" {
  expect outcome_for(serial(5, 5), 2000, 1, [0, 0]) is :out_of_reach(found) and found.gain == 0.0
}

test "a routine is lowered again once a harmful speedup is gone" {
  // While nap is sped up, work needs 50%.
  expect plan_for(lock_poller, 20_000, 40, [50, 50, 0]) == [30, 0, 0]
}

test "a harmful speedup can hide a plan, until its routine is left alone" {
  expect plan_for(lock_poller, 20_000, 40, [30, 50, 0]) is none
  expect plan_for(lock_poller, 20_000, 40, [30, 0, 0]) == [30, 0, 0]
}
