# Notes

## Rules that must always hold
1. Inserted delays are subtracted exactly from the measured time.
2. A thread is never charged again for a delay it already sat through while blocked. Sleeping and
   waiting for a core both count as being blocked.
3. An experiment with too few completed jobs is labeled inconclusive, and no prediction or plan rests
   on an inconclusive experiment.
4. Pausing the other threads imitates faster routines, whether one or several: the same run completes
   the same jobs as it would with all their cycle costs really lowered.
5. Every routine gets a chart, and the promising ones get more experiments than the rest.
6. The same file and options always give the same report.
7. Without `--cycles`, no advice rests on a rate that doesn't last, within the limits that README.md
   gives, or on one that leaves out what a slow thread does now and then.
8. With `--cycles`, there's a warning exactly when an experiment had an unsettled queue, too slow a
   thread or a pool that hadn't spread out, unless the command exits with 2, 3 or 4. It names every
   one, and never changes the report or the exit code.
9. A printed plan reaches the wanted gain, within the user's limits, and wastes nothing: lowering any
   one of its speedups to a smaller multiple of 10, or to nothing, would miss.
10. A sleep uses no core and no busy cycles, always ends, and is never itself reported as a deadlock.
11. A thread that ends its steps never gives way just before a sleep.

## Other rules that a user would notice
**Files and the command line**
- Names have only ASCII letters, digits, `_`, `.` and `:`, and can be a step's word, such as
  `sleep`. Indentation doesn't matter.
- A speedup is from 1% to 99%.
- A mistake on the command line, such as an unknown routine, is reported before anything is run, even
  if the program would deadlock. A first pair that lacks its speedup gets "too few arguments".

**The machine**
- A thread keeps its core, even while it's paused, until it blocks or reaches the end of its steps.
- Cores, locks and queues serve waiters in order of arrival. Threads that act or wake in the same
  cycle go in the file's order. Switching threads costs nothing.
- A sleep's range draws on the thread's own random numbers, as a routine's does. A sleep doesn't count
  as a call, and takes a core to begin. If it's the last step, the thread still needs a core as it
  wakes, and may then give way at once.
- Fractions of a saved cycle carry over to the same thread's next call of the routine.
- A deadlock in any run, even of only some threads or only under a speedup, ends the command with no
  report. A thread that waits on a queue that no other can serve counts as deadlocked, even if
  that only happens while an experiment waits for the queue to fill. One that waits for a sleeping
  thread doesn't, even if no thread is awake.

**Experiments**
- Each experiment starts a fresh machine, and its first warm-up lasts for a quarter to a half of its
  length. Its speedup applies during every warm-up too, but a report shows only the measured cycles.
- A call is counted as it starts, and its cycles as they pass, so a long one can be busy in an
  experiment that shows no call of it.
- Without `--cycles`, the length is the first of 1, 2, 5, 10, 20… that sees 4,000 jobs, 40 jobs for
  each thread, twice `--min-jobs`, 100 calls of each routine that's used, and the laps that README.md
  gives, both in the first round and once the queues have settled. The search gives up at a million
  calls, or at a queue that doesn't settle, which it looks for from 8 million steps on even if the
  length is still too short.
- To that search, a burst is a run that gets over 10 million calls ahead of 3 million for each length,
  where eight steps count as a call if that comes to more. It then goes back to the first length that
  holds the busiest million. Where any thread made under 10 laps, it looks for a burst as far ahead as
  a check's longer runs go.

**Profiles, checks and plans**
- A profile runs 24 baselines, and tries each routine 4 times at 30%, 60% and 90%. Routines are
  ranked by their average gain at those three. One that might gain 1%, and a tenth of what the best
  does, gets 8 tries at each of 10% to 90%. One that might gain half of the best gets 24.
- A point on a chart is inconclusive if any of its experiments is, or any baseline.
- A margin allows for one job being cut off at the ends of an experiment, and not for many jobs that
  are completed at once.
- A check confirms a prediction if the two margins of error overlap.
- A plan's baseline is the mean of its prediction's 24 baselines, and the planned rate is that, raised
  by the gain.
- A routine that no thread runs can be given a limit, but is never in a plan.
- Headings, deadlock messages and plans list speedups in the file's order.
- A report names every queue that hadn't settled in any of its experiments, and every thread that made
  too few laps or hadn't spread out, in that order, and then doesn't mention too few jobs. For a plan,
  those are the experiments of its last prediction, baselines included.
