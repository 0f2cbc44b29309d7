# Notes

## Open questions about the spec
- Should an experiment wait longer for a queue that a thread polls? One that takes over 5 million
  calls to fill is taken to be too long a wait, as any other is, and is inconclusive. A higher limit
  would give its rate, but a profile could then take minutes.

## Rules that must always hold
1. Inserted delays are subtracted exactly from the measured time.
2. A thread is never charged again for a delay it already sat through while blocked.
3. An experiment with too few completed jobs is labeled inconclusive, and no prediction rests on it.
4. Pausing the other threads imitates faster routines, whether one or several: the same run completes
   the same jobs as it would with all their cycle costs really lowered.
5. Every routine gets a chart, and the promising ones get more experiments than the rest.
6. The same file and options always give the same report.
7. Without `--cycles`, no advice rests on a rate that doesn't last, within the limits that README.md
   gives, or on one that leaves out what a slow thread does now and then.
8. With `--cycles`, there's a warning exactly when an experiment had an unsettled queue, too slow a
   thread or a pool that hadn't spread out, and it names every one. A command that exits with 2, 3 or
   4 gives none.
9. A warning never changes a report or an exit code.
10. A printed plan reaches the wanted gain, within the user's limits, and wastes nothing: lowering any
    one of its speedups to a smaller multiple of 10, or to nothing, would miss.
11. No plan rests on an inconclusive experiment.
12. A sleeping thread uses no core and no busy cycles.
13. Every sleep ends, and is never itself reported as a deadlock.
14. A thread that ends its steps never gives way just before a sleep.

## Other rules that a user would notice
- Waiting for a core counts as being blocked.
- A thread keeps its core, even while it's paused, until it blocks or reaches the end of its steps.
- Cores, locks and queues serve waiters in order of arrival. Threads that act in the same cycle go in
  the file's order. Switching threads costs nothing.
- A sleep blocks a thread, which keeps its locks. Like any step, it takes a core to begin. When it's
  over, the thread takes an idle core or joins the back of the line, in its own turn of that cycle.
  That's so even after its last step, and it may then give way at once.
- A sleep lasts for its number of effective cycles. A delay that's inserted meanwhile holds up the
  disk or network too, or rule 4 would break. The thread counts it as sat through, and never pauses
  for it.
- A sleep has the same limits as a routine's cost, and a range draws on the same random numbers, the
  thread's own. But it has no row or chart, can't be sped up, and doesn't count as a call.
- A speedup is from 1% to 99%. Fractions of a saved cycle carry over to the thread's next call of the
  same routine.
- Headings, deadlock messages and plans list speedups in the file's order.
- A mistake on the command line, such as an unknown routine, exits with 2 before anything is run, even
  if the program would deadlock. A first pair that lacks its speedup gets "too few arguments".
- Each experiment starts a fresh machine, and first warms up, unmeasured, for a quarter to a half of
  its length in its first round. Its speedup applies during every warm-up too.
- Without `--cycles`, the length is the first of 1, 2, 5, 10, 20… that sees 4,000 jobs, 40 jobs for
  each thread, twice `--min-jobs`, 100 calls of each routine that's used, and 40 laps through its
  steps by each thread that could affect the jobs, both in the first round and once the queues have
  settled. The search gives up at a million calls, or at a queue that doesn't settle, which it looks
  for from 8 million steps on even if the length is still too short. An experiment is then
  inconclusive if it has too few jobs or laps, or such a queue.
- The search also watches for a burst: a run that gets over 10 million calls ahead of 3 million for
  each length, where eight steps count as a call if that comes to more. It then goes back to the first
  length that holds the busiest million, even if that sees no job. Where any thread made under 10
  laps, it looks as far ahead as a check's longer runs go.
- A report names every queue that hadn't settled in any of its experiments, and every thread that made
  too few laps or hadn't spread out in one that had enough jobs, in that order, and then doesn't
  mention too few jobs. The cycles that it shows are only those that were measured.
- A call is counted as it starts, and its cycles as they pass, so a long one can be busy in an
  experiment that shows no call of it.
- A profile runs 24 baselines, and tries each routine 4 times at 30%, 60% and 90%. Routines are
  ranked by their average gain at those three. One that might gain 1%, and a tenth of what the best
  does, gets 8 tries at each of 10% to 90%. One that might gain half of the best gets 24.
- A point on a chart is inconclusive if any of its experiments is, or any baseline. A profile with
  any inconclusive experiment recommends nothing, and still exits with 0.
- A profile recommends the highest ranked routine whose average gain, less its margin, is 1% or more.
- A margin allows for one job being cut off at the ends of an experiment, and not for a whole batch.
- A check confirms a prediction if the two margins of error overlap.
- A plan's baseline is the mean of its prediction's 24 baselines, and the planned rate is that, raised
  by the gain.
- A routine that no thread runs can be given a limit, but is never in a plan.
- An inconclusive search for a plan gives the reasons of its last prediction, baselines included. A
  warning covers every set that the search tried.
- A deadlock in any run, even of only some threads or only under a speedup, ends the command with no
  report. A thread that waits on a queue that no other can serve counts as deadlocked, even if
  that only happens while an experiment waits for the queue to fill. One that waits for a sleeping
  thread doesn't, even if no thread is awake.
- Names have only ASCII letters, digits, `_`, `.` and `:`, and can be a step's word, such as
  `sleep`. Indentation doesn't matter.
