# Reviews

## 2027-01-07, of c4a3836 (after `sleep` was added)
Two bugs, and two questions for the owner. In the files below, `;` stands for a new line.

**What I tried**
- 4,000 generated programs with sleeps, locks, queues, barriers and many ties, against a simulator
  of my own that really lowers costs. The jobs, calls, busy cycles and reported deadlocks all agreed,
  and each thread's delays added up.
- About 3,400 generated programs at the chosen length, against far longer runs. All but three were
  within 4%. One of those three is bug 1. In another, `run` ranged from 153 to 272 with the seed,
  for a true rate of 204. It shows no margin, but `profile` had wide ones, and a baseline of 213.5.
- Bad numbers for a sleep, routines named `sleep`, `help` and `30`, CR LF, comments, a link, a full
  disk, a report piped back in, and files that are empty, endless, doubled or cut short. All were right.
- 4,096 threads with the largest costs, sleeps and `--cycles`, at 99%. Nothing overflowed.
- The gaps that README.md and NOTES.md name. A queue that fills too slowly to see was 0.3% off, and
  batches of 5,000 jobs put a gain 0.2 points off. Neither would hurt. The others are below.

### Bug 1: a plan misses its gain, since its baseline doesn't last
    cores 2; routine work 1000
    thread worker 6; sleep 3000..3600; sleep 1500; run work; done

**Input:** `plan FILE 25`.

**Right answer:** a plan that gains 25% on the rate that the program sustains, or "Inconclusive:".
`run --cycles 100000000000` gives 876.0 jobs per million cycles, and 1,022 with the cost edited to
700. So 30% off `work` gains only about 17%.

**What it did:** it planned `work 30`, with a baseline of 791.7 and a gain of +29.4% ±0.7, and exited
with 0. `profile` gives the same figures, and `check FILE work 30` says "Confirmed". Nothing warns.
Seeds 2, 3 and 4 get the same plan and verdict, and long runs within 1% of those.

With seed 1, the rate is still 790 over 10⁹ cycles. The owner has settled that experiments don't wait
for threads to fall into step, and may want to count this as that. But README.md gives that limit
only for "fixed costs that nearly match", and this program's sleep is drawn from a wide range.

### Bug 2: minutes to say "Inconclusive", if a thread begins by sleeping with a lock
    cores 32; routine handle 400..600; routine commit 10; routine snapshot 1000; lock db
    thread backup; acquire db; run snapshot; sleep 800000000; release db; sleep 1000000000
    thread worker 31; run handle; acquire db; run commit; release db; done

**Input:** `check FILE handle 30`.

**Right answer:** "Inconclusive: thread backup…", in seconds. NOTES.md says that the search for a
length gives up at a million calls. With backup's last step moved to the front, it chooses a length
of 1.2 million calls, and `check` gives that verdict in 5 seconds.

**What it did:** it chose a length of 54 million calls, as `run` shows, and gave the same verdict after
3 minutes 47 seconds on four cores. `profile` took 57 seconds, against 1.4.

### For the owner to decide
**1. Should a thread have to wait for a core just to begin a sleep?** The ticket and README.md say that
six workers on two cores, which compute for 1,000 cycles and wait for 3,000, do 1,500 jobs per million
cycles. That depends on the order of their steps:

| Steps | Rate | Gain at 90% | `plan FILE 40` |
|-|-|-|-|
| `run work; sleep 3000; done` | 1,500 | +29.0% | no plan |
| `sleep 3000; run work; done` | 1,000 | +81.8% | `work 60` |

It follows from NOTES.md: a thread gives way at the end of its steps, and a sleep takes a core to
begin. So I don't count it as a bug. But the two loops do the same things, README.md gives neither
rule, and its own sample puts the sleep first. Bug 1's program puts it first too.

**2. Should a thread that's nearly always asleep make a profile inconclusive?** To the first program in
that table, add `routine beat 100; thread heart; sleep 1000000000; run beat`. It shares only the cores,
and uses one cycle in ten million. Yet `profile` is inconclusive, as README.md says it will be with
more threads than cores. Following the hint works, with `--cycles 11000000000`, and takes 87 seconds.
Programs that sleep will usually have more threads than cores.
