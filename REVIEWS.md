# Reviews

## 2027-01-07, of 596ea07 (the same code, where the review below didn't look)
Two more bugs, and two more questions for the owner. They're numbered on from that review's, which are
all still open. In the files below, `;` stands for a new line.

**What I tried**
- 330 generated pipelines with batches, side threads and queues of up to 65,536 items. I compared
  `check`'s prediction with long runs of a file whose costs I'd edited. The one clear miss said
  +43.2% ±0.5 for a true +40.5%, and `check` refuted it.
- 2,500 more with pools of up to 256 threads, at the chosen length against longer runs. In 37, the
  rates differed by over 2%, and in 5 by over 10%. Bug 3 is cut down from one of those 5.
- About 3,500 with `--cycles` from 1 up, and `--min-jobs` from 1 up. Nothing panicked. Charts and plans
  gave the same figures as `check`, and an experiment's delays added up, for one routine or several.
- Odd and repeated options, a pipe or a folder as FILE, Latin-1, UTF-16, control characters, locks
  taken in opposite orders, 300 routines, and one profile on 1, 2 and 4 real cores. All were right,
  except that seeds which differ by 2³² give the same report. That's unlikely to hurt.

### Bug 3: a plan for 10% gains 1.5%, if a large pool of threads works in batches
    cores 4; routine read 800..1200; routine work 6400..9600; queue rows 16
    thread reader; run read; push rows
    thread worker 256; pop rows; pop rows; pop rows; pop rows; run work; done

**Input:** `plan FILE 10 read 0`.

**Right answer:** "No plan found", or "Inconclusive:". The program sustains 246.2 jobs per million
cycles, as `run --cycles 30000000000` shows. A job takes four reads, which average 1,000 cycles, and
there's one reader. So no speedup of `work` can get past 250, which is +1.5%. With
`--cycles 3000000000`, `plan` says just that.

**What it did:** it planned `work 50`, with a baseline of 207.7 and a gain of +13.0% ±0.5, and exited
with 0. So the planned rate, 234.7, is below what the program already does. Nothing warns. Seeds 2, 3
and 4 get the same plan. `check FILE work 50` does refute it.

`profile` can give the wrong advice too. With `routine work 12000..18000`, it says "Optimize read,
even though work is the busiest routine", and with `--cycles 2000000000`, "Optimize work":

| Gain at 30%, 60% and 90% | At the chosen length | With `--cycles 2000000000` |
|-|-|-|
| `read` | +18.5%, +36.4%, +54.1% | +12.5%, +25.9%, +39.2% |
| `work` | +15.4%, +31.2%, +49.3% | +20.9%, +34.0%, +34.3% |

In the first file, `run` is right with 32 workers, but 6% low with 64, 11% with 128 and 17% with 256.
It's right with 256 that pop one row each, from a reader that's four times slower. Like bug 1, this is
a rate that doesn't last. But there's no sleep and no fixed cost here, so the limit in README.md doesn't
cover it.

### Bug 4: minutes to say "Inconclusive", if large batches go through a queue that keeps filling
    cores 4; routine read 900; routine write 1000; queue rows 1000000000
    thread reader; run read; push rows (500 times)
    thread writer; pop rows (500 times); run write; done

**Input:** `profile FILE`.

**Right answer:** "Inconclusive: queue rows hadn't settled.", in seconds. With one row in a batch, that
takes 3.5 seconds. With 500 and a capacity of 1,000, a whole profile takes 1.6.

**What it did:** it gave that answer after 3 minutes 6 seconds on four cores, or 34 seconds with batches
of 64. It does keep to README.md's limit of 5 million calls, so this is the least of the bugs.

### For the owner to decide
**3. Should a queue pass as settled when busy traffic hides its drift?** README.md says that a drift of
under one item in 250 may pass. The review below found that harmless, but it isn't if a thread puts
items back:

    cores 4; routine accept 100000; routine poll 100; routine finish 200000; queue tasks 10000
    thread acceptor; run accept; push tasks; done
    thread poller; pop tasks; run poll; push tasks
    thread finisher; pop tasks; run finish

Tasks come in twice as fast as they're finished. Yet `profile` gives a baseline of 10.00 and says
"Optimize accept", and `plan FILE 40` gives `accept 30`, for +42.9%, with no warning. Once the queue is
full, the rate is 5.000. Then 30% off `accept` gains nothing, and 30% off `finish` gains 42.9%.
`check FILE accept 30` does refute the prediction.

**4. Should one unsettled speedup leave a profile with no advice, and nothing to try?**

    cores 4; routine read 800..1200; routine write 600..810; queue rows 65536
    thread reader; run read; push rows
    thread writer; pop rows; run write; done

This program's queue is nearly empty, and `read` is plainly the routine to optimize. But at 30%, `read`
is just faster than `write`, so the queue fills too slowly to wait for. `profile` says "Inconclusive:
queue rows hadn't settled.", as README.md says it will. With a capacity of 1,024 it says "Optimize
read", but neither the report nor README.md suggests trying a smaller queue.

## 2027-01-07, of c4a3836 (after `sleep` was added)
Two bugs, and two questions for the owner. In the files below, `;` stands for a new line.

**What I tried**
- 4,000 generated programs with sleeps, locks, queues, barriers and many ties, against a simulator
  of my own that really lowers costs. The jobs, calls, busy cycles and reported deadlocks all agreed,
  and each thread's delays added up.
- About 3,400 generated programs at the chosen length, against far longer runs. All but three were
  within 4%. One of those three is bug 1. In another, `run` ranged from 153 to 272 with the seed,
  for a true rate of 204. It shows no margin, but `profile` had wide ones, and a baseline of 213.5.
- Bad numbers for a sleep, routines named `sleep`, `help` and `30`, CR LF, comments, a link, a full
  disk, a report piped back in, and files that are empty, endless, doubled or cut short. All were right.
- 4,096 threads with the largest costs, sleeps and `--cycles`, at 99%. Nothing overflowed.
- The gaps that README.md and NOTES.md name. A queue that fills too slowly to see was 0.3% off, and
  batches of 5,000 jobs put a gain 0.2 points off. Neither would hurt. The others are below.

### Bug 1: a plan misses its gain, since its baseline doesn't last
    cores 2; routine work 1000
    thread worker 6; sleep 3000..3600; sleep 1500; run work; done

**Input:** `plan FILE 25`.

**Right answer:** a plan that gains 25% on the rate that the program sustains, or "Inconclusive:".
`run --cycles 100000000000` gives 876.0 jobs per million cycles, and 1,022 with the cost edited to
700. So 30% off `work` gains only about 17%.

**What it did:** it planned `work 30`, with a baseline of 791.7 and a gain of +29.4% ±0.7, and exited
with 0. `profile` gives the same figures, and `check FILE work 30` says "Confirmed". Nothing warns.
Seeds 2, 3 and 4 get the same plan and verdict, and long runs within 1% of those.

With seed 1, the rate is still 790 over 10⁹ cycles. The owner has settled that experiments don't wait
for threads to fall into step, and may want to count this as that. But README.md gives that limit
only for "fixed costs that nearly match", and this program's sleep is drawn from a wide range.

### Bug 2: minutes to say "Inconclusive", if a thread begins by sleeping with a lock
    cores 32; routine handle 400..600; routine commit 10; routine snapshot 1000; lock db
    thread backup; acquire db; run snapshot; sleep 800000000; release db; sleep 1000000000
    thread worker 31; run handle; acquire db; run commit; release db; done

**Input:** `check FILE handle 30`.

**Right answer:** "Inconclusive: thread backup…", in seconds. NOTES.md says that the search for a
length gives up at a million calls. With backup's last step moved to the front, it chooses a length
of 1.2 million calls, and `check` gives that verdict in 5 seconds.

**What it did:** it chose a length of 54 million calls, as `run` shows, and gave the same verdict after
3 minutes 47 seconds on four cores. `profile` took 57 seconds, against 1.4.

### For the owner to decide
**1. Should a thread have to wait for a core just to begin a sleep?** The ticket and README.md say that
six workers on two cores, which compute for 1,000 cycles and wait for 3,000, do 1,500 jobs per million
cycles. That depends on the order of their steps:

| Steps | Rate | Gain at 90% | `plan FILE 40` |
|-|-|-|-|
| `run work; sleep 3000; done` | 1,500 | +29.0% | no plan |
| `sleep 3000; run work; done` | 1,000 | +81.8% | `work 60` |

It follows from NOTES.md: a thread gives way at the end of its steps, and a sleep takes a core to
begin. So I don't count it as a bug. But the two loops do the same things, README.md gives neither
rule, and its own sample puts the sleep first. Bug 1's program puts it first too.

**2. Should a thread that's nearly always asleep make a profile inconclusive?** To the first program in
that table, add `routine beat 100; thread heart; sleep 1000000000; run beat`. It shares only the cores,
and uses one cycle in ten million. Yet `profile` is inconclusive, as README.md says it will be with
more threads than cores. Following the hint works, with `--cycles 11000000000`, and takes 87 seconds.
Programs that sleep will usually have more threads than cores.
