# Notes

## Open questions about the spec
- It doesn't say how a program is given. Here it's a text file of routines, threads, locks, queues
  and barriers, which README.md describes.
- It doesn't say how few jobs are too few. Here it's under 100, and `--min-jobs` changes that.
- It doesn't say whether waiting for a core counts as blocked. Here it does, since predictions are
  wrong otherwise when there are more threads than cores.

## Rules that must always hold
1. Inserted delays are subtracted exactly from the measured time.
2. A thread is never charged again for a delay it already sat through while blocked.
3. An experiment with too few completed jobs is labeled inconclusive, and no prediction rests on it.
4. Pausing the other threads imitates a faster routine: the same run completes the same jobs as it
   would with the routine's cycle costs really lowered.
5. Every routine gets a chart, and the promising ones get more experiments than the rest.
6. The same file and options always give the same report.
