import ./samples

// Each text has the steps of one thread. It returns each circuit's queues, and what each thread
// adds.
fn circuits_of(threads: [Str]) -> List<(Text, List<Int>)> {
  var lines = "cores 1; routine r 1; queue a 1; queue b 1; queue c 1"
  for i, steps in threads { lines += "; thread t{i}; run r; done; {steps}" }
  workload = samples.parse(lines)
  found = find(workload)
  List
    .filled_by(
      found.all.size,
      i => (
        found.all[i].queues.map(queue => workload.queues[queue].name).sorted().join(" "),
        found.additions.map(
          own => own.filter(each => Int(each.circuit) == i).sum(each => each.items)
        ),
      ),
    )
    .sorted()
}

test "a pipeline has no circuit, even if it forks and joins" {
  expect circuits_of(["push a; push b", "pop a; push c", "pop b; pop c"]) == []
}

test "a thread adds only what it doesn't take, and takes only what it doesn't put back" {
  expect circuits_of(["push a; push a", "pop a; push a", "pop a; pop a; push a; push b", "pop b"])
    == [("a", [2, 0, -1, 0])]
}

test "queues are in one circuit just if items can go round through them" {
  expect circuits_of(["push a", "pop a; push b", "pop b; push a", "pop b; push c"])
    == [("a b", [1, 0, 0, -1])]
  expect circuits_of(["pop a; push a", "pop a; push b", "pop b; push b"])
    == [("a", [0, -1, 0]), ("b", [0, 1, 0])]
}
