// With so few times, ties are common.
type Soon = Int where 0 <= it <= 5
type ThreadCount = Int where 1 <= it <= 11

test "an agenda agrees with a search of every thread" (
  count: ThreadCount,
  changes: List<(u8, Soon?, Soon)>,
) {
  var agenda = Agenda.new(count), times = List<Soon?>.filled(count, none)
  for (choice, time, deadline) in changes {
    thread = Int(choice) % count
    times[thread] = time
    if time is some(due) { agenda.schedule(thread, due) } else { agenda.remove(thread) }

    var expected: Int? = none, earliest = deadline
    for other, other_time in times {
      if other_time is some(due) and due < earliest { (expected, earliest) = (other, due) }
    }

    expect agenda.first_before(deadline) == expected
  }
}

test "the last thread and the latest time don't overlap" {
  latest = (absent >> thread_bits) - 1
  var agenda = Agenda.new(thread_limit)
  expect agenda.first_before(latest) is none
  agenda.schedule(0, latest)
  agenda.schedule(thread_limit - 1, latest - 1)
  expect agenda.first_before(latest) == thread_limit - 1
}
