// Judges whether the rate in one round of an experiment is one that the program sustains.
import ./circuits { Circuit }
import ./machine { Machine, Reading }
import ./pools { Pool }
import ./settling { Traffic }
import ./workloads { GroupId, QueueId, Workload }

// With fewer laps of a thread, the trials all see much the same part of what it does, so they can
// agree on a wrong rate. With 10, each can start anywhere in a lap.
pub const min_laps = 10

// A reason why a rate may not be one that the program sustains.
pub type Doubt =
  | unsettled(QueueId)     // it was still filling or draining in the experiment's last round
  | too_few_laps(GroupId)  // one of its threads was too slow for the experiment's length
  | bunched(GroupId)       // its threads work in batches, and had had too few laps to spread out

// Lists queues and then threads, in the file's order.
pub fn once_each(doubts: [Doubt]) -> List<Doubt> {
  Set.of(doubts).keys().sorted_by(doubt => match doubt {
    :unsettled(queue) => (0, Int(queue))
    :too_few_laps(group) => (1, Int(group))
    :bunched(group) => (2, Int(group))
  })
}

// A warm-up and the measurement that follows it.
pub data Round {
  earlier_laps: List<Int>,  // each thread's, from the machine's start to the measurement's
  measured: Reading,
  stretches: List<List<Traffic>>,  // the traffic in each half of the warm-up and of the measurement
}

// What was found wrong with a round.
pub type Judgment { unsettled: List<QueueId>, slow: List<GroupId> = [], bunches: List<Bunch> = [] }

// A pool that hadn't spread out by the start of the measurement.
data Bunch { pool: Pool, needed_laps: Int }

// The machine has just run the round.
pub fn judge(workload: Workload, machine: Machine, round: Round, min_jobs: Int) -> Judgment {
  unsettled = unsettled_queues(workload, machine.circuits.all, round)

  // With too few jobs there's no rate anyway, so every thread is let off.
  if round.measured.jobs < min_jobs { return Judgment { unsettled } }

  // Otherwise only those that can't affect the jobs are.
  influential = workload.influential_groups()
  Judgment {
    unsettled,
    slow: groups_short_of(min_laps, round.measured.laps, workload, influential),
    bunches: bunches_among(pools.find(workload, influential), machine, round),
  }
}

pub fn Judgment.doubts(self) -> List<Doubt> {
  once_each(
    @unsettled.map(queue => Doubt.unsettled(queue))
      + @slow.map(group => Doubt.too_few_laps(group))
      + @bunches.flat_map(bunch => bunch.pool.members.map(member => Doubt.bunched(member.group)))
  )
}

// More rounds may let a queue settle or a pool spread out, but give a slow thread no more laps. The
// measurement shows what a pool's lap costs, and so whether it can spread out within the limit.
pub fn Judgment.is_worth_waiting(self, measured: Reading, effort_limit: Int) -> Bool {
  if not @unsettled.is_empty() { return true }
  not @bunches.is_empty() and @bunches.all(bunch => {
    measured_laps = bunch.pool.laps_among(measured.laps)
    i128(bunch.needed_laps) * measured.effort <= i128(effort_limit) * measured_laps
  })
}

// The stretches have to include the warm-up's, or a queue that got full partway through the
// measurement would pass, and so would another queue that this had only just set moving.
fn unsettled_queues(workload: Workload, circuits: [Circuit], round: Round) -> List<QueueId> {
  var unsettled = Set<QueueId>()
  for i in 0..workload.queues.size {
    if not round.has_settled(i) { unsettled.add(QueueId.at(workload.queues, i)) }
  }

  for i, circuit in circuits {
    // Where one queue is plainly the cause, the others aren't named.
    if circuit.queues.any(queue => unsettled.has(queue)) { continue }
    if not round.has_settled(workload.queues.size + i) { unsettled.extend(circuit.queues) }
  }

  unsettled.keys()
}

// The position is in a stretch's traffic, which has the queues' and then the circuits'.
fn Round.has_settled(self, position: Int) -> Bool {
  settling.has_settled(@stretches.map(stretch => stretch[position]))
}

// Returns the influential groups that have a thread with too few laps, given every thread's.
pub fn groups_short_of(
  wanted_laps: Int,
  laps: [Int],
  workload: Workload,
  influential: Set<GroupId>,
) -> List<GroupId> {
  var short = Set<GroupId>()
  for thread, group in workload.thread_groups() {
    if laps[thread] < wanted_laps and influential.has(group) { short.add(group) }
  }

  short.keys()
}

fn bunches_among(found: [Pool], machine: Machine, round: Round) -> List<Bunch> {
  found
    .map(pool => Bunch { pool, needed_laps: pool.laps_to_spread(machine.longest_line(pool.step)) })
    .filter(bunch => bunch.pool.laps_among(round.earlier_laps) < bunch.needed_laps)
}
