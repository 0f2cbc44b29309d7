// Finds the queues that threads put items back in. Items that go round and round can far outnumber
// those that come and go, and so hide a drift.
import graph
import ./workloads { QueueId, Workload }

// Queues whose items can come back to them, either directly or through each other.
pub data Circuit {
  queues: List<QueueId>,
  // for each group that uses them: how many more items it pushes than it pops, in one lap
  additions: Map<Int, Int> = Map(),
}

type Node = queue(QueueId) | group(Int)

pub fn find(workload: Workload) -> List<Circuit> {
  var flows = Map<(Node, Node), Int>()
  for index, group in workload.groups {
    for step in group.steps {
      if step is :push(queue) { flows.increment((:group(index), :queue(queue))) }
      if step is :pop(queue) { flows.increment((:queue(queue), :group(index))) }
    }
  }

  edges = flows.keys()
  nodes = Set.of(edges.flat_map(((from, to)) => [from, to])).keys()
  var circuits = List<Circuit>(), circuit_of = Map<Node, Int>()
  for component in graph.strongly_connected_components(nodes, edges) {
    if component.size == 1 { continue }
    queues = component.filter_map(node => if node is :queue(queue) { queue } else { none })
    for queue in queues { circuit_of[:queue(queue)] = circuits.size }
    circuits.push(Circuit { queues })
  }

  for (from, to), count in flows {
    if from is :group(group) and circuit_of.get(to) is some(circuit) {
      circuits[circuit].additions.get_or_insert(group, 0) += count
    } else if to is :group(group) and circuit_of.get(from) is some(circuit) {
      circuits[circuit].additions.get_or_insert(group, 0) -= count
    }
  }

  circuits
}
