// Finds the queues that threads put items back in. Items that go round and round can far outnumber
// those that come and go, and so hide a drift.
import graph
import ./workloads { QueueId, Workload }

pub type CircuitId = index of Circuits.all

// Queues whose items can come back to them, either directly or through each other.
pub data Circuit { queues: List<QueueId> }

// How many more items a thread pushes to a circuit than it pops from it, in one lap.
pub data Addition { circuit: CircuitId, items: Int }

pub data Circuits {
  all: List<Circuit>,
  additions: List<List<Addition>>,  // for each group: one for each circuit that its laps change
}

type Node = queue(QueueId) | group(Int)

pub fn find(workload: Workload) -> Circuits {
  var flows = Map<(Node, Node), Int>()
  for index, group in workload.groups {
    for step in group.steps {
      if step is :push(queue) { flows.increment((:group(index), :queue(queue))) }
      if step is :pop(queue) { flows.increment((:queue(queue), :group(index))) }
    }
  }

  edges = flows.keys()
  nodes = Set.of(edges.flat_map(((from, to)) => [from, to])).keys()
  var found = Circuits { all: [], additions: workload.groups.map(_ => List<Addition>()) }
  var circuit_of = Map<Node, CircuitId>()
  for component in graph.strongly_connected_components(nodes, edges) {
    if component.size == 1 { continue }
    queues = component.filter_map(node => if node is :queue(queue) { queue } else { none })
    found.all.push(Circuit { queues })
    for queue in queues {
      circuit_of[:queue(queue)] = CircuitId.at(found.all, found.all.size - 1)
    }
  }

  var net_items = Map<(Int, CircuitId), Int>()
  for (from, to), count in flows {
    if from is :group(group) and circuit_of.get(to) is some(circuit) {
      net_items.get_or_insert((group, circuit), 0) += count
    } else if to is :group(group) and circuit_of.get(from) is some(circuit) {
      net_items.get_or_insert((group, circuit), 0) -= count
    }
  }

  for (group, circuit), items in net_items {
    if items != 0 { found.additions[group].push(Addition { circuit, items }) }
  }

  found
}
