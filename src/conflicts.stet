// The graph of who must precede whom.
//
// A record with a thousand readers and a thousand writers would need a million edges between them,
// so each record that's written is a node too. A reader leads to the record, and the record leads
// to its writers. One who reads and writes a record then leads back to itself, which is no
// conflict.
//
// A scanned group gets a node of the same kind, between its scanners and all who write in it. An
// *item* is a node of either kind. Its readers include a group's scanners, and its writers include
// all who write in a group.
import graph { Components, Graph }
import ./survey { Survey }
import ./transactions { Transaction }

// The first nodes are the batch's transactions, then come the records, and then the groups.
pub data Conflicts { transaction_count: Size, first_group: Size, forward: Graph, backward: Graph }

// Only the `members` of the batch get edges.
pub fn Conflicts.of(survey: Survey, batch: [Transaction], members: [Size]) -> Conflicts {
  var record_nodes = Map<Text, Int>(), edges = List<(Int, Int)>()
  for writer in members {
    for key, _ in batch[writer].writes {
      unused_node = batch.size + record_nodes.size
      edges.push((record_nodes.get_or_insert(key, unused_node), writer))
    }
  }

  for reader in members {
    for key, _ in batch[reader].reads {
      if record_nodes.get(key) is some(record) { edges.push((reader, record)) }
    }
  }

  // These are kept apart from the records, since a record's key may be a group's name.
  var group_nodes = Map<Text, Int>()
  for writer in members {
    for group, _ in survey.written_by(writer) {
      unused_node = batch.size + record_nodes.size + group_nodes.size
      edges.push((group_nodes.get_or_insert(group, unused_node), writer))
    }
  }

  if not group_nodes.is_empty() {
    for scanner in members {
      for group, _ in batch[scanner].scans {
        if group_nodes.get(group) is some(node) { edges.push((scanner, node)) }
      }
    }
  }

  first_group = batch.size + record_nodes.size
  forward = graph_of(first_group + group_nodes.size, edges)
  Conflicts { transaction_count: batch.size, first_group, backward: forward.reversed(), forward }
}

pub fn Conflicts.is_record(self, item: Size) -> Bool { item < @first_group }

// An edge between two strongly connected components is on no cycle, so it's left out. That's why a
// batch with no cycles takes linear time.
pub fn Conflicts.within(self, components: Components) -> Conflicts {
  labels = components.labels
  Conflicts {
    ..self,
    forward: @forward.filter_edges((from, edge) => labels[from] == labels[edge.target]),
    backward: @backward.filter_edges((from, edge) => labels[from] == labels[edge.target]),
  }
}

pub fn graph_of(node_count: Size, edges: [(Int, Int)]) -> Graph {
  Graph.from_edges(node_count, edges) else panic("a batch has under a billion reads and writes")
}
