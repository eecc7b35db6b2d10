// Refuses circular references.
//
// This looks at whole columns and not at their cells, so the answer doesn't depend on the data.

import graph { Graph }
import ./refusal { Place, Refusal }
import ./resolve { Resolved }

// The formula of one column or named cell reads another. Each is known by its number.
data Dependency { reader: Size, source: Size }

pub fn refuse_cycles(formulas: Map<Place, Resolved>) fails Refusal {
  cycle = find_cycle(formulas.size, dependencies_among(formulas)) else return
  places = formulas.keys()
  fail Refusal { place: places[cycle[0]], reason: :circular(cycle.map(node => places[node])) }
}

fn dependencies_among(formulas: Map<Place, Resolved>) -> List<Dependency> {
  var numbers = Map<Place, Size>()
  for number, place in formulas.keys() { numbers[place] = number }

  var dependencies = List<Dependency>()
  for reader, resolved in formulas.values() {
    for place in resolved.reads {
      // What has no formula reads nothing, so it can't be in a cycle.
      source = numbers.get(place) else continue
      dependencies.push(Dependency { reader, source })
    }
  }

  dependencies
}

// Returns some formulas that each read the next, and whose last reads the first.
fn find_cycle(count: Size, dependencies: [Dependency]) -> List<Int>? {
  _ = graph_of(count, dependencies).reverse_toposort() catch cycle {
    return cycle.nodes.map(node => Int(node))
  }

  none
}

fn graph_of(count: Size, dependencies: [Dependency]) -> Graph {
  edges: List<(Int, Int)> = dependencies.map(each => (Int(each.reader), Int(each.source)))
  Graph.from_edges(count, edges) else panic("there are fewer than 2^30 formulas and names")
}
