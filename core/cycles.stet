// Refuses circular references.
//
// This looks at whole columns and not at their cells, so the answer doesn't depend on the data. A
// design is refused if its cells would form a cycle once its tables had enough rows.

import graph { Graph }
import ./refusal { Place, Refusal }
import ./resolve { Reach, Resolved }

// The formula of one column or named cell reads another. Each is known by its number.
data Dependency { reader: Size, source: Size, reach: Reach }

pub fn refuse_cycles(formulas: Map<Place, Resolved>) fails Refusal {
  cycle = find_cycle(formulas.size, dependencies_among(formulas)) else return
  places = formulas.keys()
  fail Refusal { place: places[cycle[0]], reason: :circular(cycle.map(node => places[node])) }
}

fn dependencies_among(formulas: Map<Place, Resolved>) -> List<Dependency> {
  var numbers = Map<Place, Size>()
  for number, place in formulas.keys() { numbers[place] = number }

  var dependencies = List<Dependency>()
  for reader, resolved in formulas.values() {
    for (place, reach) in resolved.reads {
      // What has no formula reads nothing, so it can't be in a cycle.
      source = numbers.get(place) else continue
      dependencies.push(Dependency { reader, source, reach })
    }
  }

  dependencies
}

// Returns some formulas that each read the next, and whose last reads the first.
//
// A column may lead back to itself if each time round takes it up a row, as a running balance does.
// So a cycle is harmful if it never has to go up, or if it can jump to any row.
fn find_cycle(count: Size, dependencies: [Dependency]) -> List<Int>? {
  claim if result is none {
    every chain: List<Spot> { not is_circular(dependencies, chain) }
  }

  within_a_row = dependencies.filter(each => each.reach is :this_row_and_above)
  order = graph_of(count, within_a_row).reverse_toposort() catch cycle {
    return cycle.nodes.map(node => Int(node))
  }

  whole = graph_of(count, dependencies)
  stages = whole.strongly_connected_components().labels
  for each in dependencies {
    if each.reach is :any_row and stages[each.reader] == stages[each.source] {
      return cycle_through(whole, each)
    }
  }

  var ranks = stages.map(stage => Rank { stage, step: 0 })
  for step, node in order { ranks[node].step = step }
  if not dependencies.all(each => is_in_order(each, ranks)) {
    panic("formulas with no cycle can be put in order")
  }

  prove every chain: List<Spot> { not is_circular(dependencies, chain) } by {
    chain_descends(dependencies, ranks, chain)
  }

  none
}

fn cycle_through(whole: Graph, dependency: Dependency) -> List<Int> {
  if dependency.source == dependency.reader { return [dependency.reader] }
  way_back = whole.shortest_path(dependency.source, node => node == dependency.reader)
    else panic("nodes of one component reach each other")
  [Int(dependency.reader)] + way_back[..way_back.size - 1]
}

fn graph_of(count: Size, dependencies: [Dependency]) -> Graph {
  edges: List<(Int, Int)> = dependencies.map(each => (Int(each.reader), Int(each.source)))
  Graph.from_edges(count, edges) else panic("there are fewer than 2^30 formulas and names")
}

// An order in which a spreadsheet could work out every cell: stage by stage, each stage row by row,
// and each row step by step.
data Rank { stage: Int, step: Int }

fn is_in_order(dependency: Dependency, ranks: [Rank]) -> Bool {
  reader = ranks.get(dependency.reader) else return false
  source = ranks.get(dependency.source) else return false
  if source.stage != reader.stage { return source.stage < reader.stage }

  match dependency.reach {
    :rows_above => true
    :this_row_and_above => source.step < reader.step
    :any_row => false
  }
}

// One cell of a formula.
data Spot { formula: Size, row: Int }

spec fn may_read(dependencies: [Dependency], reader: Spot, source: Spot) -> Bool {
  any each in dependencies {
    each.reader == reader.formula and each.source == source.formula and match each.reach {
      :rows_above => source.row < reader.row
      :this_row_and_above => source.row <= reader.row
      :any_row => true
    }
  }
}

// Whether each of these cells may read the next.
spec fn is_chain(dependencies: [Dependency], chain: [Spot]) -> Bool {
  chain.size >= 2 and every at in 1..chain.size { may_read(dependencies, chain[at - 1], chain[at]) }
}

spec fn is_circular(dependencies: [Dependency], chain: [Spot]) -> Bool {
  is_chain(dependencies, chain) and chain[chain.size - 1] == chain[0]
}

spec fn is_earlier(ranks: [Rank], a: Spot, b: Spot) -> Bool {
  first = ranks.get(a.formula) else return false
  second = ranks.get(b.formula) else return false
  if first.stage != second.stage { return first.stage < second.stage }
  if a.row != b.row { a.row < b.row } else { first.step < second.step }
}

proof fn chain_descends(dependencies: [Dependency], ranks: [Rank], chain: [Spot]) {
  require every each in dependencies { is_in_order(each, ranks) }

  claim if is_chain(dependencies, chain) { is_earlier(ranks, chain[chain.size - 1], chain[0]) }

  if chain.size > 2 { chain_descends(dependencies, ranks, chain[..chain.size - 1]) }
}
