// Refuses circular references.
//
// This looks at whole columns and not at their cells, so the answer doesn't depend on the data. A
// design is refused if its cells would form a cycle once its tables had enough rows.

import graph { Graph }
import ./recording { Reach }
import ./refusal { Place, Refusal }
import ./resolve { Resolved }

// The formula of one column, total or named cell reads another. Each is known by its number.
data Dependency { reader: Size, source: Size, reach: Reach }

pub fn refuse_cycles(formulas: Map<Place, Resolved>) fails Refusal {
  claim if succeeds {
    any ranks: List<Rank> { is_order_of(formulas, ranks) }
  }

  dependencies = dependencies_among(formulas)

  cycle = find_cycle(formulas.size, dependencies) else return
  places = formulas.keys()
  fail Refusal { place: places[cycle[0]], reason: :circular(cycle.map(node => places[node])) }
}

fn dependencies_among(formulas: Map<Place, Resolved>) -> List<Dependency> {
  claim every reader in 0..formulas.size {
    has_reads(result, formulas, reader, formulas.entry_list()[reader].value.reads)
  }

  var numbers = Map<Place, Size>()
  for number, place in formulas.keys() {
    invariant every done in 0..number { numbers.get(formulas.entry_list()[done].key) == done }

    numbers[place] = number
  }

  var dependencies = List<Dependency>()
  for reader, resolved in formulas.values() {
    spec before = dependencies
    for at, (place, reach) in resolved.reads {
      invariant every each in before { dependencies.has(each) }
      invariant has_reads(dependencies, formulas, reader, resolved.reads[..at])

      // What has no formula reads nothing, so it can't be in a cycle.
      source = numbers.get(place) else continue
      dependencies.push(Dependency { reader, source, reach })
    }
  }

  dependencies
}

// Returns some formulas that each read the next, and whose last reads the first.
//
// A column may lead back to itself if each time round takes it up a row, as a running balance does.
// So a cycle is harmful if it never has to go up, or if it can jump to any row.
fn find_cycle(count: Size, dependencies: [Dependency]) -> List<Int>? {
  claim if result is none {
    any ranks: List<Rank> {
      ranks.size == count and every each in dependencies { is_in_order(each, ranks) }
    }
  }

  within_a_row = dependencies.filter(each => each.reach is :this_row | :this_row_and_above)
  order = graph_of(count, within_a_row).reverse_toposort() catch cycle {
    return cycle.nodes.map(node => Int(node))
  }

  whole = graph_of(count, dependencies)
  stages = whole.strongly_connected_components().labels
  for each in dependencies {
    if each.reach is :any_row and stages[each.reader] == stages[each.source] {
      return cycle_through(whole, each)
    }
  }

  var ranks = stages.map(stage => Rank { stage, step: 0 })
  for step, node in order { ranks[node].step = step }
  if not dependencies.all(each => is_in_order(each, ranks)) {
    panic("formulas with no cycle can be put in order")
  }

  none
}

fn cycle_through(whole: Graph, dependency: Dependency) -> List<Int> {
  if dependency.source == dependency.reader { return [dependency.reader] }
  way_back = whole.shortest_path(dependency.source, node => node == dependency.reader)
    else panic("nodes of one component reach each other")
  [Int(dependency.reader)] + way_back[..way_back.size - 1]
}

fn graph_of(count: Size, dependencies: [Dependency]) -> Graph {
  edges: List<(Int, Int)> = dependencies.map(each => (Int(each.reader), Int(each.source)))
  Graph.from_edges(count, edges) else panic("there are fewer than 2^30 formulas and names")
}

// An order in which a spreadsheet could work out every cell: stage by stage, each stage row by row,
// and each row step by step.
pub data Rank { stage: Int, step: Int }

fn is_in_order(dependency: Dependency, ranks: [Rank]) -> Bool {
  reader = ranks.get(dependency.reader) else return false
  source = ranks.get(dependency.source) else return false
  if source.stage != reader.stage { return source.stage < reader.stage }

  match dependency.reach {
    :rows_above => true
    :this_row | :this_row_and_above => source.step < reader.step
    :any_row => false
  }
}

// Whether, with a rank for each formula, every cell comes after all that it's recorded to read.
pub spec fn is_order_of(formulas: Map<Place, Resolved>, ranks: [Rank]) -> Bool {
  every reader, resolved in formulas {
    every (source, reach) in resolved.reads {
      comes_first(rank_of(formulas, ranks, source), rank_of(formulas, ranks, reader), reach)
    }
  }
}

// What has no formula has no rank, and comes before all that does.
pub spec fn rank_of(formulas: Map<Place, Resolved>, ranks: [Rank], place: Place) -> Rank? {
  ranks.get(try formulas.entry_list().find_where(entry => entry.key == place))
}

pub spec fn comes_first(source: Rank?, reader: Rank?, reach: Reach) -> Bool {
  first = source else return reader is not none
  second = reader else return false
  first.stage < second.stage
    or (first.stage == second.stage
      and (reach is :rows_above
        or (reach is :this_row | :this_row_and_above and first.step < second.step)))
}

spec fn has_reads(
  dependencies: [Dependency],
  formulas: Map<Place, Resolved>,
  reader: Int,
  reads: [(Place, Reach)],
) -> Bool {
  every (place, reach) in reads {
    every source, entry in formulas.entry_list() {
      if entry.key == place {
        any each in dependencies {
          each.reader == reader and each.source == source and each.reach == reach
        }
      }
    }
  }
}
