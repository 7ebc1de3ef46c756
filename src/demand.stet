// Tells quickly when a cycle, or files that are kept together, can't fit in their owners' room. It
// asks whether they would if the files could be cut up.
import graph
import ./approvers { Job }
import ./change { Person }

// The lines that the same people could take.
pub data Pool { candidates: List<Person>, lines: Int }

// However the work is shared, at least `lines` go over people's room. Only more room for one of the
// `helpers` can change that.
pub data Shortfall { lines: Int = 0, helpers: List<Person> = [] }

pub fn pools_of(jobs: [Job]) -> List<Pool> {
  var lines = Map<List<Person>, Int>()
  for job in jobs { lines.get_or_insert(job.candidates, 0) += job.lines }
  lines.map((candidates, total) => Pool { candidates, lines: total })
}

// Lines flow from a source to the pools, on to their candidates, and through their room to a sink.
pub fn shortfall(pools: [Pool], room: fn(Person) -> Int) -> Shortfall {
  // A flow can't count more lines than this, so then nothing is ruled out.
  total = u32.of(pools.sum(pool => pool.lines)) else return Shortfall {}

  people = Set.of(pools.flat_map(pool => pool.candidates))
  source = pools.size + people.size
  sink = source + 1
  var edges = List<(Int, Int)>(), capacities = List<u32>()
  for node, pool in pools {
    edges.push((source, node))
    capacities.push(u32(pool.lines))
    for person in pool.candidates {
      edges.push((node, pools.size + (people.position(person) else panic("they were listed"))))
      capacities.push(total)
    }
  }

  for at, person in people.keys() {
    edges.push((pools.size + at, sink))
    capacities.push(u32(min(room(person), total)))
  }

  network = graph.Network.from_edges(sink + 1, edges) else return Shortfall {}
  flow = network.max_flow(source, sink, capacities)
  var helpers = Set<Person>()
  for node, pool in pools {
    if flow.is_source_side[node] { helpers.extend(pool.candidates) }
  }

  Shortfall { lines: total - flow.total, helpers: helpers.keys() }
}
