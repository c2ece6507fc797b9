// Helpers that work out a tree's figures without report.stet. The page's first tree always grows
// the same way, so a test can grow its twin and compare these with what the page shows.
import ../parts { Pipe }
import ../world { World }

pub fn air_filled(twin: World) -> List<Pipe> { twin.tree.pipes.filter(pipe => pipe.state == :air) }

pub fn count_plugs(twin: World) -> Int { twin.tree.pipes.count(pipe => pipe.state == :plugged) }

pub fn count_dead(twin: World) -> Int { twin.lives.count(life => life.is_dead()) }

pub fn count_shut(twin: World) -> Int {
  List.filled_by(twin.lives.size, k => k).count(k => {
    leaf = twin.tree.leaves[k]
    twin.lives[k].size == 0 or twin.tree.strain(leaf.junction) > leaf.limit
  })
}

pub fn breath_in_nl_a_step(twin: World) -> Int { twin.tree.leaves.sum(leaf => leaf.breath) }

pub fn breath_in_ml_a_second(twin: World) -> Int { breath_in_nl_a_step(twin) / 50_000 }

pub fn dryness_at_roots(twin: World) -> F64 {
  var total = 0.0
  for root in twin.tree.roots {
    total += F64(twin.soil.dryness_at(twin.anatomy.places[root.junction]))
  }

  total / F64(twin.tree.roots.size)
}
