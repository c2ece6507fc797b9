// Solves a network of conductances exactly, so that a broken route is felt everywhere at once.
//
// Junctions are taken out one at a time from the highest number down, and each is replaced by
// direct paths between its neighbors, as in an electrician's star-mesh transform. A tree that's
// numbered outward from its trunk comes apart from the tips in, which adds few paths.

// Junction j's paths are those in `starts[j]..starts[j + 1]`, and lead to the junctions in `ends`.
// Those are all lower than j, and in order. `path_of` has the path for each of the given pairs.
pub type Network { starts: List<Int>, ends: List<Int>, path_of: List<Int> }

pub fn Network.new(junction_count: Size, pairs: [(Size, Size)]) -> Network {
  var lower = List.filled(junction_count, Set<Int>())
  for (a, b) in pairs { _ = lower[max(a, b)].add(min(a, b)) }

  // The paths that a junction leaves behind all pass through its highest neighbor's list.
  var rows = List.filled(junction_count, List<Int>())
  for junction in reverse 0..junction_count {
    for neighbor in lower[junction] { rows[junction].push(neighbor) }
    rows[junction].sort()
    highest = rows[junction].last() else continue
    for neighbor in rows[junction] {
      if neighbor < highest { _ = lower[highest].add(neighbor) }
    }
  }

  var starts: List<Int> = [0], ends = List<Int>()
  for row in rows {
    ends.extend(row)
    starts.push(ends.size)
  }

  path_of = pairs.map(
    ((a, b)) => starts[max(a, b)] + rows[max(a, b)].partition_point(end => end < min(a, b))
  )
  Network { starts, ends, path_of }
}

// Finds the level x at each junction j for which `grounds[j] * x[j]`, plus `conductance *
// (x[j] - x[k])` for each pair that joins it to some k, comes to `loads[j]`. Each ground has to be
// above zero.
pub fn Network.solve(
  self,
  conductances: [F64],
  take grounds: List<F64>,
  take loads: List<F64>,
) -> List<F64> {
  var weights = List.filled(@ends.size, 0.0), totals = List.filled(loads.size, 0.0)
  for pair, conductance in conductances { weights[@path_of[pair]] += conductance }

  for junction in reverse 0..loads.size {
    (first, last) = (@starts[junction], @starts[junction + 1])
    var total = grounds[junction]
    for path in first..last { total += weights[path] }
    totals[junction] = total
    for path in first..last {
      share = weights[path] / total
      if share == 0.0 { continue }
      grounds[@ends[path]] += grounds[junction] * share
      loads[@ends[path]] += loads[junction] * share
      @bypass(edit weights, first, path, share)
    }
  }

  // The lowest junction now stands alone, and each of the others depends only on lower ones.
  for junction in 0..loads.size {
    var load = loads[junction]
    for path in @starts[junction]..@starts[junction + 1] {
      load += weights[path] * loads[@ends[path]]
    }

    loads[junction] = load / totals[junction]
  }

  loads
}

// Joins the far end of `path` straight to the far ends of the paths in `first..path`.
fn Network.bypass(self, edit weights: [F64], first: Int, path: Int, share: F64) {
  var direct = @starts[@ends[path]]
  for other in first..path {
    while @ends[direct] < @ends[other] { direct += 1 }
    weights[direct] += weights[other] * share
  }
}
