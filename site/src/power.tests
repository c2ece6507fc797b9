import ./helpers/growing { grow }
import ./parts { Leaf, Root }
import ./weather { Weather }

test percent {
  0.004, false => 0
  0.346, false => 35
  0.999, false => 99
  1.0, true    => 100
}

fn lost(pipes: [Pipe], leaves: [Size], living: [Size]) -> F64 {
  tree = Sap.new(
    7,
    pipes,
    [Root { junction: 0 }, Root { junction: 1 }],
    leaves.map(junction => Leaf { junction, limit: 1 }),
  )
  share_lost(tree, flow.network_of(tree), living)
}

test "a wide vessel's loss counts for more, and a dead leaf's route counts as lost" {
  wide = Pipe { kind: :vessel, from: 0, to: 5, bore: 100, state: :water }
  narrow = Pipe { ..wide, to: 6, bore: 50 }
  state = each(State.air, State.plugged)
  expect lost([wide, narrow], [5, 6], [5, 6]).is_near(0.0, 1e-9)
  expect lost([Pipe { ..wide, state }, narrow], [5, 6], [5, 6]).is_near(16.0 / 17.0, 1e-9)
  expect lost([wide, narrow], [5, 6], [5]).is_near(1.0 / 17.0, 1e-9)

  // A supply is held for as long as any of its leaves lives.
  expect lost([wide, narrow], [5, 6, 6], [5, 6]).is_near(0.0, 1e-9)
}

// The slow way: junctions 0 and 1 stay at no strain, the supplies at 1, and each of the others
// moves to the mean of its neighbors until nothing changes.
fn settled_flow(pipes: [Pipe], supplies: [Size]) -> F64 {
  var strains = List.filled_by(7, at => if supplies.has(at) { 1.0 } else { 0.0 })
  for _ in 0..3000 {
    for at in 2..7 {
      var (pull, weight) = (0.0, 0.0)
      for pipe in pipes {
        if pipe.from != at and pipe.to != at { continue }
        pull += F64(pipe.bore).powi(4) * strains[pipe.from + pipe.to - at]
        weight += F64(pipe.bore).powi(4)
      }

      if weight > 0.0 and not supplies.has(at) { strains[at] = pull / weight }
    }
  }

  var total = 0.0
  for pipe in pipes {
    if pipe.from < 2 { total += F64(pipe.bore).powi(4) * strains[pipe.to] }
    if pipe.to < 2 { total += F64(pipe.bore).powi(4) * strains[pipe.from] }
  }

  total
}

type Junction = Int where 0 <= it < 7
type Width = Int where 50 <= it <= 100
type Joins = List<(Junction, Junction, Width, State)> where it.size <= 16

test "it agrees with letting the strains settle, in any small tree" (joins: Joins, is_alive: Bool) {
  set_time_limit(2m)
  var pipes: List<Pipe> = [Pipe { kind: :vessel, from: 0, to: 5, bore: 50, state: :water }]
  for (from, to, bore, state) in joins {
    if from == to { continue }
    pipes.push(Pipe {
      kind: if state == :cut { :cross_link } else { :vessel },
      from,
      to,
      bore,
      state,
    })
  }

  living: List<Size> = if is_alive { [5, 6] } else { [6] }
  now = settled_flow(pipes.filter(pipe => pipe.state == :water), living)
  full = settled_flow(pipes.filter(pipe => pipe.state != :cut), [5, 6])
  expect lost(pipes, [5, 6], living).is_near(1.0 - now / full, 1e-6)
}

test "a meter that's kept up agrees with a fresh measurement, as vessels fail and leaves die" {
  set_time_limit(3m)
  var shown = World.new(1, Weather { hour: 12, drought: 0.65, are_seasons_turning: false })
  var meter = Meter()
  for _ in 0..120 {
    grow(edit shown, 1)
    meter.update(shown)
    expect meter.share == measure(shown)
  }

  expect shown.living_supplies().size < 900 and 0.5 < meter.share < 1.0
}
