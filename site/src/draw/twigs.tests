import ../weather { Weather }

test "there's a snag for each dead leaf, and none for one that may yet bud" {
  set_time_limit(3m)
  var shown = World.new(1, Weather { hour: 12, drought: 0.65, are_seasons_turning: false })
  while shown.lives.count(life => life.is_dead()) < 50 { shown.step() }
  expect shown.lives.count(life => life.size == 0 and not life.is_dead()) > 50
  dead = List.filled_by(shown.lives.size, k => k).filter(k => shown.lives[k].is_dead())
  expect snags(shown).map(snag => snag.base) == dead.map(k => shown.anatomy.blades[k].stalk)
}
