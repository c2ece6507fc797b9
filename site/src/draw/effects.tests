import ../helpers/counting { air_filled }
import ../helpers/growing { grow }
import ../weather { Weather }

test "vapor rises only from leaves that breathe" {
  (day, night) = (World.new(1, Weather { hour: 12 }), World.new(1, Weather { hour: 0 }))
  expect wisps(day).size == day.lives.size and wisps(night).is_empty()
}

test "a burst marks each vessel that has just failed" {
  var shown = World.new(1, Weather { hour: 12, drought: 1, are_seasons_turning: false })
  expect bursts(shown).is_empty()
  grow(edit shown, 1)
  failed = air_filled(shown)
  expect not failed.is_empty()
  expect bursts(shown).map(burst => burst.at) == failed.map(pipe => shown.anatomy.middle_of(pipe))
}
