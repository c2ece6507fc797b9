fn wait(edit ground: Soil, drought: F32, seconds: Int) {
  for _ in 0..seconds * 20 { ground.step(drought, 0.05) }
}

test "a drought dries the soil from the top down, and rain ends it" {
  var ground = Soil.new(0.1)
  wait(edit ground, 1, 5)
  expect ground.strain_at(vec2(0, 1)) > 2 * ground.strain_at(vec2(0, 25)) and ground.rain == 0
  wait(edit ground, 1, 30)
  wait(edit ground, 0, 4)
  expect ground.rain > 0.9
  wait(edit ground, 0, 60)
  expect ground.rain < 0.01 and ground.strain_at(vec2(0, 25)) < 60_000.0
}

test "drying one place leaves the rest alone, and wears off" {
  var ground = Soil.new(0)
  ground.rub(Brush { radius: 8, drying: 1 }, vec2(-30, 10), vec2(-30, 10))
  wait(edit ground, 0, 3)
  expect ground.strain_at(vec2(-30, 10)) > 2_000_000.0
  expect ground.strain_at(vec2(30, 10)) == 50_000.0 and ground.strain_at(vec2(-30, 28)) == 50_000.0
  wait(edit ground, 0, 200)
  expect ground.strain_at(vec2(-30, 10)) < 100_000.0
}

test "drying the edge of the grid doesn't dry all the ground beyond it" {
  var ground = Soil.new(0)
  ground.rub(Brush { radius: 8, drying: 1 }, vec2(-118, 33), vec2(-118, 33))
  wait(edit ground, 0, 3)
  expect ground.dryness_at(vec2(-115, 31)) > 0.5
  expect ground.dryness_at(vec2(-300, 31)) == 0 and ground.dryness_at(vec2(-115, 90)) == 0
}

test "a rub goes on until it's ended or the brush changes, and the next then adds to it" {
  (at, light) = (vec2(-30, 10), Brush { radius: 8, drying: 0.125 })
  var ground = Soil.new(0)
  for _ in 0..2 { ground.rub(light, at, at) }
  expect ground.dryness_at(at) == 0.125
  ground.end_rub()
  ground.rub(light, at, at)
  expect ground.dryness_at(at) == 0.25
  ground.rub(Brush { ..light, drying: 0.5 }, at, at)
  expect ground.dryness_at(at) == 0.75
}
