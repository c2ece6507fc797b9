test "the sun rises on the left, stands over the tree at noon, and gives no light at night" {
  expect (Weather { hour: 6 }.sun_place() - vec2(-66, 0)).length() < 0.01
  expect (Weather { hour: 12 }.sun_place() - vec2(0, -85)).length() < 0.01
  expect Weather { hour: 12 }.daylight() == 1 and Weather { hour: 23 }.daylight() == 0
}

test "pointing at the sun gives its hour" {
  hour = F32(each(1..24))
  expect hour_toward(Weather { hour }.sun_place()).is_near(hour, 0.001)
}

test "a drought comes and goes by itself" {
  var sky = Weather {}
  for _ in 0..800 { sky.step(0.1) }
  expect sky.drought.is_near(0.66, 0.001) and sky.daylight() == 0
  for _ in 0..600 { sky.step(0.1) }
  expect sky.drought.is_near(wet_season, 0.001)
}

test "each of four years has a drought of its own, and then they repeat" {
  var sky = Weather {}
  for peak in [F32(0.66), 0.9, 0.58, 0.76, 0.66] {
    sky.step(60)
    expect sky.drought.is_near(peak, 0.001)
    sky.step(130)
  }
}

test "each dial reads its nearest notch, and holds that however it was stopped" {
  offset = each(F32(-0.49), 0, 0.49)
  for notch in 1..144 {
    hour = (F32(notch) + offset) / 6
    var set = Weather {}, unticked = Weather { hour }
    set.set_hour(hour)
    unticked.let_sun_move(false)
    expect minutes_of(hour) == notch * 10 and set.hour == F32(notch) / 6 and unticked == set
  }

  for percent in 1..100 {
    drought = (F32(percent) + offset) / 100
    var set = Weather {}, unticked = Weather { drought }
    set.set_drought(drought)
    unticked.let_seasons_turn(false)
    expect percent_of(drought) == percent and set.drought == F32(percent) / 100 and unticked == set
  }
}

test "once a tree is planted, the drought goes on from the same place in the seasons" {
  var sky = Weather {}
  sky.step(13)
  var planted: Weather = sky.as_read()
  expect planted.drought != sky.drought and percent_of(planted.drought) == 44
  sky.step(0.05)
  planted.step(0.05)
  expect planted.drought == sky.drought and planted.is_sun_moving
}

test "the sun and the drought stay where someone puts them" {
  var sky = Weather {}
  sky.set_hour(15)
  sky.set_drought(0.4)
  sky.step(30)
  expect (sky.hour, sky.drought) == (15, 0.4)
}
