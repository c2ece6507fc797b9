// The sun and the seasons, which go round by themselves until someone takes hold of them.
import math { pi }
import shading { Vec2, direction, mix, modulo, smoothstep, vec2 }

must only panic explicitly

const year_seconds: F32 = 190
const wet_season: F32 = 0.15

// How dry it gets in each year. These repeat.
const droughts: [F32; _] = [0.66, 0.9, 0.58, 0.76]

// The sun's path reaches this far to each side of the trunk, and this high.
const sun_path_radii = vec2(66, 85)

// `hour` runs from 0.0 to 24.0. `drought` is the dryness that the soil is heading for, and
// `season` is how far the years have run, in seconds. A dial whose box is unticked holds exactly
// what it reads.
pub data Weather {
  hour: F32 = F32(8 * 60 + 20) / 60,
  drought: F32 = wet_season,
  is_sun_moving: Bool = true,
  are_seasons_turning: Bool = true,
  season: F32 = 0,
}
  where (is_sun_moving or is_hour_as_read(hour))
    and (are_seasons_turning or is_drought_as_read(drought))

// Weather that the dials read exactly, whether or not their boxes are ticked.
pub type Dialed = Weather where is_hour_as_read(it.hour) and is_drought_as_read(it.drought)

// What the Sun dial reads, in minutes since midnight. Its notches are ten minutes apart.
pub fn minutes_of(hour: F32) -> Int { (hour * 6).round().to_int_clamped(0, 143) * 10 }

// What the Drought dial reads.
pub fn percent_of(drought: F32) -> Int { (drought * 100).round().to_int_clamped(0, 100) }

fn hour_as_read(hour: F32) -> F32 {
  claim minutes_of(result) == minutes_of(hour)

  prove every notch in 0..144 { minutes_of(F32(notch * 10) / 60) == notch * 10 }
  F32(minutes_of(hour)) / 60
}

fn drought_as_read(drought: F32) -> F32 {
  claim percent_of(result) == percent_of(drought)

  F32(percent_of(drought)) / 100
}

// Moves each dial onto the notch that it reads. The boxes and the place in the seasons stay.
pub fn Weather.as_read(self) -> Dialed {
  claim minutes_of(result.hour) == minutes_of(@hour)
  claim percent_of(result.drought) == percent_of(@drought)

  Weather { ..self, hour: hour_as_read(@hour), drought: drought_as_read(@drought) }
}

fn is_hour_as_read(hour: F32) -> Bool { hour == F32(minutes_of(hour)) / 60 }

fn is_drought_as_read(drought: F32) -> Bool { drought == F32(percent_of(drought)) / 100 }

pub fn Weather.step(edit self, seconds: F32) {
  // A day lasts about a minute and a half, and the night hurries by in twenty seconds.
  if @is_sun_moving {
    @hour = modulo(@hour + seconds / mix(1.4, 8, @daylight()), 24)
  }

  if @are_seasons_turning {
    @season = modulo(@season + seconds, year_seconds * F32(droughts.size))
    @drought = drought_at(@season)
  }
}

// Each year dries out slowly, and its drought ends in a downpour.
fn drought_at(season: F32) -> F32 {
  peak = droughts[(season / year_seconds).to_int_clamped(0, droughts.size - 1)]
  time = modulo(season, year_seconds)
  mix(wet_season, peak, smoothstep(0, 24, time) * smoothstep(122, 118, time))
}

pub fn Weather.set_drought(edit self, drought: F32) {
  (@drought, @are_seasons_turning) = (drought_as_read(drought), false)
}

pub fn Weather.set_hour(edit self, hour: F32) {
  (@hour, @is_sun_moving) = (hour_as_read(modulo(hour, 24)), false)
}

pub fn Weather.let_seasons_turn(edit self, are_turning: Bool) {
  if are_turning { @are_seasons_turning = true } else { @set_drought(@drought) }
}

pub fn Weather.let_sun_move(edit self, is_moving: Bool) {
  if is_moving { @is_sun_moving = true } else { @set_hour(@hour) }
}

// The direction of the sun from the foot of the tree. It rises on the left at six.
pub fn Weather.sunward(self) -> Vec2 { direction((@hour + 6) / 12 * pi) }

// From 0.0 at night to 1.0 once the sun is well up.
pub fn Weather.daylight(self) -> F32 { smoothstep(-0.12, 0.35, -@sunward().y) }

// The place on the sun's path in this direction. The path is squarer than an oval, to clear the
// crown.
pub fn on_sun_path(toward: Vec2) -> Vec2 {
  toward * sun_path_radii / (toward.x.abs().powi(3) + toward.y.abs().powi(3)).cbrt()
}

pub fn Weather.sun_place(self) -> Vec2 { on_sun_path(@sunward()) }

// The hour at which the sun is in line with a place.
pub fn hour_toward(at: Vec2) -> F32 {
  toward = at / sun_path_radii
  modulo(toward.y.atan2(toward.x) / pi * 12 - 6, 24)
}
