// One rub of the soil, from press to release. It changes each place just as a tap at the nearest
// point of its path would.
import shading { Vec2, smoothstep }
import ./geometry { distance_to_line }

// A point that's no further than this from a line is only off it by rounding.
const rounding: F32 = 0.004

// Changes to the dryness are counted in whole millionths, so that rubs add up exactly, in any
// order.
pub const million: F32 = 1_000_000

// `drying` is how much drier the brush makes the soil at its middle. A negative amount waters it.
pub data Brush { radius: F32, drying: F32 }

// What a tap does to a place that's this far from it.
fn Brush.change_at(self, distance: F32) -> Int {
  (@drying * smoothstep(@radius * 1.3, @radius * 0.5, distance) * million).round().to_int_clamped()
}

// `distances` has how near the path has come to each place. `leg` has the points of its latest
// straight stretch, and `before_leg` what `distances` was when that began. A stretch is measured in
// one piece, so that a path gives the same distances to the last bit, however many moves it came
// in. The least difference could tip a vessel over.
pub type Rub {
  pub readonly brush: Brush,
  distances: List<F32>,
  leg: List<Vec2> = [],
  before_leg: List<F32>,
}
  // What a place has had so far is worked out from the brush, so a rub keeps the one it began with.
  claim every method { identical(@brush, old @brush) }

// Until it has a path, it's out of reach of everything.
pub fn Rub.new(brush: Brush, place_count: Size) -> Rub {
  far = List.filled(place_count, F32(1e9))
  Rub { brush, distances: far, before_leg: far }
}

// Adds a line to the path, and returns the change that each place is owed for its coming nearer.
pub fn Rub.extend(edit self, from: Vec2, to: Vec2, places: [Vec2]) -> List<Int> {
  if @leg.last() != from { (@leg, @before_leg) = ([from], @distances) }
  @leg.push(to)
  while corner_of(@leg) is some(corner) {
    @before_leg = nearer(@before_leg, places, @leg[0], @leg[corner])
    @leg.remove_range(0, corner)
  }

  before = replace(edit @distances, nearer(@before_leg, places, @leg[0], to))
  List.filled_by(places.size, k => @brush.change_at(@distances[k]) - @brush.change_at(before[k]))
}

// A slight bend may only show some moves after it's made, so this looks along the whole stretch.
fn corner_of(points: [Vec2]) -> Size? {
  strays = points.map(point => distance_to_line(point, points[0], points[points.size - 1]))
  corner = try strays.find_max_by(stray => stray)
  if strays[corner] > rounding { corner } else { none }
}

// Each place's distance, or its distance from this line if that's less.
fn nearer(distances: [F32], places: [Vec2], from: Vec2, to: Vec2) -> List<F32> {
  List.filled_by(places.size, k => min(distances[k], distance_to_line(places[k], from, to)))
}
