// How near one rub, from press to release, has come to each of some places.
import shading { Vec2 }
import ./geometry { distance_to_line }

// A point that's no further than this from a line is only off it by rounding.
const rounding: F32 = 0.004

// `leg` has the points of the path's latest straight stretch, and `before_leg` what `distances` was
// when that began. A stretch is measured in one piece, so that a path gives the same distances to
// the last bit, however many moves it came in. The least difference could tip a vessel over.
pub type Rub { leg: List<Vec2> = [], before_leg: List<F32>, pub readonly distances: List<F32> }

// Until it has a path, it's out of reach of everything.
pub fn Rub.new(place_count: Size) -> Rub {
  far = List.filled(place_count, F32(1e9))
  Rub { before_leg: far, distances: far }
}

pub fn Rub.extend(edit self, from: Vec2, to: Vec2, places: [Vec2]) {
  if @leg.last() != from { (@leg, @before_leg) = ([from], @distances) }
  @leg.push(to)
  while corner_of(@leg) is some(corner) {
    @before_leg = nearer(@before_leg, places, @leg[0], @leg[corner])
    @leg.remove_range(0, corner)
  }

  @distances = nearer(@before_leg, places, @leg[0], to)
}

// A slight bend may only show some moves after it's made, so this looks along the whole stretch.
fn corner_of(points: [Vec2]) -> Size? {
  strays = points.map(point => distance_to_line(point, points[0], points[points.size - 1]))
  corner = try strays.find_max_by(stray => stray)
  if strays[corner] > rounding { corner } else { none }
}

// Each place's distance, or its distance from this line if that's less.
fn nearer(distances: [F32], places: [Vec2], from: Vec2, to: Vec2) -> List<F32> {
  List.filled_by(places.size, k => min(distances[k], distance_to_line(places[k], from, to)))
}
