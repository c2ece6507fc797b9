// How near one rub, from press to release, has come to each of some places.
import shading { Vec2 }
import ./geometry { distance_to_line }

// A point that's no further than this from a line is only off it by rounding.
const rounding: F32 = 0.004

// `leg` has the points of the path's latest straight stretch, and `before_leg` what `distances` was
// when that began. A stretch is measured in one piece, so that a path gives the same distances to
// the last bit, however many moves it came in. The least difference could tip a vessel over.
pub type Rub { leg: List<Vec2> = [], before_leg: List<F32>, pub readonly distances: List<F32> }

// Until it has a path, it's out of reach of everything.
pub fn Rub.new(place_count: Size) -> Rub {
  far = List.filled(place_count, F32(1e9))
  Rub { before_leg: far, distances: far }
}

pub fn Rub.extend(edit self, from: Vec2, to: Vec2, places: [Vec2]) {
  is_straight_on =
    @leg.last() == from and @leg.all(point => distance_to_line(point, @leg[0], to) <= rounding)
  if not is_straight_on { (@leg, @before_leg) = ([from], @distances) }
  @leg.push(to)
  for k, place in places {
    @distances[k] = min(@before_leg[k], distance_to_line(place, @leg[0], to))
  }
}
