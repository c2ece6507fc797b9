// Straight lines that run between two points.
import shading { Vec2, saturate, vec2 }

pub fn distance_to_line(at: Vec2, from: Vec2, to: Vec2) -> F32 {
  along = saturate((at - from).dot(to - from) / max((to - from).length_squared(), 1e-6))
  (at - from.mix(to, along)).length()
}

// Two lines cross if each has its ends on opposite sides of the other.
pub fn do_lines_cross(a: Vec2, b: Vec2, c: Vec2, d: Vec2) -> Bool {
  is_right_of(a, c, d) != is_right_of(b, c, d) and is_right_of(c, a, b) != is_right_of(d, a, b)
}

fn is_right_of(at: Vec2, from: Vec2, to: Vec2) -> Bool { (to - from).cross(at - from) > 0 }

expect distance_to_line(vec2(1, 2), vec2(0, 0), vec2(4, 0)) == 2
expect distance_to_line(vec2(7, 4), vec2(0, 0), vec2(4, 0)) == 5
expect do_lines_cross(vec2(0, 0), vec2(4, 0), vec2(1, -1), vec2(1, 1))
expect not do_lines_cross(vec2(0, 0), vec2(4, 0), vec2(5, -1), vec2(5, 1))
