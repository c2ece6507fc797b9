fn framed(width: F32, height: F32) -> Framing {
  var seen = Framing()
  seen.resize(vec2(width, height))
  seen
}

test "the whole world fits a wide canvas and a tall one" {
  expect framed(2000, 610).camera().size == vec2(400, 122)
  expect framed(280, 1000).camera().size == vec2(140, 500)
}

test "zooming keeps a place under the pointer, and dragging carries it along" {
  var seen = framed(700, 610)
  place = seen.to_world(vec2(200, 150))
  seen.follow(Motion { x: 200.0, y: 150.0, scale: 4.0 })
  seen.follow(Motion { x: 230.0, y: 140.0, dx: 30.0, dy: -10.0 })
  expect seen.zoom == 4 and (seen.to_world(vec2(230, 140)) - place).length() < 0.001
}

test "the tree can't be lost" (moves: List<(i16, i16, u8)>) {
  var seen = framed(700, 610)
  for (dx, dy, scale) in moves {
    seen.follow(Motion { x: 100.0, y: 100.0, dx: F64(dx), dy: F64(dy), scale: F64(scale) / 50.0 })
    (corner, size) = (seen.camera().top_left, seen.camera().size)
    expect -70.01 < corner.x and corner.x + size.x < 70.01
    expect -93.01 < corner.y and corner.y + size.y < 29.01
  }
}

test "the picture follows the keys' pointer to any place in the world, and no further" (
  x: i8,
  y: i8,
  zoom: u8,
) {
  var seen = framed(700, 610)
  seen.zoom_by(F64(zoom) / 10.0)
  place = seen.center_on(vec2(F32(x), F32(y)))
  expect (place - vec2(F32(x).clamp(-70, 70), F32(y).clamp(-93, 29))).length() < 0.01

  (corner, size) = (seen.camera().top_left, seen.camera().size)
  expect (place - place.max(corner).min(corner + size)).length() < 0.01
}
