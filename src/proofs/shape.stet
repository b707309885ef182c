// The lemmas behind the claims in shape.stet.
part of shape

proof fn stays_in_range(corners: [Position], point: Point) {
  require any at in 0..corners.size { corners[at] != next(corners, at) }
  require encloses(corners, point)
  claim point.is_in_range()

  limit = plane.max_coordinate * point.weight
  if point.x < -limit { winds_on(corners, point, 1, 0, corners.size) }
  if point.x > limit { winds_on(corners, point, -1, 0, corners.size) }
  if point.y < -limit { winds_on(corners, point, 0, 1, corners.size) }
  if point.y > limit { winds_on(corners, point, 0, -1, corners.size) }
}

// How far a corner lies from the point, in the direction (dx, dy).
spec fn reach(corner: Position, point: Nudged, dx: Int, dy: Int) -> Int {
  dx * (corner.x * point.weight - point.x) + dy * (corner.y * point.weight - point.y)
}

// Seen from a point that has all the corners to one side, the edges only ever sweep one way. So
// they could never get back to the first corner.
proof fn winds_on(corners: [Position], point: Point, dx: Int, dy: Int, count: Int) {
  require 0 < count <= corners.size, encloses(corners, point)
  require every corner in corners { reach(corner, point.nudged(), dx, dy) > 0 }

  spec swept = plane.side(corners[0], next(corners, count - 1), point.nudged())
  claim if any at in 0..count { corners[at] != next(corners, at) } {
    if is_clockwise(corners) { swept < 0 } else { swept > 0 }
  } else {
    corners[0] == next(corners, count - 1)
  }

  if count > 1 {
    winds_on(corners, point, dx, dy, count - 1)
    sweeps_add(corners[0], corners[count - 1], next(corners, count - 1), point.nudged(), dx, dy)
  }
}

proof fn sweeps_add(a: Position, b: Position, c: Position, point: Nudged, dx: Int, dy: Int) {
  require reach(a, point, dx, dy) > 0, reach(b, point, dx, dy) > 0, reach(c, point, dx, dy) > 0
  claim if plane.side(a, b, point) > 0 and plane.side(b, c, point) > 0 {
    plane.side(a, c, point) > 0
  }

  claim if plane.side(a, b, point) < 0 and plane.side(b, c, point) < 0 {
    plane.side(a, c, point) < 0
  }

  prove plane.side(a, c, point) * reach(b, point, dx, dy)
    == plane.side(a, b, point) * reach(c, point, dx, dy)
      + plane.side(b, c, point) * reach(a, point, dx, dy)
}

proof fn box_encloses(corners: [Position], first: Position, second: Position, point: Point) {
  require corners
    == [first, Position { ..first, x: second.x }, second, Position { ..first, y: second.y }]
  claim if first != second { encloses(corners, point) == is_in_box(first, second, point) }

  (width, height) = (second.x - first.x, second.y - first.y)
  prove shoelace(corners, 4) == 2 * width * height
  along_axis(corners, 0, point)
  along_axis(corners, 1, point)
  along_axis(corners, 2, point)
  along_axis(corners, 3, point)
}

proof fn along_axis(corners: [Position], at: Int, point: Point) {
  require 0 <= at < corners.size

  spec from = corners[at]
  spec to = next(corners, at)
  spec is_inside = is_inside_edge(corners, at, point)
  claim if from.y == to.y and from.x != to.x {
    is_inside == ((point.y >= from.y * point.weight) == ((from.x < to.x) != is_clockwise(corners)))
  }

  claim if from.x == to.x and from.y != to.y {
    is_inside == ((point.x >= from.x * point.weight) == ((from.y > to.y) != is_clockwise(corners)))
  }

  nudged = point.nudged()
  (right, up) = (nudged.x - from.x * nudged.weight, nudged.y - from.y * nudged.weight)
  prove right != 0 and (right > 0) == (point.x >= from.x * point.weight)
  prove up != 0 and (up > 0) == (point.y >= from.y * point.weight)
}
