// The convex shapes that can be stamped.
import ./plane { HalfPlane, Point, Position }
import ./region { Edge, Region }

pub type Shape { pub readonly region: Region }
  claim every edge in @region.edges { not edge.is_wall }

pub table BadShape | message: LogLine {
  no_area          | "the shape has no area"
  not_convex       | "the corners don't go once around a convex shape"
}

pub spec fn Shape.covers(self, point: Point) -> Bool { @region.contains(point) }

// Where the edge that starts at a corner ends.
pub spec fn next(corners: [Position], at: Int) -> Position {
  require 0 <= at < corners.size

  corners[if at + 1 == corners.size { 0 } else { at + 1 }]
}

// The shoelace formula, for the first `count` edges.
pub spec fn shoelace(corners: [Position], count: Int) -> Int {
  require 0 <= count <= corners.size

  if count == 0 { return 0 }
  (from, to) = (corners[count - 1], next(corners, count - 1))
  shoelace(corners, count - 1) + from.x * to.y - to.x * from.y
}

pub spec fn is_clockwise(corners: [Position]) -> Bool { shoelace(corners, corners.size) < 0 }

pub spec fn is_inside_edge(corners: [Position], at: Int, point: Point) -> Bool {
  require 0 <= at < corners.size

  side = plane.side(corners[at], next(corners, at), point.nudged())
  corners[at] == next(corners, at) or if is_clockwise(corners) { side < 0 } else { side > 0 }
}

// What some corners mean, in terms of nothing but themselves.
pub spec fn encloses(corners: [Position], point: Point) -> Bool {
  every at in 0..corners.size { is_inside_edge(corners, at, point) }
}

// The corners may go either way around. They may repeat, or lie along an edge.
pub fn polygon(corners: [Position]) -> Shape {
  claim every point: Point {
    if succeeds { result.covers(point) == encloses(corners, point) }
  }

  var sides = sides_of(corners)
  prove every point: Point {
    encloses(corners, point)
      == every side in sides { side.contains(point) != is_clockwise(corners) }
  } by {
    sides_enclose(sides, corners, point)
  }

  turns = List.filled_by(sides.size, at => plane.turn(sides[at], sides[(at + 1) % sides.size]))
  if turns.all(turn => turn == 0) { fail BadShape.no_area }
  area = twice_area(corners)
  if not turns.all(turn => if area < 0 { turn < 0 } else { turn > 0 }) { fail BadShape.not_convex }
  if area < 0 { sides = turned_around(sides) }

  // A star turns the same way at every corner too.
  if laps(sides) != 1 { fail BadShape.not_convex }
  Shape { region: Region { edges: sides.map(half => Edge { half, is_wall: false }) } }
}

// The upright rectangle that has these opposite corners.
pub fn box(first: Position, second: Position) -> Shape {
  polygon([first, Position { ..first, x: second.x }, second, Position { ..first, y: second.y }])
}

// The same sides, as they'd be if the corners went the other way.
fn turned_around(sides: [HalfPlane]) -> List<HalfPlane> {
  claim every point: Point {
    (every side in result { side.contains(point) })
      == (every side in sides { not side.contains(point) })
  }

  sides.reversed().map(side => side.opposite())
}

// This is negative if the corners go clockwise.
fn twice_area(corners: [Position]) -> i128 {
  claim result == shoelace(corners, corners.size)

  var sum: i128 = 0
  for at, from in corners {
    invariant sum == shoelace(corners, at)

    to = corners[(at + 1) % corners.size]
    sum += from.x * to.y - to.x * from.y
  }

  sum
}

spec fn is_side_of(side: HalfPlane, corners: [Position], at: Int) -> Bool {
  require 0 <= at < corners.size

  corners[at] != next(corners, at) and side.is_left_of(corners[at], next(corners, at))
}

// Whether the sides are those of the first `count` edges, in any order.
spec fn are_sides_of(sides: [HalfPlane], corners: [Position], count: Int) -> Bool {
  require 0 <= count <= corners.size

  (every side in sides {
    any at in 0..count { is_side_of(side, corners, at) }
  })
    and every at in 0..count {
      corners[at] == next(corners, at) or any side in sides { is_side_of(side, corners, at) }
    }
}

// The left of each side, where a straight run counts as one side.
fn sides_of(corners: [Position]) -> List<HalfPlane> {
  claim are_sides_of(result, corners, corners.size)

  var sides = List<HalfPlane>()
  for at, from in corners {
    invariant are_sides_of(sides, corners, at)

    to = corners[(at + 1) % corners.size]
    if from != to { sides.push(plane.left_of(from, to)) }
  }

  sides.dedup()
  if sides.size > 1 and sides.first() == sides.last() { sides.truncate(sides.size - 1) }
  sides
}

// Each lap has one corner where the sides change from heading up to heading down.
fn laps(sides: [HalfPlane]) -> Int {
  var count = 0
  for at, side in sides {
    if side.a <= 0 and sides[(at + 1) % sides.size].a > 0 { count += 1 }
  }

  count
}

proof fn sides_enclose(sides: [HalfPlane], corners: [Position], point: Point) {
  require are_sides_of(sides, corners, corners.size)
  claim encloses(corners, point)
    == every side in sides { side.contains(point) != is_clockwise(corners) }

  prove every side in sides, at in 0..corners.size {
    if is_side_of(side, corners, at) {
      is_inside_edge(corners, at, point) == (side.contains(point) != is_clockwise(corners))
    }
  }
}
