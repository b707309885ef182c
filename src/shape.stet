// The convex shapes that can be stamped.
part proofs/shape

import ./plane { HalfPlane, Nudged, Point, Position }
import ./region { Edge, Region }

pub type Shape { pub readonly region: Region }
  claim every edge in @region.edges { not edge.is_wall }

  // So the claims about a level, which stop at the edge of the range, leave out no stamped ground.
  claim every point: Point {
    if @covers(point) { point.is_in_range() }
  }

pub table BadShape | message: LogLine {
  no_area          | "the shape has no area"
  not_convex       | "the corners don't go once around a convex shape"
}

pub spec fn Shape.covers(self, point: Point) -> Bool { @region.contains(point) }

// Where the edge that starts at a corner ends.
pub spec fn next(corners: [Position], at: Int) -> Position {
  require 0 <= at < corners.size

  corners[if at + 1 == corners.size { 0 } else { at + 1 }]
}

// The shoelace formula, for the first `count` edges.
pub spec fn shoelace(corners: [Position], count: Int) -> Int {
  require 0 <= count <= corners.size

  if count == 0 { return 0 }
  (from, to) = (corners[count - 1], next(corners, count - 1))
  shoelace(corners, count - 1) + from.x * to.y - to.x * from.y
}

pub spec fn is_clockwise(corners: [Position]) -> Bool { shoelace(corners, corners.size) < 0 }

pub spec fn is_inside_edge(corners: [Position], at: Int, point: Point) -> Bool {
  require 0 <= at < corners.size

  side = plane.side(corners[at], next(corners, at), point.nudged())
  corners[at] == next(corners, at) or if is_clockwise(corners) { side < 0 } else { side > 0 }
}

// What some corners mean, in terms of nothing but themselves.
pub spec fn encloses(corners: [Position], point: Point) -> Bool {
  every at in 0..corners.size { is_inside_edge(corners, at, point) }
}

// The corners may go either way around. They may repeat, or lie along an edge.
pub fn polygon(corners: [Position]) -> Shape {
  claim every point: Point {
    if succeeds { result.covers(point) == encloses(corners, point) }
  }

  claim if succeeds {
    any at in 0..corners.size { corners[at] != next(corners, at) }
  }

  var sides = sides_of(corners)
  prove every point: Point {
    encloses(corners, point)
      == every side in sides { side.contains(point) != is_clockwise(corners) }
  }

  turns = List.filled_by(sides.size, at => plane.turn(sides[at], sides[(at + 1) % sides.size]))
  if turns.all(turn => turn == 0) { fail BadShape.no_area }
  area = twice_area(corners)
  prove every point: Point {
    if encloses(corners, point) { point.is_in_range() }
  } by {
    stays_in_range(corners, point)
  }

  if not turns.all(turn => if area < 0 { turn < 0 } else { turn > 0 }) { fail BadShape.not_convex }
  if area < 0 { sides = turned_around(sides) }

  // A star turns the same way at every corner too.
  if laps(sides) != 1 { fail BadShape.not_convex }
  Shape { region: Region { edges: sides.map(half => Edge { half, is_wall: false }) } }
}

// Shapes on the two sides of an edge fit exactly: no point is in both, and a point that's inside
// all their other edges is in one of them.
pub proof fn neighbors_fit(first: [Position], second: [Position], i: Size, j: Size, point: Point) {
  require i < first.size, j < second.size, first[i] != next(first, i)
  require if is_clockwise(first) == is_clockwise(second) {
    first[i] == next(second, j) and next(first, i) == second[j]
  } else {
    first[i] == second[j] and next(first, i) == next(second, j)
  }

  claim if polygon(first) returns one and polygon(second) returns other {
    is_near = (every at in 0..first.size { at == i or is_inside_edge(first, at, point) })
      and (every at in 0..second.size { at == j or is_inside_edge(second, at, point) })
    if is_near {
      one.covers(point) != other.covers(point)
    } else {
      not (one.covers(point) and other.covers(point))
    }
  }

  prove plane.left_of(first[i], next(first, i)).is_left_of(first[i], next(first, i))
  prove is_inside_edge(first, i, point) != is_inside_edge(second, j, point)
}

// The upright rectangle that has these opposite corners.
pub fn box(first: Position, second: Position) -> Shape {
  // It has its left and bottom edges, and not its right and top ones.
  claim every point: Point {
    if succeeds { result.covers(point) == is_in_box(first, second, point) }
  }

  corners = [first, Position { ..first, x: second.x }, second, Position { ..first, y: second.y }]
  prove every point: Point {
    if first != second { encloses(corners, point) == is_in_box(first, second, point) }
  } by {
    box_encloses(corners, first, second, point)
  }

  polygon(corners)
}

pub spec fn is_in_box(first: Position, second: Position, point: Point) -> Bool {
  min(first.x, second.x) * point.weight <= point.x < max(first.x, second.x) * point.weight
    and min(first.y, second.y) * point.weight <= point.y < max(first.y, second.y) * point.weight
}

// The same sides, as they'd be if the corners went the other way.
fn turned_around(sides: [HalfPlane]) -> List<HalfPlane> {
  claim every point: Point {
    (every side in result { side.contains(point) })
      == (every side in sides { not side.contains(point) })
  }

  sides.reversed().map(side => side.opposite())
}

// This is negative if the corners go clockwise.
fn twice_area(corners: [Position]) -> i128 {
  claim result == shoelace(corners, corners.size)

  var sum: i128 = 0
  for at, from in corners {
    to = corners[(at + 1) % corners.size]
    sum += from.x * to.y - to.x * from.y
  }

  sum
}

spec fn is_side_of(side: HalfPlane, corners: [Position], at: Int) -> Bool {
  require 0 <= at < corners.size

  corners[at] != next(corners, at) and side.is_left_of(corners[at], next(corners, at))
}

// Whether the sides are those of the first `count` edges, in any order.
spec fn are_sides_of(sides: [HalfPlane], corners: [Position], count: Int) -> Bool {
  require 0 <= count <= corners.size

  (every side in sides {
    any at in 0..count { is_side_of(side, corners, at) }
  })
    and every at in 0..count {
      corners[at] == next(corners, at) or any side in sides { is_side_of(side, corners, at) }
    }
}

// The left of each side, where a straight run counts as one side.
fn sides_of(corners: [Position]) -> List<HalfPlane> {
  claim are_sides_of(result, corners, corners.size)

  var sides = List<HalfPlane>()
  for at, from in corners {
    invariant are_sides_of(sides, corners, at)

    to = corners[(at + 1) % corners.size]
    if from != to { sides.push(plane.left_of(from, to)) }
  }

  sides.dedup()
  if sides.size > 1 and sides.first() == sides.last() { sides.truncate(sides.size - 1) }
  sides
}

// Each lap has one corner where the sides change from heading up to heading down.
fn laps(sides: [HalfPlane]) -> Int {
  var count = 0
  for at, side in sides {
    if side.a <= 0 and sides[(at + 1) % sides.size].a > 0 { count += 1 }
  }

  count
}
