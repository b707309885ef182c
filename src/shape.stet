// The convex shapes that can be stamped.
import ./plane { HalfPlane, Point, Position }
import ./region { Edge, Region }

pub type Shape { pub readonly region: Region }
  claim every edge in @region.edges { not edge.is_wall }

pub table BadShape | message: LogLine {
  no_area          | "the shape has no area"
  not_convex       | "the corners don't go once around a convex shape"
}

pub spec fn Shape.covers(self, point: Point) -> Bool { @region.contains(point) }

// The corners may go either way around. They may repeat, or lie along an edge.
pub fn polygon(corners: [Position]) -> Shape {
  var sides = sides_of(corners)
  turns = List.filled_by(sides.size, at => plane.turn(sides[at], sides[(at + 1) % sides.size]))
  if turns.all(turn => turn == 0) { fail BadShape.no_area }
  if turns.all(turn => turn < 0) {
    sides = sides.reversed().map(side => side.opposite())
  } else if not turns.all(turn => turn > 0) {
    fail BadShape.not_convex
  }

  // A star turns the same way at every corner too.
  if laps(sides) != 1 { fail BadShape.not_convex }
  Shape { region: Region { edges: sides.map(half => Edge { half, is_wall: false }) } }
}

// The upright rectangle that has these opposite corners.
pub fn box(first: Position, second: Position) -> Shape {
  polygon([first, Position { ..first, x: second.x }, second, Position { ..first, y: second.y }])
}

// The left of each side, where a straight run counts as one side.
fn sides_of(corners: [Position]) -> List<HalfPlane> {
  var sides = List<HalfPlane>()
  for at, from in corners {
    to = corners[(at + 1) % corners.size]
    if from != to { sides.push(plane.left_of(from, to)) }
  }

  sides.dedup()
  if sides.size > 1 and sides.first() == sides.last() { sides.truncate(sides.size - 1) }
  sides
}

// Each lap has one corner where the sides change from heading up to heading down.
fn laps(sides: [HalfPlane]) -> Int {
  var count = 0
  for at, side in sides {
    if side.a <= 0 and sides[(at + 1) % sides.size].a > 0 { count += 1 }
  }

  count
}
