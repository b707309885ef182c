// A slow and obvious version of the spec's rules, and random input for it. It uses the program's
// types for positions and points, and none of its functions.
import random
import ./plane { Coordinate, Point, Position }
import ./tree { Ground }

pub data Stamp { corners: List<Position>, ground: Ground }

pub fn ground_at(stamps: [Stamp], point: Point) -> Ground {
  stamps.last_where(stamp => covers(stamp.corners, point))?.ground else :empty
}

pub fn at(x: Coordinate, y: Coordinate) -> Position { Position { x, y } }

pub fn box(left: Int, bottom: Int, right: Int, top: Int, ground: Ground = :solid) -> Stamp {
  Stamp { corners: [at(left, bottom), at(right, bottom), at(right, top), at(left, top)], ground }
}

// Counts the edges that pass strictly to the right of the point. An edge has its lower end and not
// its upper one, which is the same as moving the point a hair right and a far smaller hair up.
pub fn covers(corners: [Position], point: Point) -> Bool {
  var is_inside = false
  for index, from in corners {
    to = corners[(index + 1) % corners.size]
    (low, high) = if from.y < to.y { (from, to) } else { (to, from) }
    right = point.x - i128(low.x) * point.weight
    up = point.y - i128(low.y) * point.weight
    is_level = 0 <= up and point.y < i128(high.y) * point.weight
    if is_level and right * (high.y - low.y) < up * (high.x - low.x) { is_inside = not is_inside }
  }

  is_inside
}

// Where the solid points of a ray begin. The ground can only change where the ray crosses the line
// of an edge, so this tries each such point, and a point between it and the next. The coordinates
// have to be small enough for those points to fit their type.
pub fn first_hit(stamps: [Stamp], origin: Position, target: Position) -> Point? {
  (dx, dy) = (target.x - origin.x, target.y - origin.y)
  var times: List<(Int, Int)> = [(0, 1)]
  for stamp in stamps {
    for index, from in stamp.corners {
      to = stamp.corners[(index + 1) % stamp.corners.size]
      top = (from.x - origin.x) * (to.y - from.y) - (from.y - origin.y) * (to.x - from.x)
      bottom = dx * (to.y - from.y) - dy * (to.x - from.x)
      if top.sign() * bottom.sign() > 0 { times.push((top.abs(), bottom.abs())) }
    }
  }

  times.sort_with((a, b) => i128(a.0) * b.1 < i128(b.0) * a.1)
  for index, (top, bottom) in times {
    (next_top, next_bottom) = times.get(index + 1) else (top, bottom)
    here = along(origin, dx, dy, top, bottom)
    between = along(origin, dx, dy, top + next_top, bottom + next_bottom)
    if ground_at(stamps, here) == :solid or ground_at(stamps, between) == :solid { return here }
  }

  none
}

pub fn along(origin: Position, dx: Int, dy: Int, top: Int, bottom: Int) -> Point {
  Point {
    x: i128(origin.x) * bottom + i128(dx) * top,
    y: i128(origin.y) * bottom + i128(dy) * top,
    weight: bottom,
  }
}

pub fn are_same(first: Point?, second: Point?) -> Bool {
  (some(a), some(b)) = (first, second) else return first is none and second is none
  a.x * b.weight == b.x * a.weight and a.y * b.weight == b.y * a.weight
}

// Every half unit of the square from -reach to reach.
pub fn grid(reach: Int) -> List<Point> {
  var points = List<Point>()
  for x in -2 * reach..=2 * reach {
    for y in -2 * reach..=2 * reach { points.push(Point { x, y, weight: 2 }) }
  }

  points
}

pub fn random_position(edit rng: random.Rng, reach: Int, center: Position = at(0, 0)) -> Position {
  at(center.x + rng.below(2 * reach + 1) - reach, center.y + rng.below(2 * reach + 1) - reach)
}

// Stamps of up to `size` either way, which all lie within `reach` of the origin.
pub fn random_stamps(edit rng: random.Rng, count: Int, reach: Int, size: Int) -> List<Stamp> {
  var stamps = List<Stamp>()
  for _ in 0..count {
    center = random_position(edit rng, reach - size)
    corners = random_corners(edit rng, size, center)
    stamps.push(Stamp { corners, ground: if rng.below(5) < 3 { :solid } else { :empty } })
  }

  stamps
}

// The corners of a convex shape, going either way around.
pub fn random_corners(
  edit rng: random.Rng,
  reach: Int,
  center: Position = at(0, 0),
) -> List<Position> {
  loop {
    var positions = List<Position>()
    for _ in 0..3 + rng.below(5) { positions.push(random_position(edit rng, reach, center)) }
    positions.sort_by(position => (position.x, position.y))
    corners = half_hull(positions) + half_hull(positions.reversed())
    if corners.size >= 3 {
      return if rng.below(2) == 0 { corners } else { corners.reversed() }
    }
  }
}

fn half_hull(sorted: [Position]) -> List<Position> {
  var hull = List<Position>()
  for next in sorted {
    while hull.size >= 2 and not turns_left(hull[hull.size - 2], hull[hull.size - 1], next) {
      _ = hull.pop()
    }

    hull.push(next)
  }

  _ = hull.pop()
  hull
}

fn turns_left(a: Position, b: Position, c: Position) -> Bool {
  (b.x - a.x) * (c.y - a.y) > (b.y - a.y) * (c.x - a.x)
}
