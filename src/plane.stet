// Points and half-planes in exact arithmetic, and the one rule for edges. x grows to the right, and
// y grows upward.
//
// Every limit here follows from `max_coordinate`, and together they keep each sum inside an i128.
// Lines are never computed from crossings, so the numbers don't grow however often a shape is cut.

pub const max_coordinate = 1_000_000_000

const max_step = 2 * max_coordinate
const max_offset = max_step * max_coordinate
const max_weight = 2 * max_step * max_step
const max_scaled: i128 = i128(max_weight) * max_coordinate

pub type Coordinate = Int where -max_coordinate <= it <= max_coordinate
pub type Step = Int where -max_step <= it <= max_step
pub type Offset = Int where -max_offset <= it <= max_offset
pub type Weight = Int where 1 <= it <= max_weight
pub type Scaled = i128 where -max_scaled <= it <= max_scaled

// A place with whole coordinates, such as the corner of a stamp.
pub data Position { x: Coordinate, y: Coordinate }

// The point (x / weight, y / weight). Any crossing of two lines can be written this way.
pub data Point { x: Scaled, y: Scaled, weight: Weight }

pub fn Position.point(self) -> Point { Point { x: @x, y: @y, weight: 1 } }

// Whether the point is within the range of a stamp's corners.
pub spec fn Point.is_in_range(self) -> Bool {
  limit = max_coordinate * @weight
  -limit <= @x <= limit and -limit <= @y <= limit
}

// The rule for edges, as a user is told it: a point counts as if it were a hair to the right, and a
// far smaller hair up. These hairs are too fine to take it across a line that it wasn't on.
pub spec data Nudged { x: Int, y: Int, weight: Int }

pub spec fn Point.nudged(self) -> Nudged {
  hairs = 1 << 32
  Nudged {
    x: @x * hairs * hairs + hairs,
    y: @y * hairs * hairs + 1,
    weight: @weight * hairs * hairs,
  }
}

// This is positive on the left of someone who walks from `from` to `to`, and negative on the right.
pub spec fn side(from: Position, to: Position, point: Nudged) -> Int {
  (to.x - from.x) * (point.y - from.y * point.weight)
    - (to.y - from.y) * (point.x - from.x * point.weight)
}

// One side of the line ax + by + c = 0: the side that its normal, (a, b), points to.
pub data HalfPlane { a: Step, b: Step, c: Offset } where a != 0 or b != 0

pub spec fn HalfPlane.is_left_of(self, from: Position, to: Position) -> Bool {
  every point: Point { @agrees_with(side(from, to, point.nudged()), point) }
}

pub spec fn HalfPlane.agrees_with(self, side: Int, point: Point) -> Bool {
  if @contains(point) { side > 0 } else { side < 0 }
}

// The side on the left of someone who walks from `from` to `to`. It's in lowest terms, so that two
// edges along one line give equal half-planes.
pub fn left_of(from: Position, to: Position) -> HalfPlane {
  require from != to
  claim result.value_at(from.point()) == 0 and result.value_at(to.point()) == 0

  claim result.is_left_of(from, to)

  divisor = (from.y - to.y).gcd(to.x - from.x)
  a: Step = (from.y - to.y) / divisor
  b: Step = (to.x - from.x) / divisor
  half = HalfPlane { a, b, c: -(a * from.x + b * from.y) }
  prove every point: Point { half.agrees_with(side(from, to, point.nudged()), point) } by {
    edge_rule(half, from, to, divisor, point)
  }

  half
}

proof fn edge_rule(half: HalfPlane, from: Position, to: Position, divisor: Int, point: Point) {
  require divisor > 0, from.y - to.y == divisor * half.a, to.x - from.x == divisor * half.b
  require half.c == -(half.a * from.x + half.b * from.y)
  claim half.agrees_with(side(from, to, point.nudged()), point)

  spec nudged = point.nudged()
  spec value = half.a * nudged.x + half.b * nudged.y + half.c * nudged.weight

  // Each term outweighs those after it, so the hairs only decide a point that's on the line.
  prove value == half.value_at(point) * (1 << 64) + half.a * (1 << 32) + half.b
  prove side(from, to, nudged) == divisor * value
}

// The right of an upright line through the point, or up to a billionth of a unit to its left.
pub fn right_of(point: Point) -> HalfPlane {
  (scale, x) = round_down(point.x, point.weight)
  HalfPlane { a: scale, b: 0, c: -x }
}

// The top of a level line through the point, or up to a billionth of a unit below it.
pub fn above(point: Point) -> HalfPlane {
  (scale, y) = round_down(point.y, point.weight)
  HalfPlane { a: 0, b: scale, c: -y }
}

// The middle one of some lines that are all upright, or all level.
pub fn median(take lines: List<HalfPlane>) -> HalfPlane {
  require lines.size > 0

  lines.sort_with((first, second) => {
    i128(first.c) * (second.a + second.b) < i128(second.c) * (first.a + first.b)
  })

  lines[lines.size / 2]
}

// Returns the denominator and the numerator of a nearby fraction, in lowest terms.
fn round_down(scaled: Scaled, weight: Weight) -> (Step, Offset) {
  denominator = 1 << 30
  numerator = Int((scaled * denominator).floor_div(weight))
  divisor = numerator.gcd(denominator)
  (denominator / divisor, numerator / divisor)
}

pub fn HalfPlane.opposite(self) -> HalfPlane {
  // Each point is on exactly one side of a line, so there are no cracks and no overlaps.
  claim every point: Point { result.contains(point) != @contains(point) }

  HalfPlane { a: -@a, b: -@b, c: -@c }
}

// This is positive inside the half-plane, zero on its line and negative beyond it.
pub fn HalfPlane.value_at(self, point: Point) -> i128 {
  point.x * @a + point.y * @b + i128(point.weight) * @c
}

// The rule for edges: a point on a line counts as if it were a hair to the right, and a far smaller
// hair up.
pub fn HalfPlane.has_its_line(self) -> Bool { @a > 0 or (@a == 0 and @b > 0) }

pub fn HalfPlane.contains(self, point: Point) -> Bool {
  value = @value_at(point)
  value > 0 or (value == 0 and @has_its_line())
}

// This is positive if the line of `to` turns left from that of `from`, and zero if it's parallel.
pub fn turn(from: HalfPlane, to: HalfPlane) -> Int { from.a * to.b - from.b * to.a }

// Where two lines cross.
pub fn corner(first: HalfPlane, second: HalfPlane) -> Point {
  require turn(first, second) > 0

  Point {
    x: i128(first.b) * second.c - i128(second.b) * first.c,
    y: i128(second.a) * first.c - i128(first.a) * second.c,
    weight: turn(first, second),
  }
}

// Whether the normal lies between those of `first` and `second`. If it does, their corner is the
// first point of their wedge to leave the half-plane.
pub fn HalfPlane.is_between(self, first: HalfPlane, second: HalfPlane) -> Bool {
  turn(first, second) > 0 and turn(first, self) >= 0 and turn(self, second) >= 0
}

// Whether all that's in both `first` and `second` is also in this half-plane. Every decision to
// skip a branch or to drop an edge comes down to this test.
pub fn HalfPlane.contains_wedge(self, first: HalfPlane, second: HalfPlane) -> Bool {
  claim every point: Point {
    if result and first.contains(point) and second.contains(point) { @contains(point) }
  } by {
    wedge_is_inside(self, first, second, point)
  }

  @is_between(first, second) and @value_at(corner(first, second)) >= 0
}

// The half-plane is a sum of the other two and a constant, with no negative factor.
proof fn wedge_is_inside(half: HalfPlane, first: HalfPlane, second: HalfPlane, point: Point) {
  require half.is_between(first, second), half.value_at(corner(first, second)) >= 0
  claim if first.contains(point) and second.contains(point) { half.contains(point) }

  spec whole = turn(first, second)
  spec of_first = turn(half, second)
  spec of_second = turn(first, half)
  spec margin = half.value_at(corner(first, second))

  // The same sum holds for the normal, which is what decides a point on the line.
  prove whole * half.a == of_first * first.a + of_second * second.a
    and whole * half.b == of_first * first.b + of_second * second.b
  sign_of_sum(whole, half.a, of_first, first.a, of_second, second.a, 0)
  sign_of_sum(
    whole,
    half.value_at(point),
    of_first,
    first.value_at(point),
    of_second,
    second.value_at(point),
    margin * point.weight,
  )
}

proof fn sign_of_sum(whole: Int, sum: Int, p: Int, u: Int, q: Int, v: Int, rest: Int) {
  require whole > 0, p >= 0, q >= 0, rest >= 0, whole * sum == p * u + q * v + rest
  claim if (p == 0 or u >= 0) and (q == 0 or v >= 0) {
    sum >= 0 and (sum > 0) == ((p > 0 and u > 0) or (q > 0 and v > 0) or rest > 0)
  }
}
