// A slow and obvious version of an outline, which uses no tree. Like the other model, it uses none
// of the program's functions. Coordinates have to be within half of their range.
import big { Integer }
import ./model { Stamp, at }
import ./plane { Point, Position }

// These points are in lowest terms, and no edge's line crosses between them.
data Step { from: Point, to: Point }

// `sample` is a point on this loop and on no other.
data Ring { corners: List<Point>, sample: Point }

// What `outline` should print.
pub fn answer(stamps: [Stamp], window: [Position]) -> Text {
  var rings = simple_rings(boundary(stamps, window)), lines = ""
  rings.sort_with((first, second) => {
    index = if first.corners[0] == second.corners[0] { 1 } else { 0 }
    is_less(first.corners[index], second.corners[index])
  })

  outers = rings.filter(ring => ring.is_outer())
  for outer in outers {
    lines.add("piece {outer.spelled()}\n")
    for hole in rings.filter(ring => not ring.is_outer()) {
      around = hole.within(outers)
      innermost = around.max_by(ring => ring.within(around).size)
      if innermost == outer { lines.add("hole {hole.spelled()}\n") }
    }
  }

  lines + "end\n"
}

// Every step along an edge that has solid ground on its left, and none on its right.
fn boundary(stamps: [Stamp], window: [Position]) -> List<Step> {
  edges = stamps.flat_map(stamp => edges_of(stamp.corners)) + edges_of(window)

  // A point on an edge counts as just to its right or above it. Half a turn gives the other side.
  turned = stamps.map(stamp => Stamp { ..stamp, corners: half_turn(stamp.corners) })
  var steps = List<Step>()
  for edge in edges {
    stops = crossings(edge, edges)
    for index in 1..stops.size {
      (from, to) = (stops[index - 1], stops[index])
      point = between(from, to)
      here = is_solid(stamps, window, point)
      there = is_solid(turned, half_turn(window), Point { ..point, x: -point.x, y: -point.y })
      is_here_left = compare_y(to, from) < 0 or (compare_y(to, from) == 0 and is_less(from, to))
      if here != there {
        steps.push_unique(
          if here == is_here_left { Step { from, to } } else { Step { from: to, to: from } }
        )
      }
    }
  }

  steps
}

pub fn is_solid(stamps: [Stamp], window: [Position], point: Point) -> Bool {
  model.covers(window, point) and model.ground_at(stamps, point) == :solid
}

fn half_turn(corners: [Position]) -> List<Position> { corners.map(one => at(-one.x, -one.y)) }

fn edges_of<T: Copy>(corners: [T]) -> List<(T, T)> {
  List.filled_by(corners.size, index => (corners[index], corners[(index + 1) % corners.size]))
}

// Where the lines of the other edges meet this one, in order.
fn crossings(edge: (Position, Position), others: [(Position, Position)]) -> List<Point> {
  (origin, dx, dy) = (edge.0, edge.1.x - edge.0.x, edge.1.y - edge.0.y)
  var points = List<Point>()
  for (from, to) in others {
    top = (from.x - origin.x) * (to.y - from.y) - (from.y - origin.y) * (to.x - from.x)
    bottom = dx * (to.y - from.y) - dy * (to.x - from.x)
    if bottom != 0 and 0 <= top * bottom.sign() <= bottom.abs() {
      points.push_unique(reduced(model.along(origin, dx, dy, top.abs(), bottom.abs())))
    }
  }

  points.sort_with(is_less)
  points
}

// Walks with one hand on the solid ground, and cuts off a ring whenever it's back at a point.
fn simple_rings(take steps: List<Step>) -> List<Ring> {
  var rings = List<Ring>(), unwalked = Set.of(steps)
  for start in steps {
    var step = start, path: List<Point> = [start.from]
    while unwalked.swap_remove(step) {
      if path.find(step.to) is some(index) { rings.push(ring_through(path.split_off(index))) }
      path.push(step.to)
      var choices = steps.filter(next => next.from == step.to)
      choices.sort_with((first, second) => is_further_left(step, first.to, second.to))
      step = choices[0]
    }
  }

  rings
}

fn is_further_left(step: Step, first: Point, second: Point) -> Bool {
  (one, other) = (turn(step.from, step.to, first), turn(step.from, step.to, second))
  if one == other { turn(step.to, second, first) > 0 } else { one > other }
}

fn ring_through(points: [Point]) -> Ring {
  var corners = List<Point>()
  for index, (from, to) in edges_of(points) {
    if turn(from, to, points[(index + 2) % points.size]) != 0 { corners.push(to) }
  }

  while corners.any(corner => is_less(corner, corners[0])) { corners = corners[1..] + corners[..1] }
  Ring { corners, sample: between(points[0], points[1]) }
}

fn Ring.is_outer(self) -> Bool {
  turn(@corners[@corners.size - 1], @corners[0], @corners[1]) > 0
}

fn Ring.within(self, others: [Ring]) -> List<Ring> {
  others.filter(other => other != self and encloses(other.corners, @sample))
}

fn Ring.spelled(self) -> Text {
  @corners.map(one => "{spelled(one.x, one.weight)},{spelled(one.y, one.weight)}").join(" ")
}

fn spelled(top: i128, bottom: Int) -> Text {
  divisor = gcd(top, bottom)
  "{top / divisor}/{bottom / divisor}".trim_suffix("/1")
}

// As `model.covers`, for corners that needn't be whole.
pub fn encloses(corners: [Point], point: Point) -> Bool {
  crossed = edges_of(corners).count(((from, to)) => {
    (low, high) = if compare_y(from, to) < 0 { (from, to) } else { (to, from) }
    compare_y(low, point) <= 0 and compare_y(point, high) < 0 and turn(low, high, point) > 0
  })

  crossed % 2 == 1
}

fn between(from: Point, to: Point) -> Point {
  Point { x: from.x + to.x, y: from.y + to.y, weight: from.weight + to.weight }
}

fn reduced(point: Point) -> Point {
  divisor = gcd(point.x, gcd(point.y, point.weight))
  Point { x: point.x / divisor, y: point.y / divisor, weight: point.weight / divisor }
}

fn gcd(top: i128, bottom: Int) -> Int { Int(top % bottom).gcd(bottom) }

// Each of these is the difference of two coordinates, times both weights.
fn x_gap(from: Point, to: Point) -> Integer { times(to.x, from).sub(times(from.x, to)) }
fn y_gap(from: Point, to: Point) -> Integer { times(to.y, from).sub(times(from.y, to)) }
fn times(scaled: i128, point: Point) -> Integer { Integer.from_i128(scaled).mul_int(point.weight) }

fn compare_y(first: Point, second: Point) -> Int { y_gap(second, first).sign() }

fn is_less(first: Point, second: Point) -> Bool {
  (x_gap(second, first).sign(), compare_y(first, second)) < (0, 0)
}

// This is 1 for a left turn at `b`, -1 for a right turn, and otherwise 0.
fn turn(a: Point, b: Point, c: Point) -> Int {
  x_gap(a, b).mul(y_gap(a, c)).sub(y_gap(a, b).mul(x_gap(a, c))).sign()
}
