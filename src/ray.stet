// Where a ray first meets something in a tree.
import ./plane { Coordinate, HalfPlane, Point, Position, Step, Weight }
import ./tree { Atlas, Leaf, Tree }

pub data Ray { origin: Position, dx: Step, dy: Step } where dx != 0 or dy != 0

// The ray that starts at `origin` and goes on through `target`, if they differ.
pub fn through(origin: Position, target: Position) -> Ray? {
  claim if result is some(ray) {
    ray.is_at(Time { numerator: 0, denominator: 1 }, origin.point())
      and ray.is_at(Time { numerator: 1, denominator: 1 }, target.point())
  } else {
    origin == target
  }

  if origin == target { return none }
  Ray { origin, dx: target.x - origin.x, dy: target.y - origin.y }
}

// A fraction. A ray is at its origin at time 0, and moves by (dx, dy) in each unit of time.
pub data Time { numerator: Int, denominator: Weight }

// Just before a time, or just after it. The rule for edges puts the point where a ray crosses a
// line on one side, so a time alone wouldn't say where that side starts.
pub data Mark { time: Time, is_after: Bool }

// A stretch of a ray, which may be a single point.
pub data Span { from: Mark, to: Mark }

// A stretch that lies in one leaf.
pub data Stop { leaf: Leaf, span: Span }

const outset = Mark { time: Time { numerator: 0, denominator: 1 }, is_after: false }

// Even the slowest ray has left the level by then.
const end = Mark {
  time: Time { numerator: 2 * plane.max_coordinate, denominator: 1 },
  is_after: true,
}

pub spec fn Ray.is_at(self, time: Time, point: Point) -> Bool {
  opaque

  point.weight == time.denominator
    and point.x == @origin.x * time.denominator + @dx * time.numerator
    and point.y == @origin.y * time.denominator + @dy * time.numerator
}

pub spec fn Mark.is_passed(self, now: Time) -> Bool {
  opaque

  lead = now.numerator * @time.denominator - @time.numerator * now.denominator
  lead > 0 or (lead == 0 and not @is_after)
}

pub spec fn Span.has(self, now: Time) -> Bool { @from.is_passed(now) and not @to.is_passed(now) }

// Whether this is a part of `outer`, and isn't empty.
pub spec fn Span.is_within(self, outer: Span) -> Bool {
  @from.is_before(@to)
    and (every now: Time {
      if @from.is_passed(now) { outer.from.is_passed(now) }
    })
    and (every now: Time {
      if outer.to.is_passed(now) { @to.is_passed(now) }
    })
}

// The rule for rays, within `span`: `hit` is a stretch of solid ground, and all that comes before
// it is empty. If there's no hit, the whole span is empty.
pub spec fn Ray.is_first_solid(self, hit: Span?, span: Span, root: Tree, atlas: Atlas) -> Bool {
  solid = hit else return @is_all(:empty, span, root, atlas)
  solid.is_within(span)
    and @is_all(:solid, solid, root, atlas)
    and @is_all(:empty, Span { ..span, to: solid.from }, root, atlas)
}

pub spec fn Ray.is_all(self, ground: Leaf, span: Span, root: Tree, atlas: Atlas) -> Bool {
  every now: Time, point: Point {
    if @is_at(now, point) and span.has(now) { atlas.ground(root, point) == ground }
  }
}

pub fn Ray.point_at(self, time: Time) -> Point {
  claim @is_at(time, result)

  Point {
    x: i128(@origin.x) * time.denominator + i128(@dx) * time.numerator,
    y: i128(@origin.y) * time.denominator + i128(@dy) * time.numerator,
    weight: time.denominator,
  }
}

fn Mark.is_before(self, other: Mark) -> Bool {
  claim every now: Time {
    if result {
      if other.is_passed(now) { @is_passed(now) }
    } else {
      if @is_passed(now) { other.is_passed(now) }
    }
  }

  mine = i128(@time.numerator) * other.time.denominator
  theirs = i128(other.time.numerator) * @time.denominator
  mine < theirs or (mine == theirs and other.is_after and not @is_after)
}

// The stretch from the ray's origin to where it leaves the range of coordinates.
pub fn Ray.whole(self) -> Span {
  claim every now: Time, point: Point {
    if @is_at(now, point) {
      result.has(now) == (now.numerator >= 0 and point.is_in_range())
    }
  }

  (by_x, by_y) = (leaves_range(@origin.x, @dx), leaves_range(@origin.y, @dy))
  Span { from: outset, to: if by_x.is_before(by_y) { by_x } else { by_y } }
}

fn leaves_range(origin: Coordinate, step: Step) -> Mark {
  if step == 0 { return end }
  distance = plane.max_coordinate - if step > 0 { origin } else { -origin }
  Mark { time: Time { numerator: distance, denominator: step.abs() }, is_after: true }
}

// What's left of the span beyond a part of it, if anything is.
pub fn Span.after(self, part: Span) -> Span? {
  claim every now: Time {
    (result is some(rest) and rest.has(now)) == (part.to.is_passed(now) and not @to.is_passed(now))
  }

  if part.to.is_before(@to) { Span { ..self, from: part.to } } else { none }
}

// A ray is on one side of a line up to a mark, and on the other side from there on.
data Crossing { starts_inside: Bool, mark: Mark }

fn Ray.crossing(self, line: HalfPlane) -> Crossing {
  claim every now: Time, point: Point {
    if @is_at(now, point) and not end.is_passed(now) {
      line.contains(point) == (result.starts_inside != result.mark.is_passed(now))
    }
  }

  start = line.a * @origin.x + line.b * @origin.y + line.c
  rate = line.a * @dx + line.b * @dy
  if rate == 0 {
    return Crossing { starts_inside: line.contains(@origin.point()), mark: end }
  }

  starts_inside = rate < 0
  time = Time { numerator: if starts_inside { start } else { -start }, denominator: rate.abs() }
  Crossing { starts_inside, mark: Mark { time, is_after: starts_inside == line.has_its_line() } }
}

// The first stretch of `span` that's solid, or on a page that hasn't been opened.
pub fn Ray.first_stop(self, tree: Tree, span: Span) -> Stop? {
  require span.from.is_before(span.to), not end.is_before(span.to)

  // The ray passes nothing but empty ground on its way.
  claim every now: Time, point: Point {
    has_stopped = result is some(stop) and stop.span.from.is_passed(now)
    if @is_at(now, point) and span.has(now) and not has_stopped { tree.at(point) == :empty }
  }

  // What stops it is really there.
  claim if result is some(stop) { stop.leaf != :empty }

  claim every now: Time, point: Point {
    if result is some(stop) and @is_at(now, point) and stop.span.has(now) {
      span.has(now) and tree.at(point) == stop.leaf
    }
  }

  claim if result is some(stop) { stop.span.is_within(span) }

  match tree {
    :leaf(:empty) => none
    :leaf(leaf) => Stop { leaf, span }
    :split(split) => {
      Crossing { starts_inside, mark } = @crossing(split.line)
      near = if starts_inside { split.front } else { split.back }
      far = if starts_inside { split.back } else { split.front }
      if not span.from.is_before(mark) { return @first_stop(far, span) }
      if not mark.is_before(span.to) { return @first_stop(near, span) }
      @first_stop(near, Span { ..span, to: mark })
        else @first_stop(far, Span { ..span, from: mark })
    }
  }
}
