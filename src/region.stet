// Convex regions, and how a line cuts one.
import ./plane { HalfPlane, Point, Position }

// A wall is an edge that came from one of the tree's dividing lines. The rest are a stamp's own.
pub data Edge { half: HalfPlane, is_wall: Bool }

// A convex polygon with some area, whose edges run counterclockwise. It's kept as lines and not as
// corners, so cutting it never rounds. The claims here hold for any list of edges. The order and
// the shape only ensure that no cut is needless.
pub data Region { edges: List<Edge> }

pub spec fn Region.contains(self, point: Point) -> Bool {
  every edge in @edges { edge.half.contains(point) }
}

pub spec fn Region.walls_contain(self, point: Point) -> Bool {
  every edge in @edges {
    if edge.is_wall { edge.half.contains(point) }
  }
}

// A square that's a little larger than any stamp can be.
pub fn world() -> Region {
  c = plane.max_coordinate + 1
  Region {
    edges: [
      Edge { half: HalfPlane { a: 1, b: 0, c }, is_wall: true },
      Edge { half: HalfPlane { a: 0, b: 1, c }, is_wall: true },
      Edge { half: HalfPlane { a: -1, b: 0, c }, is_wall: true },
      Edge { half: HalfPlane { a: 0, b: -1, c }, is_wall: true },
    ],
  }
}

// Whether a part of a stamp has no edge of its own left.
pub fn Region.fills_cell(self) -> Bool { @edges.all(edge => edge.is_wall) }

// The edge that ends where the one at `index` starts.
fn Region.before(self, index: Size) -> HalfPlane {
  require index < @edges.size

  @edges[if index == 0 { @edges.size - 1 } else { index - 1 }].half
}

// Where the edge at `index` starts.
pub fn Region.corner(self, index: Size) -> Point {
  require index < @edges.size

  plane.corner(@before(index), @edges[index].half)
}

// The edge that starts at the first corner to leave `half`.
fn Region.outermost(self, half: HalfPlane) -> Size {
  claim result < @edges.size

  for index, edge in @edges {
    if half.is_between(@before(index), edge.half) { return index }
  }

  panic("a polygon has a corner in every direction")
}

pub fn Region.is_inside(self, half: HalfPlane) -> Bool {
  claim every point: Point {
    if result and @contains(point) { half.contains(point) }
  }

  index = @outermost(half)
  half.contains_wedge(@before(index), @edges[index].half)
}

// The part that's inside `half`, whose line should cross the region, and becomes a wall.
pub fn Region.cut(self, half: HalfPlane) -> Region {
  claim every point: Point {
    result.contains(point) == (@contains(point) and half.contains(point))
  }

  claim every edge in result.edges { edge.half == half or @edges.has(edge) }

  // Start at the corner that's cut off, so that the edges to drop are at the two ends.
  start = @outermost(half)
  var edges = @edges[start..] + @edges[..start]
  drop_last_edges(edit edges, half)
  drop_first_edges(edit edges, half)
  edges.push(Edge { half, is_wall: true })
  Region { edges }
}

spec fn all_contain(edges: [Edge], point: Point) -> Bool {
  every edge in edges { edge.half.contains(point) }
}

fn drop_last_edges(edit edges: List<Edge>, next: HalfPlane) {
  claim edges.size <= (old edges).size and edges == (old edges)[..edges.size]
  claim every point: Point {
    if all_contain(edges, point) and next.contains(point) { all_contain(old edges, point) }
  }

  var end = edges.size
  while end >= 2 and edges[end - 1].half.contains_wedge(edges[end - 2].half, next) { end -= 1 }

  edges.truncate(end)
}

fn drop_first_edges(edit edges: List<Edge>, previous: HalfPlane) {
  claim edges.size <= (old edges).size and edges == (old edges)[(old edges).size - edges.size..]
  claim every point: Point {
    if all_contain(edges, point) and previous.contains(point) { all_contain(old edges, point) }
  }

  var start = 0
  while start + 1 < edges.size
      and edges[start].half.contains_wedge(previous, edges[start + 1].half) {
    start += 1
  }

  edges.remove_range(0, start)
}

// The part that's inside `half`, if there is any. An edge along its line becomes a wall.
pub fn Region.clip(self, half: HalfPlane) -> Region? {
  claim every point: Point {
    (result is some(part) and part.contains(point)) == (@contains(point) and half.contains(point))
  }

  claim every point: Point {
    if result is some(part) and @walls_contain(point) and half.contains(point) {
      part.walls_contain(point)
    }
  }

  if @is_inside(half.opposite()) { return none }
  if not @is_inside(half) { return @cut(half) }
  Region { edges: @edges.map(edge => Edge { ..edge, is_wall: edge.is_wall or edge.half == half }) }
}
