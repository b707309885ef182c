import random
import ./model { at }

fn Shape.has(self, point: Point) -> Bool { @region.edges.all(edge => edge.half.contains(point)) }

test "a shape covers the points that the model says" (seed: u64) {
  var rng = random.new(seed)
  corners = model.random_corners(edit rng, 3)
  shape = polygon(corners)
  for point in model.grid(4) { expect shape.has(point) == model.covers(corners, point) }
}

test "a box has its left and bottom edges, and not its right and top ones" {
  shape = each(box(at(0, 0), at(2, 2)), box(at(2, 0), at(0, 2)))
  for x in -1..=3 {
    for y in -1..=3 {
      expect shape.has(at(x, y).point()) == (0 <= x < 2 and 0 <= y < 2)
    }
  }
}

test "any box that has an area is accepted" (first: Position, second: Position) {
  if first.x != second.x and first.y != second.y {
    expect box(first, second).region.edges.size == 4
  } else {
    expect box(first, second) fails :no_area
  }
}

test "triangles that fan out from a point cover each point once" {
  rim = [at(4, 0), at(3, 3), at(0, 4), at(-4, 2), at(-4, 0), at(-3, -3), at(0, -4), at(4, -2)]
  fan = List.filled_by(8, i => polygon([at(0, 0), rim[i], rim[(i + 1) % 8]]))
  for point in model.grid(2) { expect fan.count(triangle => triangle.has(point)) == 1 }
}

test "corners may repeat, or lie along an edge" {
  square = polygon([at(1, 0), at(2, 0), at(2, 2), at(2, 2), at(0, 2), at(0, 0), at(1, 0)])
  expect square == box(at(0, 0), at(2, 2))
}

test "a flat shape is refused" {
  expect polygon([]) fails :no_area
  expect polygon([at(1, 1), at(1, 1), at(1, 1)]) fails :no_area
  expect polygon([at(0, 0), at(1, 1), at(5, 5)]) fails :no_area
  expect box(at(0, 0), at(0, 9)) fails :no_area
}

test "a shape that isn't convex is refused" {
  dented = [at(0, 0), at(4, 0), at(1, 1), at(0, 4)]
  bow_tie = [at(0, 0), at(4, 4), at(4, 0), at(0, 4)]
  star = [at(0, 5), at(3, -4), at(-5, 2), at(5, 2), at(-3, -4)]
  spike = [at(0, 0), at(9, 0), at(4, 0), at(0, 4)]
  twice = [at(0, 0), at(4, 0), at(0, 4), at(0, 0), at(4, 0), at(0, 4)]
  expect polygon(dented) fails :not_convex
  expect polygon(bow_tie) fails :not_convex
  expect polygon(star) fails :not_convex
  expect polygon(star.reversed()) fails :not_convex
  expect polygon(spike) fails :not_convex
  expect polygon(twice) fails :not_convex
}

// The plain rule: every corner is on the same side of every edge, and none is visited twice.
fn plain_problem(corners: [Position]) -> BadShape? {
  var signs = Set<Int>(), starts = List<Position>()
  for index, from in corners {
    to = corners[(index + 1) % corners.size]
    if from != to { starts.push(from) }
    for other in corners {
      signs.add(
        ((to.x - from.x) * (other.y - from.y) - (to.y - from.y) * (other.x - from.x)).sign()
      )
    }
  }

  if not signs.has(1) and not signs.has(-1) { return :no_area }
  if (signs.has(1) and signs.has(-1)) or Set.of(starts).size < starts.size {
    :not_convex
  } else {
    none
  }
}

test "of all lists of up to five corners on a small grid, just the convex ones are accepted" {
  set_time_limit(120s)
  count = each(0..=5)
  points = model.grid(1)
  for code in 0..9.pow(count) {
    corners = List.filled_by(count, i => at(code / 9.pow(i) % 3 - 1, code / 9.pow(i) / 3 % 3 - 1))
    shape = polygon(corners) catch problem {
      expect plain_problem(corners) == problem
      continue
    }

    expect plain_problem(corners) is none
    for point in points { expect shape.has(point) == model.covers(corners, point) }
  }
}

test "larger shapes are judged by the same rule, with their corners reordered or one moved" (
  seed: u64,
) {
  var rng = random.new(seed)
  convex = model.random_corners(edit rng, each(9, plane.max_coordinate / 2))
  stride = 1 + rng.below(convex.size - 1)
  var corners = List.filled_by(convex.size, i => convex[i * stride % convex.size])
  if rng.below(2) == 0 { corners[0] = model.random_position(edit rng, 9) }
  _ = polygon(corners) catch problem {
    expect plain_problem(corners) == problem
    return
  }

  expect plain_problem(corners) is none
}
