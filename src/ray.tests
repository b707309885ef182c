import random
import ./model { Stamp, are_same, at, box }
import ./samples { stamped }

fn hit(tree: Tree, origin: Position, target: Position) -> Point? {
  ray = through(origin, target) else panic("the positions differ")
  ray.first_stop(tree, ray.whole()).map(stop => ray.point_at(stop.span.from.time))
}

test "a ray stops where the model says" (seed: u64, is_crowded: Bool) {
  var rng = random.new(seed)
  reach = if is_crowded { 4 } else { 1000 }
  stamps = model.random_stamps(edit rng, 8, reach, size: reach / 2)
  tree = stamped(stamps)
  for _ in 0..30 {
    origin = model.random_position(edit rng, reach + 1)
    target = model.random_position(edit rng, reach + 1)
    if origin == target { continue }
    expect are_same(hit(tree, origin, target), model.first_hit(stamps, origin, target))
  }
}

test "a ray along a box hits the edges that the box has" {
  tree = stamped([box(0, 0, 4, 4)])
  expect are_same(hit(tree, at(-5, 0), at(-4, 0)), at(0, 0).point())
  expect are_same(hit(tree, at(0, 9), at(0, 8)), at(0, 4).point())
  expect hit(tree, at(-5, 4), at(-4, 4)) is none
  expect hit(tree, at(4, 9), at(4, 8)) is none
}

test "a ray that touches a corner stops only if that point is solid" {
  tree = stamped([box(0, 0, 4, 4)])
  expect are_same(hit(tree, at(-1, 1), at(1, -1)), at(0, 0).point())
  expect hit(tree, at(3, 5), at(5, 3)) is none
}

test "a ray from the surface hits at once, unless it leaves from an empty point" {
  tree = stamped([box(0, 0, 4, 4)])
  expect are_same(hit(tree, at(0, 2), at(-1, 2)), at(0, 2).point())
  expect are_same(hit(tree, at(2, 4), at(2, 3)), at(2, 4).point())
  expect hit(tree, at(2, 4), at(2, 5)) is none
}

test "the slowest ray crosses the whole level" {
  far = plane.max_coordinate
  tree = stamped([box(far - 1, 0, far, 1)])
  expect are_same(hit(tree, at(-far, 0), at(1 - far, 0)), at(far - 1, 0).point())
}

test "the largest numbers don't overflow" (seed: u64, origin: Position, target: Position) {
  if origin == target { return }
  var rng = random.new(seed)
  stamps = model.random_stamps(edit rng, 4, plane.max_coordinate, plane.max_coordinate)
  starts_solid = model.ground_at(stamps, origin.point()) == :solid
  found = hit(stamped(stamps), origin, target)
  if starts_solid { expect are_same(found, origin.point()) }
  if found is some(point) { expect plane.left_of(origin, target).value_at(point) == 0 }
}

test "a ray meets the edges of the range from either side" {
  far = plane.max_coordinate
  tree = stamped([box(-far, -far, 1 - far, 1 - far), box(far - 1, far - 1, far, far)])
  expect are_same(hit(tree, at(-far, 0), at(-far, -1)), at(-far, 1 - far).point())
  expect are_same(hit(tree, at(-far, 5 - far), at(far, -far)), none)
  expect are_same(hit(tree, at(far, far), at(0, 0)), at(far, far).point())

  // This one starts on the last solid point, and leaves the range at once.
  outward = Ray { origin: at(-far, -far), dx: -1, dy: 0 }
  expect outward.first_stop(tree, outward.whole())?.span
    == Span { from: outset, to: outward.whole().to }
}
