fn at(x: Coordinate, y: Coordinate) -> Position { Position { x, y } }

test "a point on a line belongs to the side on its right, or else the one above" {
  origin = at(0, 0).point()
  expect left_of(at(0, 5), at(0, -5)).contains(origin)
  expect left_of(at(-5, 0), at(5, 0)).contains(origin)
  expect left_of(at(1000, 1), at(-1000, -1)).contains(origin)
  expect not left_of(at(0, -5), at(0, 5)).contains(origin)
  expect not left_of(at(5, 0), at(-5, 0)).contains(origin)
  expect not left_of(at(-1000, -1), at(1000, 1)).contains(origin)
}

test "a line passes through both of its positions, either way round" (
  from: Position,
  to: Position,
) {
  if from == to { return }
  half = left_of(from, to)
  expect half.value_at(from.point()) == 0 and half.value_at(to.point()) == 0
  expect left_of(to, from) == half.opposite()
}

test "edges along one line give the same half-plane" {
  expect left_of(at(0, 1), at(2, 2)) == left_of(at(4, 3), at(10, 6))
}

test "a corner is on both of its lines" (first: HalfPlane, second: HalfPlane) {
  if turn(first, second) <= 0 { return }
  expect first.value_at(corner(first, second)) == 0
  expect second.value_at(corner(first, second)) == 0
}

test "a point that misses a long line by a billionth of a unit is told apart" {
  far = max_coordinate
  half = left_of(at(-far, -far), at(far, far - 1))
  expect half.value_at(at(far - 1, far - 2).point()) == -1
  expect half.value_at(at(1 - far, 1 - far).point()) == 1
}
