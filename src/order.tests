import ./model { at }

test "a point has one rank, however it's written" {
  expect rank(Point { x: -2, y: 4, weight: 6 }) == rank(Point { x: -7, y: 14, weight: 21 })
}

test "the closest points that there can be are told apart" {
  weight = 8 * plane.max_coordinate * plane.max_coordinate
  whole: i128 = each(-plane.max_coordinate, 0, plane.max_coordinate - 1)
  left = Point { x: whole * weight + 1, y: 1, weight }
  right = Point { x: whole * (weight - 1) + 1, y: 0, weight: weight - 1 }
  expect rank(left) < rank(right)
}

test "headings go counterclockwise, and end at due left" {
  targets = [at(-9, -1), at(0, -1), at(9, -1), at(1, 0), at(9, 1), at(0, 1), at(-9, 1), at(-1, 0)]
  lines = targets.map(target => plane.left_of(at(0, 0), target))
  for i, first in lines {
    for j, second in lines { expect heads_before(first, second) == (i < j) }
  }
}
