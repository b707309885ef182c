import ./model { Stamp, are_same, at, box }
import ./plane { Position }
import ./samples { stamped }

// Expects the boundary to run through these corners, with the solid ground on its left.
fn expect_boundary(tree: Tree, corners: [Position]) {
  segments = of(tree, region.world())
  expect segments.size == corners.size
  for index, from in corners {
    to = corners[(index + 1) % corners.size]
    expect segments.any(segment => {
      are_same(segment.from(), from.point()) and are_same(segment.to(), to.point())
    })
  }
}

test "empty ground has no boundary" { expect_boundary(stamped([]), []) }

test "boxes that touch or overlap have the boundary of one box" {
  tree = stamped([box(2, 0, 4, 3), box(0, 0, 2, 3), box(3, 0, 7, 2), box(3, 1, 7, 3)])
  expect_boundary(tree, [at(0, 0), at(7, 0), at(7, 3), at(0, 3)])
}

test "a notch breaks an edge in two" {
  tree = stamped([box(0, 0, 6, 3), box(2, 1, 4, 9, :empty)])
  expect_boundary(tree, [
    at(0, 0),
    at(6, 0),
    at(6, 3),
    at(4, 3),
    at(4, 1),
    at(2, 1),
    at(2, 3),
    at(0, 3),
  ])
}

fn count_pieces(stamps: [Stamp]) -> Size { by_piece(stamped(stamps), region.world()).size }

test "ground is connected along an edge, and not at a point" {
  expect count_pieces([]) == 0
  expect count_pieces([box(0, 0, 2, 2), box(2, 1, 4, 3)]) == 1
  expect count_pieces([box(0, 0, 2, 2), box(2, 2, 4, 4)]) == 2
  expect count_pieces([box(0, 0, 2, 2), box(2, 2, 4, 4), box(1, 2, 2, 3)]) == 1
}

test "a cave's walls go with the ground around it, and not with an island in it" {
  tree = stamped([box(0, 0, 9, 9), box(1, 1, 8, 8, :empty), box(3, 3, 6, 6)])
  lines = by_piece(tree, region.world()).map(piece => Set.of(piece.map(edge => edge.line)).size)
  expect lines.sorted() == [4, 8]
}
