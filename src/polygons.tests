import ./model { Stamp, at, box }
import ./samples { stamped }

// These tests' corners are all whole.
fn spelled(corners: Loop) -> Text {
  corners.map(corner => "{corner.x / corner.weight},{corner.y / corner.weight}").join(" ")
}

// Each piece, as its outer loop and then its holes.
fn pieces_of(stamps: [Stamp]) -> List<Text> {
  of(stamped(stamps)).map(piece => {
    ([spelled(piece.outer)] + piece.holes.map(hole => spelled(hole))).join(" less ")
  })
}

fn triangle(corners: [(Int, Int); 3], ground: tree.Ground = :solid) -> Stamp {
  Stamp { corners: corners.map(((x, y)) => at(x, y)), ground }
}

test "empty ground has no pieces" { expect pieces_of([]).is_empty() }

test "seams between stamps don't show" {
  expect pieces_of([box(2, 0, 4, 3), box(0, 0, 2, 3), box(3, 0, 7, 2), box(3, 1, 7, 3)])
    == ["0,0 7,0 7,3 0,3"]
}

test "an island in a hole is a piece, with holes of its own" {
  expect pieces_of([
    box(0, 0, 9, 9),
    box(1, 1, 8, 8, :empty),
    box(2, 2, 7, 7),
    box(3, 3, 4, 4, :empty),
  ]) == ["0,0 9,0 9,9 0,9 less 1,1 1,8 8,8 8,1", "2,2 7,2 7,7 2,7 less 3,3 3,4 4,4 4,3"]
}

test "a spike that touches a cave's floor divides it, unless the spike is a piece of its own" {
  cave: List<Stamp> = [box(0, 0, 8, 8), box(1, 1, 7, 7, :empty)]
  expect pieces_of(cave + [triangle([(4, 1), (5, 7), (3, 7)])])
    == ["0,0 8,0 8,8 0,8 less 1,1 1,7 3,7 4,1 less 4,1 5,7 7,7 7,1"]
  expect pieces_of(cave + [triangle([(4, 1), (5, 6), (3, 6)])])
    == ["0,0 8,0 8,8 0,8 less 1,1 1,7 7,7 7,1", "3,6 4,1 5,6"]
}

test "loops that start at one point go by their second corners, and not by their headings" {
  (low, high) = ([(0, 0), (8, 1), (8, 2)], [(0, 0), (2, 4), (1, 4)])
  expect pieces_of([triangle(low), triangle(high)]) == ["0,0 2,4 1,4", "0,0 8,1 8,2"]
  expect pieces_of([box(0, 0, 9, 9), triangle(low, :empty), triangle(high, :empty)])
    == ["0,0 9,0 9,9 0,9 less 0,0 1,4 2,4 less 0,0 8,2 8,1"]
}
