import random
import ./cropping
import ./model { Stamp, at, box }
import ./plane { Position }
import ./polygon_model
import ./request { describe_outline }
import ./samples { built, no_pages, stamped }
import ./shape

// These tests' corners are all whole.
fn spelled(corners: Loop) -> Text {
  corners.map(corner => "{corner.x / corner.weight},{corner.y / corner.weight}").join(" ")
}

// Each piece, as its outer loop and then its holes.
fn pieces_of(stamps: [Stamp]) -> List<Text> {
  of(stamped(stamps)).map(piece => {
    ([spelled(piece.outer)] + piece.holes.map(hole => spelled(hole))).join(" less ")
  })
}

fn triangle(corners: [(Int, Int); 3], ground: tree.Ground = :solid) -> Stamp {
  Stamp { corners: corners.map(((x, y)) => at(x, y)), ground }
}

// Small stamps in a small block often meet at single points. Huge ones have the longest fractions.
table Scene | reach: Int    | size: Int     | count: Int {
  crumbs    | 3             | 1             | 12
  crowded   | 5             | 3             | 7
  huge      | 500_000_000   | 250_000_000   | 5
  whole     | 1_000_000_000 | 1_000_000_000 | 5
}

// The model's own points wouldn't fit their type over the whole range.
type ModeledScene = Scene where it != :whole

// Most of the stamps are caves in the block.
fn Scene.stamps(self, edit rng: random.Rng) -> List<Stamp> {
  inside = model.random_stamps(edit rng, @count, @reach, @size)
  [box(-@reach, -@reach, @reach, @reach)]
    + inside.map(one => Stamp { ..one, ground: if rng.below(4) == 0 { :solid } else { :empty } })
}

fn Scene.windows(self, edit rng: random.Rng) -> List<List<Position>> {
  [box(-@reach, -@reach, @reach, @reach).corners, model.random_corners(edit rng, @reach)]
}

fn pieces_in(branch: Tree, window: [Position]) -> List<Piece> {
  of(cropping.crop(branch, shape.polygon(window), no_pages))
}

fn triangles(stamp: Stamp) -> List<Stamp> {
  List.filled_by(stamp.corners.size - 2, index => {
    Stamp { ..stamp, corners: stamp.corners[index..index + 2] + stamp.corners.last_items(1) }
  })
}

test "empty ground has no pieces" { expect pieces_of([]).is_empty() }

test "seams between stamps don't show" {
  expect pieces_of([box(2, 0, 4, 3), box(0, 0, 2, 3), box(3, 0, 7, 2), box(3, 1, 7, 3)])
    == ["0,0 7,0 7,3 0,3"]
}

test "an island in a hole is a piece, with holes of its own" {
  expect pieces_of([
    box(0, 0, 9, 9),
    box(1, 1, 8, 8, :empty),
    box(2, 2, 7, 7),
    box(3, 3, 4, 4, :empty),
  ]) == ["0,0 9,0 9,9 0,9 less 1,1 1,8 8,8 8,1", "2,2 7,2 7,7 2,7 less 3,3 3,4 4,4 4,3"]
}

test "a spike that touches a cave's floor divides it, unless the spike is a piece of its own" {
  cave: List<Stamp> = [box(0, 0, 8, 8), box(1, 1, 7, 7, :empty)]
  expect pieces_of(cave + [triangle([(4, 1), (5, 7), (3, 7)])])
    == ["0,0 8,0 8,8 0,8 less 1,1 1,7 3,7 4,1 less 4,1 5,7 7,7 7,1"]
  expect pieces_of(cave + [triangle([(4, 1), (5, 6), (3, 6)])])
    == ["0,0 8,0 8,8 0,8 less 1,1 1,7 7,7 7,1", "3,6 4,1 5,6"]
}

test "loops that start at one point go by their second corners, and not by their headings" {
  (low, high) = ([(0, 0), (8, 1), (8, 2)], [(0, 0), (2, 4), (1, 4)])
  expect pieces_of([triangle(low), triangle(high)]) == ["0,0 2,4 1,4", "0,0 8,1 8,2"]
  expect pieces_of([box(0, 0, 9, 9), triangle(low, :empty), triangle(high, :empty)])
    == ["0,0 9,0 9,9 0,9 less 0,0 1,4 2,4 less 0,0 8,2 8,1"]
}

test "an outline is the model's, byte for byte" (seed: u64, scene: ModeledScene) {
  var rng = random.new(seed)
  stamps = scene.stamps(edit rng)
  for window in scene.windows(edit rng) {
    expect describe_outline(pieces_in(stamped(stamps), window))
      == polygon_model.answer(stamps, window)
  }
}

// Up to eight of these triangles meet at a point, so loops touch and tie far more often.
test "the outline of a mesh with triangles carved out is the model's" (seed: u64) {
  var rng = random.new(seed), stamps: List<Stamp> = [box(0, 0, 6, 6)]
  for (x, y) in [(1, 1), (1, 3), (3, 1), (3, 3), (3, 5), (5, 3), (5, 5)] {
    rim = [(1, 0), (1, 1), (0, 1), (-1, 1), (-1, 0), (-1, -1), (0, -1), (1, -1), (1, 0)].map(
      ((dx, dy)) => at(x + dx, y + dy)
    )
    for index in 0..8 {
      corners: List<Position> = [at(x, y), rim[index], rim[index + 1]]
      if rng.below(3) == 0 { stamps.push(Stamp { corners, ground: :empty }) }
    }
  }

  window = stamps[0].corners
  expect describe_outline(pieces_in(stamped(stamps), window))
    == polygon_model.answer(stamps, window)
}

test "a point is solid just when it's in a piece and in none of its holes" (
  seed: u64,
  scene: Scene,
) {
  var rng = random.new(seed)
  stamps = scene.stamps(edit rng)
  for window in scene.windows(edit rng) {
    pieces = pieces_in(stamped(stamps), window)
    corners = pieces.flat_map(piece => piece.outer + piece.holes.flat_map(hole => hole))
    for point in corners + model.grid(3) {
      around = pieces.count(piece => {
        polygon_model.encloses(piece.outer, point)
          and not piece.holes.any(hole => polygon_model.encloses(hole, point))
      })

      expect around == if polygon_model.is_solid(stamps, window, point) { 1 } else { 0 }
    }
  }
}

test "other stamps and rebuilds give the same outline of the same ground" (
  seed: u64,
  scene: Scene,
) {
  var rng = random.new(seed)
  stamps = scene.stamps(edit rng)
  branch = stamped(stamps)
  rebuilt = if boundary.of(branch, region.world()).is_empty() { branch } else { built(branch) }
  restamped = stamped(stamps.flat_map(stamp => triangles(stamp)))
  for window in scene.windows(edit rng) {
    expected = describe_outline(pieces_in(branch, window))
    expect describe_outline(pieces_in(rebuilt, window)) == expected
    expect describe_outline(pieces_in(restamped, window)) == expected
  }
}
