import random
import ./cropping
import ./model { Stamp, at, box }
import ./outline
import ./polygon_model
import ./region
import ./polygons
import ./samples { built, no_pages, stamp_command, stamped }
import ./tree { Tree }

fn stamps_in(input: [u8]) -> List<Request> { parse_lines(input).filter(one => one is :stamp(_, _)) }

test "wherever a batch is cut short, each stamp that's read is one that was sent" (seed: u64) {
  var rng = random.new(seed), input = ""
  for stamp in model.random_stamps(edit rng, 3, reach: 500, size: 200) {
    ending = ["\n", "\r\n", " # a note\n", "\npoint 10,10\n"][rng.below(4)]
    input.add(stamp_command(stamp) + ending)
  }

  sent = stamps_in(input)
  expect sent.size == 3
  for size in 0..input.size {
    read = stamps_in(input.bytes[..size]) catch _ {
      expect not input.bytes[..size].ends_with("\n")
      continue
    }

    expect read == sent[..read.size]
  }
}

test "however its lines end, a batch is read whole or is refused at the right line" (seed: u64) {
  var rng = random.new(seed), input = "", sent = List<Request>(), number = 1
  var is_mid_line = false, bad_line: Int? = none
  for x in 0..rng.below(6) {
    request = ["fill {x},0 9,9", "point {x},1", ""][rng.below(3)]
    line = request + ["", " ", "#", " # a note"][rng.below(4)]
    ending = ["\n", "\r\n", "\r", "\r\r\n", "\r \t\n", "\n\r"][rng.below(6)]
    input.add(line + ending)
    if request != "" {
      sent.push(parse_words(request.words().map(word => copy word)))
    }

    if is_mid_line and not line.is_blank() { bad_line = bad_line else number }
    if ending.has('\n') { number += 1 }
    is_mid_line = not ending.ends_with("\n")
  }

  read = parse_lines(input + "\n") catch e {
    expect e.number == bad_line
    return
  }

  expect read == sent
  expect bad_line is none
}

// Small stamps in a small block often meet at single points. Huge ones have the longest fractions.
table Scene | reach: Int    | size: Int     | count: Int {
  crumbs    | 3             | 1             | 12
  crowded   | 5             | 3             | 7
  huge      | 500_000_000   | 250_000_000   | 5
  whole     | 1_000_000_000 | 1_000_000_000 | 5
}

// The model's own points wouldn't fit their type over the whole range.
type ModeledScene = Scene where it != :whole

// Most of the stamps are caves in the block.
fn Scene.stamps(self, edit rng: random.Rng) -> List<Stamp> {
  inside = model.random_stamps(edit rng, @count, @reach, @size)
  [box(-@reach, -@reach, @reach, @reach)]
    + inside.map(one => Stamp { ..one, ground: if rng.below(4) == 0 { :solid } else { :empty } })
}

fn Scene.windows(self, edit rng: random.Rng) -> List<List<Position>> {
  [box(-@reach, -@reach, @reach, @reach).corners, model.random_corners(edit rng, @reach)]
}

fn pieces_in(branch: Tree, window: [Position]) -> List<Piece> {
  polygons.of(cropping.crop(branch, shape.polygon(window), no_pages))
}

test "an outline is the model's, byte for byte" (seed: u64, scene: ModeledScene) {
  var rng = random.new(seed)
  stamps = scene.stamps(edit rng)
  for window in scene.windows(edit rng) {
    expect describe_outline(pieces_in(stamped(stamps), window))
      == polygon_model.answer(stamps, window)
  }
}

// Up to eight of these triangles meet at a point, so loops touch and tie far more often.
test "the outline of a mesh with triangles carved out is the model's" (seed: u64) {
  var rng = random.new(seed), stamps: List<Stamp> = [box(0, 0, 6, 6)]
  for (x, y) in [(1, 1), (1, 3), (3, 1), (3, 3), (3, 5), (5, 3), (5, 5)] {
    rim = [(1, 0), (1, 1), (0, 1), (-1, 1), (-1, 0), (-1, -1), (0, -1), (1, -1), (1, 0)].map(
      ((dx, dy)) => at(x + dx, y + dy)
    )
    for index in 0..8 {
      corners: List<Position> = [at(x, y), rim[index], rim[index + 1]]
      if rng.below(3) == 0 { stamps.push(Stamp { corners, ground: :empty }) }
    }
  }

  window = stamps[0].corners
  expect describe_outline(pieces_in(stamped(stamps), window))
    == polygon_model.answer(stamps, window)
}

test "a point is solid just when it's in a piece and in none of its holes" (
  seed: u64,
  scene: Scene,
) {
  var rng = random.new(seed)
  stamps = scene.stamps(edit rng)
  for window in scene.windows(edit rng) {
    pieces = pieces_in(stamped(stamps), window)
    corners = pieces.flat_map(piece => piece.outer + piece.holes.flat_map(hole => hole))
    for point in corners + model.grid(3) {
      around = pieces.count(piece => {
        polygon_model.encloses(piece.outer, point)
          and not piece.holes.any(hole => polygon_model.encloses(hole, point))
      })

      expect around == if polygon_model.is_solid(stamps, window, point) { 1 } else { 0 }
    }
  }
}

fn triangles(stamp: Stamp) -> List<Stamp> {
  List.filled_by(stamp.corners.size - 2, index => {
    Stamp { ..stamp, corners: stamp.corners[index..index + 2] + stamp.corners.last_items(1) }
  })
}

test "other stamps and rebuilds give the same outline of the same ground" (
  seed: u64,
  scene: Scene,
) {
  var rng = random.new(seed)
  stamps = scene.stamps(edit rng)
  branch = stamped(stamps)
  rebuilt = if outline.of(branch, region.world()).is_empty() { branch } else { built(branch) }
  restamped = stamped(stamps.flat_map(stamp => triangles(stamp)))
  for window in scene.windows(edit rng) {
    expected = describe_outline(pieces_in(branch, window))
    expect describe_outline(pieces_in(rebuilt, window)) == expected
    expect describe_outline(pieces_in(restamped, window)) == expected
  }
}
