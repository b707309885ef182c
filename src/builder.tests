import random
import ./model { Stamp, at, box }
import ./region
import ./samples { stamped }

fn built_from(stamps: [Stamp]) -> Tree { build(outline.of(stamped(stamps), region.world())) }

test "a tree that's built from an outline has the same ground" (seed: u64) {
  var rng = random.new(seed)
  stamps = model.random_stamps(edit rng, 8, reach: 4, size: 3) + [box(0, 0, 1, 1)]
  tree = built_from(stamps)
  for point in model.grid(5) { expect tree.locate(point) == model.ground_at(stamps, point) }
}

test "a row of blocks makes a shallow tree" {
  stamps = List.filled_by(100, i => box(3 * i, 0, 3 * i + 2, 1 + i % 3))
  expect stamped(stamps).height() >= 100
  expect built_from(stamps).height() <= 12
}

test "so does a round shape, even one that's smaller than a unit" {
  // Each stamp shaves off what's beyond ix + (1 + i * i)y = 1, which passes close to the origin.
  var stamps: List<Stamp> = [box(-9, -9, 9, 9)]
  for i in 2..=200 {
    b = 1 + i * i
    stamps.push(Stamp {
      corners: [at(-i - b, 1 + i), at(b - i, 1 - i), at(0, 1 + b)],
      ground: :empty,
    })
  }

  expect built_from(stamps).size() >= 200
  expect built_from(stamps).height() <= 14
}
