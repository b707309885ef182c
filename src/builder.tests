import random
import ./model { Stamp, at, box }
import ./samples { built, row_of_blocks, stamped }

test "a tree that's built from a boundary has the same ground" (seed: u64) {
  var rng = random.new(seed)
  stamps = model.random_stamps(edit rng, 8, reach: 4, size: 3) + [box(0, 0, 1, 1)]
  tree = built(stamped(stamps))
  for point in model.grid(5) { expect tree.locate(point) == model.ground_at(stamps, point) }
}

test "a row of blocks makes a shallow tree" {
  stamps = row_of_blocks(100)
  expect stamped(stamps).height() >= 100
  expect built(stamped(stamps)).height() <= 12
}

test "so does a round shape, even one that's smaller than a unit" {
  // Each stamp shaves off what's beyond ix + (1 + i * i)y = 1, which passes close to the origin.
  var stamps: List<Stamp> = [box(-9, -9, 9, 9)]
  for i in 2..=200 {
    b = 1 + i * i
    stamps.push(Stamp {
      corners: [at(-i - b, 1 + i), at(b - i, 1 - i), at(0, 1 + b)],
      ground: :empty,
    })
  }

  expect built(stamped(stamps)).size() >= 200
  expect built(stamped(stamps)).height() <= 14
}
