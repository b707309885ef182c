import random
import ./model { Stamp, at }
import ./samples { stamped }

test "each point is what the last stamp over it made it" (seed: u64) {
  var rng = random.new(seed)
  stamps = model.random_stamps(edit rng, 8, reach: 4, size: 3)
  tree = stamped(stamps)
  for point in model.grid(5) { expect tree.locate(point) == model.ground_at(stamps, point) }
}

test "the same holds at the corners of stamps as large as the level" (seed: u64) {
  var rng = random.new(seed)
  stamps = model.random_stamps(edit rng, 8, plane.max_coordinate, plane.max_coordinate)
  tree = stamped(stamps)
  for point in stamps.flat_map(one => one.corners.map(corner => corner.point())) {
    expect tree.locate(point) == model.ground_at(stamps, point)
  }
}

test "carving out all that was filled collapses the tree to one leaf" (seed: u64) {
  var rng = random.new(seed)
  stamps = model.random_stamps(edit rng, 6, reach: 6, size: 4)
  expect stamped(stamps + stamps.map(one => Stamp { ..one, ground: :empty })) == :leaf(:empty)
}

test "filling in all that was carved leaves only the lines of the block" (seed: u64) {
  var rng = random.new(seed)
  block: List<Stamp> = [model.box(-9, -9, 9, 9)]
  stamps = model.random_stamps(edit rng, 6, reach: 6, size: 4)
  refills = stamps.map(one => Stamp { ..one, ground: :solid })
  expect stamped(block + stamps + refills) == stamped(block)
}

test "stamping the same shape again adds no line" (seed: u64) {
  var rng = random.new(seed)
  stamps = model.random_stamps(edit rng, 6, reach: 6, size: 4)
  expect stamped(stamps + stamps.last_items(1)) == stamped(stamps)
}

test "a shape with many corners doesn't make a long chain" {
  stamps = [
    Stamp {
      corners: List.filled_by(1001, i => at(i - 500, (i - 500) * (i - 500))),
      ground: :solid,
    },
  ]
  tree = stamped(stamps)
  expect tree.height() <= 20
  for point in model.grid(5) { expect tree.locate(point) == model.ground_at(stamps, point) }
}
