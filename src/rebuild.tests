import random
import ./model { Stamp, at, box }
import ./samples { built, no_pages, row_of_blocks, stamped }
import ./shape
import ./stamping

test "a level that's built from left to right stays shallow, and keeps its ground" {
  stamps = row_of_blocks(300)
  var root = Tree.leaf(:empty), tally = Tally {}
  for stamp in stamps {
    root = stamping.stamp(root, shape.polygon(stamp.corners), stamp.ground)
    root = rebalance(root, region.world(), edit tally, no_pages)
    expect root.height() <= 2 * root.size().bit_width() + 6 and not root.has_lopsided()
  }

  expect tally.kept > 0 and tally.discarded == 0
  for x in -1..=900 {
    point = at(x, x % 4).point()
    expect root.locate(point) == model.ground_at(stamps, point)
  }
}

test "only the lopsided branch is rebuilt" {
  line = plane.left_of(at(-1, 0), at(-1, 1))
  even = stamped([box(-9, 0, -5, 1), box(-8, 0, -3, 1)])
  var tally = Tally {}
  root =
    rebalance(join(line, even, stamped(row_of_blocks(20))), region.world(), edit tally, no_pages)
  expect root is :split(split) and split.line == line and split.front == even
  expect tally.kept > 0
}

test "the builder's proposals are recognized as the same ground" (seed: u64, is_crowded: Bool) {
  var rng = random.new(seed)
  reach = if is_crowded { 4 } else { plane.max_coordinate }
  branch = stamped(model.random_stamps(edit rng, 10, reach, size: reach / 2) + [box(0, 0, 1, 1)])
  expect agree(branch, built(branch), region.world())
}

test "a shallower proposal is discarded if it differs by a sliver" {
  far = plane.max_coordinate
  sliver = Stamp { corners: [at(0, 9), at(far, far), at(far - 1, far - 1)], ground: :solid }
  branch = stamped(row_of_blocks(20) + [sliver])
  expect choose(branch, built(stamped(row_of_blocks(20))), region.world()) == branch
  expect choose(branch, built(branch), region.world()) == built(branch)
}

test "a proposal with the same ground is discarded if it's no shallower" {
  branch = stamped([box(0, 0, 2, 2)])
  other = stamped([Stamp { corners: [at(2, 2), at(0, 2), at(0, 0), at(2, 0)], ground: :solid }])
  expect other != branch and agree(branch, other, region.world())
  expect choose(branch, other, region.world()) == branch
}

test "a branch that couldn't be improved isn't tried again at once" {
  chain = stamped(row_of_blocks(20))
  expect chain.is_lopsided() and not tree.settled(chain).is_lopsided()
}

test "a curve too small for the builder to halve is left as it is" {
  // All the corners between these lines are within a billionth of a unit of the origin.
  var chain = Tree.leaf(:solid)
  for i in 0..60 {
    line = plane.HalfPlane { a: -1000 * i, b: i * i - 1_900_000_000, c: 1 }
    chain = join(line, chain, :leaf(:empty))
  }

  var tally = Tally {}
  root = rebalance(chain, region.world(), edit tally, no_pages)
  expect tally.discarded > 0 and not root.has_lopsided()
  expect agree(root, chain, region.world())
}
