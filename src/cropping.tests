import random
import ./model { at, box }
import ./samples { no_pages, stamped }

fn expect_lines_cross(branch: Tree, cell: Region) {
  :split(split) = branch else return
  expect not cell.is_inside(split.line) and not cell.is_inside(split.line.opposite())
  expect_lines_cross(split.front, cell.cut(split.line))
  expect_lines_cross(split.back, cell.cut(split.line.opposite()))
}

test "a crop has the ground inside its window, and no other" (seed: u64) {
  var rng = random.new(seed)
  stamps = model.random_stamps(edit rng, 8, reach: 4, size: 3)
  window = model.random_corners(edit rng, 4)
  cropped = crop(stamped(stamps), shape.polygon(window), no_pages)
  expect_lines_cross(cropped, region.world())
  for point in model.grid(5) {
    expect cropped.locate(point)
      == if model.covers(window, point) { model.ground_at(stamps, point) } else { :empty }
  }
}

test "ground that only touches the window leaves nothing" {
  window = shape.box(each(at(2, 0), at(2, 2)), at(5, 5))
  expect crop(stamped([box(0, 0, 2, 2)]), window, no_pages) == :leaf(:empty)
}

test "a page that only touches the window isn't read" {
  link = Link { page: 1, height: 1, size: 1, depth: 1 }
  branch = join(plane.left_of(at(0, 0), at(0, 1)), :leaf(:stored(link)), :leaf(:solid))
  expect crop(branch, shape.box(at(0, 0), at(2, 2)), no_pages) == stamped([box(0, 0, 2, 2)])
}
