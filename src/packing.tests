import random
import ./model { at, box }
import ./samples { stamped }
import ./shape
import ./stamping
import ./plane

// Pages in memory, numbered from 0.
data Shelf { pages: List<List<u8>> = [], reads: Int = 0 }

fn Shelf.add(edit self, contents: [u8]) -> page.Number {
  @pages.push(contents)
  u32(@pages.size - 1)
}

fn Shelf.store(edit self, root: Tree) -> Link {
  top = pack(root, contents => @add(contents))
  save(top, contents => @add(contents))
}

fn Shelf.load(edit self, link: Link) -> Tree {
  @reads += 1
  unpack(link, @pages[link.page])
}

fn large_tree(seed: u64, reach: Int) -> Tree {
  var rng = random.new(seed)
  stamped(model.random_stamps(edit rng, 600, reach, size: reach / 20))
}

test "a tree comes back from its pages as it was, and none is nearly bare" {
  root = tree.settled(large_tree(each(1, 2), each(1000, plane.max_coordinate)))
  var shelf = Shelf {}
  link = shelf.store(root)
  expect tree.open_all(:leaf(:stored(link)), below => shelf.load(below)) == root
  expect shelf.pages.size >= 5
  for contents in shelf.pages[..link.page] { expect 500 <= contents.size <= page.capacity }
}

test "a small stamp opens few pages, and gives the same tree as if all were open" {
  root = large_tree(1, plane.max_coordinate)
  var shelf = Shelf {}
  stored = Tree.leaf(:stored(shelf.store(root)))
  small = shape.box(at(0, 0), at(9, 9))
  opened = stamping.open_under(stored, small.region, link => shelf.load(link))
  expect shelf.reads * 3 <= shelf.pages.size

  changed = stamping.stamp(opened, small, :solid)
  expect tree.open_all(changed, link => shelf.load(link)) == stamping.stamp(root, small, :solid)
}

test "a page that isn't the branch that its link describes is refused" {
  var shelf = Shelf {}
  link = shelf.store(stamped([box(0, 0, 2, 2)]))
  expect shelf.load(Link { ..link, height: 3 }) fails :bad_page(0)
  expect shelf.load(Link { ..link, size: 5 }) fails :bad_page(0)
  expect unpack(
    Link { ..link, checksum: none },
    nodes.encode(:leaf(:stored(link))),
  ) fails :bad_page(0)

  // This branch has the same height and size.
  other = shelf.store(stamped([box(5, 5, 7, 7)]))
  expect unpack(link, shelf.pages[other.page]) fails :bad_page(0)
}

test "a page with any byte changed, or cut short, doesn't cause a panic" (position: u8, byte: u8?) {
  var shelf = Shelf {}
  link = shelf.store(stamped([box(0, 0, 2, 2), box(1, 1, 900, 70_000)]))
  edit contents = shelf.pages[0]
  index = Int(position) % contents.size
  if byte is some(other) { contents[index] = other } else { contents.truncate(index) }

  // With no checksum to stop them, the bytes get as far as the decoder.
  _ = shelf.load(Link { ..link, checksum: none }) catch e { expect e == :bad_page(0) }
}

test "a long path stays on few pages, though large branches hang from it" {
  var rng = random.new(1), root = Tree.leaf(:empty)
  side = stamped(model.random_stamps(edit rng, 40, reach: 1000, size: 100))
  for x in 0..60 { root = join(plane.left_of(at(x, 0), at(x, 1)), root, side) }
  var shelf = Shelf {}
  expect shelf.store(root).depth == 2 and shelf.pages.size >= 30
}
