// Packs a tree's nodes into pages, several hundred to each. A page holds a connected part of the
// tree.
import crc
import ./nodes
import ./page { Damage }
import ./plane { Point }
import ./tree { Atlas, Leaf, Link, Tree, join }

// No page but the root's holds less than this.
const min_fill = page.capacity / 8

// The top of a branch, the bytes that it takes, and the most pages that are read below it.
pub type Packed { pub readonly top: Tree, size: Int, depth: u32 }

// Whether the link to each page that has been saved stands for the branch that was put on it.
pub spec fn matches_saves(atlas: Atlas) -> Bool {
  every save(packed, _) returned link { atlas.leads_to(link, packed.top) }
}

// Whether these are the link and the page that `save` makes of the branch. `unpack` gives it back.
spec fn holds(link: Link, contents: [u8], branch: Tree) -> Bool {
  contents == nodes.encoding(branch)
    and link.checksum == crc.crc32c_of(0, contents)
    and link.height == branch.height()
    and link.size == branch.size()
    and branch is not :leaf(:stored(_))
}

// `add_page` saves a page's contents, and returns its number.
pub fn save<E>(packed: Packed, add_page: fn([u8]) -> page.Number fails E) -> Link {
  require packed.top is not :leaf(:stored(_))

  claim if succeeds {
    any write(contents, _) returned number {
      number == result.page and holds(result, contents, packed.top)
    }
  }

  contents = nodes.encode(packed.top)
  Link {
    page: write(contents, add_page),
    height: u32(packed.top.height()),
    size: packed.top.size(),
    depth: packed.depth + 1,
    checksum: crc.crc32c(0, contents),
  }
}

// Every page is saved through this, so that claims can name its contents.
fn write<E>(contents: [u8], add_page: fn([u8]) -> page.Number fails E) -> page.Number {
  add_page(contents)
}

// Returns the top of the branch, which fits on a page, and saves the rest.
pub fn pack<E>(take branch: Tree, add_page: fn([u8]) -> page.Number fails E) -> Packed {
  // Cutting a tree into pages doesn't change its ground.
  claim every atlas: Atlas, point: Point {
    if succeeds and matches_saves(atlas) {
      atlas.ground(result.top, point) == atlas.ground(branch, point)
    }
  }

  if branch is :leaf(leaf) { return pack_leaf(leaf) }
  line_size = nodes.top_size(branch)
  :split(split) = take branch else panic("a branch is a leaf or a split")
  (line, settled_height) = (split.line, split.settled_height)
  (whole_front, whole_back) = split.into_sides()
  spec sides = (whole_front, whole_back)
  var front = pack(whole_front, add_page), back = pack(whole_back, add_page)
  while side_to_move(front, back, page.capacity - line_size) is some(side) {
    invariant every atlas: Atlas, point: Point {
      if matches_saves(atlas) {
        atlas.ground(front.top, point) == atlas.ground(sides.0, point)
          and atlas.ground(back.top, point) == atlas.ground(sides.1, point)
      }
    }

    match side {
      :front => front = pack_leaf(:stored(save(front, add_page)))
      :back => back = pack_leaf(:stored(save(back, add_page)))
    }
  }

  (size, depth) = (front.size + back.size + line_size, max(front.depth, back.depth))
  Packed { top: join(line, take front.top, take back.top, settled_height), size, depth }
}

type Side = front | back

// Which side should move to a page of its own. Moving the shallower one adds nothing to the longest
// path, and leaves room for more of that path on this page, so it's done even if both would fit.
fn side_to_move(front: Packed, back: Packed, room: Int) -> Side? {
  if front.depth < back.depth and front.size >= min_fill { return :front }
  if back.depth < front.depth and back.size >= min_fill { return :back }
  if front.size + back.size <= room { return none }
  if front.size >= back.size { :front } else { :back }
}

fn pack_leaf(leaf: Leaf) -> Packed {
  top = Tree.leaf(leaf)
  Packed {
    top,
    size: nodes.top_size(top),
    depth: if leaf is :stored(link) { link.depth } else { 0 },
  }
}

// The branch on a page, which has to be the one that its link describes. So each link leads to a
// smaller branch, and links can't form a loop.
pub fn unpack(link: Link, contents: [u8]) -> Tree {
  // A page gives back the branch that was packed into it.
  claim every branch: Tree {
    if holds(link, contents, branch) { succeeds and result == branch }
  }

  // An older version of a page is refused, unless its checksum happens to be the same.
  claim if succeeds and link.checksum is some(sum) { sum == crc.crc32c(0, contents) }
  claim if succeeds { result.height() == link.height }

  if link.checksum is some(sum) and sum != crc.crc32c(0, contents) {
    fail Damage.bad_page(link.page)
  }

  branch = nodes.decode(contents, link.size) else fail Damage.bad_page(link.page)
  if branch is :leaf(:stored(_)) or branch.height() != link.height or branch.size() != link.size {
    fail Damage.bad_page(link.page)
  }

  branch
}
