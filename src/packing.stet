// Packs a tree's nodes into pages, several hundred to each. A page holds a connected part of the
// tree.
import crc
import ./nodes
import ./page { Damage }
import ./tree { Leaf, Link, Tree, join }

// No page but the root's holds less than this.
const min_fill = page.capacity / 8

// The top of a branch, the bytes that it takes, and the most pages that are read below it.
pub type Packed { pub readonly top: Tree, size: Int, depth: u32 }

// `add_page` saves a page's contents, and returns its number.
pub fn save<E>(packed: Packed, add_page: fn([u8]) -> page.Number fails E) -> Link {
  contents = nodes.encode(packed.top)
  Link {
    page: add_page(contents),
    height: u32(packed.top.height()),
    size: packed.top.size(),
    depth: packed.depth + 1,
    checksum: crc.crc32c(0, contents),
  }
}

// Returns the top of the branch, which fits on a page, and saves the rest.
pub fn pack<E>(take branch: Tree, add_page: fn([u8]) -> page.Number fails E) -> Packed {
  if branch is :leaf(leaf) { return pack_leaf(leaf) }
  line_size = nodes.top_size(branch)
  :split(split) = take branch else panic("a branch is a leaf or a split")
  (line, settled_height) = (split.line, split.settled_height)
  (whole_front, whole_back) = split.into_sides()
  var front = pack(whole_front, add_page), back = pack(whole_back, add_page)
  while side_to_move(front, back, page.capacity - line_size) is some(side) {
    match side {
      :front => front = pack_leaf(:stored(save(front, add_page)))
      :back => back = pack_leaf(:stored(save(back, add_page)))
    }
  }

  (size, depth) = (front.size + back.size + line_size, max(front.depth, back.depth))
  Packed { top: join(line, take front.top, take back.top, settled_height), size, depth }
}

type Side = front | back

// Which side should move to a page of its own. Moving the shallower one adds nothing to the longest
// path, and leaves room for more of that path on this page, so it's done even if both would fit.
fn side_to_move(front: Packed, back: Packed, room: Int) -> Side? {
  if front.depth < back.depth and front.size >= min_fill { return :front }
  if back.depth < front.depth and back.size >= min_fill { return :back }
  if front.size + back.size <= room { return none }
  if front.size >= back.size { :front } else { :back }
}

fn pack_leaf(leaf: Leaf) -> Packed {
  top = Tree.leaf(leaf)
  Packed {
    top,
    size: nodes.top_size(top),
    depth: if leaf is :stored(link) { link.depth } else { 0 },
  }
}

// The branch on a page, which has to be the one that its link describes. So each link leads to a
// smaller branch, and links can't form a loop.
pub fn unpack(link: Link, contents: [u8]) -> Tree {
  // An older version of a page is refused, unless its checksum happens to be the same.
  claim if succeeds and link.checksum is some(sum) { sum == crc.crc32c(0, contents) }

  if link.checksum is some(sum) and sum != crc.crc32c(0, contents) {
    fail Damage.bad_page(link.page)
  }

  branch = nodes.decode(contents, link.size) else fail Damage.bad_page(link.page)
  if branch is :leaf(:stored(_)) or branch.height() != link.height or branch.size() != link.size {
    fail Damage.bad_page(link.page)
  }

  branch
}
