// Packs a tree's nodes into pages, several hundred to each.
//
// A page holds a connected part of the tree. Each node is a tag and then its numbers, as varints. A
// line comes after its front and its back, so the top of the page's branch is last.
import crc
import cursor
import leb128
import ./page { Damage }
import ./plane { HalfPlane, Offset, Step }
import ./tree { Leaf, Link, Split, Tree, join }

const empty_tag: u8 = 0
const solid_tag: u8 = 1
const old_link_tag: u8 = 2  // a link with no checksum
const line_tag: u8 = 3
const link_tag: u8 = 4

// No page but the root's holds less than this.
const min_fill = page.capacity / 8

// The top of a branch, and the most pages that are read below it.
pub type Packed { nodes: List<u8>, depth: u32 }

// `add_page` saves a page's contents, and returns its number.
pub fn save<E>(branch: Tree, top: Packed, add_page: fn([u8]) -> page.Number fails E) -> Link {
  Link {
    page: add_page(top.nodes),
    height: u32(branch.height()),
    size: branch.size(),
    depth: top.depth + 1,
    checksum: crc.crc32c(0, top.nodes),
  }
}

// Returns the top of the branch, which fits on a page, and saves the rest.
pub fn pack<E>(branch: Tree, add_page: fn([u8]) -> page.Number fails E) -> Packed {
  match branch {
    :leaf(leaf) => pack_leaf(leaf)
    :split(split) => {
      var front = pack(split.front, add_page), back = pack(split.back, add_page)
      line = encode_line(split)
      while side_to_move(front, back, page.capacity - line.size) is some(side) {
        match side {
          :front => front = pack_leaf(:stored(save(split.front, front, add_page)))
          :back => back = pack_leaf(:stored(save(split.back, back, add_page)))
        }
      }

      Packed { nodes: front.nodes + back.nodes + line, depth: max(front.depth, back.depth) }
    }
  }
}

type Side = front | back

// Which side should move to a page of its own. Moving the shallower one adds nothing to the longest
// path, and leaves room for more of that path on this page, so it's done even if both would fit.
fn side_to_move(front: Packed, back: Packed, room: Int) -> Side? {
  if front.depth < back.depth and front.nodes.size >= min_fill { return :front }
  if back.depth < front.depth and back.nodes.size >= min_fill { return :back }
  if front.nodes.size + back.nodes.size <= room { return none }
  if front.nodes.size >= back.nodes.size { :front } else { :back }
}

fn pack_leaf(leaf: Leaf) -> Packed {
  Packed { nodes: encode_leaf(leaf), depth: if leaf is :stored(link) { link.depth } else { 0 } }
}

fn encode_leaf(leaf: Leaf) -> List<u8> {
  match leaf {
    :empty => [empty_tag]
    :solid => [solid_tag]
    :stored(Link { page: number, height, size, depth, checksum }) => if checksum is some(sum) {
      encode(link_tag, [Int(number), Int(height), size, Int(depth), Int(sum)])
    } else {
      encode(old_link_tag, [Int(number), Int(height), size, Int(depth)])
    }
  }
}

fn encode_line(split: Split) -> List<u8> {
  encode(line_tag, [split.line.a, split.line.b, split.line.c, Int(split.settled_height)])
}

fn encode(tag: u8, numbers: [Int]) -> List<u8> {
  var out: List<u8> = [tag]
  for number in numbers { leb128.put_signed(edit out, number) }
  out
}

// The branch on a page, which has to be the one that its link describes. So each link leads to a
// smaller branch, and links can't form a loop.
pub fn unpack(link: Link, contents: [u8]) -> Tree {
  // An older version of a page is refused, unless its checksum happens to be the same.
  claim if succeeds and link.checksum is some(sum) { sum == crc.crc32c(0, contents) }

  if link.checksum is some(sum) and sum != crc.crc32c(0, contents) {
    fail Damage.bad_page(link.page)
  }

  branch = decode(contents, link.size) else fail Damage.bad_page(link.page)
  if branch is :leaf(:stored(_)) or branch.height() != link.height or branch.size() != link.size {
    fail Damage.bad_page(link.page)
  }

  branch
}

fn decode(contents: [u8], max_size: Size) -> Tree? {
  var input = cursor.new(contents), stack = List<Tree>()
  while not input.is_at_end() {
    node = try (decode_node(edit input, edit stack) catch _ { none })
    if node.size() > max_size { return none }
    stack.push(node)
  }

  if stack.size == 1 { stack.pop() } else { none }
}

fn decode_node(edit input: cursor.Cursor, edit stack: List<Tree>) -> Tree? {
  tag = input.u8()
  match tag {
    packing.empty_tag => Tree.leaf(:empty)
    packing.solid_tag => Tree.leaf(:solid)
    packing.link_tag | packing.old_link_tag => {
      number = try u32.of(input.signed_varint())
      height = try u32.of(input.signed_varint())
      size = try Size.of(input.signed_varint())
      depth = try u32.of(input.signed_varint())
      checksum: u32? = if tag == link_tag { try u32.of(input.signed_varint()) } else { none }
      Tree.leaf(:stored(Link { page: number, height, size, depth, checksum }))
    }
    packing.line_tag => {
      a = try Step.of(input.signed_varint())
      b = try Step.of(input.signed_varint())
      c = try Offset.of(input.signed_varint())
      settled_height = try u32.of(input.signed_varint())
      back = try stack.pop()
      front = try stack.pop()
      if a == 0 and b == 0 {
        none
      } else {
        join(HalfPlane { a, b, c }, front, back, settled_height)
      }
    }
    else => none
  }
}
