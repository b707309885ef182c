// Packs a tree's nodes into pages, several hundred to each.
//
// A page holds a connected part of the tree. Each node is a tag and then its numbers, as varints. A
// line comes after its front and its back, so the top of the page's branch is last.
import cursor
import leb128
import ./page { Damage }
import ./plane { HalfPlane, Offset, Step }
import ./tree { Leaf, Link, Split, Tree, join }

const empty_tag: u8 = 0
const solid_tag: u8 = 1
const link_tag: u8 = 2
const line_tag: u8 = 3

// `add_page` saves a page's contents, and returns its number.
pub fn store<E>(root: Tree, add_page: fn([u8]) -> page.Number fails E) -> Link {
  if root is :leaf(:stored(link)) { return link }
  link_to(root, add_page(pack(root, add_page)))
}

fn link_to(branch: Tree, number: page.Number) -> Link {
  Link { page: number, height: u32(branch.height()), size: branch.size() }
}

// Returns as much of the top of the branch as fits on a page. When the two sides don't fit
// together, the larger moves to a page of its own, so every page but the root's is about half full
// or more.
fn pack<E>(branch: Tree, add_page: fn([u8]) -> page.Number fails E) -> List<u8> {
  match branch {
    :leaf(leaf) => encode_leaf(leaf)
    :split(split) => {
      var front = pack(split.front, add_page), back = pack(split.back, add_page)
      line = encode_line(split)
      while front.size + back.size + line.size > page.capacity {
        if front.size >= back.size {
          front = encode_leaf(:stored(link_to(split.front, add_page(front))))
        } else {
          back = encode_leaf(:stored(link_to(split.back, add_page(back))))
        }
      }

      front + back + line
    }
  }
}

fn encode_leaf(leaf: Leaf) -> List<u8> {
  match leaf {
    :empty => [empty_tag]
    :solid => [solid_tag]
    :stored(link) => encode(link_tag, [Int(link.page), Int(link.height), link.size])
  }
}

fn encode_line(split: Split) -> List<u8> {
  encode(line_tag, [split.line.a, split.line.b, split.line.c, Int(split.settled_height)])
}

fn encode(tag: u8, numbers: [Int]) -> List<u8> {
  var out: List<u8> = [tag]
  for number in numbers { leb128.put_signed(edit out, number) }
  out
}

// The branch on a page, which has to be the one that its link describes. So each link leads to a
// smaller branch, and links can't form a loop.
pub fn unpack(link: Link, contents: [u8]) -> Tree {
  branch = decode(contents, link.size) else fail Damage.bad_page(link.page)
  if branch is :leaf(:stored(_)) or branch.height() != link.height or branch.size() != link.size {
    fail Damage.bad_page(link.page)
  }

  branch
}

fn decode(contents: [u8], max_size: Size) -> Tree? {
  var input = cursor.new(contents), stack = List<Tree>()
  while not input.is_at_end() {
    node = try (decode_node(edit input, edit stack) catch _ { none })
    if node.size() > max_size { return none }
    stack.push(node)
  }

  if stack.size == 1 { stack.pop() } else { none }
}

fn decode_node(edit input: cursor.Cursor, edit stack: List<Tree>) -> Tree? {
  match input.u8() {
    packing.empty_tag => Tree.leaf(:empty)
    packing.solid_tag => Tree.leaf(:solid)
    packing.link_tag => {
      number = try u32.of(input.signed_varint())
      height = try u32.of(input.signed_varint())
      size = try Size.of(input.signed_varint())
      Tree.leaf(:stored(Link { page: number, height, size }))
    }
    packing.line_tag => {
      a = try Step.of(input.signed_varint())
      b = try Step.of(input.signed_varint())
      c = try Offset.of(input.signed_varint())
      settled_height = try u32.of(input.signed_varint())
      back = try stack.pop()
      front = try stack.pop()
      if a == 0 and b == 0 {
        none
      } else {
        join(HalfPlane { a, b, c }, front, back, settled_height)
      }
    }
    else => none
  }
}
