// How a branch is written on a page.
//
// Each node is a tag and then its numbers, as varints. A line comes after its front and its back,
// so the top of the branch is last.
import cursor
import leb128
import ./plane { HalfPlane, Offset, Step }
import ./tree { Link, Tree, join }

const empty_tag: u8 = 0
const solid_tag: u8 = 1
const old_link_tag: u8 = 2  // a link with no checksum
const line_tag: u8 = 3
const link_tag: u8 = 4

pub fn encode(branch: Tree) -> List<u8> {
  var out = List<u8>()
  put_branch(edit out, branch)
  out
}

fn put_branch(edit out: List<u8>, branch: Tree) {
  if branch is :split(split) {
    put_branch(edit out, split.front)
    put_branch(edit out, split.back)
  }

  put_top(edit out, branch)
}

// How many bytes the top node of the branch takes.
pub fn top_size(branch: Tree) -> Size {
  var out = List<u8>()
  put_top(edit out, branch)
  out.size
}

fn put_top(edit out: List<u8>, branch: Tree) {
  match branch {
    :leaf(:empty) => out.push(empty_tag)
    :leaf(:solid) => out.push(solid_tag)
    :leaf(:stored(link)) => {
      out.push(if link.checksum is none { old_link_tag } else { link_tag })
      put_numbers(edit out, Int(link.page), Int(link.height), link.size, Int(link.depth))
      if link.checksum is some(sum) { leb128.put_signed(edit out, Int(sum)) }
    }
    :split(split) => {
      out.push(line_tag)
      put_numbers(edit out, split.line.a, split.line.b, split.line.c, Int(split.settled_height))
    }
  }
}

fn put_numbers(edit out: List<u8>, first: Int, second: Int, third: Int, fourth: Int) {
  leb128.put_signed(edit out, first)
  leb128.put_signed(edit out, second)
  leb128.put_signed(edit out, third)
  leb128.put_signed(edit out, fourth)
}

// This is none unless the bytes are those of one branch, with at most `max_size` lines.
pub fn decode(contents: [u8], max_size: Size) -> Tree? {
  var input = cursor.new(contents), stack = List<Tree>()
  while not input.is_at_end() {
    node = try (decode_node(edit input, edit stack) catch _ { none })
    if node.size() > max_size { return none }
    stack.push(node)
  }

  if stack.size == 1 { stack.pop() } else { none }
}

fn decode_node(edit input: cursor.Cursor, edit stack: List<Tree>) -> Tree? {
  tag = input.u8()
  match tag {
    nodes.empty_tag => Tree.leaf(:empty)
    nodes.solid_tag => Tree.leaf(:solid)
    nodes.link_tag | nodes.old_link_tag => {
      number = try u32.of(input.signed_varint())
      height = try u32.of(input.signed_varint())
      size = try Size.of(input.signed_varint())
      depth = try u32.of(input.signed_varint())
      checksum: u32? = if tag == link_tag { try u32.of(input.signed_varint()) } else { none }
      Tree.leaf(:stored(Link { page: number, height, size, depth, checksum }))
    }
    nodes.line_tag => {
      a = try Step.of(input.signed_varint())
      b = try Step.of(input.signed_varint())
      c = try Offset.of(input.signed_varint())
      settled_height = try u32.of(input.signed_varint())
      back = try stack.pop()
      front = try stack.pop()
      if a == 0 and b == 0 {
        none
      } else {
        join(HalfPlane { a, b, c }, front, back, settled_height)
      }
    }
    else => none
  }
}
