// How a branch is written on a page.
//
// Each node is a tag and then its numbers, as varints. A line comes after its front and its back,
// so the top of the branch is last.
part proofs/nodes

import cursor
import leb128
import ./plane { HalfPlane, Offset, Step }
import ./tree { Link, Tree, join }

const empty_tag: u8 = 0
const solid_tag: u8 = 1
const format_1_link_tag: u8 = 2  // a link with no checksum
const line_tag: u8 = 3
const link_tag: u8 = 4

pub spec fn encoding(branch: Tree) -> List<u8> { parts(branch).flat_map(top_bytes) }

// Every branch within this one, in the order that their top nodes are written.
spec fn parts(branch: Tree) -> List<Tree> {
  if branch is :split(split) { parts(split.front) + parts(split.back) + [branch] } else { [branch] }
}

spec fn top_bytes(branch: Tree) -> List<u8> {
  match branch {
    :leaf(:empty) => [empty_tag]
    :leaf(:solid) => [solid_tag]
    :leaf(:stored(link)) => if link.checksum is some(sum) {
      [link_tag] + link_bytes(link) + leb128.signed_encoding(sum)
    } else {
      [format_1_link_tag] + link_bytes(link)
    }
    :split(split) =>
      [line_tag] + numbers_bytes(split.line.a, split.line.b, split.line.c, split.settled_height)
  }
}

spec fn link_bytes(link: Link) -> List<u8> {
  numbers_bytes(link.page, link.height, link.size, link.depth)
}

spec fn numbers_bytes(first: Int, second: Int, third: Int, fourth: Int) -> List<u8> {
  leb128.signed_encoding(first)
    + leb128.signed_encoding(second)
    + leb128.signed_encoding(third)
    + leb128.signed_encoding(fourth)
}

pub fn encode(branch: Tree) -> List<u8> {
  claim result == encoding(branch)

  var out = List<u8>()
  put_branch(edit out, branch)
  out
}

fn put_branch(edit out: List<u8>, branch: Tree) {
  claim out == old out + encoding(branch)

  if branch is :split(split) {
    put_branch(edit out, split.front)
    put_branch(edit out, split.back)
  }

  put_top(edit out, branch)
}

// How many bytes the top node of the branch takes.
pub fn top_size(branch: Tree) -> Size {
  claim result == top_bytes(branch).size

  var out = List<u8>()
  put_top(edit out, branch)
  out.size
}

fn put_top(edit out: List<u8>, branch: Tree) {
  claim out == old out + top_bytes(branch)

  match branch {
    :leaf(:empty) => out.push(empty_tag)
    :leaf(:solid) => out.push(solid_tag)
    :leaf(:stored(link)) => {
      out.push(if link.checksum is none { format_1_link_tag } else { link_tag })
      put_numbers(edit out, Int(link.page), Int(link.height), link.size, Int(link.depth))
      if link.checksum is some(sum) { leb128.put_signed(edit out, Int(sum)) }
    }
    :split(split) => {
      out.push(line_tag)
      put_numbers(edit out, split.line.a, split.line.b, split.line.c, Int(split.settled_height))
    }
  }
}

fn put_numbers(edit out: List<u8>, first: Int, second: Int, third: Int, fourth: Int) {
  claim out == old out + numbers_bytes(first, second, third, fourth)

  leb128.put_signed(edit out, first)
  leb128.put_signed(edit out, second)
  leb128.put_signed(edit out, third)
  leb128.put_signed(edit out, fourth)
}

// This is none unless the bytes are those of one branch, with at most `max_size` lines.
pub fn decode(contents: [u8], max_size: Size) -> Tree? {
  claim every branch: Tree {
    if contents == encoding(branch) and branch.size() <= max_size { result == branch }
  }

  var input = cursor.new(contents), stack = List<Tree>()
  spec var done = 0
  prove every branch: Tree { is_reading(branch, 0, encoding(branch), []) } by {
    starts_reading(branch)
  }

  while not input.is_at_end() {
    invariant every branch: Tree {
      if contents == encoding(branch) { is_reading(branch, done, input.rest, stack) }
    }

    prove every branch: Tree {
      if contents == encoding(branch) {
        done < parts(branch).size
          and comes_next(parts(branch)[done], input.rest, stack)
          and parts(branch)[done].size() <= branch.size()
      }
    }

    node = try (decode_node(edit input, edit stack) catch _ { none })
    if node.size() > max_size { return none }
    stack.push(node)
    spec done += 1
  }

  if stack.size == 1 { stack.pop() } else { none }
}

// A line takes its front and its back off the stack.
fn decode_node(edit input: cursor.Cursor, edit stack: List<Tree>) -> Tree? {
  claim every branch: Tree {
    if comes_next(branch, old input.rest, old stack) {
      succeeds
        and result == branch
        and old input.rest == top_bytes(branch) + input.rest
        and stack == without_sides(old stack, branch)
    }
  }

  match input.u8() {
    nodes.empty_tag => Tree.leaf(:empty)
    nodes.solid_tag => Tree.leaf(:solid)
    nodes.format_1_link_tag => Tree.leaf(:stored(try read_link(edit input)))
    nodes.link_tag => {
      link = try read_link(edit input)
      Tree.leaf(:stored(Link { ..link, checksum: try u32.of(read_number(edit input)) }))
    }
    nodes.line_tag => {
      (line, settled_height) = try read_line(edit input)
      back = try stack.pop()
      join(line, try stack.pop(), back, settled_height)
    }
    else => none
  }
}

// Reads all of a link but its checksum.
fn read_link(edit input: cursor.Cursor) -> Link? {
  claim every link: Link {
    if (old input.rest).starts_with(link_bytes(link)) {
      succeeds
        and result == Link { ..link, checksum: none }
        and old input.rest == link_bytes(link) + input.rest
    }
  }

  (page, height, size, depth) = read_numbers(edit input)
  Link {
    page: try u32.of(page),
    height: try u32.of(height),
    size: try Size.of(size),
    depth: try u32.of(depth),
  }
}

fn read_line(edit input: cursor.Cursor) -> (HalfPlane, u32)? {
  claim every line: HalfPlane, settled_height: u32 {
    bytes = numbers_bytes(line.a, line.b, line.c, settled_height)
    if (old input.rest).starts_with(bytes) {
      succeeds and result == (line, settled_height) and old input.rest == bytes + input.rest
    }
  }

  (a, b, c, settled_height) = read_numbers(edit input)
  if a == 0 and b == 0 { return none }
  (
    HalfPlane { a: try Step.of(a), b: try Step.of(b), c: try Offset.of(c) },
    try u32.of(settled_height),
  )
}

fn read_numbers(edit input: cursor.Cursor) -> (Int, Int, Int, Int) {
  claim every a: Int, b: Int, c: Int, d: Int {
    if (old input.rest).starts_with(numbers_bytes(a, b, c, d)) {
      succeeds
        and result == (a, b, c, d)
        and old input.rest == numbers_bytes(a, b, c, d) + input.rest
    }
  }

  (
    read_number(edit input),
    read_number(edit input),
    read_number(edit input),
    read_number(edit input),
  )
}

fn read_number(edit input: cursor.Cursor) -> Int {
  claim every number: Int {
    bytes = leb128.signed_encoding(number)
    if (old input.rest).starts_with(bytes) {
      succeeds and result == number and old input.rest == bytes + input.rest
    }
  }

  input.signed_varint()
}
