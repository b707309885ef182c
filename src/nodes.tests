// Levels on disk depend on these bytes, so they're written out by hand.
test "the format of each kind of node" {
  link = Link { page: 7, height: 2, size: 64, depth: 1 }
  line = HalfPlane { a: 1, b: -1, c: 200 }
  (branch, bytes) = each(
    (join(line, :leaf(:solid), :leaf(:empty), 5), copy [u8(1), 0, 3, 1, 0x7f, 0xc8, 1, 5][..]),
    (Tree.leaf(:stored(link)), copy [u8(2), 7, 2, 0xc0, 0, 1][..]),
    (Tree.leaf(:stored(Link { ..link, checksum: 9 })), copy [u8(4), 7, 2, 0xc0, 0, 1, 9][..]),
  )

  expect encode(branch) == bytes and decode(bytes, 64) == branch
}

test "bytes that aren't one branch of the right size are refused" {
  expect decode([], 9) is none
  expect decode([0, 1], 9) is none
  expect decode([5], 9) is none
  expect decode([1, 3, 1, 0, 0, 0], 9) is none
  expect decode([1, 0, 3, 0, 0, 0, 0], 9) is none
  expect decode([1, 0, 3, 1, 0, 0, 0], 0) is none
}
