type Contents = List<u8> where it.size <= capacity

test "a page gives back its contents" (number: Number, kind: Kind, contents: Contents) {
  expect unseal(number, kind, seal(number, kind, contents)) == contents
}

test "a full page fits" {
  contents = List.filled(capacity, u8(7))
  expect unseal(1, :nodes, seal(1, :nodes, contents)) == contents
}

test "a change to any byte is noticed" {
  var image = seal(3, :nodes, "ground")
  for at in 0..size {
    image[at] ^= 0x10
    expect unseal(3, :nodes, image) fails :bad_page(3)
    image[at] ^= 0x10
  }
}

test "a page that's blank, out of place or of another kind is refused" {
  expect unseal(0, :header, List.filled(size, u8(0))) fails :bad_page(0)
  expect unseal(4, :nodes, seal(3, :nodes, "ground")) fails :bad_page(4)
  expect unseal(3, :free_list, seal(3, :nodes, "ground")) fails :bad_page(3)
}
