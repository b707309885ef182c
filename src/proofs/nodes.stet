// Why decoding a branch's bytes gives the branch.
part of nodes

// Whether the front and the back of the branch, if it has them, are on top of the stack.
spec fn has_sides(stack: [Tree], branch: Tree) -> Bool {
  :split(split) = branch else return true
  stack.size >= 2 and stack[stack.size - 2] == split.front and stack[stack.size - 1] == split.back
}

spec fn comes_next(branch: Tree, rest: [u8], stack: [Tree]) -> Bool {
  rest.starts_with(top_bytes(branch)) and has_sides(stack, branch)
}

spec fn without_sides(stack: [Tree], branch: Tree) -> List<Tree> {
  if branch is :split(_) and stack.size >= 2 { stack[..stack.size - 2] } else { stack }
}

// Whether each of the parts in turn finds its sides on the stack, and they leave just `goal` there.
spec fn builds(pending: [Tree], stack: [Tree], goal: Tree) -> Bool {
  next = pending.first() else return stack == [goal]
  has_sides(stack, next)
    and next.size() <= goal.size()
    and builds(pending[1..], without_sides(stack, next) + [next], goal)
}

// The state of a decoder that has read `done` of the branch's nodes.
spec fn is_reading(branch: Tree, done: Int, rest: [u8], stack: [Tree]) -> Bool {
  0 <= done <= parts(branch).size
    and rest == parts(branch)[done..].flat_map(top_bytes)
    and builds(parts(branch)[done..], stack, branch)
}

proof fn starts_reading(branch: Tree) {
  claim is_reading(branch, 0, encoding(branch), [])

  builds_branch(branch, [], [], branch)
}

// Reading all the parts of a branch puts that branch on the stack.
proof fn builds_branch(branch: Tree, later: [Tree], stack: [Tree], goal: Tree) {
  require branch.size() <= goal.size(), builds(later, stack + [branch], goal)
  claim builds(parts(branch) + later, stack, goal)

  if branch is :split(split) {
    builds_branch(split.back, [branch] + later, stack + [split.front], goal)
    builds_branch(split.front, parts(split.back) + ([branch] + later), stack, goal)
  }
}
