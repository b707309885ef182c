// Trees for tests to work on.
import ./model { Stamp }
import ./shape
import ./stamping
import ./tree { Link, Tree }

pub fn stamped(stamps: [Stamp]) -> Tree {
  var tree = Tree.leaf(:empty)
  for stamp in stamps {
    tree = stamping.stamp(tree, shape.polygon(stamp.corners), stamp.ground)
  }

  tree
}

pub fn no_pages(_link: Link) -> Tree { panic("these trees are wholly in memory") }
