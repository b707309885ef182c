// Trees for tests to work on.
import ./model { Stamp }
import ./shape
import ./stamping
import ./tree { Tree }

pub fn stamped(stamps: [Stamp]) -> Tree {
  var tree = Tree.leaf(:empty)
  for stamp in stamps {
    tree = stamping.stamp(tree, shape.polygon(stamp.corners), stamp.ground)
  }

  tree
}
