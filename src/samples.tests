// Stamps and trees for tests to work on.
import ./builder
import ./model { Stamp, box }
import ./boundary
import ./region
import ./shape
import ./stamping
import ./tree { Link, Tree }

// Stamped in this order, they make a tree that's one long chain.
pub fn row_of_blocks(count: Size) -> List<Stamp> {
  List.filled_by(count, i => box(3 * i, 0, 3 * i + 2, 1 + i % 3))
}

// The stamp as a batch's line or, given a level, as a command's arguments.
pub fn stamp_command(stamp: Stamp, level: Str? = none) -> Text {
  verb = if stamp.ground == :solid { "fill" } else { "carve" }
  corners = stamp.corners.map(corner => "{corner.x},{corner.y}").join(" ")
  if level is some(folder) { "{verb} {folder} {corners}" } else { "{verb} {corners}" }
}

pub fn stamped(stamps: [Stamp]) -> Tree {
  var tree = Tree.leaf(:empty)
  for stamp in stamps {
    tree = stamping.stamp(tree, shape.polygon(stamp.corners), stamp.ground)
  }

  tree
}

// What the builder proposes in place of a whole tree.
pub fn built(branch: Tree) -> Tree { builder.build(boundary.of(branch, region.world())) }

pub fn no_pages(_link: Link) -> Tree { panic("these trees are wholly in memory") }
