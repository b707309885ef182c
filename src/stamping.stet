// Clips a shape down the tree, and replaces the regions that it covers.
import ./plane { HalfPlane, Point }
import ./region { Region }
import ./shape { Shape }
import ./tree { Ground, Tree, join }

// A piece with more edges of its own is halved first, so that it doesn't make a long chain.
const max_chain = 12

pub fn stamp(take tree: Tree, shape: Shape, ground: Ground) -> Tree {
  // The points that the shape covers get its ground, and no other point changes.
  claim every point: Point {
    result.at(point) == if shape.covers(point) { ground } else { (old tree).at(point) }
  }

  stamp_piece(tree, shape.region, ground)
}

// `piece` is the part of the shape that lies in this branch's cell.
fn stamp_piece(take branch: Tree, piece: Region, ground: Ground) -> Tree {
  claim every point: Point {
    if piece.walls_contain(point) {
      result.at(point) == if piece.contains(point) { ground } else { (old branch).at(point) }
    }
  }

  // With no edge of its own left, the piece fills the cell.
  if piece.edges.all(edge => edge.is_wall) { return :leaf(ground) }
  match take branch {
    :leaf(leaf) if leaf == ground => :leaf(leaf)
    :leaf(leaf) => {
      line = next_line(piece)
      front = stamp_side(:leaf(leaf), line, piece, ground)
      join(line, front, stamp_side(:leaf(leaf), line.opposite(), piece, ground))
    }
    :split(split) => {
      (line, settled_height) = (split.line, split.settled_height)
      (front, back) = split.into_sides()
      new_front = stamp_side(front, line, piece, ground)
      join(line, new_front, stamp_side(back, line.opposite(), piece, ground), settled_height)
    }
  }
}

// Stamps the branch that lies on one side of a line.
fn stamp_side(take branch: Tree, side: HalfPlane, piece: Region, ground: Ground) -> Tree {
  claim every point: Point {
    if piece.walls_contain(point) and side.contains(point) {
      result.at(point) == if piece.contains(point) { ground } else { (old branch).at(point) }
    }
  }

  if piece.clip(side) is some(part) { stamp_piece(branch, part, ground) } else { branch }
}

// The line that should next divide a leaf which the piece partly covers.
fn next_line(piece: Region) -> HalfPlane {
  var own = List<Size>()
  for index, edge in piece.edges {
    if not edge.is_wall { own.push(index) }
  }

  if own.size <= max_chain { return piece.edges[own[0]].half }
  plane.median(own.map(index => plane.right_of(piece.corner(index))))
}
