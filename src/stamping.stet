// Clips a shape down the tree, and replaces the regions that it covers.
import ./plane { HalfPlane, Point }
import ./region { Region }
import ./shape { Shape }
import ./tree { Ground, Tree, join }

// A piece with more edges of its own is halved first, so that it doesn't make a long chain.
const max_chain = 12

pub fn stamp(take tree: Tree, shape: Shape, ground: Ground) -> Tree {
  // The points that the shape covers get its ground, and no other point changes.
  claim every point: Point {
    result.at(point) == if shape.covers(point) { ground } else { (old tree).at(point) }
  }

  stamp_piece(tree, shape.region, ground)
}

// `piece` is the part of the shape that lies in this branch's cell.
fn stamp_piece(take branch: Tree, piece: Region, ground: Ground) -> Tree {
  claim every point: Point {
    if piece.walls_contain(point) {
      result.at(point) == if piece.contains(point) { ground } else { (old branch).at(point) }
    }
  }

  // With no edge of its own left, the piece fills the cell.
  if piece.edges.all(edge => edge.is_wall) { return :leaf(ground) }
  match take branch {
    :leaf(leaf) if leaf == ground => :leaf(leaf)
    :leaf(leaf) => stamp_sides(next_line(piece), :leaf(leaf), :leaf(leaf), piece, ground)
    :split(split) => {
      line = split.line
      (front, back) = split.into_sides()
      stamp_sides(line, front, back, piece, ground)
    }
  }
}

fn stamp_sides(
  line: HalfPlane,
  take front: Tree,
  take back: Tree,
  piece: Region,
  ground: Ground,
) -> Tree {
  claim every point: Point {
    if piece.walls_contain(point) {
      before = if line.contains(point) { (old front).at(point) } else { (old back).at(point) }
      result.at(point) == if piece.contains(point) { ground } else { before }
    }
  }

  new_front = if piece.clip(line) is some(part) { stamp_piece(front, part, ground) } else { front }
  new_back = if piece.clip(line.opposite()) is some(part) {
    stamp_piece(back, part, ground)
  } else {
    back
  }

  join(line, new_front, new_back)
}

// The line that should next divide a leaf which the piece partly covers.
fn next_line(piece: Region) -> HalfPlane {
  var own = List<Size>()
  for index, edge in piece.edges {
    if not edge.is_wall { own.push(index) }
  }

  if own.size <= max_chain { return piece.edges[own[0]].half }
  plane.median(own.map(index => plane.right_of(piece.corner(index))))
}
