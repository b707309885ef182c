// Clips a shape down the tree, and replaces the regions that it covers.
import ./plane { HalfPlane, Point }
import ./region { Region }
import ./shape { Shape }
import ./tree { Atlas, Ground, Link, Tree, join }

// A piece with more edges of its own is halved first, so that it doesn't make a long chain.
const max_chain = 12

// Opens the pages that an edge of the shape runs through, which has to be done before it's stamped.
// Those that it misses or wholly covers aren't read.
pub fn open_under<E>(take branch: Tree, piece: Region, load: fn(Link) -> Tree fails E) -> Tree {
  claim every atlas: Atlas, point: Point {
    if succeeds and atlas.matches_reads() {
      atlas.ground(result, point) == atlas.ground(branch, point)
    }
  }

  if piece.fills_cell() { return branch }
  match take branch {
    :leaf(:stored(link)) => open_under(tree.follow(link, load), piece, load)
    :leaf(leaf) => :leaf(leaf)
    :split(split) => {
      (line, settled_height) = (split.line, split.settled_height)
      (front, back) = split.into_sides()
      new_front = if piece.clip(line) is some(part) { open_under(front, part, load) } else { front }
      new_back = if piece.clip(line.opposite()) is some(part) {
        open_under(back, part, load)
      } else {
        back
      }

      join(line, new_front, new_back, settled_height)
    }
  }
}

pub fn stamp(take tree: Tree, shape: Shape, ground: Ground) -> Tree {
  // The points that the shape covers get its ground, and no other point changes.
  claim every point: Point {
    result.at(point) == if shape.covers(point) { ground } else { (old tree).at(point) }
  }

  stamp_piece(tree, shape.region, ground)
}

// `piece` is the part of the shape that lies in this branch's cell.
pub fn stamp_piece(take branch: Tree, piece: Region, ground: Ground) -> Tree {
  claim every point: Point {
    if piece.walls_contain(point) {
      result.at(point) == if piece.contains(point) { ground } else { (old branch).at(point) }
    }
  }

  if piece.fills_cell() { return :leaf(ground) }
  match take branch {
    :leaf(:stored(_)) => panic("`open_under` opens every page that's partly covered")
    :leaf(leaf) if leaf == ground => :leaf(leaf)
    :leaf(leaf) => {
      line = next_line(piece)
      front = stamp_side(:leaf(leaf), line, piece, ground)
      join(line, front, stamp_side(:leaf(leaf), line.opposite(), piece, ground))
    }
    :split(split) => {
      (line, settled_height) = (split.line, split.settled_height)
      (front, back) = split.into_sides()
      new_front = stamp_side(front, line, piece, ground)
      join(line, new_front, stamp_side(back, line.opposite(), piece, ground), settled_height)
    }
  }
}

// Stamps the branch that lies on one side of a line.
fn stamp_side(take branch: Tree, side: HalfPlane, piece: Region, ground: Ground) -> Tree {
  claim every point: Point {
    if piece.walls_contain(point) and side.contains(point) {
      result.at(point) == if piece.contains(point) { ground } else { (old branch).at(point) }
    }
  }

  if piece.clip(side) is some(part) { stamp_piece(branch, part, ground) } else { branch }
}

// The line that should next divide a leaf which the piece partly covers.
fn next_line(piece: Region) -> HalfPlane {
  var own = List<Size>()
  for index, edge in piece.edges {
    if not edge.is_wall { own.push(index) }
  }

  if own.size <= max_chain { return piece.edges[own[0]].half }
  plane.median(own.map(index => plane.right_of(piece.corner(index))))
}
