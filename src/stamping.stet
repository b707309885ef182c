// Clips a shape down the tree, and replaces the regions that it covers.
import ./plane { HalfPlane, Point }
import ./region { Region }
import ./shape { Shape }
import ./tree { Atlas, Ground, Link, Tree, join }

// A shape's part with more edges of its own is halved first, so that it doesn't make a long chain.
const max_chain = 12

// Opens the pages that an edge of the shape runs through, which has to be done before it's stamped.
// Those that it misses or wholly covers aren't read.
pub fn open_under<E>(take branch: Tree, part: Region, load: fn(Link) -> Tree fails E) -> Tree {
  claim every atlas: Atlas, point: Point {
    if succeeds and atlas.matches_reads() {
      atlas.ground(result, point) == atlas.ground(branch, point)
    }
  }

  if part.fills_cell() { return branch }
  match take branch {
    :leaf(:stored(link)) => open_under(tree.follow(link, load), part, load)
    :leaf(leaf) => :leaf(leaf)
    :split(split) => {
      (line, settled_height) = (split.line, split.settled_height)
      (front, back) = split.into_sides()
      new_front = if part.clip(line) is some(clipped) {
        open_under(front, clipped, load)
      } else {
        front
      }

      new_back = if part.clip(line.opposite()) is some(clipped) {
        open_under(back, clipped, load)
      } else {
        back
      }

      join(line, new_front, new_back, settled_height)
    }
  }
}

pub fn stamp(take tree: Tree, shape: Shape, ground: Ground) -> Tree {
  // The points that the shape covers get its ground, and no other point changes.
  claim every point: Point {
    result.at(point) == if shape.covers(point) { ground } else { (old tree).at(point) }
  }

  stamp_part(tree, shape.region, ground)
}

// `part` is the part of the shape that lies in this branch's cell.
pub fn stamp_part(take branch: Tree, part: Region, ground: Ground) -> Tree {
  claim every point: Point {
    if part.walls_contain(point) {
      result.at(point) == if part.contains(point) { ground } else { (old branch).at(point) }
    }
  }

  if part.fills_cell() { return :leaf(ground) }
  match take branch {
    :leaf(:stored(_)) => panic("`open_under` opens every page that's partly covered")
    :leaf(leaf) if leaf == ground => :leaf(leaf)
    :leaf(leaf) => {
      line = next_line(part)
      front = stamp_side(:leaf(leaf), line, part, ground)
      join(line, front, stamp_side(:leaf(leaf), line.opposite(), part, ground))
    }
    :split(split) => {
      (line, settled_height) = (split.line, split.settled_height)
      (front, back) = split.into_sides()
      new_front = stamp_side(front, line, part, ground)
      join(line, new_front, stamp_side(back, line.opposite(), part, ground), settled_height)
    }
  }
}

// Stamps the branch that lies on one side of a line.
fn stamp_side(take branch: Tree, side: HalfPlane, part: Region, ground: Ground) -> Tree {
  claim every point: Point {
    if part.walls_contain(point) and side.contains(point) {
      result.at(point) == if part.contains(point) { ground } else { (old branch).at(point) }
    }
  }

  if part.clip(side) is some(clipped) { stamp_part(branch, clipped, ground) } else { branch }
}

// The line that should next divide a leaf, when the part doesn't fill its cell.
fn next_line(part: Region) -> HalfPlane {
  var own = List<Size>()
  for index, edge in part.edges {
    if not edge.is_wall { own.push(index) }
  }

  if own.size <= max_chain { return part.edges[own[0]].half }
  plane.median(own.map(index => plane.right_of(part.corner(index))))
}
