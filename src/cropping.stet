// Copies the ground that's inside a window out of the tree.
import ./plane { Point }
import ./region { Region }
import ./shape { Shape }
import ./stamping
import ./tree { Atlas, Link, Tree, join }

// The result has no links, and each of its lines crosses its cell. Only the pages whose cells
// overlap the window are read.
pub fn crop<E>(branch: Tree, window: Shape, load: fn(Link) -> Tree fails E) -> Tree {
  // The ground inside the window is as it was, and everything outside it is empty.
  claim every atlas: Atlas, point: Point {
    if succeeds and atlas.matches_reads() {
      result.at(point) == if window.covers(point) { atlas.ground(branch, point) } else { :empty }
    }
  }

  crop_part(branch, window.region, load)
}

// `part` is the part of the window that lies in this branch's cell. Its walls are the lines that
// have been kept.
fn crop_part<E>(branch: Tree, part: Region, load: fn(Link) -> Tree fails E) -> Tree {
  claim every atlas: Atlas, point: Point {
    if succeeds and atlas.matches_reads() and part.walls_contain(point) {
      result.at(point) == if part.contains(point) { atlas.ground(branch, point) } else { :empty }
    }
  }

  match branch {
    :leaf(:stored(link)) => crop_part(tree.follow(link, load), part, load)
    :leaf(:empty) => :leaf(:empty)
    :leaf(:solid) => stamping.stamp_part(:leaf(:empty), part, :solid)
    :split(split) => {
      (front, back) = (split.line, split.line.opposite())
      if part.is_inside(front) { return crop_part(split.front, part, load) }
      if part.is_inside(back) { return crop_part(split.back, part, load) }
      new_front = crop_part(split.front, part.cut(front), load)
      join(front, new_front, crop_part(split.back, part.cut(back), load))
    }
  }
}
