// Rebuilds the branches that have grown lopsided.
import ./builder
import ./boundary
import ./plane { Point }
import ./region { Region }
import ./tree { Atlas, Link, Tree, join }

// How many rebuilt branches were kept, and how many weren't.
pub data Tally { kept: Size = 0, discarded: Size = 0 }

// Rebuilds the lowest lopsided branches first, since that often mends those above them.
pub fn rebalance<E>(
  take branch: Tree,
  cell: Region,
  edit tally: Tally,
  load: fn(Link) -> Tree fails E,
) -> Tree {
  // Rebuilding never changes the ground.
  claim every atlas: Atlas, point: Point {
    if succeeds and atlas.matches_reads() and cell.contains(point) {
      atlas.ground(result, point) == atlas.ground(branch, point)
    }
  }

  // A rebuilt branch is kept only if it's shallower, and nothing is rebuilt without need.
  claim if succeeds and tree.heights_match_reads() { result.is_same_or_shallower(branch) }
  claim if not branch.has_lopsided() { succeeds and result == branch }

  if not branch.has_lopsided() { return branch }
  :split(split) = take branch else panic("a leaf isn't lopsided")
  (line, settled_height) = (split.line, split.settled_height)
  (front, back) = split.into_sides()
  new_front = rebalance(front, cell.cut(line), edit tally, load)
  new_back = rebalance(back, cell.cut(line.opposite()), edit tally, load)
  joined = join(line, new_front, new_back, settled_height)
  if not joined.is_lopsided() { return joined }

  height = joined.height()
  opened = tree.open_all(joined, load)
  proposal = builder.build(boundary.of(opened, cell))
  chosen = choose(opened, proposal, cell)
  if chosen.height() < height { tally.kept += 1 } else { tally.discarded += 1 }
  tree.settled(chosen)
}

// Decides between a branch and its rebuilt version.
fn choose(take branch: Tree, take proposal: Tree, cell: Region) -> Tree {
  // A rebuilt branch is kept only if it's shallower and describes the same ground.
  claim result == old branch or result.height() < (old branch).height()
  claim every point: Point {
    if cell.contains(point) { result.at(point) == (old branch).at(point) }
  }

  if proposal.height() < branch.height() and agree(branch, proposal, cell) {
    proposal
  } else {
    branch
  }
}

// Lays one tree over the other, and compares the leaves wherever they overlap. The trees take turns
// to divide the cell, so that neither is searched from its root for each leaf of the other.
fn agree(first: Tree, second: Tree, cell: Region) -> Bool {
  claim every point: Point {
    if result and cell.contains(point) { first.at(point) == second.at(point) }
  }

  match first {
    :leaf(leaf) => if second is :leaf(other) { leaf == other } else { agree(second, first, cell) }
    :split(split) => {
      if cell.is_inside(split.line) { return agree(split.front, second, cell) }
      if cell.is_inside(split.line.opposite()) { return agree(split.back, second, cell) }
      agree(second, split.front, cell.cut(split.line))
        and agree(second, split.back, cell.cut(split.line.opposite()))
    }
  }
}
