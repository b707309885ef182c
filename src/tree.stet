// The tree of dividing lines. Nothing here reads or writes a file.
import ./page
import ./plane { HalfPlane, Point }

// A branch that's on a page of its own, with enough about it to judge the branches above. `depth`
// is the most pages that are read on the way to one of its leaves.
//
// `checksum` is that of the page's contents, and tells them from whatever the page held before.
// Only links in format 1 have none. level.stet lists the formats.
pub data Link { page: page.Number, height: u32, size: Size, depth: u32, checksum: u32? = none }

// Only part of a tree is in memory. It ends wherever a page hasn't been opened.
pub type Leaf = empty | solid | stored(Link)

pub type Ground = Leaf where it is :empty | :solid

pub type Tree = leaf(Leaf) | split(Split)

// `front` describes the points that `line` contains, and `back` the rest.
pub type Split {
  pub readonly line: HalfPlane,
  pub readonly settled_height: u32,  // its height after the last try at rebuilding it, or 0
  pub readonly front: Tree,
  pub readonly back: Tree,
  pub readonly height: Int,
  pub readonly size: Int,
  has_lopsided: Bool,
}
  claim @height == 1 + max(@front.height(), @back.height())
  claim @size == 1 + @front.size() + @back.size() and @height > 0 and @size > 0
  claim @has_lopsided
    == (is_too_deep(@height, @size, @settled_height)
      or @front.has_lopsided()
      or @back.has_lopsided())

  // No line has the same leaf on both sides.
  claim if @front is :leaf(_) { @front != @back }

// The most lines that a point is tested against.
pub fn Tree.height(self) -> Int {
  match self {
    :leaf(:stored(link)) => link.height
    :leaf(:empty | :solid) => 0
    :split(split) => split.height
  }
}

// The number of lines.
pub fn Tree.size(self) -> Int {
  match self {
    :leaf(:stored(link)) => link.size
    :leaf(:empty | :solid) => 0
    :split(split) => split.size
  }
}

// Whether the branch is far deeper than its size calls for. One that was as shallow as the builder
// could make it has to grow by a quarter before it's tried again.
fn is_too_deep(height: Int, size: Int, settled_height: u32) -> Bool {
  height > 2 * size.bit_width() + 6 and 4 * i128(height) > 5 * Int(settled_height)
}

pub fn Tree.is_lopsided(self) -> Bool {
  self is :split(split) and is_too_deep(split.height, split.size, split.settled_height)
}

// Whether this branch or one inside it is lopsided.
pub fn Tree.has_lopsided(self) -> Bool { self is :split(split) and split.has_lopsided }

// What a tree means. Every claim about the ground is stated in terms of this.
pub spec fn Tree.at(self, point: Point) -> Leaf {
  match self {
    :leaf(leaf) => leaf
    :split(split) => if split.line.contains(point) {
      split.front.at(point)
    } else {
      split.back.at(point)
    }
  }
}

// What a tree means beyond its links: for each, the whole branch that's stored below it.
pub spec data Atlas { branches: SpecMap<Link, Tree> }

pub spec fn Atlas.resolve(self, leaf: Leaf, point: Point) -> Leaf {
  if leaf is :stored(link) and @branches.get(link) is some(branch) {
    branch.at(point)
  } else {
    leaf
  }
}

// The ground at a point, whether or not its page is open.
pub spec fn Atlas.ground(self, branch: Tree, point: Point) -> Leaf {
  @resolve(branch.at(point), point)
}

// Whether the link stands for the same ground as this branch.
pub spec fn Atlas.leads_to(self, link: Link, branch: Tree) -> Bool {
  every point: Point { @ground(branch, point) == @resolve(:stored(link), point) }
}

// What the claims about stored ground assume: that each page which has been opened gave the branch
// that its link stands for.
pub spec fn Atlas.matches_reads(self) -> Bool {
  every follow(link, _) returned branch { @leads_to(link, branch) }
}

// Every page is opened through this, so that claims can name what it gave.
pub fn follow<E>(link: Link, load: fn(Link) -> Tree fails E) -> Tree { load(link) }

// Whether each page that has been opened was as tall as its link says, which `unpack` checks.
pub spec fn heights_match_reads() -> Bool {
  every follow(link, _) returned branch { branch.height() == link.height }
}

// Whether the lines are those of `before`, except in branches that have become shallower. A link
// may have been opened.
pub spec fn Tree.is_same_or_shallower(self, before: Tree) -> Bool {
  if @height() != before.height() { return @height() < before.height() }
  match before {
    :leaf(:stored(_)) => true
    :leaf(:empty | :solid) => self == before
    :split(was) => self is :split(now)
      and now.line == was.line
      and now.front.is_same_or_shallower(was.front)
      and now.back.is_same_or_shallower(was.back)
  }
}

pub proof fn is_same_as_itself(branch: Tree) {
  about branch.is_same_or_shallower(branch)
  claim branch.is_same_or_shallower(branch)
}

pub proof fn stays_same_or_shallower(first: Tree, second: Tree, third: Tree) {
  about second.is_same_or_shallower(first), third.is_same_or_shallower(second)
  claim if second.is_same_or_shallower(first) and third.is_same_or_shallower(second) {
    third.is_same_or_shallower(first)
  }
}

pub fn Tree.locate(self, point: Point) -> Leaf {
  claim result == @at(point)

  match self {
    :leaf(leaf) => leaf
    :split(split) => if split.line.contains(point) {
      split.front.locate(point)
    } else {
      split.back.locate(point)
    }
  }
}

fn are_same_leaf(first: Tree, second: Tree) -> Bool {
  first is :leaf(a) and second is :leaf(b) and a == b
}

// Puts a line between two branches, unless they collapse into one leaf.
pub fn join(line: HalfPlane, take front: Tree, take back: Tree, settled_height: u32 = 0) -> Tree {
  claim every point: Point {
    result.at(point)
      == if line.contains(point) { (old front).at(point) } else { (old back).at(point) }
  }

  if are_same_leaf(front, back) { return front }
  height = 1 + max(front.height(), back.height())
  size = 1 + front.size() + back.size()
  has_lopsided =
    is_too_deep(height, size, settled_height) or front.has_lopsided() or back.has_lopsided()
  :split(Split { line, settled_height, front, back, height, size, has_lopsided })
}

// Notes that the branch is as shallow as the builder can make it.
pub fn settled(take branch: Tree) -> Tree {
  claim result.height() == (old branch).height() and result.is_same_or_shallower(branch)
  claim every point: Point { result.at(point) == (old branch).at(point) }

  match take branch {
    :leaf(leaf) => :leaf(leaf)
    :split(split) => {
      Split { line, front, back, height, .. } = take split
      join(line, front, back, u32(height))
    }
  }
}

// The links at which the part in memory ends.
pub fn Tree.links(self) -> List<Link> {
  match self {
    :leaf(:stored(link)) => [link]
    :leaf(:empty | :solid) => []
    :split(split) => split.front.links() + split.back.links()
  }
}

// Replaces every link with the branch that it stands for.
pub fn open_all<E>(take branch: Tree, load: fn(Link) -> Tree fails E) -> Tree {
  claim every atlas: Atlas, point: Point {
    if succeeds and atlas.matches_reads() {
      atlas.ground(result, point) == atlas.ground(branch, point)
    }
  }

  claim if succeeds and heights_match_reads() { result.is_same_or_shallower(branch) }

  match take branch {
    :leaf(:stored(link)) => open_all(follow(link, load), load)
    :leaf(leaf) => :leaf(leaf)
    :split(split) => {
      Split { line, settled_height, front, back, .. } = take split
      join(line, open_all(front, load), open_all(back, load), settled_height)
    }
  }
}

// Returns the front and the back without copying them.
pub fn Split.into_sides(take self) -> (Tree, Tree) {
  claim result == ((old self).front, (old self).back)

  Split { front, back, .. } = take self
  (front, back)
}
