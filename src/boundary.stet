// The boundary of a branch: the edges between its solid and its empty ground. They describe it
// without the lines that earlier stamps left behind. A rebuild starts from `of`, and the `outline`
// command from `by_piece`, whose edges polygons.stet joins into loops.
import graph { UnionFind }
import ./plane { HalfPlane, Point }
import ./region { Region }
import ./tree { Leaf, Split, Tree }

// The part of `line` from where it enters `start` to where it leaves `end`. In a boundary, the
// inside of `line` is the solid side.
pub data Segment { start: HalfPlane, line: HalfPlane, end: HalfPlane }

pub type Side = front | back | along | across

pub fn Segment.from(self) -> Point { plane.corner(@start, @line) }
pub fn Segment.to(self) -> Point { plane.corner(@line, @end) }

// Where the segment between two points lies. An end that only touches the line doesn't count.
pub fn side_of(divider: HalfPlane, from: Point, to: Point) -> Side {
  (first, last) = (divider.value_at(from), divider.value_at(to))
  if first == 0 and last == 0 { return :along }
  if first >= 0 and last >= 0 { return :front }
  if first <= 0 and last <= 0 { :back } else { :across }
}

pub fn Segment.side(self, divider: HalfPlane) -> Side { side_of(divider, @from(), @to()) }

// The part that's inside `half`, whose line has to cross the segment.
pub fn Segment.cut(self, half: HalfPlane) -> Segment {
  if plane.turn(@line, half) > 0 {
    Segment { ..self, end: half }
  } else {
    Segment { ..self, start: half }
  }
}

fn Segment.reversed(self) -> Segment {
  Segment { start: @end, line: @line.opposite(), end: @start }
}

// The boundary inside `cell`, with each straight run as one segment. The branch's pages must all
// be open.
pub fn of(branch: Tree, cell: Region) -> List<Segment> {
  var edges = List<Segment>()
  each_border(branch, 0, cell, (border, front, back) => {
    if front.leaf != back.leaf {
      edges.push(if front.leaf == :solid { border } else { border.reversed() })
    }
  })

  edges.sort_with(comes_before)

  var segments = List<Segment>()
  for edge in edges {
    if edit segments.last() is some(last) and continues(last, edge) {
      last.end = edge.end
    } else {
      segments.push(edge)
    }
  }

  segments
}

// The boundary inside `cell`, as a list for each connected piece of solid ground. Straight runs
// aren't joined, so segments meet only at their ends. The branch's pages must all be open.
pub fn by_piece(branch: Tree, cell: Region) -> List<List<Segment>> {
  // A border has some length, so leaves that meet at a single point aren't connected by it.
  var connected = UnionFind.new(), edges = List<(Size, Segment)>()
  each_border(branch, 0, cell, (border, front, back) => {
    match (front.leaf == :solid, back.leaf == :solid) {
      (true, true) => _ = connected.union(front.number, back.number)
      (true, false) => edges.push((front.number, border))
      (false, true) => edges.push((back.number, border.reversed()))
      (false, false) => {}
    }
  })

  var pieces = Map<Size, List<Segment>>()
  for (number, edge) in edges { pieces.get_or_insert(connected.find(number), []).push(edge) }
  pieces.values()
}

// Leaves are numbered in order, with those in front of a line before those behind it.
data NumberedLeaf { leaf: Leaf, number: Size }

// The number of the first leaf behind the line, where `first` is that of the first in front of it.
fn first_behind(split: Split, first: Size) -> Size { first + split.front.size() + 1 }

// Visits each border between two leaves, with the leaf in front of it and the one behind. `first`
// is the number of the branch's first leaf.
fn each_border(
  branch: Tree,
  first: Size,
  cell: Region,
  visit: fn(Segment, NumberedLeaf, NumberedLeaf),
) {
  :split(split) = branch else return
  front_cell = cell.cut(split.line)
  [after, .., before, _] = front_cell.edges else panic("a polygon has three edges or more")
  wall = Segment { start: before.half, line: split.line, end: after.half }
  behind = first_behind(split, first)

  each_leaf(split.front, first, wall, (part, front) => {
    each_leaf(split.back, behind, part, (border, back) => visit(border, front, back))
  })

  each_border(split.front, first, front_cell, visit)
  if split.back is :split(_) {
    each_border(split.back, behind, cell.cut(split.line.opposite()), visit)
  }
}

// Visits each part of a wall of the branch's cell, with the leaf that it touches.
fn each_leaf(branch: Tree, first: Size, wall: Segment, visit: fn(Segment, NumberedLeaf)) {
  match branch {
    :leaf(leaf) => visit(wall, NumberedLeaf { leaf, number: first })
    :split(split) => match wall.side(split.line) {
      :front => each_leaf(split.front, first, wall, visit)
      :back => each_leaf(split.back, first_behind(split, first), wall, visit)
      :across => {
        each_leaf(split.front, first, wall.cut(split.line), visit)
        each_leaf(split.back, first_behind(split, first), wall.cut(split.line.opposite()), visit)
      }
      :along => panic("every line crosses its cell, so it can't lie along a wall")
    }
  }
}

// Orders segments by their lines, and then along each line.
fn comes_before(first: Segment, second: Segment) -> Bool {
  if first.line == second.line { return second.start.value_at(first.from()) < 0 }
  (first.line.a, first.line.b, first.line.c) < (second.line.a, second.line.b, second.line.c)
}

fn continues(first: Segment, second: Segment) -> Bool {
  first.line == second.line and second.start.value_at(first.to()) == 0
}
