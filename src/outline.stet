// The edges between solid and empty ground in a branch. They describe it without the lines that
// older stamps left behind.
import ./plane { HalfPlane, Point }
import ./region { Region }
import ./tree { Leaf, Tree }

// The part of `line` from where it enters `start` to where it leaves `end`. In an outline, the
// inside of `line` is the solid side.
pub data Segment { start: HalfPlane, line: HalfPlane, end: HalfPlane }

pub type Side = front | back | along | across

pub fn Segment.from(self) -> Point { plane.corner(@start, @line) }
pub fn Segment.to(self) -> Point { plane.corner(@line, @end) }

// Where the segment between two points lies. An end that only touches the line doesn't count.
pub fn side_of(divider: HalfPlane, from: Point, to: Point) -> Side {
  (first, last) = (divider.value_at(from), divider.value_at(to))
  if first == 0 and last == 0 { return :along }
  if first >= 0 and last >= 0 { return :front }
  if first <= 0 and last <= 0 { :back } else { :across }
}

pub fn Segment.side(self, divider: HalfPlane) -> Side { side_of(divider, @from(), @to()) }

// The part that's inside `half`, whose line has to cross the segment.
pub fn Segment.cut(self, half: HalfPlane) -> Segment {
  if plane.turn(@line, half) > 0 {
    Segment { ..self, end: half }
  } else {
    Segment { ..self, start: half }
  }
}

fn Segment.reversed(self) -> Segment {
  Segment { start: @end, line: @line.opposite(), end: @start }
}

// The outline inside `cell`, with each straight run as one segment. The branch's pages must all
// be open.
pub fn of(branch: Tree, cell: Region) -> List<Segment> {
  var pieces = List<Segment>()
  collect(branch, cell, edit pieces)
  pieces.sort_with(comes_before)

  var segments = List<Segment>()
  for piece in pieces {
    if edit segments.last() is some(last) and continues(last, piece) {
      last.end = piece.end
    } else {
      segments.push(piece)
    }
  }

  segments
}

fn collect(branch: Tree, cell: Region, edit pieces: List<Segment>) {
  :split(split) = branch else return
  front_cell = cell.cut(split.line)
  [after, .., before, _] = front_cell.edges else panic("a polygon has three edges or more")
  wall = Segment { start: before.half, line: split.line, end: after.half }

  each_leaf(split.front, wall, (part, front) => {
    each_leaf(split.back, part, (piece, back) => {
      if front != back {
        pieces.push(if front == :solid { piece } else { piece.reversed() })
      }
    })
  })

  collect(split.front, front_cell, edit pieces)
  if split.back is :split(_) {
    collect(split.back, cell.cut(split.line.opposite()), edit pieces)
  }
}

// Visits each part of a wall of the branch's cell, with the leaf that it touches.
fn each_leaf(branch: Tree, wall: Segment, visit: fn(Segment, Leaf)) {
  match branch {
    :leaf(leaf) => visit(wall, leaf)
    :split(split) => match wall.side(split.line) {
      :front => each_leaf(split.front, wall, visit)
      :back => each_leaf(split.back, wall, visit)
      :across => {
        each_leaf(split.front, wall.cut(split.line), visit)
        each_leaf(split.back, wall.cut(split.line.opposite()), visit)
      }
      :along => panic("every line crosses its cell, so it can't lie along a wall")
    }
  }
}

// Orders segments by their lines, and then along each line.
fn comes_before(first: Segment, second: Segment) -> Bool {
  if first.line == second.line { return second.start.value_at(first.from()) < 0 }
  (first.line.a, first.line.b, first.line.c) < (second.line.a, second.line.b, second.line.c)
}

fn continues(first: Segment, second: Segment) -> Bool {
  first.line == second.line and second.start.value_at(first.to()) == 0
}
