// An outline, which is what the `outline` command answers with: a tree's solid ground as polygons
// with holes, in a form that depends on the ground alone.
import ./order { Rank }
import ./boundary { Segment }
import ./plane { HalfPlane, Point }
import ./region
import ./tree { Tree }

// The corners where a loop turns, starting at its least. Solid ground is on its left.
pub type Loop = List<Point> where it.size >= 3

// A connected piece of solid ground.
pub data Piece { outer: Loop, holes: List<Loop> }

// The tree's pages must all be open.
pub fn of(branch: Tree) -> List<Piece> {
  var pieces = boundary.by_piece(branch, region.world()).map(segments => trace_piece(segments))
  pieces.sort_by(piece => first_two(piece.outer))
  pieces
}

fn first_two(corners: Loop) -> (Rank, Rank) { (order.rank(corners[0]), order.rank(corners[1])) }

data Edge { from: Rank, segment: Segment }

// Orders edges by where they start, and then counterclockwise around that point.
fn Edge.is_before(self, from: Rank, heading: HalfPlane) -> Bool {
  if @from == from { order.heads_before(@segment.line, heading) } else { @from < from }
}

fn trace_piece(segments: [Segment]) -> Piece {
  var edges = segments.map(segment => Edge { from: order.rank(segment.from()), segment })
  edges.sort_with((first, second) => first.is_before(second.from, second.segment.line))

  // In this order, each loop is first met at its least corner. The very first edge is the lowest to
  // leave the piece's least corner, so it's on the outer loop.
  var is_traced = List.filled(edges.size, false)
  outer = trace_loop(edges, 0, edit is_traced)
  var holes = List<Loop>()
  for first in 1..edges.size {
    if not is_traced[first] { holes.push(trace_loop(edges, first, edit is_traced)) }
  }

  holes.sort_by(hole => first_two(hole))
  Piece { outer, holes }
}

fn trace_loop(edges: [Edge], first: Size, edit is_traced: [Bool]) -> Loop {
  var corners: List<Point> = [edges[first].segment.from()], at = first
  loop {
    if is_traced[at] { panic("no two edges lead to the same one") }
    is_traced[at] = true
    segment = edges[at].segment
    at = next_edge(edges, segment)
    if at == first { return corners }
    if plane.turn(segment.line, edges[at].segment.line) != 0 { corners.push(segment.to()) }
  }
}

// Where several edges leave a point, this takes the sharpest right turn, and so keeps to the same
// hole, or to the outside. That can't meet the point twice, or it would cut the piece in two.
fn next_edge(edges: [Edge], segment: Segment) -> Size {
  (to, backward) = (order.rank(segment.to()), segment.line.opposite())
  next = edges.partition_point(edge => edge.is_before(to, backward))
  if edges.get(next)?.from == to { return next }

  // The turn goes past due left, where the order around a point starts again.
  first = edges.partition_point(edge => edge.from < to)
  if edges.get(first)?.from != to { panic("an outline has no loose end") }
  first
}
