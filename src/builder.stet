// Builds a shallow tree from a boundary. Its result is only a proposal, which is compared with the
// old branch before it's kept.
import ./boundary { Segment }
import ./plane { HalfPlane, Point }
import ./tree { Tree, join }

// Lines are judged by how they divide this many of the segments.
const max_sample = 32

// How many of the segments' own lines are tried.
const max_candidates = 6

// A segment's two ends.
type Ends = (Point, Point)

// The boundary must have a segment, since nothing else says which ground the cell has.
pub fn build(take segments: List<Segment>) -> Tree {
  line = choose_line(segments)
  var front = List<Segment>(), back = List<Segment>()
  for segment in take segments {
    match segment.side(line) {
      :front => front.push(segment)
      :back => back.push(segment)
      :along => {}
      :across => {
        front.push(segment.cut(line))
        back.push(segment.cut(line.opposite()))
      }
    }
  }

  // Only a segment's own line can leave a side bare, and that line has solid ground in front.
  front_tree = if front.is_empty() { Tree.leaf(:solid) } else { build(front) }
  back_tree = if back.is_empty() { Tree.leaf(:empty) } else { build(back) }
  tree.settled(join(line, front_tree, back_tree))
}

// Either the line of a segment, or one that has a whole segment on each side. So both sides always
// have fewer segments than there were.
fn choose_line(segments: [Segment]) -> HalfPlane {
  if segments.size == 1 { return segments[0].line }
  sample = spread(segments, max_sample).map(segment => (segment.from(), segment.to()))
  var candidates = spread(segments, max_candidates).map(segment => segment.line)

  // The edges of a round shape have all the others on one side, so they'd only make a chain.
  if segments.size > max_candidates {
    upright = plane.median(sample.map(ends => plane.right_of(ends.0)))
    level = plane.median(sample.map(ends => plane.above(ends.0)))
    for line in [upright, level] {
      counts = count_sides(line, sample)
      if counts.front > 0 and counts.back > 0 { candidates.push(line) }
    }
  }

  candidates.min_by(line => count_sides(line, sample).cost()) else panic("a boundary has a segment")
}

// At most `most` of the segments, evenly spaced.
fn spread(segments: [Segment], most: Size) -> List<Segment> {
  count = min(most, segments.size)
  List.filled_by(count, index => segments[(2 * index + 1) * segments.size / (2 * count)])
}

data Counts { front: Int = 0, back: Int = 0, across: Int = 0 }

fn count_sides(line: HalfPlane, sample: [Ends]) -> Counts {
  var counts = Counts {}
  for (from, to) in sample {
    match boundary.side_of(line, from, to) {
      :front => counts.front += 1
      :back => counts.back += 1
      :across => counts.across += 1
      :along => {}
    }
  }

  counts
}

// The larger side sets the height, and the total sets the size.
fn Counts.cost(self) -> Int {
  larger = max(@front, @back) + @across
  total = @front + @back + 2 * @across
  2 * larger + total
}
