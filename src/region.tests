// Few positions, so that lines often coincide or pass through a corner.
type Small = Int where -3 <= it <= 3
data Line { from: (Small, Small), to: (Small, Small) }

fn Line.left(self) -> HalfPlane? {
  if @from == @to { return none }
  plane.left_of(Position { x: @from.0, y: @from.1 }, Position { x: @to.0, y: @to.1 })
}

// Each edge turns left from the one before, and has some length.
fn expect_tidy(region: Region) {
  for index, edge in region.edges {
    next = region.edges[(index + 1) % region.edges.size].half
    expect plane.turn(edge.half, next) > 0
    expect next.value_at(region.corner(index)) > 0
  }
}

test "clipping leaves a polygon with no needless edge" (lines: List<Line>) {
  var region = world()
  for half in lines.filter_map(line => line.left()) {
    if region.clip(half) is some(part) { region = part }
    expect_tidy(region)
  }
}

test "the largest numbers don't overflow" (halves: List<HalfPlane>) {
  var region = world()
  for half in halves {
    if region.clip(half) is some(part) { region = part }
    expect_tidy(region)
  }
}

test "a line that only touches a region doesn't cut it" {
  far = plane.max_coordinate + 1
  along_edge = HalfPlane { a: 1, b: 0, c: far }
  through_corner = HalfPlane { a: 1, b: 1, c: 2 * far }
  half = each(along_edge, through_corner)
  expect world().clip(half) == world()
  expect world().clip(half.opposite()) is none
}
