import io
import random
import system { FakeDisk }
import ./model { Stamp, at, box }

with Fs, Disk, FileInfo, FileControl = FakeDisk.new()

fn commit_stamps(stamps: [Stamp]) {
  var level = open("level", :writing)
  for stamp in stamps {
    level = level.stamp(shape.polygon(stamp.corners), stamp.ground)
  }

  expect level.commit() == :in_place
}

// Stamps in a band that runs from left to right, as a level is often made.
fn band(edit rng: random.Rng, count: Size) -> List<Stamp> {
  var stamps = List<Stamp>()
  for index in 0..count {
    corners = model.random_corners(edit rng, 30, at(10 * index, rng.below(100)))
    stamps.push(Stamp { corners, ground: if rng.below(3) == 0 { :empty } else { :solid } })
  }

  stamps
}

test "a level of many pages answers as the model does" {
  set_time_limit(120s)
  var rng = random.new(each(1, 2))
  stamps = band(edit rng, 1200) + [box(2000, -99, 5000, 150, :empty), box(4000, 0, 6500, 20)]
  create("level")
  for group in stamps.chunks(9) { commit_stamps(group) }

  var level = open("level", :reading)
  expect level.pager.page_count() >= 10 and level.record.rebuilds.kept > 0
  level.check()
  for stamp in stamps {
    point = stamp.corners[0].point()
    expect level.is_solid(point) == (model.ground_at(stamps, point) == :solid)
  }

  for _ in 0..60 {
    origin = at(rng.below(12_000), rng.below(200) - 50)
    target = at(rng.below(12_000), rng.below(200) - 50)
    beam = ray.through(origin, target) else continue
    expect model.are_same(level.first_hit(beam), model.first_hit(stamps, origin, target))
  }
}

test "pages that a stamp wipes out are used again" {
  var rng = random.new(1)
  stamps = band(edit rng, 400)
  create("level")
  commit_stamps(stamps)
  size = Fs.files["level/pages"].size

  commit_stamps([box(-9999, -9999, 9999, 9999, :empty)])
  expect open("level", :reading).pager.free_count() == size / page.size - 2
  commit_stamps(stamps)
  expect Fs.files["level/pages"].size == size
  open("level", :reading).check()
}

test "a stamp that isn't committed leaves no trace" {
  create("level")
  before = Fs.files["level/pages"]
  var level = open("level", :writing).stamp(shape.box(at(0, 0), at(2, 2)), :solid)
  expect level.is_solid(at(1, 1).point())
  expect Fs.files["level/pages"] == before
}

test "a commit with no stamps changes nothing" {
  create("level")
  commit_stamps([box(0, 0, 2, 2)])
  before = Fs.files["level/pages"]
  commit_stamps([])
  expect Fs.files["level/pages"] == before
}

test "a check finds a line that misses its cell" {
  create("level")
  line = plane.left_of(at(0, 0), at(1, 0))
  var level = open("level", :writing)
  level.root = tree.join(line, tree.join(line, :leaf(:solid), :leaf(:empty)), :leaf(:empty))
  expect level.commit() == :in_place
  expect open("level", :reading).check() fails Damage.bad_page(1)
}

// The first version of the program saved this, with no checksums in its links. It filled these 400
// posts, and then carved away all but the first 200, which left two pages free.
const first_format: [u8] = embed "golden/first_format.pages"

test "a level in the first format can be read and stamped" {
  posts = List.filled_by(400, i => box(3 * i, 0, 3 * i + 2, 10 + i))
  var stamps = posts + [box(600, -1, 1300, 999, :empty)]
  io.make_folders("level")
  io.save("level/pages", first_format)
  for next in [[], [box(0, 2, 9, 4, :empty)], posts[200..]] {
    if not next.is_empty() { commit_stamps(next) }
    stamps.extend(next)
    var level = open("level", :reading)
    level.check()
    for x in 0..1200 {
      point = at(x, x % 5).point()
      expect level.is_solid(point) == (model.ground_at(stamps, point) == :solid)
    }
  }
}
