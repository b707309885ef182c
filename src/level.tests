import file_details
import io
import random
import system { FakeDisk }
import ./model { Stamp, at, box }
import ./place { Replaced, find }
import ./plane { Position }
import ./polygon_model
import ./request { Request }

with Fs, Disk, FileInfo, FileControl = FakeDisk.new()

fn open_level(access: Access) -> Level { open(find("level"), access) }

fn commit_stamps(stamps: [Stamp]) {
  var level = open_level(:writing)
  for stamp in stamps {
    level = level.stamp(shape.polygon(stamp.corners), stamp.ground)
  }

  expect level.commit() == :in_place
}

// Stamps in a band that runs from left to right, as a level is often made.
fn band(edit rng: random.Rng, count: Size) -> List<Stamp> {
  var stamps = List<Stamp>()
  for index in 0..count {
    corners = model.random_corners(edit rng, 30, at(10 * index, rng.below(100)))
    stamps.push(Stamp { corners, ground: if rng.below(3) == 0 { :empty } else { :solid } })
  }

  stamps
}

test "a level of many pages answers as the model does" {
  set_time_limit(120s)
  var rng = random.new(each(1, 2))
  stamps = band(edit rng, 1200) + [box(2000, -99, 5000, 150, :empty), box(4000, 0, 6500, 20)]
  create("level")
  for group in stamps.chunks(9) { commit_stamps(group) }

  var level = open_level(:reading)
  expect level.pager.page_count() >= 10 and level.record.rebuilds.kept > 0
  level.check()
  for stamp in stamps {
    point = stamp.corners[0].point()
    expect level.is_solid(point) == (model.ground_at(stamps, point) == :solid)
  }

  for _ in 0..60 {
    origin = at(rng.below(12_000), rng.below(200) - 50)
    target = at(rng.below(12_000), rng.below(200) - 50)
    beam = ray.through(origin, target) else continue
    expect model.are_same(level.first_hit(beam), model.first_hit(stamps, origin, target))
  }
}

fn outline_in(window: [Position], unsaved: [Stamp] = []) -> Text {
  var level = open_level(:reading), answers = ""
  for stamp in unsaved {
    level = level.stamp(shape.polygon(stamp.corners), stamp.ground)
  }

  _ = Request.outline(shape.polygon(window)).apply(level, edit answers)
  answers
}

test "an outline is the model's across pages, rebuilds and stamps that aren't saved yet" {
  set_time_limit(120s)
  var rng = random.new(each(1, 2))
  stamps = band(edit rng, 800)
  create("level")
  for group in stamps.chunks(50) { commit_stamps(group) }
  level = open_level(:reading)
  expect level.pager.page_count() >= 10 and level.record.rebuilds.kept > 0

  for index in 10..790 by 10 {
    window = model.random_corners(edit rng, 60, at(10 * index, 50))
    unsaved = [Stamp { corners: model.random_corners(edit rng, 20, window[0]), ground: :empty }]
    near = stamps[index - 10..index + 10]
    expect outline_in(window) == polygon_model.answer(near, window)
    expect outline_in(window, unsaved) == polygon_model.answer(near + unsaved, window)
  }
}

test "pages that a stamp wipes out are used again" {
  var rng = random.new(1)
  stamps = band(edit rng, 400)
  create("level")
  commit_stamps(stamps)
  size = Fs.files["level/pages"].size

  commit_stamps([box(-9999, -9999, 9999, 9999, :empty)])
  expect open_level(:reading).pager.free_count() == size / page.size - 2
  commit_stamps(stamps)
  expect Fs.files["level/pages"].size == size
  open_level(:reading).check()
}

test "a stamp that isn't committed leaves no trace" {
  create("level")
  before = Fs.files["level/pages"]
  var level = open_level(:writing).stamp(shape.box(at(0, 0), at(2, 2)), :solid)
  expect level.is_solid(at(1, 1).point())
  expect Fs.files["level/pages"] == before
}

test "a commit with no stamps changes nothing" {
  create("level")
  commit_stamps([box(0, 0, 2, 2)])
  before = Fs.files["level/pages"]
  commit_stamps([])
  expect Fs.files["level/pages"] == before
}

test "a check finds a line that misses its cell" {
  create("level")
  line = plane.left_of(at(0, 0), at(1, 0))
  var level = open_level(:writing)
  level.root = tree.join(line, tree.join(line, :leaf(:solid), :leaf(:empty)), :leaf(:empty))
  expect level.commit() == :in_place
  expect open_level(:reading).check() fails Damage.bad_page(1)
}

fn expect_ground(stamps: [Stamp], points: [Point]) {
  var level = open_level(:reading)
  level.check()
  for point in points {
    expect level.is_solid(point) == (model.ground_at(stamps, point) == :solid)
  }
}

// To make this level, 400 posts were filled, and then all but the first 200 were carved away, which
// left two pages free.
const format_1_pages: [u8] = embed "golden/format_1.pages"

test "a level in format 1 can be read and stamped" {
  posts = List.filled_by(400, i => box(3 * i, 0, 3 * i + 2, 10 + i))
  var stamps = posts + [box(600, -1, 1300, 999, :empty)]
  io.make_folders("level")
  io.save("level/pages", format_1_pages)
  for next in [[], [box(0, 2, 9, 4, :empty)], posts[200..]] {
    if not next.is_empty() { commit_stamps(next) }
    stamps.extend(next)
    expect_ground(stamps, List.filled_by(1200, x => at(x, x % 5).point()))
    window = box(590, 1, 610, 500).corners
    near = stamps.filter(one => one.corners[0].x < 610 and one.corners[1].x > 590)
    expect outline_in(window) == polygon_model.answer(near, window)
  }
}

// This was left by a stamp that filled 0,0 to 5,5 in a new level.
const format_2_journal: [u8] = embed "golden/format_2.journal"

test "a journal in format 2 keeps its stamp, and is refused once it's out of date" {
  create("level")
  io.save("level/journal", format_2_journal)
  commit_stamps([box(7, 7, 9, 9)])
  expect_ground([box(0, 0, 5, 5), box(7, 7, 9, 9)], model.grid(9))

  io.save("level/journal", format_2_journal)
  expect open_level(:reading) fails Damage.bad_journal
}

// The file after each of several stamps, which change, free and add pages. The third only shortens
// a post, which a branch's height and size needn't show.
data Version { stamps: List<Stamp>, pages: List<u8> }

fn post(i: Int, top: Int) -> Stamp { box(4 * i, 0, 4 * i + 2, top) }

fn history() -> List<Version> {
  groups = [
    List.filled_by(400, i => post(i, 10 + i)),
    [box(1000, -9, 9999, 999, :empty)],
    [Stamp { ..post(20, 30), ground: :empty }, post(20, 4)],
    [box(-9, 3, 9999, 6, :empty)],
    [box(-9, -9, 500, 999, :empty)],
    List.filled_by(200, i => post(i, 5)),
  ]

  create("level")
  var versions: List<Version> = [Version { stamps: [], pages: Fs.files["level/pages"] }]
  var stamps = List<Stamp>()
  for group in groups {
    commit_stamps(group)
    stamps.extend(group)
    versions.push(Version { stamps, pages: Fs.files["level/pages"] })
  }

  versions
}

fn probes() -> List<Point> { List.filled_by(80, i => at(20 * i, 5).point()) }

// Each answer has to be right or refused, and none may be refused if the level passes its check.
fn expect_right_or_refused(stamps: [Stamp]) {
  var level = open_level(:reading) catch Damage(_) { return }
  is_sound = {
    level.check()
    true
  } catch Damage(_) {
    false
  }

  for point in probes() {
    is_solid = level.is_solid(point) catch Damage(_) {
      expect not is_sound
      continue
    }

    expect is_solid == (model.ground_at(stamps, point) == :solid)
  }
}

test "no older version of any page is taken for ground, even by a stamp" {
  set_time_limit(120s)
  versions = history()
  extra = List.filled_by(60, i => post(5 * i, 7))
  for index, now in versions {
    for number, image in now.pages.chunks(page.size).list() {
      var older = versions[..index].filter_map(one => one.pages.chunks(page.size).get(number))
      older.dedup()
      for stale in older.filter(other => other != image) {
        start = number * page.size
        damaged = concat([now.pages[..start], stale, now.pages[start + page.size..]])
        Fs.files["level/pages"] = damaged
        expect_right_or_refused(now.stamps)
        commit_stamps(extra) catch Damage(_) {
          expect Fs.files["level/pages"] == damaged
          continue
        }

        expect_right_or_refused(now.stamps + extra)
      }
    }
  }
}

test "a copy that's taken during a stamp never mixes the ground before and after it" {
  set_time_limit(120s)
  versions = history()
  for index in 1..versions.size {
    (before, after) = (versions[index - 1], versions[index])
    for cut in page.size..=before.pages.size by page.size {
      Fs.files["level/pages"] = concat([before.pages[..cut], after.pages[cut..]])
      expect_right_or_refused(before.stamps)
      Fs.files["level/pages"] = concat([after.pages[..cut], before.pages[cut..]])
      expect_right_or_refused(after.stamps)
    }
  }
}

// The name and the bytes of every file in the level's folder.
fn level_files() -> List<(Text, List<u8>)> {
  io.list_names("level").map(name => (copy name, io.read("level/{name}")))
}

// The level's copy has to be the one file `pages`, and the level has to stay as it is.
fn expect_copy(pages: [u8]) {
  before = level_files()
  duplicate("level", "spare")
  expect level_files() == before
  expect io.list_names("spare") == ["pages"] and io.read("spare/pages") == pages
}

test "after a power cut at any moment of a stamp, a copy has the stamp just if its original does" {
  set_time_limit(120s)
  create("level")
  commit_stamps(List.filled_by(150, i => post(i, 10 + i)))
  before = io.read("level/pages")
  change = [box(-9, 3, 9999, 6, :empty)]
  commit_stamps(change)
  after = io.read("level/pages")
  expect after.size > before.size

  io.save("level/pages", before)
  io.sync("level")
  Disk.power_loss_after = each(0..16)
  is_saved = {
    _ = open_level(:writing).stamp(shape.polygon(change[0].corners), :empty).commit()
    true
  } catch _ {
    false
  }

  Disk.restart(each(0..10))
  has_stamp = open_level(:reading).record.stamps == 151
  expect has_stamp or not is_saved
  expect_copy(if has_stamp { after } else { before })
}

test "a copy has a stamp that only reached the journal, even in format 2" {
  create("level")
  io.save("level/journal", format_2_journal)
  duplicate("level", "spare")
  var spare = open(find("spare"), :reading)
  spare.check()
  expect spare.is_solid(at(1, 1).point()) and spare.info() == open_level(:reading).info()
}

test "a copy doesn't hide a journal that was made for another version of the pages" {
  create("level")
  commit_stamps([box(7, 7, 9, 9)])
  commit_stamps([box(1, 7, 3, 9)])
  io.save("level/journal", format_2_journal)
  expect duplicate("level", "spare") fails Damage.bad_journal
  expect not io.exists("spare")
}

test "a level in format 1 is copied as it is" {
  io.make_folders("level")
  io.save("level/pages", format_1_pages)
  expect_copy(format_1_pages)
}

test "damage below the root's page is copied, and is found in the copy" {
  create("level")
  commit_stamps(List.filled_by(400, i => post(i, 10 + i)))
  level = open_level(:reading)
  root = level.record.root else panic("the level has stamps")
  below = load(level.pager, root).links()[0].page
  Fs.files["level/pages"][Int(below) * page.size + 9] ^= 1
  expect_copy(io.read("level/pages"))
  expect open(find("spare"), :reading).check() fails Damage.bad_page(below)
}

// Puts bytes back as `cp` does, in the file that's there.
fn write_over(pages: [u8], keeps_times: Bool) {
  before = file_details.metadata("level/pages", true) else panic("the level has its file")
  Fs.time += 1_000_000_000
  file = io.open_to_write("level/pages")
  file.resize(0)
  file.write_at(0, pages)
  if keeps_times {
    file_details.set_times("level/pages", before.modified, before.accessed)
  }
}

fn stamp_and_write_over(pages: [u8], keeps_times: Bool, is_early: Bool) -> Saved {
  level = open_level(:writing)
  if is_early { write_over(pages, keeps_times) }
  stamped = level.stamp(shape.box(at(5, 5), at(20, 20)), :solid)
  if not is_early { write_over(pages, keeps_times) }
  stamped.commit()
}

test "a copy that's written over the pages during a stamp stays as it was put" {
  (is_stale, keeps_times, is_early) = (each(false, true), each(false, true), each(false, true))
  create("level")
  commit_stamps([box(0, 0, 9, 9)])
  kept = io.read("level/pages")
  if is_stale { commit_stamps([box(0, 0, 2, 2, :empty)]) }

  expect stamp_and_write_over(kept, keeps_times, is_early) fails Replaced { .. }
  expect level_files() == [("pages", kept)]
}

test "a hard link that's made during a stamp doesn't get the stamp" {
  create("level")
  before = io.read("level/pages")
  level = open_level(:writing).stamp(shape.box(at(0, 0), at(2, 2)), :solid)
  Fs.time += 1_000_000_000
  io.make_folders("spare")
  file_details.make_hard_link("level/pages", "spare/pages")
  expect level.commit() fails Replaced { .. }
  expect io.read("spare/pages") == before
  commit_stamps([box(0, 0, 2, 2)])
}

test "a stamp is saved though the permissions of its pages change meanwhile" {
  create("level")
  level = open_level(:writing).stamp(shape.box(at(0, 0), at(2, 2)), :solid)
  Fs.time += 1_000_000_000
  file_details.chmod("level/pages", 0o664)
  expect level.commit() == :in_place
}

test "a chmod that changes nothing stops a stamp, which can then be run again" {
  create("level")
  file_details.chmod("level/pages", 0o664)
  before = level_files()
  level = open_level(:writing).stamp(shape.box(at(0, 0), at(2, 2)), :solid)
  Fs.time += 1_000_000_000
  file_details.chmod("level/pages", 0o664)
  expect level.commit() fails Replaced { .. }
  expect level_files() == before
  commit_stamps([box(0, 0, 2, 2)])
}
