import file_details
import random
import system { FakeDisk }
import tasks
import ./place { create, find }

with Fs, Disk, FileInfo, FileControl = FakeDisk.new()

// The free bytes of a disk that has room for a journal of this many pages, but not for the file to
// grow by a page too. So a change that adds one gets as far as its journal, and no further.
pub fn room_for_journal_only(pages: Size) -> Int {
  other_fields = 500
  pages * page.size + other_fields
}

fn open_file(access: Access) -> PageFile { open(find("level"), access) }

// Writes the same word on the first `count` pages.
fn write_all(word: Str, count: Number) -> Saved {
  var file = open_file(:writing)
  for number in 0..count { file.write(number, :nodes, word) }
  file.commit()
}

fn words(count: Number) -> List<Text> {
  file = open_file(:reading)
  var found = List<Text>()
  for number in 0..count { found.push(file.read(number, :nodes).utf8_lossy()) }
  found
}

fn create_old() {
  create("level", page.seal(0, :nodes, "old") + page.seal(1, :nodes, "old"))
}

test "a change is written in place, and leaves no journal" {
  create_old()
  expect write_all("new", 3) == :in_place
  expect words(3) == ["new", "new", "new"]
  expect io.list_names("level") == ["pages"]
  expect words(4) fails Damage.missing_page(3)
}

test "a power cut at any moment leaves all of a change or none" {
  create_old()
  Disk.power_loss_after = each(0..14)
  is_saved = {
    _ = write_all("new", 3)
    true
  } catch _ {
    false
  }

  Disk.restart(each(0..10))
  if is_saved or words(1) == ["new"] {
    expect words(3) == ["new", "new", "new"]
  } else {
    expect words(2) == ["old", "old"]
  }
}

test "a change that's stuck in the journal goes out with the next one" {
  create_old()
  Fs.free_bytes = room_for_journal_only(pages: 3)
  expect write_all("new", 3) is :in_journal(_)
  expect words(3) == ["new", "new", "new"]
  Fs.free_bytes = 1 << 20
  expect write_all("last", 1) == :in_place
  expect words(3) == ["last", "new", "new"]
}

test "switching a symbolic link during a change doesn't lose another level's change" {
  create_old()
  Fs.free_bytes = room_for_journal_only(pages: 3)
  expect write_all("new", 3) is :in_journal(_)
  Fs.free_bytes = 1 << 20

  create("cave", page.seal(0, :nodes, "old"))
  file_details.make_symlink("cave", "current")
  var file = open(find("current"), :writing)
  io.remove("current")
  file_details.make_symlink("level", "current")
  file.write(0, :nodes, "cave")
  expect file.commit() == :in_place
  expect words(3) == ["new", "new", "new"]
  expect io.read("cave/pages") == page.seal(0, :nodes, "cave")
}

test "a damaged journal is reported, and not skipped" {
  create_old()
  var saved = encode(Journal { old_page_count: 2 })
  saved[0] ^= 1
  Fs.files["level/journal"] = each(saved, List<u8>())
  expect words(1) fails Damage.bad_journal
}

test "a file is never created over another, or with another's journal" {
  create_old()
  expect create_old() fails io.Error { reason: :exists, .. }
  stale = Journal { old_page_count: 2, images: Map.of_pairs([(u32(0), page.seal(0, :nodes, "x"))]) }
  io.save("level/journal", encode(stale))
  io.remove("level/pages")
  expect create_old() fails io.Error { reason: :exists, .. }
  expect io.list_names("level") == ["journal"]

  io.remove("level/journal")
  create_old()
  expect words(2) == ["old", "old"]
}

fn contents() -> List<u8> { open_file(:reading).contents() }

fn sealed(words: [Text]) -> List<u8> {
  var pages = List<u8>()
  for number, word in words { pages.extend(page.seal(u32(number), :nodes, word)) }
  pages
}

test "with no journal, the contents are the file's to the last byte" {
  create_old()
  tail = each("", "less than a page")
  Fs.files["level/pages"].extend(tail)
  expect contents() == Fs.files["level/pages"]
}

test "after a power cut at any moment, the contents have all of a change or none" {
  create_old()
  Disk.power_loss_after = each(0..14)
  _ = write_all("new", 3) catch _ {}
  Disk.restart(each(0..10))
  expect contents()
    == if words(1) == ["new"] { sealed(["new", "new", "new"]) } else { sealed(["old", "old"]) }
}

test "the contents have the file's pages that the journal doesn't replace, and none is made up" {
  create_old()
  images = Map.of([u32(2), u32(0)], number => (number, page.seal(number, :nodes, "new")))
  io.save("level/journal", encode(Journal { old_page_count: 2, images }))
  expect contents() == sealed(["new", "old", "new"])

  size = each(0, page.size, 2 * page.size - 1)
  Fs.files["level/pages"].truncate(size)
  expect contents() fails Damage.missing_page(1)
}

test "a journal's page of the wrong size is reported" {
  create_old()
  images = Map.of_pairs([(u32(1), List.filled(each(0, page.size + 1), u8(0)))])
  io.save("level/journal", encode(Journal { old_page_count: 2, images }))
  expect contents() fails Damage.bad_page(1)
}

// Someone who comes after a delay, and keeps the file open for a while.
data Visit { access: Access, delay: Duration, stay: Duration }

// When each of the visitors got in.
fn entry_times(visits: [Visit]) -> List<Duration> {
  start = Clock.monotonic()
  tasks.map(visits, visit => {
    _ = tasks.sleep(visit.delay)
    _file = open_file(visit.access)
    entered = Clock.monotonic() - start
    _ = tasks.sleep(visit.stay)
    entered
  })
}

test "readers that keep overlapping don't keep a writer out" {
  create_old()
  writer = Visit { access: :writing, delay: 50ms, stay: 0s }
  readers = List.filled_by(20, i => Visit { access: :reading, delay: 100ms * i, stay: 150ms })
  expect entry_times([writer] + readers)[0] < 200ms
}

test "a writer waits for the readers before it, and those after it wait for the writer" (
  seed: u64,
) {
  set_time_limit(120s)
  create_old()
  var rng = random.new(seed)
  turn = rng.below(8)
  visits = List.filled_by(12, i => Visit {
    access: if i == turn { :writing } else { :reading },
    delay: 1s * i,
    stay: 100ms * rng.below(40),
  })

  var entries = List<Duration>()
  for visit in visits {
    var entry = visit.delay
    for index, earlier in visits[..entries.size] {
      if visit.access == :writing or earlier.access == :writing {
        entry = max(entry, entries[index] + earlier.stay)
      }
    }

    entries.push(entry)
  }

  // Whoever waits for a lock only tries it now and then, and a reader may be third in line.
  for index, entered in entry_times(visits) {
    expect entries[index] <= entered < entries[index] + 300ms
  }
}
