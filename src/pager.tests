import io
import random
import system { FakeDisk }
import ./journal { room_for_journal_only }
import ./place { find }

with Fs, Disk, FileInfo, FileControl = FakeDisk.new()

fn open_pager(access: Access) -> Pager { open(find("level"), access) }

fn open_new() -> Pager {
  create("level", "first")
  open_pager(:writing)
}

fn reopened(take pager: Pager) -> Pager {
  expect pager.commit("next") == :in_place
  open_pager(:writing)
}

type Step = add(u8) | free(u8) | commit

test "no page is handed out twice or lost, and the file grows only when it's full" (
  steps: List<Step>,
) {
  var pager = open_new(), held = Map<Number, u8>(), most = 0
  for step in steps.first_items(60) {
    match step {
      :add(byte) => {
        number = pager.add([byte])
        expect not held.has(number)
        held[number] = byte
      }
      :free(pick) => if held.size > 0 {
        number = held.keys()[Int(pick) % held.size]
        _ = held.swap_remove(number)
        pager.free(number)
      }
      :commit => pager = reopened(pager)
    }

    most = max(most, held.size)
    expect pager.page_count() == 1 + most
    pager.check_accounted_for(held.keys())
    for number, byte in held { expect pager.read(number) == [byte] }
  }
}

test "more free pages than one page can list are all used again" {
  var pager = open_new(), numbers = List<Number>()
  for _ in 0..1100 { numbers.push(pager.add("a")) }
  for number in numbers { pager.free(number) }
  pager = reopened(pager)
  pager.check([])
  expect pager.record() == "next".bytes and pager.free_count() == 1100

  for _ in 0..1100 { _ = pager.add("b") }
  pager.check_accounted_for(numbers)
}

test "a page that's lost or used twice is found" {
  var pager = open_new()
  (first, second) = (pager.add("a"), pager.add("b"))
  expect pager.check_accounted_for([first]) fails Damage.miscounted_pages
  pager.free(second)
  expect pager.check_accounted_for([second]) fails Damage.miscounted_pages
}

test "an older list of free pages is refused before it can hand out a page that's in use" {
  var pager = open_new()
  for _ in 0..3 { _ = pager.add("a") }
  for number in 1..=2 { pager.free(u32(number)) }
  pager = reopened(pager)
  earlier = Fs.files["level/pages"]

  // The list on page 1 stays the same size, but has page 3 in place of page 2.
  expect pager.add("b") == 2
  pager.free(3)
  expect pager.commit("next") == :in_place
  Fs.files["level/pages"][page.size..2 * page.size].copy_from(earlier[page.size..2 * page.size])
  expect open_pager(:writing) fails Damage.bad_free_list
}

test "a chain of free pages that loops is refused" {
  var pager = open_new()
  pager.free(pager.add("a"))
  pager.file.write(1, :free_list, u32(1).le_bytes())
  expect pager.free_checksum() fails Damage.miscounted_pages
}

test "a journal that's older than the file is refused" {
  var pager = open_new()
  _ = pager.add("a")
  Fs.free_bytes = room_for_journal_only(pages: 2)
  expect pager.commit("next") is :in_journal(_)
  earlier = Fs.files["level/journal"]

  Fs.free_bytes = 1 << 20
  _ = reopened(open_pager(:writing))
  Fs.files["level/journal"] = earlier
  expect open_pager(each(Access.all)) fails Damage.bad_journal
}

// Adds a page, and stops just short of removing the journal, as a crash might.
fn commit_leaving_journal(record: Str) {
  var pager = open_pager(:writing)
  _ = pager.add(record)
  FileControl.remove_in.answer_next(:failed(:denied))
  expect pager.commit(record) is :in_journal(_)
}

test "a journal isn't laid over a backup that was put back after the crash" {
  _ = reopened(open_new())
  backup = Fs.files["level/pages"]
  _ = reopened(open_pager(:writing))
  commit_leaving_journal("last")
  Fs.files["level/pages"] = backup
  expect open_pager(each(Access.all)) fails Damage.bad_journal
}

test "an older journal doesn't cut off the pages of a file whose header is damaged" {
  create("level", "first")
  commit_leaving_journal("a")
  earlier = Fs.files["level/journal"]
  commit_leaving_journal("b")
  Fs.files["level/journal"] = earlier
  Fs.files["level/pages"][9] ^= 1
  expect open_pager(each(Access.all)) fails Damage.bad_journal
}

// A version of the file, the journal that made it, and the versions that this may be laid over.
data Version { pages: List<u8>, journal: List<u8>?, fits: List<Int> }

// Versions that branch off one another. Some carry on their parent's journal, as after a crash.
fn family(edit rng: random.Rng) -> List<Version> {
  create("level", "0")
  var versions: List<Version> = [
    Version { pages: Fs.files["level/pages"], journal: none, fits: [] },
  ]
  for index in 1..7 {
    parent = rng.below(index)
    Fs.files["level/pages"] = versions[parent].pages
    io.remove("level/journal")
    var fits: List<Int> = [parent, index]
    if versions[parent].journal is some(carried) and rng.below(2) == 0 {
      io.save("level/journal", carried)
      fits.extend(versions[parent].fits)
    }

    commit_leaving_journal("{index}")
    versions.push(Version {
      pages: Fs.files["level/pages"],
      journal: Fs.files["level/journal"],
      fits,
    })
  }

  versions
}

test "a journal is accepted over just the files that a crash could leave with it" (seed: u64) {
  var rng = random.new(seed)
  versions = family(edit rng)
  for index, version in versions {
    Fs.files["level/journal"] = version.journal else continue
    for other_index, other in versions {
      Fs.files["level/pages"] = other.pages
      if not version.fits.has(other_index) {
        expect open_pager(:reading) fails Damage.bad_journal
        continue
      }

      expect open_pager(:reading).record() == "{index}".bytes
      Fs.files["level/pages"][9] ^= 1  // The crash may have torn the header, too.
      expect open_pager(:reading).record() == "{index}".bytes
    }
  }
}
