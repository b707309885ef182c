// A file of pages that changes all at once or not at all.
//
// A change is first saved whole in a journal beside the file. That is the moment when it happens.
// Its pages are then written in place, and the journal is removed. If a crash leaves the journal
// there, its pages are read instead of the file's, and they go out again with the next change. So
// there's no separate repair, and a reader never writes.
//
// place.stet finds and locks the file, and watch.stet notices if it's replaced.
import bytes { Bytes }
import crc
import io
import ./page { Damage, Kind, Number }
import ./place { Access, Place }
import ./watch { Watch }

data Journal {
  // How many pages the file had before. All that come after those are in `images`.
  old_page_count: Size,
  images: Map<Number, List<u8>> = Map(),

  // The checksums of the headers that it replaces, one for each change that it holds. This is none
  // if the journal was begun in format 1 or 2 (see level.stet).
  old_headers: List<u32>? = none,
}

Journal is Bytes { is_saved = true }

// It holds the folder's lock, which readers share.
pub type PageFile { place: Place, lock: io.Lock, watch: Watch, journal: Journal }

// Where a change that has been committed is. Either way, it will survive a crash.
pub type Saved = in_place | in_journal(io.Error)

pub fn open(take place: Place, access: Access) -> PageFile {
  // Nothing is read before the lock is held, and a writer doesn't share it.
  claim before io.Folder.read(_, _, _) { io.Folder.lock returned _ }
  claim before io.File.size(_) { io.Folder.lock returned _ }
  claim before io.Folder.lock(shared: is_shared) { is_shared == (access == :reading) }
  claim before io.File.lock(shared: is_shared) { is_shared == (access == :reading) }
  claim if succeeds { io.Folder.lock returned _ }
  claim never uses files except [
    files.read,
    io.Folder.lock,
    io.File.lock,
    io.File.unlock,
    io.Folder.open_to_write,
  ]

  place.reopen(access)
  lock = place.lock_in_turn(access)
  started = watch.start(place)
  journal = decode(place.folder.read("journal")) catch io.Error { reason: :missing, .. } {
    Journal { old_page_count: place.pages.size() / page.size, old_headers: [] }
  }

  watch.check_after_wait(place)

  // No crash leaves pages that the journal doesn't know of, and a commit would cut them off.
  opened = PageFile { place, lock, watch: started, journal }
  if opened.place.pages.size() / page.size > opened.page_count() { fail Damage.bad_journal }
  opened
}

pub fn PageFile.page_count(self) -> Size {
  @journal.old_page_count + @journal.images.count((number, _) => number >= @journal.old_page_count)
}

pub fn PageFile.read(self, number: Number, kind: Kind) -> List<u8> {
  if @journal.images.get(number) is some(image) { return page.unseal(number, kind, image) }
  @read_in_place(number, kind)
}

// What the file itself has, whether or not the journal has something else.
pub fn PageFile.read_in_place(self, number: Number, kind: Kind) -> List<u8> {
  image = @place.pages.read_exact(Int(number) * page.size, page.size)
  @watch.check_after_read(@place)
  page.unseal(number, kind, image else fail Damage.missing_page(number))
}

// The file's bytes with the journal's pages written in, so that they need no journal beside them.
pub fn PageFile.contents(self) -> List<u8> {
  // With no journal, they're just the file's bytes.
  claim if succeeds and @journal.images.is_empty() {
    any io.File.read_all(_, _) returned in_place { result == in_place }
  }

  // No page of a change that has been committed is left out.
  claim if succeeds {
    every number: Number, at: Int {
      if number < @page_count()
          and 0 <= at < page.size
          and @journal.images.get(number) is some(image) {
        result.get(Int(number) * page.size + at) == image.get(at)
      }
    }
  }

  // No page is cut short, and every other byte is the file's.
  claim if succeeds { result.size >= @page_count() * page.size }
  claim if succeeds {
    any io.File.read_all(_, _) returned in_place { @differs_only_in_journal(result, in_place) }
  }

  var contents = @place.pages.read_all()
  @watch.check_after_read(@place)
  spec as_read = contents
  for index in 0..@page_count() {
    invariant contents.size >= index * page.size and @differs_only_in_journal(contents, as_read)

    (number, start) = (u32(index), index * page.size)
    if @journal.images.get(number) is some(image) {
      if image.size != page.size { fail Damage.bad_page(number) }
      contents.grow_to(start + page.size, 0)
      contents[start..start + page.size].copy_from(image)
    } else if contents.size < start + page.size {
      fail Damage.missing_page(number)
    }
  }

  contents
}

spec fn PageFile.differs_only_in_journal(self, contents: [u8], in_place: [u8]) -> Bool {
  every at in 0..contents.size {
    in_place.get(at) == contents[at]
      or (Number.of(at / page.size) is some(number) and @journal.images.has(number))
  }
}

// The change stays in memory until `commit`.
pub fn PageFile.write(edit self, number: Number, kind: Kind, contents: [u8]) {
  @journal.images[number] = page.seal(number, kind, contents)
}

// Notes a header that the file may still have under this journal.
pub fn PageFile.add_old_header(edit self, header: [u8]) {
  if edit @journal.old_headers is some(sums) { sums.push(crc.crc32c(0, header)) }
}

pub fn PageFile.may_replace_header(self, header: [u8]) -> Bool {
  sums = @journal.old_headers else return true
  sums.has(crc.crc32c(0, header))
}

pub fn PageFile.commit(take self) -> Saved {
  // A journal is saved only beside the pages that it was made for.
  claim before io.Folder.save(_, _, _, _, _) {
    Watch.fail_if_written_over returned _ and last Place.is_intact returned true
  }

  // Nothing is overwritten until the journal is safe. It stays until the pages are safe too, or are
  // no longer in its folder.
  claim before io.File.write_at(_, _, _) { io.Folder.save returned _ }
  claim before io.File.resize(_, _) { io.Folder.save returned _ }
  claim before io.Folder.remove(_, _, _) {
    io.File.sync returned _ or last Place.is_intact returned false
  }

  claim after io.File.sync(_) returned _ { io.File.write_at never called }
  claim if succeeds { io.Folder.save returned _ }

  // It changes no file by a path, which might lead to another level by now.
  claim never uses files except [
    files.read,
    io.Folder.save,
    io.Folder.remove,
    io.File.resize,
    io.File.write_at,
    io.File.sync,
  ]

  // The journal that's saved has the whole change, and all of that is written in place.
  claim before io.Folder.save(data: saved) {
    any encode(journal) returned encoded { journal == @journal and encoded == saved }
  }

  claim before io.File.sync(_) {
    every number, image in @journal.images {
      io.File.write_at(at: Int(number) * page.size, data: image) returned _
    }
  }

  saved = encode(@journal)
  @watch.check_before_saving(@place)
  @place.folder.save("journal", saved) catch e {
    if watch.is_replaced_after_failure(@place) { @give_up(saved) }
    fail e
  }

  {
    if watch.is_removed_before_writing(@place) { @give_up(saved) }
    @write_in_place()
    @clear_journal(saved)
  } catch io.Error(e) {
    if watch.is_replaced_after_failure(@place) { @give_up(saved) }
    return :in_journal(e)
  }

  :in_place
}

fn PageFile.write_in_place(self) {
  // A new block whose sync once failed may never reach the disk, unless it's cut off first.
  file = @place.pages
  old_size = @journal.old_page_count * page.size
  if file.size() > old_size { file.resize(old_size) }
  for number, image in @journal.images { file.write_at(Int(number) * page.size, image) }
  file.sync()
}

// The pages have the whole change now, so its journal can go.
fn PageFile.clear_journal(self, saved: [u8]) {
  if watch.is_replaced_after_writing(@place) {
    @take_back_journal(saved)
    watch.check_only_moved(@place)
  } else {
    // If a power cut brings this journal back, it only repeats what the file has.
    @place.folder.remove("journal", durable: false)
  }
}

// Fails a change whose level has been replaced, and leaves nothing of it in the folder.
fn PageFile.give_up(self, saved: [u8]) {
  @take_back_journal(saved)
  fail @place.replaced()
}

// This journal would spoil the pages that are there now. But they may have come with their own.
fn PageFile.take_back_journal(self, saved: [u8]) {
  found = @place.folder.read("journal") catch io.Error { reason: :missing, .. } { return }
  if found == saved { @place.folder.remove("journal") }
}

fn encode(journal: Journal) -> List<u8> {
  var saved = bytes.encode(journal)
  saved.put_le32(crc.crc32c(0, saved))
  saved
}

// A journal gets its name only once it's complete, so a crash can't explain a bad one.
fn decode(saved: [u8]) -> Journal {
  checksum = saved.le32(saved.size - 4) else fail Damage.bad_journal
  body = saved[..saved.size - 4]
  if checksum != crc.crc32c(0, body) { fail Damage.bad_journal }
  bytes.try_decode<Journal>(body) else fail Damage.bad_journal
}
