// Hands out a level's pages, and takes back those that are no longer needed.
//
// Page 0 is the header. The free pages are listed in a chain of pages that are themselves free:
// each holds the number of the next, or 0, and then the numbers of others.
import bytes { Bytes }
import crc
import ./journal { PageFile, Saved }
import ./page { Damage, Number }
import ./place { Access, Place }

const header_page: Number = 0
const number_size = 4

data Header {
  page_count: Number = 1,
  free_count: Number = 0,
  free_list: Number = 0,
  record: List<u8> = [],       // what the caller needs in order to find the rest
  free_checksum: u32? = none,  // of the whole chain, or none in format 1 (see level.stet)
  commits: Size = 0,           // how many changes have been saved, apart from any in format 1
}

Header is Bytes { is_saved = true }

pub type Pager { file: PageFile, header: Header }

pub fn create(folder: Path, record: [u8]) {
  place.create(folder, page.seal(header_page, :header, bytes.encode(Header { record })))
}

pub fn open(take place: Place, access: Access) -> Pager {
  file = journal.open(place, access)
  latest = file.read(header_page, :header)
  header = bytes.try_decode<Header>(latest) else fail Damage.bad_page(header_page)

  // A journal that was made for another version of the file would mix the two. The file's own
  // header may be torn, which is what the journal is there for.
  in_place = file.read_in_place(header_page, :header) catch Damage(_) { List<u8>() }
  if in_place != latest and bytes.try_decode<Header>(in_place) is some(other) {
    if other.commits > header.commits or not file.may_replace_header(in_place) {
      fail Damage.bad_journal
    }
  }

  // The file has been cut short, or else it has grown since this header was written.
  if file.page_count() < header.page_count { fail Damage.missing_page(u32(file.page_count())) }
  if file.page_count() > header.page_count { fail Damage.miscounted_pages }
  pager = Pager { file, header }

  // An older version of the chain would hand out pages that are in use.
  if access == :writing { pager.check_free_list() }
  pager
}

pub fn Pager.record(self) -> [u8] { @header.record }
pub fn Pager.page_count(self) -> Number { @header.page_count }
pub fn Pager.free_count(self) -> Number { @header.free_count }
pub fn Pager.contents(self) -> List<u8> { @file.contents() }

pub fn Pager.read(self, number: Number) -> List<u8> { @file.read(number, :nodes) }

// Puts the contents on the page that was freed last. The file only grows if there's none.
pub fn Pager.add(edit self, contents: [u8]) -> Number { @put(@allocate(), contents) }

// Replaces the contents of a page that's in use, and returns its number.
pub fn Pager.put(edit self, number: Number, contents: [u8]) -> Number {
  @file.write(number, :nodes, contents)
  number
}

fn Pager.allocate(edit self) -> Number {
  first = @header.free_list
  if first == 0 {
    @header.page_count += 1
    return @header.page_count - 1
  }

  list = @read_free_list(first)
  last_at = list.size - number_size
  @header.free_count -= 1
  if last_at == 0 {
    @header.free_list = list.load_le32(0)
    return first
  }

  @file.write(first, :free_list, list[..last_at])
  list.load_le32(last_at)
}

pub fn Pager.free(edit self, number: Number) {
  first = @header.free_list
  @header.free_count += 1
  if first != 0 {
    list = @read_free_list(first)
    if list.size + number_size <= page.capacity {
      return @file.write(first, :free_list, concat([list, number.le_bytes()]))
    }
  }

  @file.write(number, :free_list, first.le_bytes())
  @header.free_list = number
}

fn Pager.read_free_list(self, number: Number) -> List<u8> {
  list = @file.read(number, :free_list)
  if list.is_empty() or list.size % number_size != 0 { fail Damage.bad_page(number) }
  list
}

// Passes each page of the chain to `visit`, with its contents.
fn Pager.each_free_list<E>(self, visit: fn(Number, [u8]) fails E) {
  var next = @header.free_list, seen = Set<Number>()
  while next != 0 {
    @mark(next, edit seen)  // A damaged chain could be a loop.
    list = @read_free_list(next)
    visit(next, list)
    next = list.load_le32(0)
  }
}

fn Pager.free_checksum(self) -> u32 {
  var sum: u32 = 0
  @each_free_list((_, list) => { sum = crc.crc32c(sum, list) })
  sum
}

// Fails unless the chain is the one that the header was saved with.
fn Pager.check_free_list(self) {
  if @header.free_checksum is some(sum) and sum != @free_checksum() { fail Damage.bad_free_list }
}

pub fn Pager.commit(take self, record: [u8]) -> Saved {
  // The last page that goes into the change is the header, and it has the record.
  claim before PageFile.commit(_) {
    last PageFile.write(_, number, kind, contents) returned _
      and (number, kind) == (0, :header)
      and any saved: Header { bytes.spells(contents, saved) and saved.record == record }
  }

  claim if succeeds { PageFile.commit returned _ }

  header = Header {
    ..@header,
    record,
    free_checksum: @free_checksum(),
    commits: @header.commits + 1,
  }

  var file = take @file
  file.add_old_header(file.read(header_page, :header))
  file.write(header_page, :header, bytes.encode(header))
  file.commit()
}

// Checks all that the pager keeps, given the pages that its caller has in use.
pub fn Pager.check(self, used: [Number]) {
  @check_accounted_for(used)
  @check_free_list()
}

// Fails unless every page is the header, one of `used` or free, and only one of those.
fn Pager.check_accounted_for(self, used: [Number]) {
  var seen = Set<Number>()
  @mark(header_page, edit seen)
  for number in used { @mark(number, edit seen) }

  @each_free_list((number, list) => {
    @mark(number, edit seen)
    for at in number_size..list.size by number_size { @mark(list.load_le32(at), edit seen) }
  })

  if seen.size != @header.page_count or seen.size != 1 + used.size + @header.free_count {
    fail Damage.miscounted_pages
  }
}

fn Pager.mark(self, number: Number, edit seen: Set<Number>) {
  if number >= @header.page_count or seen.has(number) { fail Damage.miscounted_pages }
  seen.add(number)
}
