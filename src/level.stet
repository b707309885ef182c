// A level on disk: stamps and queries on a tree that's read a page at a time.
//
// A level's files have had three formats. All of them are read, and none is converted.
// - Format 1 lacked `Link.checksum` and `Header.free_checksum`, which tell a page from an
//   out-of-date version of itself, and `Header.commits`, which shows that a journal is out of date.
//   Its links have a tag of their own, `nodes.format_1_link_tag`.
// - Format 2 has those. Like format 1, it lacked `Journal.old_headers`, which ties a journal to the
//   pages that it was made for.
// - Format 3 is today's. Its pages are the same as format 2's.
import bytes { Bytes }
import lru { Lru }
import ./cropping
import ./journal { Saved }
import ./packing
import ./page { Damage }
import ./pager { Pager }
import ./place { Access, Place }
import ./plane { Point }
import ./polygons { Piece }
import ./ray { Ray, Span, Time }
import ./rebuild { Tally }
import ./region { Region }
import ./shape { Shape }
import ./stamping
import ./tree { Atlas, Ground, Link, Tree }

const max_cached_pages = 1024

type Cache = Lru<Link, Frozen<Tree>>

// What the header page says about the tree. A new level has no pages for it.
data Record { root: Link? = none, stamps: Size = 0, rebuilds: Tally = Tally {} }

Record is Bytes { is_saved = true }

// A level that's open and locked. Stamps change `root`, in memory, and no page changes until
// `commit`. So what's in the cache stays true.
pub type Level {
  pager: Pager,
  record: Record,
  root: Tree,
  cache: Cache = Lru.new(max_cached_pages, max_cached_pages),
}

pub fn create(folder: Path) { pager.create(folder, bytes.encode(Record {})) }

// Makes a new level that's the same as this one, in a single file.
pub fn duplicate(folder: Path, new_folder: Path) {
  // The original is only opened to read, and the copy is made as a new level is.
  claim never uses files except [files.read, place.find, journal.open, place.create]
  claim before journal.open(_, access) { access == :reading }

  // Nothing is made until the original has been read, and what's saved is what was read.
  claim before place.create(_, saved) {
    any journal.PageFile.contents(_) returned read_bytes { read_bytes == saved }
  }

  claim if succeeds { place.create returned _ }

  // One folder is unlocked before the other is locked. Otherwise a copy onto itself would wait
  // forever, and so could two copies that go opposite ways.
  contents = contents_of(folder)
  place.create(new_folder, contents)
}

fn contents_of(folder: Path) -> List<u8> {
  original = open(place.find(folder), :reading)
  original.check_root_page()
  original.pager.contents()
}

pub fn open(take place: Place, access: Access) -> Level {
  claim every atlas: Atlas {
    if succeeds { is_fresh(result.cache, atlas) }
  }

  pages = pager.open(place, access)
  record = bytes.try_decode<Record>(pages.record()) else fail Damage.bad_page(0)
  root = Tree.leaf(if record.root is some(link) { :stored(link) } else { :empty })
  Level { pager: pages, record, root }
}

fn load(pages: Pager, link: Link) -> Tree { packing.unpack(link, pages.read(link.page)) }

// Whether each branch in the cache is the one that its link stands for.
spec fn is_fresh(cache: Cache, atlas: Atlas) -> Bool {
  lru.is_well_formed(cache)
    and every entry in cache.entries { atlas.leads_to(entry.key, entry.value) }
}

fn load_cached(pages: Pager, link: Link, edit cache: Cache) -> Frozen<Tree> {
  claim every atlas: Atlas {
    if succeeds and atlas.matches_reads() and is_fresh(old cache, atlas) {
      atlas.leads_to(link, result) and is_fresh(cache, atlas)
    }
  }

  if cache.find_index(link) is some(index) { return cache.value(index) }
  branch = Frozen.of(tree.follow(link, below => load(pages, below)))
  _ = cache.put(link, branch, 1)
  branch
}

// It takes the level, so that one whose stamp failed partway can't be committed.
pub fn Level.stamp(take self, shape: Shape, ground: Ground) -> Level {
  // The points that the shape covers get its ground, and no other point changes.
  claim every atlas: Atlas, point: Point {
    if succeeds and atlas.matches_reads() and point.is_in_range() {
      atlas.ground(result.root, point)
        == if shape.covers(point) { ground } else { atlas.ground(@root, point) }
    }
  }

  claim if succeeds and tree.heights_match_reads() {
    any stamping.stamp(_, _, _) returned stamped { result.root.is_same_or_shallower(stamped) }
  }

  claim if succeeds { identical(result.cache, @cache) }

  Level { pager: pages, record, root, cache } = take self
  var rebuilds = record.rebuilds
  opened = stamping.open_under(root, shape.region, link => load(pages, link))
  stamped = stamping.stamp(opened, shape, ground)
  balanced = rebuild.rebalance(stamped, region.world(), edit rebuilds, link => load(pages, link))
  counted = Record { ..record, stamps: record.stamps + 1, rebuilds }
  Level { pager: pages, record: counted, root: balanced, cache }
}

// Saves all the stamps since the level was opened, as one change.
pub fn Level.commit(take self) -> Saved {
  // The header that's saved has a link to the level's ground.
  claim before Pager.commit(_, saved) {
    any record: Record {
      bytes.spells(saved, record)
        and record.stamps == @record.stamps
        and record.root is some(link)
        and every atlas: Atlas {
          if packing.matches_saves(atlas) { atlas.leads_to(link, @root) }
        }
    }
  }

  // It's skipped only if the root is still the link that the header has.
  claim if succeeds {
    (@record.root is some(link) and @root == :leaf(:stored(link))) or Pager.commit returned _
  }

  if @is_as_saved() { return :in_place }
  var replaced = List<page.Number>()
  if @record.root is some(link) { @list_pages(link, Set.of(@root.links()), edit replaced) }

  // The root stays on its page, so that an older header can't find the root that it once had.
  root_page = replaced.pop()

  // Freeing comes first, so that the changed branches go back on the pages that they came from.
  var pages = take @pager
  for number in reverse replaced { pages.free(number) }
  top = packing.pack(take @root, contents => pages.add(contents))
  root = packing.save(top, contents => {
    if root_page is some(number) { pages.put(number, contents) } else { pages.add(contents) }
  })

  pages.commit(bytes.encode(Record { ..@record, root }))
}

fn Level.is_as_saved(self) -> Bool { @root is :leaf(:stored(link)) and @record.root == link }

// Lists the pages of a stored branch, with its top last, apart from the branches in `skipped`.
fn Level.list_pages(self, link: Link, skipped: Set<Link>, edit numbers: List<page.Number>) {
  if skipped.has(link) { return }
  for below in load(@pager, link).links() { @list_pages(below, skipped, edit numbers) }
  numbers.push(link.page)
}

pub fn Level.is_solid(edit self, point: Point) -> Bool {
  claim @root == old @root
  claim every atlas: Atlas {
    if succeeds and atlas.matches_reads() and is_fresh(old @cache, atlas) {
      atlas.ground(@root, point) == (if result { :solid } else { :empty })
        and is_fresh(@cache, atlas)
    }
  }

  var leaf = @root.locate(point)
  while leaf is :stored(link) {
    invariant every atlas: Atlas {
      if atlas.matches_reads() and is_fresh(old @cache, atlas) {
        atlas.resolve(leaf, point) == atlas.ground(@root, point) and is_fresh(@cache, atlas)
      }
    }

    leaf = load_cached(@pager, link, edit @cache).locate(point)
  }

  leaf == :solid
}

// Where the ray's solid points begin, if it has any.
pub fn Level.first_hit(edit self, beam: Ray) -> Point? {
  claim @root == old @root
  claim every atlas: Atlas {
    if succeeds and atlas.matches_reads() and is_fresh(old @cache, atlas) {
      is_fresh(@cache, atlas)
        and if result is some(point) {
          any hit: Span {
            beam.is_first_solid(hit, beam.whole(), @root, atlas)
              and beam.is_at(hit.from.time, point)
          }
        } else {
          beam.is_first_solid(none, beam.whole(), @root, atlas)
        }
    }
  }

  hit = try first_solid(@root, beam, beam.whole(), @pager, edit @cache)
  beam.point_at(hit.from.time)
}

// Carries the ray from page to page.
fn first_solid(branch: Tree, beam: Ray, span: Span, pages: Pager, edit cache: Cache) -> Span? {
  claim every atlas: Atlas {
    if succeeds and atlas.matches_reads() and is_fresh(old cache, atlas) {
      beam.is_first_solid(result, span, branch, atlas) and is_fresh(cache, atlas)
    }
  }

  var rest = span
  loop {
    invariant rest.to == span.to
    invariant every now: Time {
      if rest.from.is_passed(now) { span.from.is_passed(now) }
    }

    invariant every atlas: Atlas {
      if atlas.matches_reads() and is_fresh(old cache, atlas) {
        beam.is_all(:empty, Span { ..span, to: rest.from }, branch, atlas)
          and is_fresh(cache, atlas)
      }
    }

    stop = try beam.first_stop(branch, rest)
    :stored(link) = stop.leaf else return stop.span
    below = load_cached(pages, link, edit cache)
    if first_solid(below.value, beam, stop.span, pages, edit cache) is some(hit) { return hit }
    rest = try rest.after(stop.span)
  }
}

// The solid ground inside the window, as if everything outside it were empty.
pub fn Level.outline(self, window: Shape) -> List<Piece> {
  // What's traced is the level's ground inside the window, and nothing else.
  claim if succeeds {
    any polygons.of(traced) returned pieces {
      pieces == result and every atlas: Atlas, point: Point {
        if atlas.matches_reads() {
          traced.at(point) == if window.covers(point) { atlas.ground(@root, point) } else { :empty }
        }
      }
    }
  }

  polygons.of(cropping.crop(@root, window, link => load(@pager, link)))
}

// Fails unless the root's page is the one that the header's link describes. Nothing else can show
// that the header is out of date.
fn Level.check_root_page(self) {
  if @record.root is some(link) { _ = load(@pager, link) }
}

// A line for each fact, as a name and a number.
pub fn Level.info(self) -> Text {
  @check_root_page()

  """
    stamps {@record.stamps}
    lines {@root.size()}
    height {@root.height()}
    rebuilds-kept {@record.rebuilds.kept}
    rebuilds-discarded {@record.rebuilds.discarded}
    pages {@pager.page_count()}
    free-pages {@pager.free_count()}
    page-depth {@record.root?.depth else 0}

    """
}

// Reads the whole level, and fails at the first damage.
pub fn Level.check(self) {
  var used = List<page.Number>()
  @check_branch(@root, region.world(), 0, edit used)
  @pager.check(used)
}

// The branch is on page `number`. Rebuilding relies on each of its lines crossing its cell.
fn Level.check_branch(
  self,
  branch: Tree,
  cell: Region,
  number: page.Number,
  edit used: List<page.Number>,
) {
  match branch {
    :leaf(:empty | :solid) => {}
    :leaf(:stored(link)) => {
      used.push(link.page)
      @check_branch(load(@pager, link), cell, link.page, edit used)
    }
    :split(split) => {
      (front, back) = (split.line, split.line.opposite())
      if cell.is_inside(front) or cell.is_inside(back) { fail Damage.bad_page(number) }
      @check_branch(split.front, cell.cut(front), number, edit used)
      @check_branch(split.back, cell.cut(back), number, edit used)
    }
  }
}
