// Makes, finds and locks a level's folder.
import file_details
import io

pub type Access = reading | writing

// Which level a command is for: a folder and the file of pages in it. Their names may come to lead
// to another level, so both are held open.
pub type Place {
  pub readonly folder: io.Folder,
  pub readonly pages: io.File,
  pages_name: Text,
  symlink: io.Stat?,  // `pages` itself, if that's a symbolic link to `pages_name`
}

pub data NoLevel { folder: Text }
pub data Replaced { folder: Text }
pub data NamedJournal { folder: Text }

pub NoLevel is Shown {
  fn text(self) -> LogLine { "there's no level at {@folder}" }
}

pub Replaced is Shown {
  fn text(self) -> LogLine { "the level at {@folder} was removed or replaced" }
}

pub NamedJournal is Shown {
  fn text(self) -> LogLine {
    "can't make a level at {@folder}: the name \"journal\" is kept for a level's own file"
  }
}

// Makes a file of these pages, unless the folder already has one, or a journal.
pub fn create(path: Path, images: [u8]) {
  // Whatever the folder holds is someone's, so nothing is removed or replaced.
  claim never uses files except [
    files.read,
    io.Folder.open_or_create,
    io.Folder.lock,
    io.Folder.save_new,
  ]
  claim if succeeds { io.Folder.save_new(data: images) returned _ }

  // A folder in the place of another level's journal would stop that level from opening.
  if path.display().split('/').has("journal") { fail NamedJournal { folder: "{path}" } }
  folder = io.Folder.open_or_create(path)
  _lock = folder.lock()
  if folder.exists("pages") { fail io.error(path, :exists) }
  if folder.exists("journal") { fail folder.error("journal", :exists) }
  folder.save_new("pages", images)
}

// Settles which level a command is for. It takes no lock, so it holds nobody up.
pub fn find(path: Path) -> Place {
  claim never uses files except [files.read, io.Folder.open_to_edit]

  folder = io.Folder.open_to_edit(path) catch io.Error { reason: :missing | :not_folder, .. } {
    fail NoLevel { folder: "{path}" }
  }

  // A `create` that was cut short may leave an empty folder, which is the same as none.
  entry = folder.stat("pages") else fail NoLevel { folder: "{path}" }
  if entry.kind != :link {
    return Place { pages: folder.open("pages"), folder, pages_name: "pages", symlink: none }
  }

  // An open folder follows no symbolic links, so this needs the path, which may have been switched.
  pages_name = file_details.resolve_inside_text(path, "pages", :follow)
  if not is_same_file(io.stat(path), folder.stat()) { fail Replaced { folder: folder.name } }
  Place { pages: folder.open(pages_name), folder, pages_name, symlink: entry }
}

// A level is found before it's known whether the command will write to it. This opens its pages
// again for that access, and fails unless they're the same file.
pub fn Place.reopen(edit self, access: Access) {
  file = match access {
    :reading => @folder.open(@pages_name)
    :writing => @folder.open_to_write(@pages_name, create: false, durable: false)
  } catch io.Error { reason: :missing, .. } {
    fail @replaced()
  }

  if not is_same_file(file.stat(), @pages.stat()) { fail @replaced() }
  @pages = file
}

// Readers that kept overlapping would never leave the folder free for a writer. So whoever waits
// for the folder's lock holds the file's meanwhile, and later readers queue behind a writer there.
pub fn Place.lock_in_turn(self, access: Access) -> io.Lock {
  @pages.lock(shared: access == :reading)
  lock = @folder.lock(shared: access == :reading)
  @pages.unlock()
  lock
}

fn is_same_file(first: io.Stat?, second: io.Stat?) -> Bool {
  first is some(one) and second is some(other) and one.is_same_file(other)
}

// Whether the folder still has the pages that were found in it.
pub fn Place.is_intact(self) -> Bool {
  is_same_file(@folder.stat(@pages_name), @pages.stat())
    and (@symlink is none or @folder.stat("pages") == @symlink)
}

pub fn Place.replaced(self) -> Replaced { Replaced { folder: @folder.name } }
