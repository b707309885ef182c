// Notices that a level was removed or replaced under a command. No lock stops a person from doing
// that by hand, so a command looks at each moment when it would matter. There's a function for each
// of those moments, in the order that they come. Before them, place.stet has made sure that the
// file which was opened is the one which was found.
import file_details
import unix { Metadata }
import ./place { Place }

// What the file of pages was like when the lock was taken.
pub type Watch { as_locked: Metadata }

pub fn start(place: Place) -> Watch { Watch { as_locked: file_details.metadata_of(place.pages) } }

// Once the lock is held and the journal has been read. If the level was replaced during the wait,
// that wasn't its journal.
pub fn check_after_wait(place: Place) {
  if not place.is_intact() { fail place.replaced() }
}

// After each read of the pages, so that another level's bytes aren't taken for this one's.
pub fn Watch.check_after_read(self, place: Place) { @fail_if_written_over(place) }

// Before a change's journal is saved, which is the last moment when there's nothing to undo.
pub fn Watch.check_before_saving(self, place: Place) {
  @fail_if_written_over(place)

  // A hard link that has been made meanwhile may be meant as a copy, and would get the change too.
  if name_count(place) > @as_locked.links or not place.is_intact() { fail place.replaced() }
}

// Once the journal is saved, and before the pages are written. If they've only been moved, they
// still get the change, since the journal may hold earlier ones that they lack.
pub fn is_removed_before_writing(place: Place) -> Bool {
  name_count(place) == 0 and is_surely_replaced(place)
}

// Once the pages are written and synced, and before their journal is removed.
pub fn is_replaced_after_writing(place: Place) -> Bool { not place.is_intact() }

// If they were replaced by then, the change has still landed, provided that they're somewhere.
pub fn check_only_moved(place: Place) {
  if name_count(place) == 0 { fail place.replaced() }
}

// After any step of saving has failed, since a replacement may be why.
pub fn is_replaced_after_failure(place: Place) -> Bool { is_surely_replaced(place) }

// The journal may have the only whole copy of a change, so it isn't given up if the disk can't
// tell.
fn is_surely_replaced(place: Place) -> Bool {
  not (place.is_intact() catch _ { true })
}

// The lock keeps stamps out, so whoever changed the file was putting a copy back, as `cp` does.
fn Watch.fail_if_written_over(self, place: Place) {
  (was, now) = (@as_locked, file_details.metadata_of(place.pages))
  if now.size != was.size or now.modified != was.modified { fail place.replaced() }

  // `cp -p` puts that time back, but not the time of the last change of any kind. A new mode, owner
  // or count of names moves that one too, and then it's no sign of a write.
  has_new_attributes =
    (now.mode, now.user, now.group, now.links) != (was.mode, was.user, was.group, was.links)
  if now.changed != was.changed and not has_new_attributes { fail place.replaced() }
}

// How many hard links the file of pages has. This is 0 once it has been removed.
fn name_count(place: Place) -> Int { file_details.metadata_of(place.pages).links }
