# Notes

## Open questions
There are none.

## Rules that must always hold
1. A point is what the last stamp that covers it made it, and a stamp changes no other point.
2. Shapes that share an edge leave no crack between them, and don't overlap.
3. A ray stops where the ground first turns solid: it never passes a solid point or stops short.
4. Rebuilding never changes the ground, and a rebuilt branch is kept only if it's shallower.
5. A stamp that's killed appears whole or not at all. One that exits 0 was saved in its own level,
   with no line of its batch skipped, and is never lost.
6. Two people who stamp at once both get their stamps, and nobody sees half of one.
7. Damage to a level's files is reported, and is never taken for ground. That includes a page that's
   an older version of itself, and a journal that was made for another version of the pages.
   README.md gives the gaps for levels from earlier versions.
8. A point in a window is solid exactly when it's inside a piece of the window's outline and in none
   of that piece's holes, by the rule for edges.
9. The same ground gives the same outline, byte for byte, whatever stamps and rebuilds made it.
10. No command harms another level. Making or copying one never changes or replaces a level that
    exists, or stops it from opening. A stamp changes only its own level, and never its copy or its
    original, whatever is moved, linked or put back meanwhile. README.md gives the limits for a
    `pages` that's swapped or shared by hand.

## Other rules

### Ground
- A shape's corners may go either way around, repeat, or lie along an edge. A shape with no area, a
  dent or edges that cross is refused, as a stamp or as a window.
- A ray that starts on a solid point hits there. A hit on a box's top or right edge is reported at
  that edge, though the point itself is empty.
- A ray stops at a corner that it only touches just if that very point is solid. So it can pass
  between two blocks that meet at one empty corner.
- An outline's time follows what's in the cells that its window overlaps, and not the size of the
  level. So a window that many far edges point at is slower.
- A branch is lopsided when its height is over 6 plus twice the bits in its count of lines. One that
  has been rebuilt, or couldn't be improved, also has to grow a quarter deeper first.
- A curve that's under a billionth of a unit across may stay deep, and the time to carve it grows
  with the cube of its edges: 20 s for 1,000. The ground stays right.

### Sharing and saving
- People may share a level on one machine. With two accounts, each has to be able to write the files
  that the other makes, such as a crash's journal.
- A command waits for as long as another is changing the level. Queries don't wait for each other,
  and `copy` takes its turn at the original as a query does. Waiting commands may be served in any
  order, but a stream of queries never starves a stamp.
- A stamp that reaches the journal but not its pages, as on a full disk, succeeds with a warning.
- A stamp or copy that exits 1 because a sync failed may have landed, whole.
- A level's file never shrinks. Freed pages are used again before it grows.

### Batches
- A batch whose level is missing when it starts looks again once it has read its input.
- Each stamp in a batch counts as one in `info`.
- A batch has no closing line. So if an editor dies between two lines, the stamps that it had sent
  are saved, each of them whole.
- A batch whose answers can't be printed exits with 1, though its stamps have been saved.

### New levels, copies and paths
- `new` and `copy` refuse a folder that has a file called `pages` or `journal`. No other command
  makes a level.
- A problem with the original is reported before one with the copy's folder, and no folder is made.
- A copy's file has the permissions of a new level's, so the copy of a read-only level can be
  stamped.
- In `copy LEVEL NEW`, NEW can't be reached through a symbolic link that's inside LEVEL and leads
  out of it. The copy may also be denied when LEVEL is a symbolic link inside NEW that leads out.
- A level's `pages` may be a symbolic link, if it never leads out of the folder, even by a `..` that
  comes back in. Its `journal` can't be one.

### Damage
- Damage isn't repaired. Only `check` verifies every page that's in use.
- An outline that meets damage prints no part of itself, and nor does the rest of its batch.
- Checksums have 32 bits, so about one damaged page in four billion passes for a sound one.
- An older copy of a level is damage only if what's read doesn't fit together. If the header and
  every page that a command reads are from one earlier moment, it answers as of that moment. A lost
  journal whose pages were never written in place looks the same. So does an older journal, if the
  file's own header is damaged too and the file hasn't grown since.
- An older header is reported as damage to the root's page, since that's where the two disagree.
