# Notes

## Open questions
SPEC.md leaves these open. Each has the answer that the program gives today.

- **How large is a level, and how fine?** Coordinates are whole numbers from -1,000,000,000 to
  1,000,000,000, which is what exact arithmetic in 128 bits allows. Where edges cross, or a ray
  hits, the position is an exact fraction.
- **What is a point that no stamp covers?** It's empty. To carve caves, fill a large box first.
- **Which rule for edges?** A point on an edge counts as if it were a hair to the right, and a far
  smaller hair up. So a box has its left and bottom edges, and not its right and top ones.
- **Does a ray stop at a corner that it only touches?** Only if that very point is solid. So a ray
  can pass between two blocks that meet at one empty corner.
- **Do the two developers share one level?** They may, on one machine. Commands take turns. With two
  accounts, each has to be able to write the files that the other makes, such as a crash's journal.
- **Is an older copy of a level damage?** Only if what's read doesn't fit together. If the header
  and every page that a command reads are from one earlier moment, it answers as of that moment. A
  lost journal whose pages were never written in place looks the same. So does an older journal, if
  the file's own header is damaged too and the file hasn't grown since.
- **Should a batch have a closing line?** It has none. So if an editor dies between two lines, the
  stamps that it had sent are saved, each of them whole. A required `end` would drop them all.
- **Does a curve that's under a billionth of a unit across matter?** The builder can't halve one, so
  it stays deep, and the time to carve it grows with the cube of its edges: 20 s for 1,000. The
  ground stays right. The builder would need slanted lines of its own to do better.
- **Should a level from the first version of the program be converted?** It works as it is. But its
  pages can be told from their older versions only once a stamp has written them again, so until
  then rule 7 has a gap. Converting would rewrite every page once.

## Rules that must always hold
1. A point is what the last stamp that covers it made it, and a stamp changes no other point.
2. Shapes that share an edge leave no crack between them, and don't overlap.
3. A ray stops where the ground first turns solid: it never passes a solid point or stops short.
4. Rebuilding never changes the ground, and a rebuilt branch is kept only if it's shallower.
5. A stamp that's killed appears whole or not at all, and one that succeeded is never lost.
6. Two people who stamp at once both get their stamps, and nobody sees half of one.
7. Damage to a level's files is reported, and is never taken for ground. That includes a page that's
   an older version of itself, and a journal that was made for another version of the pages.

## Other rules
- A shape's corners may go either way around, repeat, or lie along an edge. A shape with no area, a
  dent or edges that cross is refused.
- A ray that starts on a solid point hits there. A hit on a box's top or right edge is reported at
  that edge, though the point itself is empty.
- A branch is lopsided when its height is over 6 plus twice the bits in its count of lines. One that
  has been rebuilt, or couldn't be improved, also has to grow a quarter deeper first.
- A command waits for as long as another is changing the level. Queries don't wait for each other,
  but a stamp waits for those that have begun, and later ones wait for that stamp.
- A stamp that reaches the journal but not its pages, as on a full disk, succeeds with a warning.
- A batch with a bad line does nothing. Each stamp in a batch counts as one in `info`.
- A batch whose answers can't be printed exits with 1, though its stamps have been saved.
- `new` refuses a folder that has a file called `pages` or `journal`. No other command makes a
  level.
- A level's file never shrinks. Freed pages are used again before it grows.
- Damage is reported and not repaired. Only `check` reads every page that's in use.
- Checksums have 32 bits, so about one damaged page in four billion passes for a sound one.
- An older header is reported as damage to the root's page, since that's where the two disagree.
- After a stamp, the first version of the program can't read the level.
- A journal that an earlier version left is refused only if it's older than the pages. An earlier
  version calls this one's journal damaged, so after a crash, stamp once before going back to it.
