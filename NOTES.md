# Notes

## Open questions
SPEC.md leaves these open. Each has the answer that the program gives today.

- **How large is a level, and how fine?** Coordinates are whole numbers from -1,000,000,000 to
  1,000,000,000, which is what exact arithmetic in 128 bits allows. Where edges cross, or a ray
  hits, the position is an exact fraction.
- **What is a point that no stamp covers?** It's empty. To carve caves, fill a large box first.
- **Which rule for edges?** A point on an edge counts as if it were a hair to the right, and a far
  smaller hair up. So a box has its left and bottom edges, and not its right and top ones.
- **Does a ray stop at a corner that it only touches?** Only if that very point is solid. So a ray
  can pass between two blocks that meet at one empty corner.
- **Do the two developers share one level?** They may, on one machine. Commands take turns.

## Rules that must always hold
1. A point is what the last stamp that covers it made it, and a stamp changes no other point.
2. Shapes that share an edge leave no crack between them, and don't overlap.
3. A ray stops where the ground first turns solid: it never passes a solid point or stops short.
4. Rebuilding never changes the ground, and a rebuilt branch is kept only if it's shallower.
5. A stamp that's killed appears whole or not at all, and one that succeeded is never lost.
6. Two people who stamp at once both get their stamps, and nobody sees half of one.
7. Damage to a level's files is reported, and is never taken for ground.
