# Reviews

## 2027-01-09, after `copy` was added

Tried, with the built program:
- 23,000 random levels, tiny and at the limits of the range, each copied halfway and stamped on.
  Points, rays and outlines matched a separate exact model, and no original changed.
- 21 large patterns of up to 300,000 stamps, such as brush strokes, tiles, fans and a circle of
  100,000 corners. None panicked. The slowest was 10,000 nested rings, at 42 s.
- `copy` with odd names, links, one level inside another, files cut short, writes that fail, a
  journal, and 20 copies racing for one folder. An outline piped back into `batch`.
- A level that's moved, removed or replaced while a batch is stamping it.

### Bugs

**1. Putting a copy back while a batch is stamping spoils the level that was put back.**

    seq 100000 | awk '{print "fill " 3*$1 ",0 " 3*$1+2 "," $1}' > posts
    ground new cave; ground fill cave -9,-9 -5,-5
    ground copy cave kept
    ground carve cave -9,-9 -5,-5
    ground batch cave < posts & sleep 1      # it takes about 6 s
    rm -r cave; ground copy kept cave        # go back to the copy
    wait; ground point cave -7,-7

- Right: `solid`. The new `cave` is a sound copy, and a stamp in the original never changes a copy
  (rule 11). The batch should fail, or else go with the level that was removed. `copy` won't replace
  a level, so this is a natural way to undo a risky change, and two people share a level.
- Seen: the batch exits 0, and says "saved, but only in the journal until the next stamp". Its
  stamps can't be read anywhere (rule 5). The new `cave` now has a `journal`, and `point`, `fill`,
  `info`, `check` and `copy` all exit 3 with "the journal is damaged, or was made for another copy
  of the pages", until that file is removed by hand.
- Without the `carve`, so that the copy is up to date, readers get no warning. `ground point cave
  3,0` says `empty` just after the copy is put back, and `solid` once the batch ends. The copy has
  gained all 100,000 stamps, though `check` says `ok` and `cmp cave/pages kept/pages` finds no
  difference. Moving a copy's `pages` over `cave/pages` does the same.

**2. Two kinds of ordinary path are refused.** These are small, and no level is harmed.
- `ground info cave/.` should answer as it does for `cave` and `cave/./`. It exits 1 with "(an
  invalid path, such as one with a name that's empty, . or .., or contains a slash)". So do
  `ground copy cave/. spare`, and `ground new spare/.`, which leaves an empty `spare` behind.
- In an empty folder, after `ln -s ../cave current`, `ground copy current .` should make a copy, as
  `ground copy current spare` and `ground copy ../cave .` do. It exits 1 with "access is denied",
  and advice to edit package.stet. NOTES.md names only the reverse case, of a link inside LEVEL.

### For the owner to decide

NOTES.md names each of these gaps. Each was reproduced, and could hurt a user.
- **A copy can shut another level.** `ground copy cave other/journal` exits 0, and then the level
  `other` can't be opened until that folder is moved. The ticket says that copying never changes a
  level that exists.
- **A damaged level is copied without a word,** if the damage is below the root's page. Someone who
  keeps copies as backups has to `check` them too.
- **Comparing files misleads while the original has a journal.** A fresh copy differed from its
  original's `pages`, and in bug 1 the files matched though the levels didn't.
- **A private level's copy isn't private.** With modes 700 and 600, the copy got 755 and 644.
- **A level from the first version can give wrong ground.** With one page put back to an older
  version, a carved point was `solid`, and `check` said `ok`.
- **An old journal beside a damaged header hides later stamps.** `point` gave the old ground without
  a warning, though `check` found damage.
- **A batch that can't print its answers exits 1 with its stamps saved,** so an editor may take
  them for lost.
