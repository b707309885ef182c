# Reviews

## 2027-01-09, after `copy` was added

Tried, with the built program:
- 23,000 random levels, tiny and at the limits of the range, each copied halfway and stamped on.
  Points, rays and outlines matched a separate exact model, and no original changed.
- 21 large patterns of up to 300,000 stamps, such as brush strokes, tiles, fans and a circle of
  100,000 corners. None panicked. The slowest was 10,000 nested rings, at 42 s.
- `copy` with odd names, links, one level inside another, files cut short, writes that fail, a
  journal, and 20 copies racing for one folder. An outline piped back into `batch`.
- A level that's moved, removed or replaced while a batch is stamping it.

### Bugs

**1. Putting a copy back while a batch is stamping spoils the level that was put back.**

    seq 100000 | awk '{print "fill " 3*$1 ",0 " 3*$1+2 "," $1}' > posts
    ground new cave; ground fill cave -9,-9 -5,-5
    ground copy cave kept
    ground carve cave -9,-9 -5,-5
    ground batch cave < posts & sleep 1      # it takes about 6 s
    rm -r cave; ground copy kept cave        # go back to the copy
    wait; ground point cave -7,-7

- Right: `solid`. The new `cave` is a sound copy, and a stamp in the original never changes a copy
  (rule 11). The batch should fail, or else go with the level that was removed. `copy` won't replace
  a level, so this is a natural way to undo a risky change, and two people share a level.
- Seen: the batch exits 0, and says "saved, but only in the journal until the next stamp". Its
  stamps can't be read anywhere (rule 5). The new `cave` now has a `journal`, and `point`, `fill`,
  `info`, `check` and `copy` all exit 3 with "the journal is damaged, or was made for another copy
  of the pages", until that file is removed by hand.
- Without the `carve`, so that the copy is up to date, readers get no warning. `ground point cave
  3,0` says `empty` just after the copy is put back, and `solid` once the batch ends. The copy has
  gained all 100,000 stamps, though `check` says `ok` and `cmp cave/pages kept/pages` finds no
  difference. Moving a copy's `pages` over `cave/pages` does the same.

**2. Two kinds of ordinary path are refused.** These are small, and no level is harmed.
- `ground info cave/.` should answer as it does for `cave` and `cave/./`. It exits 1 with "(an
  invalid path, such as one with a name that's empty, . or .., or contains a slash)". So do
  `ground copy cave/. spare`, and `ground new spare/.`, which leaves an empty `spare` behind.
- In an empty folder, after `ln -s ../cave current`, `ground copy current .` should make a copy, as
  `ground copy current spare` and `ground copy ../cave .` do. It exits 1 with "access is denied",
  and advice to edit package.stet. NOTES.md names only the reverse case, of a link inside LEVEL.

### For the owner to decide

NOTES.md names each of these gaps. Each was reproduced, and could hurt a user.
- **A copy can shut another level.** `ground copy cave other/journal` exits 0, and then the level
  `other` can't be opened until that folder is moved. The ticket says that copying never changes a
  level that exists.
- **A damaged level is copied without a word,** if the damage is below the root's page. Someone who
  keeps copies as backups has to `check` them too.
- **Comparing files misleads while the original has a journal.** A fresh copy differed from its
  original's `pages`, and in bug 1 the files matched though the levels didn't.
- **A private level's copy isn't private.** With modes 700 and 600, the copy got 755 and 644.
- **A level from the first version can give wrong ground.** With one page put back to an older
  version, a carved point was `solid`, and `check` said `ok`.
- **An old journal beside a damaged header hides later stamps.** `point` gave the old ground without
  a warning, though `check` found damage.
- **A batch that can't print its answers exits 1 with its stamps saved,** so an editor may take
  them for lost.

## 2027-01-09, a second look

The program is the same as in the review above. Tried, with the built program:
- 2,625 runs of `fill` and `copy`, each with a real file call made to fail or be killed, by
  `strace`. Every stamp and copy was whole or missing.
- Four long-lived levels: 67,000 commands and 16 million stamps, with kills and full disks on top of
  earlier ones. About 680 times, `check` passed and the outline matched a level that had no faults.
- 28 more patterns of 4,000 stamps, and 27 of them at 40,000, such as turning squares, dragged
  brushes and strata. None panicked. The slowest was 40,000 nested rings, at 130 s.
- Several stamps and queries waiting at once, and a link or a folder that's switched during a batch.
- Odd text in a batch, closed streams, Ctrl-C, `..` after a link, and a level and a crash's journal
  from a build of the first version.

Not tried: sharing a level between two accounts.

### Bugs

The first two use `posts` from the review above.

**1. Pointing a link at another level during a batch can lose that level's stamp, or ruin it.**

    ground new cave; ground new hill; ln -s cave current
    ground fill hill -9,-9 -5,-5
    strace -o /dev/null -e inject=pwrite64:error=ENOSPC:when=2 \
      ground carve hill -9,-9 -5,-5          # a full disk: exits 0, saved in the journal
    ground point hill -7,-7                  # empty
    ground batch current < posts & sleep 1
    ln -sfn hill current                     # switch to the other level
    wait; ground point hill -7,-7

- Right: `empty`. The carve succeeded, so it's never lost (rule 5), and the batch was for `cave`.
- Seen: `solid`, and `check` says `ok`. The batch exits 0 with no warning, and its stamps are in
  `cave`, but `hill/journal` is gone.
- If the carve was killed instead (`signal=KILL:when=3`), `hill` passes `check` before the batch.
  After it, `point`, `fill`, `check` and `copy` exit 3 with "page 1 is damaged", and there's no
  journal left to mend it from.
- If neither level has a journal, and the batch is killed as it saves (`signal=KILL:when=50`), both
  levels exit 3. `cave` has half a change, and its journal is in `hill`.
- This is close to bug 1 above, but no level is removed or replaced, which is all that README.md
  warns of, and the level that's harmed can't be got back. Swapping folders with `mv` during the
  batch loses the carve too.

**2. A query can get ahead of a stamp that was already waiting.** No level is harmed.

    ground new pit
    ground batch pit < posts & sleep 1
    ground point pit 0,0 > /dev/null & sleep 1
    ground fill pit -9,-9 -5,-5 & sleep 1
    ground point pit -7,-7

- Right: `solid`. NOTES.md says that a stamp waits for the queries that have begun, "and later ones
  wait for that stamp".
- Seen: `empty`, in four runs of four. Without the first `point`, it's `solid`.

**3. A batch whose lines end in a carriage return alone can be dropped without a word.** It's small,
since few editors write such files.

    ground new den; printf '# floor\rfill 0,0 5,5\rpoint 1,1\r' | ground batch den

- Right: `solid`, or else exit code 2, which the same lines get without the comment.
- Seen: it exits 0, prints nothing and stamps nothing. Lines that end in CR LF work.

### For the owner to decide

Each was reproduced. NOTES.md names the first three, and the review above didn't list them.
- **An editor that dies between two lines has half its batch saved.** It was moving a block, and had
  sent the `carve` but not the `fill`. The batch exited 0 and the block was gone, with no undo.
- **Removing a journal can lose a saved stamp unnoticed.** After a full disk, and `rm journal`, the
  carved point was `solid` again and `check` said `ok`.
- **A curve under a billionth of a unit across takes minutes.** 2,000 carved triangles took 156 s,
  and left a tree 2,002 lines deep. Their corners had to be worked out for the purpose.
- **A stamp can exit 1 though it landed,** if syncing the folder fails (`strace -e
  inject=fsync:error=EIO:when=2`). So can a copy. Only `info` shows that it did.
