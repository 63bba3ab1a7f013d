# Reviews

## 2027-01-07, at edb4fdc
**No bug found.**

### For the owner to decide
Each of these is a gap that NOTES.md or README.md names, and each can hurt a player.

1. **A lowercase dog can restart or quit the game.** The introduction teaches lowercase
   (`"a" or "b d"`), and only `help` and README.md mention capitals.
   - `--level 4 --town 1193`, then `f`, `e k`, `d o`, `c n p`, `b m`, `r`. R is listed as ready, and
     its bark would win 3 stars. The game restarts, and `undo` can't bring the five beats back.
   - `--level 3 --town 255`, then `b`, `c`, `g h`, `i l n`, `q`. Q's bark would win 3 stars. The
     game quits, and without `--save` the sitting's stars go with it.
   - It's common. The answer has Q bark alone in 9% of level 4 towns, and R in 8% (towns 1 to 2000).
     At level 5 it's about 5.5% each (towns 1 to 6000).
2. **Dogs that spell `hint` cost stars for good.** In `--level 4 --town 1733`, after `o`, the
   answer's next beat is H, I, N and T. Run together, as `help` says they may be, they ask for a
   hint. Going on with `H I N T`, `c r`, `b q`, `l` makes par and earns 1 star. It's rare: 3 of
   those 8,000 towns have that beat in their answer.

### What I tried
- A separate model and search, which read each town from its printed map: 960 random towns over all
  five levels, with 120 commands each and then a resume. Maps, collisions, par, the hawk's arrival,
  each level's advice, hints, stars, `u`, `r` and `w` all agreed.
- Starting 9,500 towns at levels 2 to 5 and asking for the answer and a hint. The slowest took 1.5
  s.
- Each way for `--level` and `--town` to match a save or not, their limits, and `next` in the last
  town of the last level.
- Lines that look like shortcuts, tabs, CRLF, odd spaces, a byte order mark, a NUL, and the game's
  own output as its input.
- Saves that are cut short at each byte, doubled, or have missing, repeated or unknown fields or
  illegal beats. All were refused and left alone. Also odd file names, dangling and chained links, a
  linked folder, a FILE.lock that holds other data, and 20 games started at once, of which one ran.
- Changing the save's files during a game, which isn't noticed. A save that's replaced is
  overwritten by the next beat, and one that's deleted isn't written again until something changes.
  Deleting the lock, or using a hard link, lets in a second game. Nothing promises otherwise.
