# Reviews

## 2027-01-07, at edb4fdc
**No bug found.**

### For the owner to decide
Each of these is a gap that NOTES.md or README.md names, and each can hurt a player.

1. **A lowercase dog can restart or quit the game.** The introduction teaches lowercase
   (`"a" or "b d"`), and only `help` and README.md mention capitals.
   - `--level 4 --town 1193`, then `f`, `e k`, `d o`, `c n p`, `b m`, `r`. R is listed as ready, and
     its bark would win 3 stars. The game restarts, and `undo` can't bring the five beats back.
   - `--level 3 --town 255`, then `b`, `c`, `g h`, `i l n`, `q`. Q's bark would win 3 stars. The
     game quits, and without `--save` the sitting's stars go with it.
   - It's common. The answer has Q bark alone in 9% of level 4 towns, and R in 8% (towns 1 to 2000).
     At level 5 it's about 5.5% each (towns 1 to 6000).
2. **Dogs that spell `hint` cost stars for good.** In `--level 4 --town 1733`, after `o`, the
   answer's next beat is H, I, N and T. Run together, as `help` says they may be, they ask for a
   hint. Going on with `H I N T`, `c r`, `b q`, `l` makes par and earns 1 star. It's rare: 3 of
   those 8,000 towns have that beat in their answer.

### What I tried
- A separate model and search, which read each town from its printed map: 960 random towns over all
  five levels, with 120 commands each and then a resume. Maps, collisions, par, the hawk's arrival,
  each level's advice, hints, stars, `u`, `r` and `w` all agreed.
- Starting 9,500 towns at levels 2 to 5 and asking for the answer and a hint. The slowest took 1.5
  s.
- Each way for `--level` and `--town` to match a save or not, their limits, and `next` in the last
  town of the last level.
- Lines that look like shortcuts, tabs, CRLF, odd spaces, a byte order mark, a NUL, and the game's
  own output as its input.
- Saves that are cut short at each byte, doubled, or have missing, repeated or unknown fields or
  illegal beats. All were refused and left alone. Also odd file names, dangling and chained links, a
  linked folder, a FILE.lock that holds other data, and 20 games started at once, of which one ran.
- Changing the save's files during a game, which isn't noticed. A save that's replaced is
  overwritten by the next beat, and one that's deleted isn't written again until something changes.
  Deleting the lock, or using a hard link, lets in a second game. Nothing promises otherwise.

## 2027-01-07, at 587526c
**No bug found.** The code is as it was at edb4fdc, so this review looked where that one didn't.

### For the owner to decide
Each of these follows the tickets and NOTES.md. The first two can hurt a player.

1. **After `next` or `new`, running the same command again still loses a half-solved town.** That's
   the last ticket's complaint, reached another way: the place has moved, so the option no longer
   matches. The save is overwritten before the first prompt, and nothing says so.
   - `--level 3 --town 1193 --save game.save`, then `next`, `f`, `e k`. Now `--level 3 --save
     game.save` starts a random level 3 town, and the two beats at level 4 are gone.
   - `--town 9 --save game.save`, then `new`, `d`, `c`. The same command starts town 9 afresh, and
     going back by `--town 10` finds no beats.
2. **The game suggests `hint` without saying that it costs stars.** In `--level 1 --town 10`, `w`
   three times ends with "Type undo, restart or hint." That hint only says to undo 3 beats. Then
   `r`, `d`, `c`, `g` makes par and earns 1 star, and the town can never earn more. Only `help` and
   README.md give the price.
3. **Two numbers can give the same town, and help in one doesn't count in the other.** At level 1,
   `answer` in town 238 is a 3-star win in town 6375 with the same save. Of towns 0 to 99,999 at
   that level, 1,095 repeat an earlier map. A player is unlikely to meet such a pair.

### What I tried
- Builds of three earlier versions (0f41477, 679ceee and e883263). In 1,500 towns over all five
  levels, each had today's map and deadline. 200 saves that e883263 wrote, with stars, help and
  beats, resumed the same today under each way for the options to match.
- 36,000 games of good and bad play in 4,500 towns, with numbers from the whole range and a hint at
  every beat. The slowest hint took under 0.01 s, and the slowest start 1.8 s. On every map, two
  neighbors had either a whole line or a ridge between them, and `*` marked just the barks that
  reached a dog who needed one.
- A real terminal, with and without a save: Ctrl-C, Ctrl-D in the middle of a line, a hangup,
  stopping and continuing, arrow keys, backspace and pasted lines. Without its color, the text is
  the same as in a pipe.
- 300 kills by four signals during play. The save always opened, and no stray file was left.
- A save with 200,000 won towns, which opened, took `s` and was right in 0.4 s. A reformatted save
  opens, and so does one whose stars were edited, as README.md says.
- Saving under limits on file size and open files, with closed standard streams, with the save as
  the game's input or output, and with FILE.lock as a pipe, a folder or a link. Also moving the
  save's folder, and pointing its link at another save, during a game. No save was damaged.
- Other spellings of options (`--town=+10`, `--town 010`, `-l1`), and repeating one.

Not tried: a save that's read-only to the player or belongs to another user, since I ran as root.
