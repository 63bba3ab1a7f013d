# One Bark at a Time

A relay puzzle for the terminal. A hawk is a few beats away, and one prairie dog has seen it. You
choose who barks on each beat. A dog that hears exactly one bark is warned, and can pass it on from
the next beat. A dog that hears two learns nothing. Breath is short, and the hawk lands as soon as
the quickest schedule would have finished.

    stet build                      # writes tmp/main
    tmp/main                        # a random town at level 1
    tmp/main --level 1 --town 2     # the same level and number always give the same town
    tmp/main --save game.save       # keeps stars and my place, and resumes from there

Type the letters of the dogs that bark. In town 2, typing `e`, `b c h` and then `d f` goes wrong:

        [A2]----[B1]----[C1]----[D0]
                   \    /    ^^ /  *
                    \  /   ^^  /    *
                     \/  ^^   /      *
                    [E0] ^^ [F1]****>g1<
                       \ ^^ /  \    /
                        \  /    \  /
                         \/      \/
                        [H1]----[I2]

    Beat 3: D and F bark, warning nobody. Calls collide at G!
    Hawk          ~v~  TOWN   0 beats left, 8 of 9 warned
    Barks: 6, par 4
    The hawk lands, and G never got the warning.
    Type undo, restart or hint.
    After a hint, a win in this town earns only 1 star.

A line joins dogs that hear each other, `^^` is a ridge, and a digit counts a dog's barks left.
`[A2]` is warned, `(a2)` isn't, `!A2!` has just been, and `>a2<` is where calls collided.

The other commands are `wait`, `undo`, `restart`, `hint`, `answer`, `map`, `scores`, `new`, `next`,
`help` and `quit` (or `exit`). Dogs may be run together, as in `bd`. A command's word wins over dogs
that spell it, even in capitals, so `hint` is always a hint. Type `h i n t` to make those four dogs
bark.

Six commands have a shortcut, typed in lowercase and alone on a line: `u` for `undo`, `r` for
`restart`, `w` for `wait`, `m` for `map`, `s` for `scores` and `q` for `quit`. Larger towns have
dogs with those letters. While a dog is listed as Ready, the shortcut with its letter is refused and
changes nothing, so type the capital or the word: `Q` makes Q bark, and `quit` quits. A shortcut
acts as its word whenever that dog isn't listed, so always once the game is won or lost.

There are five levels, from 9 dogs to 26, and each needs a different trick. Towns are made on the
spot, which at level 5 can take a few seconds. On a terminal the map is in color, unless NO_COLOR is
set.

Par is the fewest barks that save the town in time. A win earns 2 stars, or 3 if it makes par, but
only 1 once `hint` or `answer` has helped in that town. `scores` lists each town's best.

Two numbers can give the same map, as towns 238 and 6375 do at level 1. Each number is still its own
town, with its own stars and help, so `answer` in one doesn't count as help in the other.

`--save FILE` keeps stars, help and the game so far, as JSON. Play resumes from it whenever each of
`--level` and `--town` that you give matches the saved place, so `--level 3` alone resumes a level 3
game. If an option doesn't match, and the saved game has a beat and isn't won, the game refuses to
start and exits with 2. Leave out `--level` and `--town` to resume that game, and type `restart`
there to give it up, or `new` or `next` to move on. Otherwise play starts afresh, where a missing
level is 1 and a missing town is random.

An empty FILE.lock beside the save lets in one game at a time. It stays there afterward, and can be
deleted when no game is running.

## How sure is it?
**Proved,** for any town and any way of playing:
- A dog hears exactly those on the six mounds around it that no ridge parts from it. Hearing goes
  both ways.
- A dog is warned if it's the lookout or if exactly one bark reached it on some beat, and otherwise
  it isn't.
- No dog barks before it's warned, or more often than its breath allows. Until the game is over, a
  beat that keeps those rules is accepted, and one that doesn't changes nothing.
- Calls collide at exactly the unwarned dogs that hear two barks or more on a beat.
- The game is won exactly when everyone is warned, and no beat follows the hawk's landing.
- No schedule saves the town with a beat to spare, or in time with fewer barks than par.
- `undo` takes back just the last beat, and `restart` all of them, in the same town. `new` and
  `next` start afresh with the next number or level. Asking for a hint, the answer, the map, the
  scores or help spends no beat.
- A hint says that the town can't be saved exactly when that's so, and gives the fewest beats to
  undo. When it suggests a beat, no other beat leads to a win with fewer barks.
- `answer` counts as help, and so does `hint` unless the game is won, in that town alone. Only a
  winning beat earns stars: 1 after help, and otherwise 3 at par and 2 over it. Each town keeps its
  best, and no command takes back a star or help.
- A save's beats are allowed exactly when a game in its town could have had them.
- If the game starts from a save, and each option that you give matches it, you're back in your town
  with every beat, star and help.
- Whatever the options, play starts with all of the save's stars and help, and in its game if that's
  unfinished. A save that a game could have written is refused, once it has been read, exactly when
  its game is unfinished and an option doesn't match. The game is then neither shown nor saved.
- Play starts with the level and town number that you ask for. That a fresh start has the right map
  for them is only tested.
- `u`, `r`, `w`, `m`, `s` and `q`, with nothing around them, are refused while their dog can bark,
  and are otherwise read just as their words are. That refusal changes nothing in the game, its
  stars or its help. No letter of a dog that can bark is ever read as a command.

The proofs leave out the save file, the printed text, and the reading of options and of any other
line. Nor do they rule out a crash, an endless wait or another refusal to start.

**Checked on every call:** that the town can be saved in time at par, and that a hint's beat is
allowed and begins a win. Whenever the game finds a schedule, it plays it through by the rules, and
stops with an error unless everyone is warned in time. It's proved that par and hints come only from
schedules that passed.

**Only tested:**
- That a town is found for each level, and that the level's advice is true of it. A separate, plain
  search confirms the advice in six towns a level, and level 1's is played out in towns drawn at
  random. Where advice rules out a kind of beat, both searches have to list the same such beats.
- That a number always gives the same town. Six towns a level are pinned, and so is the example
  above.
- The map and the lines under it, which are read back and compared with a model of the rules.
- That `answer` shows a win at par, and that a hint names the right dogs. The tests type the lists
  back in as they're printed, even where a lone dog shares a shortcut's letter.
- That a shortcut, with or without spaces around it, prints its one line and doesn't quit while its
  dog is listed as Ready, and otherwise prints and saves just what its word does.
- That the game gives a hint's price wherever it suggests one, and that a command's word wins over
  dogs that spell it.
- That the save file carries your stars, help and place to the next sitting. It's written before
  each reply, so after a kill, a power cut or a failing disk it holds the last position shown or the
  next. Those are simulated, and the built game is also killed for real.
- That a damaged save, or one that's in use, is refused, and that any refused file is left alone.
  The file has no checksum, so an edit that leaves a valid save isn't noticed.
- That an option that doesn't match a won game, or one with no beats, starts a town afresh, and that
  a missing level is then 1 and a missing town random.
- Reading commands and options, the list of scores, color, exit codes and all other text.

## The code
In src/, `town` has the land, `alarm` the rules and `game` the deadline. `solver` searches,
`landscape` and `puzzle` make towns, and `command`, `session`, `picture` and `narration` talk to the
player. `scorecard` keeps stars and help. Only `main` reads input or prints, and only `save_file`
touches the save. saved/ records the save's layout, so that later versions still open it.

src/proofs/ shows that the search misses nothing. The tests' own model of the rules is in
src/model.tests, and has to stay apart from the code that it checks.
