# One Bark at a Time

One Bark at a Time is a relay puzzle that you play in a terminal. A hawk is a few beats away from a
prairie dog town, and only one dog, the lookout, has seen it. You choose who barks on each beat, and
you win if every dog is warned before the hawk lands.

A dog that hears exactly one bark is warned, and can pass the warning on from the next beat. If it
hears two or more at once, the calls collide and it learns nothing. Each dog has breath for two
barks at most, and the hawk leaves you no beat to spare.

## How to play a town
Run `stet build`, which writes the game to tmp/main. Running `tmp/main` then gives you a random town
at level 1, and `--level` and `--town` choose another.

The game draws a map of the town, on which each dog has a letter.

| On the map | What it means |
|-|-|
| `[A2]` | Dog A is warned, and has 2 barks left. |
| `(a2)` | It hasn't been warned yet. |
| `!A2!` | It has just been warned. |
| `>a2<` | Calls have just collided there, so it still isn't warned. |
| `----`, `/` or `\` | The dogs at the two ends hear each other. |
| `****` | A bark has just gone this way. |
| `^^` | This is a ridge, which no bark crosses. |

On each beat, the game lists the dogs that can bark as Ready. Type the letters of those that you
choose, and press Enter.

### Winning
Here is a whole game. You type what follows `$` and each `>` at the start of a line, and the game
prints the rest.

```console
$ tmp/main --level 1 --town 2
ONE BARK AT A TIME
A hawk is coming, and only one prairie dog has seen it. Warn the whole town.
On each beat, type the letters of the dogs that bark, such as "a" or "b d".
A dog that hears one bark is warned. A dog that hears two learns nothing.
Type help for the rest.

Level 1 of 5: Take Turns (town 2)
If every dog barks on every beat that it can, the hawk wins.

    (a2)----(b2)----(c2)----(d1)
               \    /    ^^ /  \
                \  /   ^^  /    \
                 \/  ^^   /      \
                [E1] ^^ (f2)----(g1)
                   \ ^^ /  \    /
                    \  /    \  /
                     \/      \/
                    (h2)----(i2)

[A2] warned, 2 barks left   (b1) not warned   !C1! just warned   >d1< collision
---- in earshot             **** a bark       ^^^^ ridge

E has seen the hawk!
Hawk ~v~  .  .  .  TOWN   3 beats left, 1 of 9 warned
Barks: 0, par 4
Who barks on beat 1? Ready: E
> e

    (a2)----!B2!----!C2!----(d1)
               *    *    ^^ /  \
                *  *   ^^  /    \
                 **  ^^   /      \
                [E0] ^^ (f2)----(g1)
                   * ^^ /  \    /
                    *  /    \  /
                     */      \/
                    !H2!----(i2)

Beat 1: E barks, warning B, C and H.
Hawk    ~v~  .  .  TOWN   2 beats left, 4 of 9 warned
Barks: 1, par 4
Who barks on beat 2? Ready: B C H
> b h

    !A2!****[B1]----[C2]----(d1)
               \    /    ^^ /  \
                \  /   ^^  /    \
                 \/  ^^   /      \
                [E0] ^^ !F2!----(g1)
                   \ ^^ *  \    /
                    \  *    \  /
                     \*      \/
                    [H1]****!I2!

Beat 2: B and H bark, warning A, F and I.
Hawk       ~v~  .  TOWN   1 beat left, 7 of 9 warned
Barks: 3, par 4
Who barks on beat 3? Ready: A B C F H I
> f

    [A2]----[B1]----[C2]----!D1!
               \    /    ^^ *  \
                \  /   ^^  *    \
                 \/  ^^   *      \
                [E0] ^^ [F1]****!G1!
                   \ ^^ /  \    /
                    \  /    \  /
                     \/      \/
                    [H1]----[I2]

Beat 3: F barks, warning D and G.
Hawk          ~v~  TOWN   0 beats left, 9 of 9 warned
Barks: 4, par 4
The hawk swoops on empty mounds. Everyone is safe!
This win earns 3 stars.
Type next to go on, or new for another town like this one.
```

### Losing
More barks aren't always better. In the same town, typing `e`, `b c h` and then `d f` goes wrong:

        [A2]----[B1]----[C1]----[D0]
                   \    /    ^^ /  *
                    \  /   ^^  /    *
                     \/  ^^   /      *
                    [E0] ^^ [F1]****>g1<
                       \ ^^ /  \    /
                        \  /    \  /
                         \/      \/
                        [H1]----[I2]

    Beat 3: D and F bark, warning nobody. Calls collide at G!
    Hawk          ~v~  TOWN   0 beats left, 8 of 9 warned
    Barks: 6, par 4
    The hawk lands, and G never got the warning.
    Type undo, restart or hint.
    After a hint, a win in this town earns only 1 star.

G heard D and F at once, so it learned nothing. Typing `undo` and then `f` still saves the town.

## Commands
| Command | Shortcut | What it does |
|-|-|-|
| `wait` | `w` | It lets a beat pass in silence. |
| `undo` | `u` | It takes back the last beat. |
| `restart` | `r` | It takes back every beat. |
| `hint` | | It suggests a beat, or says how many to undo. |
| `answer` | | It shows a schedule that saves the town. |
| `map` | `m` | It shows the town again. |
| `scores` | `s` | It lists the towns that you've won, with their stars. |
| `new` | | It goes on to the next town number, whether or not you've won. |
| `next` | | It goes on to the next level, whether or not you've won. |
| `help` or `?` | | It shows the rules and the commands. |
| `quit` or `exit` | `q` | It leaves the game. |

## Levels and stars
There are five levels, with towns of 9 dogs at the first and 26 at the last. Each level opens with
advice about the trick that it needs. The same level and town number always give the same town.
Towns are made on the spot, which at level 5 can take a few seconds.

Par is the fewest barks that save the town in time. A win earns 2 stars, or 3 if it makes par, and
each town keeps its best. Once you've had help in a town, a win there earns only 1 star, even after
`undo` or `restart`. `answer` always counts as help, and so does `hint` unless the game is won.

To keep your stars and your game for another day, start with `tmp/main --save game.save`.

## The fine points
### Dogs that spell a command
Dogs may be run together, so `bh` means `b h`. A command's word wins over dogs that spell it, even
in capitals, so `hint` is always a hint. Type `h i n t` to make those four dogs bark.

### Shortcuts
A shortcut is typed in lowercase and alone on a line. Larger towns have dogs with the same letters.
While a dog is listed as Ready, the shortcut with its letter is refused and changes nothing. The
reply is one line that offers the capital and the word: `Q` makes Q bark, and `quit` quits. A
shortcut acts as its word whenever that dog isn't listed, as none is once the game is won or lost.

### Saves
`--save FILE` keeps your stars, the towns where you've had help and the game so far, as JSON. The
file is brought up to date before each reply is printed.

Play resumes from the save, even if its game is over, whenever each of `--level` and `--town` that
you give matches it. So `--level 3` alone resumes a level 3 game. If an option doesn't match, what
happens depends on the saved game:
- A game is unfinished if it has a beat, even a silent one, and isn't won. That includes a lost
  game. The program then refuses to start, leaves the save untouched and exits with 2. Leave out
  `--level` and `--town` to resume that game, and type `restart` there to give it up, or `new` or
  `next` to move on.
- After any other game, play starts afresh with the save's stars and help. A missing level is then
  1 and a missing town is random, as they are when there's no save yet.

An empty FILE.lock beside the save lets in one game at a time. It stays there afterward, and can be
deleted when no game is running.

### Towns that look alike
Two numbers can give the same map, as towns 238 and 6375 do at level 1. Each number is still its own
town, with its own stars and help, so `answer` in one doesn't count as help in the other.

### Color
On a terminal the map is in color, unless NO_COLOR has a value or TERM is `dumb`.

## How sure is it?
What's **proved** holds for any town and any way of playing. What's **only tested** has been tried
on chosen or random cases. The proofs leave out the save file, the printed text, and the reading of
options and of any line but a lone letter or a shortcut's word. Nor do they rule out a crash, an
endless wait or a refusal to start that isn't described below.

### Barking and hearing
These rules are **proved**:
- A dog hears exactly those on the six mounds around it that no ridge parts from it. Hearing goes
  both ways.
- A dog is warned if it's the lookout or if exactly one bark reached it on some beat, and otherwise
  it isn't.
- No dog barks before it's warned, or more often than its breath allows. Until the game is over, a
  beat that keeps those rules is accepted, and one that doesn't changes nothing.
- Calls collide at exactly the unwarned dogs that hear two barks or more on a beat.
- The game is won exactly when everyone is warned, and no beat follows the hawk's landing.

The map and the lines under it are **only tested**. They're read back and compared with a model of
the rules.

### Towns, par and hints
These rules are **proved**:
- No schedule saves the town with a beat to spare, or in time with fewer barks than par.
- A hint says that the town can't be saved exactly when that's so, and gives the fewest beats to
  undo. When it suggests a beat, no other beat leads to a win with fewer barks.

It's **checked on every call** that the town can be saved in time at par, and that a hint's beat is
allowed and begins a win. Whenever the game finds a schedule, it plays it through by the rules, and
stops with an error unless everyone is warned in time. It's proved that par and hints come only from
schedules that passed.

These rules are **only tested**:
- A town is found for each level, and the level's advice is true of it. A separate, plain search
  confirms the advice in six towns a level, and level 1's is played out in towns drawn at random.
  Where advice rules out a kind of beat, both searches have to list the same such beats.
- A number always gives the same town. Six towns a level are pinned, and so are the examples above.
- `answer` shows a win at par, and a hint names the right dogs. The tests type the lists back in as
  they're printed, even where a lone dog shares a shortcut's letter.

### Commands and shortcuts
These rules are **proved**:
- `undo` takes back just the last beat, and `restart` all of them, in the same town. `new` and
  `next` start afresh with the next number or level. Asking for a hint, the answer, the map, the
  scores or help spends no beat.
- `u`, `r`, `w`, `m`, `s` and `q`, with nothing around them, are refused while their dog can bark,
  and are otherwise read just as their words are. That refusal changes nothing in the game, its
  stars or its help.
- The letter of a dog that can bark, alone on a line, is never read as a command.

These rules are **only tested**:
- A shortcut, with or without spaces around it, prints its one line and doesn't quit while its dog
  is listed as Ready. Otherwise it prints and saves just what its word does.
- Every other line is read as this page says, so a command's word wins over dogs that spell it.

### Stars and help
These rules are **proved**:
- `answer` counts as help, and so does `hint` unless the game is won, in that town alone.
- Only a winning beat earns stars: 1 after help, and otherwise 3 at par and 2 over it.
- Each town keeps its best, and no command takes back a star or help.

It's **only tested** that the game gives a hint's price wherever it suggests one, and that `scores`
prints the right list.

### Starting and saving
These rules are **proved**:
- A save's beats are allowed exactly when a game in its town could have had them.
- If the game starts from a save, and each option that you give matches it, you're back in your town
  with every beat, star and help.
- Whatever the options, play starts with all of the save's stars and help, and in its game if that's
  unfinished.
- A save that a game could have written is refused, once it has been read, exactly when its game is
  unfinished and an option doesn't match. The game is then neither shown nor saved.
- Play starts with the level and town number that you ask for.

These rules are **only tested**:
- An option that doesn't match a won game, or one with no beats, starts a town afresh. A missing
  level is then 1, and a missing town is random. A fresh start has the right map for its level and
  number.
- The save file carries your stars, help and game to the next sitting, and an old save still opens.
- After a kill, a power cut or a failing disk, the file holds the last position shown or the next.
  Those are simulated, and the built game is also killed for real.
- A damaged save, or one that's in use, is refused, and any refused file is left alone. The file has
  no checksum, so an edit that leaves a valid save isn't noticed.

### The rest
Reading the options, color, exit codes and all other text are **only tested**.

## The code
The modules are in src/.
- `town` has the land, `alarm` has the rules, and `game` has the hawk's deadline.
- `solver` searches for wins, and src/proofs/ shows that it misses none.
- `landscape` and `puzzle` make the town for an `Address`, which is a level with a town number.
- `command` reads a line, `session` acts on it, and `picture` and `narration` write the reply.
- `scorecard` keeps stars and help.
- `startup` decides from the options and the save which game to begin with.
- Only `main` reads input or prints, and only `save_file` touches the save. The folder saved/
  records the save's layout, so that later versions still open it.

`stet prove` checks the proofs, and `stet test --scripts` runs the tests. A module's tests are in
the .tests file beside it. Those in src/end_to_end/ play the whole game on a simulated machine, with
a file for each subject, and the scripts in test/ run the built game. The tests' own model of the
rules is in src/model.tests, and has to stay apart from the code that it checks.
