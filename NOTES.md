# Notes

## Open questions
None.

## Rules that must always hold
1. A dog is warned when exactly one bark reaches it on a beat, and in no other way. Only the lookout
   starts out warned, and nobody forgets.
2. No dog barks until the beat after it was warned.
3. No dog barks more often than its breath allows.
4. Every town that I'm given can be saved before the hawk lands.
5. I win if everyone is warned when the hawk lands, and I get no beat after that.
6. The map tells the truth about who hears whom, who is warned and where calls collided.
7. A hint never leads me to a loss, its list of dogs can be typed as it's printed, and a move
   that's refused costs me nothing.
8. If I'm told that the town can't be saved from here, it can't.
9. `undo` and `restart` leave the game exactly as it was before the beats that they take back.
10. What a level's advice says is true of every town at that level. If it turns out false, it's
    reworded.
11. A level and a town number give the same town, in this version and in later ones, with no
    exception, since my stars rest on it.
12. Par can always be made, and can never be beaten.
13. With a save file, however the game stops, I come back to every star, and to the last position
    shown or the one just after it.
14. No win that follows help in that town earns more than 1 star, in this sitting or a later one
    with the same save.
15. A shortcut whose dog is listed as Ready changes nothing. Any other leaves me with the same game,
    stars and save as its word would.
16. Options that all match my saved place never cost me a beat.
17. Starting the game, with any options, never costs me a star or a beat of an unfinished game, and
    never forgets help.

## Other rules that a player would notice
- A bark carries to the six mounds around the barker, unless a ridge is in between.
- A dog has up to two barks for the whole game, and resting gives none back. One with no breath
  can't bark, and still has to be warned.
- Barks that reach a dog who was already warned aren't a collision.
- The map marks the latest beat's collisions, and those barks that reached a dog who needed one.
- `?` means `help`.
- A shortcut is its lowercase letter with only spaces or tabs around it, so `M` and `m,` are the
  dog. While that dog is listed as Ready, the whole reply is one line that names the capital and the
  word. Otherwise it's the word's reply, as it always is once the game is won or lost.
- A word that's alone on a line and isn't a command is dogs run together, as `bd` is. So a
  misspelled command plays a beat if all of its letters are ready.
- In a line of several words, each is one dog's letter or `and`, so `B, C and H` can be typed as a
  hint prints it. Any other word gets the line refused, as in `d bark` or `bc h`.
- A line that names a dog twice is refused. A blank line repeats the question, and spends no beat.
- `undo` takes no count, so "Undo 2 beats" means typing it twice.
- `undo` and `restart` work after the game is won or lost, and `next` works without a win.
- `new` goes to the next town number. `next` keeps the number, but at level 5 it acts as `new`.
- Par is the fewest barks of any schedule that saves the town in time. My barks count even if they
  warn nobody, but not once they're taken back. `answer` makes par, and a hint's beat begins a win
  with the fewest barks still possible.
- No start or reply takes more than a few seconds.
- A town is its level and number. `answer` is always help there, and so is `hint` unless the game is
  won. A win earns 1 star after help, and otherwise 2, or 3 if it makes par. Only the winning beat's
  reply says so. Each town keeps its best. `undo` and `restart` take back neither stars nor help.
- Wherever the game says "Type undo, restart or hint.", the next line gives the hint's price, even
  if I've already had help.
- `scores` spends no beat, and lists the towns that I've won by level and then number.
- Without `--save` nothing is written, and stars and help last for the sitting.
- A save keeps stars, help and my place, and is up to date before each reply is printed. Play
  resumes there, even in a game that's over, if each of `--level` and `--town` that I give matches
  it.
- A game is unfinished if it has a beat, even a silent one, and isn't won, so a lost game is. If an
  option doesn't match an unfinished game, the save is refused and left untouched. If it doesn't
  match any other game, or there's no save yet, a missing level is 1 and a missing town is random.
- `new` and `next` leave a town at any time, even an unfinished one.
- A save is refused, and left untouched, if it can't be read, isn't whole, holds beats that the
  rules don't allow, or is in use by another game. That goes even if I ask for another town.
- A symbolic link to a save counts as that save, and stays a link.
- With a save, output that can't be written ends the game at once, so the save doesn't run ahead.
- A save that can't be written ends the game before the reply, or before the introduction, and the
  last good save is kept.
- Quitting or the end of input exits with 0, whether or not the town was saved. A wrong option,
  input that can't be read, or a save that's refused or can't be written exits with 2. Output that
  can't be written exits with 101, or with 141 if its pipe was closed.
