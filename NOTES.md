# Notes

## Open questions
SPEC.md is a brief, so these were decided here. The owner may want them otherwise.
- **How far does a bark carry?** To the six mounds around the barker, unless a ridge is in between.
- **How much breath is there?** Up to two barks a dog, for the whole game. Resting gives none back.
- **How tight is the hawk?** It lands right after the last beat of the shortest schedule, so there's
  no beat to spare. To make up for that, undoing a beat is free.
- **Is it a collision if the listener was already warned?** No. It loses nothing, and isn't marked.
- **If a town's advice turns out false, does rule 10 or rule 11 give way?** The advice is reworded
  if it can be. Otherwise that number gets another town, and all other numbers keep theirs.
- **Should `undo` take a count?** It doesn't, so "Undo 2 beats" means typing `undo` twice, and
  `undo 2` is refused.
- **Should `bd` work as well as `b d`?** It does, at the price that a misspelled command plays a
  beat if all of its letters are ready.

## Rules that must always hold
1. A dog is warned when exactly one bark reaches it on a beat, and in no other way. Only the lookout
   starts out warned, and nobody forgets.
2. No dog barks until the beat after it was warned.
3. No dog barks more often than its breath allows.
4. Every town that I'm given can be saved before the hawk lands.
5. I win if everyone is warned when the hawk lands, and I get no beat after that.
6. The map tells the truth about who hears whom, who is warned and where calls collided.
7. A hint never leads me to a loss, its list of dogs can be typed as it's printed, and a move
   that's refused costs me nothing.
8. If I'm told that the town can't be saved from here, it can't.
9. `undo` and `restart` leave the game exactly as it was before the beats that they take back.
10. What a level's advice says is true of every town at that level.
11. A level and a town number give the same town, in this version and in later ones.

## Other rules that a player would notice
- A dog with no breath can't bark, and still has to be warned.
- The map marks the latest beat's collisions, and those barks that reached a dog who needed one.
- A command's word wins over dogs that spell it: `map` shows the map, and `m a p` makes three bark.
  `?` means `help`, and `exit` means `quit`.
- Any other word that's alone on a line is dogs run together, as `bd` is.
- In a line of several words, each is one dog's letter or `and`, so `B, C and H` can be typed as a
  hint prints it. Any other word gets the line refused, as in `d bark` or `bc h`.
- A line that names a dog twice is refused. A blank line repeats the question, and spends no beat.
- `undo` and `restart` work after the game is won or lost, and `next` works without a win.
- `new` goes to the next town number. `next` keeps the number, but at level 5 it acts as `new`.
- Nothing is saved. Quitting or the end of input exits with 0, whether or not the town was saved. A
  wrong option or input that can't be read exits with 2. Output that can't be written exits with
  101, or with 141 if its pipe was closed.
