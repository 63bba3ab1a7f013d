# Notes

## Open questions
None.

## Rules that must always hold
1. A dog is warned when exactly one bark reaches it on a beat, and in no other way. Only the lookout
   starts out warned, and nobody forgets.
2. No dog barks until the beat after it was warned.
3. No dog barks more often than its breath allows.
4. Every town that I'm given can be saved before the hawk lands.
5. I win if everyone is warned when the hawk lands, and I get no beat after that.
6. The map tells the truth about who hears whom, who is warned and where calls collided.
7. A hint never leads me to a loss, its list of dogs can be typed as it's printed, and a move
   that's refused costs me nothing.
8. If I'm told that the town can't be saved from here, it can't.
9. `undo` and `restart` leave the game exactly as it was before the beats that they take back.
10. What a level's advice says is true of every town at that level. If it turns out false, it's
    reworded.
11. A level and a town number give the same town, in this version and in later ones, with no
    exception, since my stars rest on it.
12. Par can always be made, and can never be beaten.
13. With a save file, however the game stops, I come back to every star, and to the last position
    shown or the one just after it.
14. No win that follows help in that town earns more than 1 star, in this sitting or a later one
    with the same save.
15. A shortcut whose dog is listed as Ready changes nothing. Any other leaves me with the same game,
    stars and save as its word would.
16. Starting the game, with any options, never costs me a star and never forgets help. It keeps
    every beat too, even of a won game, unless that game is won and an option asks for another town.

## Other rules that a player would notice
- Resting gives no breath back. A dog with no breath still has to be warned.
- The map marks a bark only on its way to a dog who needed one.
- Only spaces and tabs may surround a shortcut, so `m,` is the dog.
- A misspelled command is read as dogs run together, so it plays a beat if all of them are ready.
- In a line of several words, each is one dog's letter or `and`, so `B, C and H` can be typed as a
  hint prints it. Any other word gets the line refused, as in `d bark` or `bc h`.
- A line that names a dog twice is refused. A blank line repeats the question, and spends no beat.
- `undo` takes no count, so "Undo 2 beats" means typing it twice.
- `undo` and `restart` work after the game is won or lost.
- `next` keeps the town number, but at level 5 it acts as `new`.
- My barks count against par even if they warn nobody, but not once they're taken back.
- No start or reply takes more than a few seconds.
- Only the winning beat's reply says how many stars the win earns.
- The game gives a hint's price even if I've already had help.
- `scores` lists towns by level and then number.
- Without `--save` nothing is written, and stars and help last for the sitting.
- A save is refused, and left untouched, if it can't be read, isn't whole, holds beats that the
  rules don't allow, or is in use by another game. That goes even if I ask for another town.
- A symbolic link to a save counts as that save, and stays a link.
- With a save, output that can't be written ends the game at once, so the save doesn't run ahead.
- A save that can't be written ends the game before the reply, or before the introduction, and the
  last good save is kept.
- Quitting or the end of input exits with 0, whether or not the town was saved. A wrong option,
  input that can't be read, or a save that's refused or can't be written exits with 2. Output that
  can't be written exits with 101, or with 141 if its pipe was closed.
