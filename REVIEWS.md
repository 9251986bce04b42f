# Reviews

## 2027-01-09, at 204f78a
**No bug found.** Everything was tried in the built program, on a terminal. Below, `_` is Space, the
help is closed first, and WIN is the recorded win of palace 9 in test/run.stet.

### What was tried
- **The rules.** The ticket's eight cases. About 38,000 random moves in 477 games on all three floors,
  with 1,264 kills and resumes, judged by a separate checker that only reads the screen. They met
  each reason for u to refuse, except an item that has turned up elsewhere.
- **The build from before u.** It drew the same last screen in 40 random games, and its saves open.
- **The files.** A save that's cut short, replaced in play, a link, a pipe or a folder. The folder
  deleted, swapped or linked, odd names for it, a write that fails, 10,000 saves, and eight terminals
  starting one palace at once.
- **The terminal.** Sizes from 0 by 0 to 1000 by 500 during a warning, odd and pasted keys, 10,000
  steps typed ahead, Ctrl-Z, a hangup, no terminal, and the largest and smallest palace numbers.

### Gaps for the owner to decide
Each could hurt a player, but is written down or could fairly be meant.

1. **With a full mind, one new room puts a slip beyond u for good.** In palace 9, `_waf2ddwwa` gives
   seven rooms. `f1y` forgets the Well with the parcel, and `dw` builds a Hall far from it. u then
   says "That room won't come back to you." Making space with `f7` doesn't help, since u then brings
   back room 7. README.md gives this limit, but the ticket wants u to work "after I've walked on and
   built other rooms", and a mind is often full. It was the commonest reason for a refusal in random
   play. Should u ask which room to give up, as an eighth room does?
2. **A win that says NOT SAVED can be lost though the folder works again.** Put a plain file in the
   folder's place, play WIN, press `r`, remove the file and press `q`. It quits without asking, and
   `--list` prints nothing. This is the open question in NOTES.md. With `p` for `r`, the next step in
   palace 10 clears the mark, and palace 9's best is never written. Likewise in mid-game, `qy` at NOT
   SAVED doesn't try again, though it does warn: 59 steps were lost with the folder back in place.
3. **q can say "Palace 9 is saved." when it isn't.** Play WIN's first floor, then delete the folder or
   cut the save short, and press `q`. The game only notices at the next move, so a yes loses the
   delivery with no warning. Should q look at the save before it says so?
4. **Putting an older save back during play stops all saving, and nothing says why.** Resume palace 9
   on floor 2, move the folder aside, press Space, and put the old folder back in the new one's place.
   The rest of WIN says NOT SAVED, and after `q`, `--list` prints `9: floor 2, step 17` with no best.
   NOTES.md only gives this for a delivery that another terminal has changed.
5. **A whole save can be called damaged, with advice to delete it.** That happens if `palace-9.save`
   is a link to a file outside the folder, along with a message about package.stet that's meant for
   a programmer. It also happens when the build from before u opens a new save, and deleting that
   file loses the best. A link within the folder resumes, but then says NOT SAVED. Linking the whole
   folder works.
