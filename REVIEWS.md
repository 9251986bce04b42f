# Reviews

## 2027-01-09, at 204f78a
**No bug found.** Everything was tried in the built program, on a terminal. Below, `_` is Space, the
help is closed first, and WIN is the recorded win of palace 9 in test/run.stet.

### What was tried
- **The rules.** The ticket's eight cases. About 38,000 random moves in 477 games on all three floors,
  with 1,264 kills and resumes, judged by a separate checker that only reads the screen. They met
  each reason for u to refuse, except an item that has turned up elsewhere.
- **The build from before u.** It drew the same last screen in 40 random games, and its saves open.
- **The files.** A save that's cut short, replaced in play, a link, a pipe or a folder. The folder
  deleted, swapped or linked, odd names for it, a write that fails, 10,000 saves, and eight terminals
  starting one palace at once.
- **The terminal.** Sizes from 0 by 0 to 1000 by 500 during a warning, odd and pasted keys, 10,000
  steps typed ahead, Ctrl-Z, a hangup, no terminal, and the largest and smallest palace numbers.

### Gaps for the owner to decide
Each could hurt a player, but is written down or could fairly be meant.

1. **With a full mind, one new room puts a slip beyond u for good.** In palace 9, `_waf2ddwwa` gives
   seven rooms. `f1y` forgets the Well with the parcel, and `dw` builds a Hall far from it. u then
   says "That room won't come back to you." Making space with `f7` doesn't help, since u then brings
   back room 7. README.md gives this limit, but the ticket wants u to work "after I've walked on and
   built other rooms", and a mind is often full. It was the commonest reason for a refusal in random
   play. Should u ask which room to give up, as an eighth room does?
2. **A win that says NOT SAVED can be lost though the folder works again.** Put a plain file in the
   folder's place, play WIN, press `r`, remove the file and press `q`. It quits without asking, and
   `--list` prints nothing. This is the open question in NOTES.md. With `p` for `r`, the next step in
   palace 10 clears the mark, and palace 9's best is never written. Likewise in mid-game, `qy` at NOT
   SAVED doesn't try again, though it does warn: 59 steps were lost with the folder back in place.
3. **q can say "Palace 9 is saved." when it isn't.** Play WIN's first floor, then delete the folder or
   cut the save short, and press `q`. The game only notices at the next move, so a yes loses the
   delivery with no warning. Should q look at the save before it says so?
4. **Putting an older save back during play stops all saving, and nothing says why.** Resume palace 9
   on floor 2, move the folder aside, press Space, and put the old folder back in the new one's place.
   The rest of WIN says NOT SAVED, and after `q`, `--list` prints `9: floor 2, step 17` with no best.
   NOTES.md only gives this for a delivery that another terminal has changed.
5. **A whole save can be called damaged, with advice to delete it.** That happens if `palace-9.save`
   is a link to a file outside the folder, along with a message about package.stet that's meant for
   a programmer. It also happens when the build from before u opens a new save, and deleting that
   file loses the best. A link within the folder resumes, but then says NOT SAVED. Linking the whole
   folder works.

## 2027-01-09, a second look, at cc1bca1
**No bug found.** This went where the review above didn't, in the built program, with the same notation.

### What was tried
- **The rules.** Most cases of the two earlier tickets, on saving, best scores and a full mind. The
  refusal that the first review didn't meet: in palace 539, `_wasdddwf4f1yau` finds the parcel in a new
  Vault, and u rightly refuses, also after a kill. Winning with a parcel that u brought back.
- **The real disk.** 140 runs of WIN's last moves, with one kind of system call failing, once or from
  then on. The screen always agreed with the save or said NOT SAVED, and a saved best stayed. A sync that
  takes 70 s. Five signals during keys typed ahead. Saves, locks and folders that can't be read or
  written, locks deleted in play, look-alike file names, and odd values of HOME and SEVEN_ROOMS_HOME.
- **The terminal.** 13 settings of TERM, color and locale, wide and tall windows, 44 odd keys and
  terminal replies at a question, keys sent after a quit, shrinking while suspended, and pipes.

Not tried: a real clock set back, and whether every palace can be won.

### More gaps for the owner to decide
6. **A yes that's typed ahead answers a question that was never drawn.** Play WIN's first floor, and
   send `ry` in one write. The delivery is deleted, and "Give up this delivery" never reaches the
   terminal. So it is with `sorry` pasted where the terminal doesn't mark pastes, with r and y pressed
   0.7 s apart while a save is stalled, and with `f1y` and the parcel's warning. Rule 12 in NOTES.md
   read strictly rules this out, but it was written for small terminals, and the player did press y.
   Should a yes only count once its question has been drawn?
7. **A visit that begins without its folder may never save, even a win.** In palace 9, `wqy`. Move the
   folder aside, put a plain file in its place, and start palace 9, which shows the help with no
   warning. Put the folder back, and play WIN. It says NOT SAVED throughout, and after `q`, `--list`
   prints `9: floor 1, step 1` with no best. Giving up with `ry` doesn't help, and one read error at
   the start does the same. As in gap 4, no other terminal is involved. Should a win's best be saved
   even where the delivery isn't this visit's?
8. **Building next to the slip usually puts it beyond u, however empty her mind is.** In palace 3,
   `wsf2dwu` is refused with three rooms in mind, since the new Well has a wall where the Armory had
   a door. In palaces 1 to 200, those keys built a room beside the gap 118 times, and u was refused
   in 71, for a door or a kind. README.md gives this limit, and it follows from the ticket's "same
   rooms as today", but the screen gives no reason. Nor does it mention u after the slip: once the
   parcel is forgotten, it only says to build a Vault, which ends the chance to use u.
9. **A backup that's put back during the same visit is overwritten without a word.** Play WIN's first
   floor, copy the save, press `ry`, put the copy back, and press `w`. `--list` prints
   `9: floor 1, step 1`. Putting it back after quitting works.
10. **Ctrl-C at a win that says NOT SAVED doesn't try again, as q does.** Do the ticket's case 8 with
    Ctrl-C for `q`, and `--list` prints `9: floor 3, step 158`. One Enter after resuming would win
    again, but moves made while the folder was away would be lost.
