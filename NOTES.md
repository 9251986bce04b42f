# Notes

## Open questions
None.

## Rules that must always hold
1. I never hold more than seven rooms in mind, and on a floor I only forget the ones that I choose.
2. A room that I remember never changes, except by something that I pressed the key for.
3. A new room matches the doors of the rooms that I remember around it, and obeys the neighbor rules
   on the screen. So the right rooms around a gap always give me the staircase or the throne room,
   unless there's one next door already.
4. Nothing that I can carry is ever duplicated.
5. I'm warned before I forget the room that has my parcel.
6. A lost parcel is never gone for good: on any floor, it's in the next Vault that's built.
7. I'm never walled in: every room has an open door.
8. The screen shows my rooms as they are, and the room that I get is one that it promised, or listed
   for the choice that I made.
9. A step that I have no water for ends the game, through a door or a Mirror, unless it reaches a Well.
10. Forgetting a room with f and pressing u at once always leaves my rooms as they were, and play
    without u then goes on as if I'd never forgotten it. u never moves me, costs a step or a sip, or
    changes what's in my hand.
11. An arrow key never takes me another way than it points, but for the limit on rxvt in README.md.
12. At any size, q never ends a game in progress without my yes. A yes never answers a question that
    isn't on the screen, or loses my parcel, my delivery or unsaved moves unless its question was
    drawn first.
13. A resumed game is exactly the one that I left, and the same keys then give the same rooms as if
    I'd never stopped. Every rule about rooms and items holds in it.
14. However the program is stopped, I lose no move or best that it showed without "NOT SAVED", and a
    delivery whose ending it showed that way never comes back. When q says that a palace is saved, its
    save holds the game on the screen.
15. A saved delivery only goes by its ending or my yes to giving it up, and no attempt to save
    overwrites another terminal's. A best never gets worse.
16. A damaged save is never played, overwritten or removed, and it affects no other palace.
17. A palace is open in one terminal at a time.

## Other rules
These are the ones that neither SPEC.md nor README.md gives.

### Rooms, items and water
- A floor is five rooms by five, and she begins each with a full flask. Wells never run dry.
- She can't forget the room that she's in, not even as she leaves it.
- A recipe that would put a room beside its twin is passed over for the next one that fits.
- Climbing counts as a step, and needs no water. Forgetting, unlocking, opening a gate and handling an
  item aren't steps.
- Doors are only locked on floors 2 and 3. An unlocked door stays open while either side is remembered.
- Keys aren't used up, and she gets no warning before she forgets a room that has one.
- When she can't pay for a step, the screen gives her best way out: finishing the floor with what's
  in the room, or else putting the parcel down, or else a Well.
- When an eighth room is entered, the chosen room is forgotten first, so it has no say in the new one.
  The plan's "forced" labels are those before it's forgotten.
- At "Your mind is full", each room that she can forget is listed once, with the kind that would then
  be forced, or else just the kinds that could come, and no percentages. Choices with the same outcome
  share a line, in rising order, and the lines are in the order of their lowest numbers. It all fits
  in 80 by 24, with the key hints beside the question, and any message on the bottom line.

### Taking back a forgetting
- u says "You remember the Well again.", with the room's kind, or with no room to bring back, "There's
  nothing to bring back."
- When u refuses, it says "That room won't come back to you." with the first of these that applies:
  "Another stands in its place.", "What lay in it has turned up elsewhere.", "Its kind clashes with a
  neighbor's.", "Its doors don't match a neighbor's." or "Your mind is full."
- While u would bring the parcel's room back, the hint about a lost parcel is "The parcel is lost.
  Press u to remember its room, or build a new Vault." A hint about the room she's in comes first.
- Forgetting a room to enter an eighth leaves the one that u would bring back as it was.
- A parcel that comes back with its room wasn't lost, as far as the Queen can smell.

### Keys and questions
- Where a small w, a, s or d would try a door, its capital says "Capitals don't walk. Is Caps Lock
  on?" Like the small letter, it closes the help, or q's or r's question. Other capitals work as small
  letters.
- A key that's cut short after Esc and [ counts as Esc, and so does Alt-[, which is the same bytes.
  Otherwise the digits in a split arrow with Shift or Ctrl could name a room.
- Opening the help, or being asked about quitting or giving up, drops any earlier question.
- Before her first step and after an ending, q quits at once. Otherwise it asks "Stop here? Palace 9
  is saved.", or while the screen says "NOT SAVED", "Quit, and lose what isn't saved?" The question
  survives resizing.
- r asks "Give up this delivery and begin again?" Any key but y acts there as it does at q's question.
- A y also counts as typed ahead if it comes while a slow save holds up its question, or as the
  terminal grows to show that. A key that leaves a drawn question as it was, such as a second r,
  doesn't raise it anew, so a y in its burst counts.
- While a small terminal pauses the game, only q and Ctrl-C work, and y, n and Esc at the question
  about quitting. Even Ctrl-Z does nothing, and y does nothing unless that whole question fits. Any
  other question is hidden until the terminal grows.

### Saving and resuming
- A resumed game skips the help, and says "You're back in palace 9." until the next key. A thirst
  warning takes that message's place. Neither r nor p after an ending shows the help.
- The ending adds "That's your best here." for a first win or a strictly better one, and otherwise
  "Your best here is 158 steps.", if there is one.
- "NOT SAVED" is on every game screen and the help, and quitting by q exits with 0 all the same. If r
  or p can't save an ending, the mark stays, and r keeps the best for the next save.
- To q, a save is right if it has her game and her best, whichever visit wrote it. Each q looks again,
  but a yes at "Stop here?" doesn't.
- If a save is damaged while its palace is open, the game says "NOT SAVED". A save under another
  palace's name counts as damaged. Other files in the folder are ignored.
- If the folder can't be used, a palace opens all the same, and can't keep other terminals out until
  it's saved. If another terminal has it by then, or has changed or ended its delivery, that one wins,
  and this one says "NOT SAVED". Each try still saves a better best, once no other terminal has the
  palace.
- A palace that has only a best has something saved, so it's never the random one.
- Resuming a delivery doesn't make it the most recently saved, but a move in it does. That holds if
  the clock has been set back, except between terminals that are open at the same time.
- `--list` prints nothing if there's no folder, and exits with 1 if there's one that it can't read.
