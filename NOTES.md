# Notes

## Open questions
None.

## Rules that must always hold
1. I never hold more than seven rooms in mind, and on a floor I only forget the ones that I choose.
2. A room that I remember never changes, except by something that I pressed the key for.
3. A new room's doors match those of the rooms that I remember around it.
4. A new room obeys the neighbor rules on the screen, so the right rooms around a gap always give me
   the staircase or the throne room, unless there's one next door already.
5. Nothing that I can carry is ever duplicated.
6. I'm warned before I forget the room that has my parcel.
7. I'm never walled in: every room has an open door.
8. The screen shows my rooms as they are, and the room that it promises is the one that I get.
9. A lost parcel is never gone for good: on any floor, it's in the next Vault that's built.
10. A step that I have no water for ends the game, through a door or a Mirror, unless it reaches a Well.
11. An arrow key never takes me another way than it points, but for the limit on rxvt in README.md.
12. At any size, q never ends a game in progress without my yes, and a yes never answers a question
    that isn't on the screen.
13. The room that I get is one that the screen listed for the choice that I made.
14. A resumed game is exactly the one that I left, and the same keys then give the same rooms as if
    I'd never stopped. Every rule about rooms and items holds in it.
15. However the program is stopped, I lose no move or best that it showed without "NOT SAVED", and a
    delivery whose ending it showed that way never comes back.
16. A saved delivery only goes by its ending or my yes to giving it up, and a best never gets worse.
17. A damaged save is never played, overwritten or removed, and it affects no other palace.
18. A palace is open in one terminal at a time.
19. Forgetting a room with f and pressing u at once always leaves my rooms as they were, and play
    without u then goes on as if I'd never forgotten it.
20. u never moves me, costs a step or a sip, or changes what's in my hand.
21. Without u, the same palace and moves build the same rooms as they did before there was a u.
22. No yes loses my parcel, my delivery or unsaved moves unless its question was drawn first.
23. When q says that a palace is saved, its save holds the game on the screen.
24. No attempt to save overwrites another terminal's delivery.

## Other rules
- A floor is five rooms by five. The first begins at a Well, and the others in a Hall with a full flask.
- Stairs lead one way, and memories don't go up them: each floor starts with an empty mind.
- She can't forget the room that she's in, not even as she leaves it.
- Any remembered room that shares a wall is a neighbor, with or without a door in that wall.
- Forgetting the parcel doesn't end the game: it turns up in the next Vault that's built. The stairs
  can't be climbed without it.
- The flask holds 30 sips, and Wells never run dry. Climbing counts as a step, and needs no water.
- When she can't pay for a step, the screen gives her best way out: finishing the floor with what's
  in the room, or else putting the parcel down, or else a Well.
- Forgetting, unlocking, opening a gate and handling an item cost no water and no steps.
- When an eighth room is entered, the chosen room is forgotten first, so it has no say in the new one.
  The plan's "forced" labels, like the door lines, are those before it's forgotten.
- At "Your mind is full", each room that she can forget is listed once, with the kind that would then
  be forced, or else just the kinds that could come, and no percentages. Choices with the same outcome
  share a line, in rising order, and the lines are in the order of their lowest numbers. It all fits
  in 80 by 24, with the key hints beside the question, and any message on the bottom line.
- u brings back the room that she last forgot with f, once, in its place and as it was. It has its old
  number, or else the lowest free one. The message is "You remember the Well again.", with its kind.
- A room that's forgotten to enter an eighth can't be brought back, and doesn't count as the last one.
- Climbing or beginning again drops that room, but stopping and resuming doesn't. With none, u says
  "There's nothing to bring back."
- When u refuses, it changes nothing, and says "That room won't come back to you." with the first of
  these that applies: "Another stands in its place.", "What lay in it has turned up elsewhere.", "Its
  kind clashes with a neighbor's.", "Its doors don't match a neighbor's." or "Your mind is full."
- While u would bring the parcel's room back, the hint about a lost parcel is "The parcel is lost.
  Press u to remember its room, or build a new Vault." A hint about the room she's in still comes first.
- A room that comes back isn't a new one, so the recipes have no say: it can fill a gap that's forced
  to be something else. A parcel that comes back with it wasn't lost, as far as the Queen can smell.
- At any question, in the help, after an ending and in a small terminal, u does what Space does there.
- A recipe that would put a room beside its twin is passed over for the next one that fits.
- Doors are only locked on floors 2 and 3. An unlocked door stays open while either side is remembered.
- Keys aren't used up, and can't be taken upstairs, since the parcel has to be in her hand.
- A key that's forgotten with its room turns up again in the next room of its kind, with no warning.
  A Vault gives back a lost parcel before it offers the gold key.
- After a game, r starts the same palace again. p goes on to the next number that's neither damaged
  nor open in another terminal, and resumes its delivery if it has one. Neither shows the help.
- Capital W, A, S and D leave the game and any question about a room as they were. Where the small
  letter would try a door, the message is "Capitals don't walk. Is Caps Lock on?" Like the small
  letter, they close the help, or q's or r's question. Other capitals work as small letters.
- A key that's cut short after Esc and [ counts as Esc, and so does Alt-[, which is the same bytes.
  Otherwise the digits in a split arrow with Shift or Ctrl could name a room.
- Opening the help, or being asked about quitting or giving up, drops any earlier question.
- At every size, q asks first if she has taken a step and the game hasn't ended, and otherwise quits
  at once. The question survives resizing. It's "Stop here? Palace 9 is saved.", or while the screen
  says "NOT SAVED", "Quit, and lose what isn't saved?"
- A save is right if it has her game and her best, whichever visit wrote it. Each q looks again, but a
  yes at "Stop here?" doesn't.
- Wherever q would ask, except in the help or a small terminal, r asks "Give up this delivery and
  begin again?" Any key but y acts as it does at q's question. A small terminal hides r's question
  until it grows, and no key answers it meanwhile.
- A y also counts as typed ahead if it comes while a slow save holds up its question, or as the
  terminal grows to show that. A key that leaves a drawn question as it was, such as a second r,
  doesn't raise it anew, so a y in its burst counts.
- In a terminal smaller than 80 by 24, the game pauses. Only q and Ctrl-C work, and y, n and Esc at
  the question about quitting. Even Ctrl-Z does nothing.
- In a terminal too small for the whole question about quitting, y does nothing, by rule 12.
- From her first step, each move that changes the game is saved before the screen shows it. Either
  ending removes the delivery, and so does giving it up.
- A resumed game skips the help, has no question open, and says "You're back in palace 9." until the
  next key. A thirst warning takes that message's place.
- A palace's best is its fewest steps in a win. The ending adds "That's your best here." for a first
  win or a strictly better one, and otherwise "Your best here is 158 steps.", if there is one.
- After a failed save, every game screen and the help say "NOT SAVED" until the game is saved.
  A move that changes the game tries again, and so do each q and a yes to quitting, which exit with
  code 0 either way. So do r and p after an ending that wasn't saved. If that fails too, r keeps the
  best for the next save, but p leaves it behind, and the mark stays.
- A save that's damaged while its palace is open is left alone too, and the game says "NOT SAVED".
- If the folder can't be used, a palace opens all the same, and can't keep other terminals out until
  it's saved. If another terminal has it by then, or has changed its delivery, that one wins, and
  this one says "NOT SAVED". Each try still saves a better best, once no other terminal has the
  palace. That goes for a delivery that has ended in another terminal too.
- A save under another palace's name counts as altered. Other files in the folder are ignored.
- A palace that has only a best has something saved, so it's never the random one.
- Resuming a delivery doesn't make it the most recently saved, but a move in it does. That holds if
  the clock has been set back, except between terminals that are open at the same time.
- `--list` prints nothing if there's no folder, and exits with 1 if there's one that it can't read.
