# Notes

## Open questions
- **What about terminals that end an arrow with a small letter?** rxvt does, with Shift or Ctrl held.
  If a slow link splits such a key, its a or d can't be told from a typed one, and walks, against
  rule 11. Only giving up w, a, s and d would cure that.

## Rules that must always hold
1. I never hold more than seven rooms in mind, and on a floor I only forget the ones that I choose.
2. A room that I remember never changes, except by something that I pressed the key for.
3. A new room's doors match those of the rooms that I remember around it.
4. A new room obeys the neighbor rules on the screen, so the right rooms around a gap always give me
   the staircase or the throne room, unless there's one next door already.
5. Nothing that I can carry is ever duplicated.
6. I'm warned before I forget the room that has my parcel.
7. I'm never walled in: every room has an open door.
8. The screen shows my rooms as they are, and the room that it promises is the one that I get.
9. A lost parcel is never gone for good: on any floor, it's in the next Vault that's built.
10. A step that I have no water for ends the game, through a door or a Mirror, unless it reaches a Well.
11. An arrow key never takes me another way than it points.
12. At any size, q never ends a game in progress without my yes, and a yes never answers a question
    that isn't on the screen.
13. The room that I get is one that the screen listed for the choice that I made.

## Other rules
- A floor is five rooms by five. The first begins at a Well, and the others in a Hall with a full flask.
- Stairs lead one way, and memories don't go up them: each floor starts with an empty mind.
- She can't forget the room that she's in, not even as she leaves it.
- Any remembered room that shares a wall is a neighbor, with or without a door in that wall.
- Forgetting the parcel doesn't end the game: it turns up in the next Vault that's built. The stairs
  can't be climbed without it.
- The flask holds 30 sips, and Wells never run dry. Climbing counts as a step, and needs no water.
- When she can't pay for a step, the screen gives her best way out: finishing the floor with what's
  in the room, or else putting the parcel down, or else a Well.
- Forgetting, unlocking, opening a gate and handling an item cost no water and no steps.
- When an eighth room is entered, the chosen room is forgotten first, so it has no say in the new one.
  The plan's "forced" labels, like the door lines, are those before it's forgotten.
- At "Your mind is full", each room that she can forget is listed once, with the kind that would then
  be forced, or else just the kinds that could come, and no percentages. Choices with the same outcome
  share a line, in rising order, and the lines are in the order of their lowest numbers. It all fits
  in 80 by 24, with the key hints beside the question, and any message on the bottom line.
- A recipe that would put a room beside its twin is passed over for the next one that fits.
- Doors are only locked on floors 2 and 3. An unlocked door stays open while either side is remembered.
- Keys aren't used up, and can't be taken upstairs, since the parcel has to be in her hand.
- A key that's forgotten with its room turns up again in the next room of its kind, with no warning.
  A Vault gives back a lost parcel before it offers the gold key.
- After a game, p starts the palace with the next number, and r the same one again. Nothing is saved.
- Capital W, A, S and D leave the game and any question about a room as they were. Where the small
  letter would try a door, the message is "Capitals don't walk. Is Caps Lock on?" Like the small
  letter, they close the help or the question about quitting. Other capitals work as small letters.
- A key that's cut short after Esc and [ counts as Esc, and so does Alt-[, which is the same bytes.
  Otherwise the digits in a split arrow with Shift or Ctrl could name a room.
- Opening the help, or being asked about quitting, drops any earlier question.
- At every size, q asks first if she has taken a step and the game hasn't ended, and otherwise quits
  at once. The question survives resizing.
- In a terminal smaller than 80 by 24, the game pauses. Only q and Ctrl-C work, and y, n and Esc at
  the question about quitting. Even Ctrl-Z does nothing.
- In a terminal too small for the whole question about quitting, y does nothing, by rule 12.
