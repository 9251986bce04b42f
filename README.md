# Seven Rooms Remembered
This is a terminal game about a palace where only the rooms that you remember stay fixed. You're a
courier with a parcel for the Queen, who is on the third floor. You can hold seven rooms in mind, and
a room that you forget is built afresh the next time you open its door. The stairs and the throne room
never turn up by luck. You force them, by holding the right rooms around a gap.

## Building and starting
Build the game with Stet, and then start it in one of these ways.

    stet build -o tmp/seven-rooms
    tmp/seven-rooms          # resumes the delivery that you saved last, or begins a random palace
    tmp/seven-rooms 9        # opens palace 9, where the same keys always give the same game
    tmp/seven-rooms --new    # begins a random palace that has nothing saved
    tmp/seven-rooms --list   # prints each palace's delivery and best

It needs a terminal of at least 80 by 24. In a smaller one the game pauses, and you can only quit.

## Playing
| Key | What it does |
|-|-|
| arrows, or w a s d | Walk. With the iron key in hand, this also unlocks a door. |
| f, then 1 to 7 | Forget a room on purpose. Entering an eighth room asks for a number too. |
| u | Bring back the room that you last forgot with f. |
| Space | Pick up, put down or trade the parcel or a key. |
| Enter | Climb the stairs, open a gate, use a Mirror or deliver the parcel. |
| r, then y | Give up this delivery and begin the palace again. |
| r or p, after an ending | Play this palace again, or go on to the next. |
| Esc, ?, q | Cancel a question, show the help, or quit. |

The rules beside the plan say which rooms force which, and any remembered room that shares a wall with
a gap counts, with or without a door. The lines below the plan give the odds behind each door. With
seven rooms in mind, trying a door to an eighth lists what you'd get for each room that you could
forget.

Your flask holds 30 sips, and a Well refills it. A step costs one sip, or two with the parcel. A step
that you have no water for ends the game, unless it reaches a Well. A Mirror takes you to any room
that you remember, in one step.

You carry one thing at a time. If you leave the parcel at a Well, one memory does for both. You're
warned before you forget the parcel's room, and a lost parcel turns up in the next Vault that's built.

The stairs only lead up, and you need the parcel in your hand to climb them. On floor 2 their gate
needs the iron key, from a Closet. On floor 3 the throne's gate needs the gold key, from a Vault.

### An example: the first stairs of palace 9
Run `tmp/seven-rooms 9`, and press Enter to close the help. (If you're back in an earlier delivery,
press r and then y instead.) Press Space to leave the parcel at the Well, and then type
`waf2ddwwaf4f3f2dsas`. That wanders about, and forgets rooms until a Library and a Kitchen touch the
same gap. The screen then shows this, with you as the `@` and the parcel as `[P]`.

```
Floor 1/3  Steps 11  Water ███████████████████░░░░░░░░░░░ 19  Hand empty
·        ·        ·        ·        ·        · NEIGHBOR RULES
                                               Never side by side:
                                                two of a kind, except Halls
·        ·        ┌────────┬─╴    ╶─┐        ·  Garden and Armory
                  │ Closet   Armory             Library and Kitchen
                  │7        6                  Forced in a gap that touches:
·        ·        ├────────┼─╴    ╶─┤        ·  Library+Kitchen → Stairs*
                    Garden  Library             Garden+Library → Chapel*
                   2        5                   Library+Armory → Gallery*
·        ·        ├─╴    ╶─┼─╴    ╶─┘        ·  Armory+Kitchen → Vault*
                   Kitchen   Stairs             Garden+Kitchen → Well
                   3  @      forced             Garden+Armory → Mirror
·        ·        ├─╴    ╶─┤        ·        · The topmost that fits wins.
                     Well                      * appears in no other way.
                   1    [P]                    Else it's chance, which favors
·        ·        └────────┘        ·        · kinds that you don't remember.
 1 Well     2 Garden   3 Kitchen  4 ·        5 Library  6 Armory   7 Closet
 ↑ Garden, as you remember it. Forget it to get the Stairs.
 → Stairs, forced by its neighbors
 ↓ Well, as you remember it
 ← Hall 32%  Closet/Garden/Armory/Mirror 16%  Well 5%
The soup has been nearly ready for a hundred years.
arrows walk   f forget   space pick up, put down   enter use   ? help   q quit
```

Press s and Space to fetch the parcel, w and d to walk into the Stairs, and Enter to climb. You're
then on floor 2, at step 15.

### Taking back a slip
Pressing u puts the room that you last forgot with f back as it was, with its doors, its gate and
whatever lay in it. It's free, and still works after you've walked on or resumed. If the room's number
is taken, it gets the lowest free one. Only the last room counts, and only once, and climbing or
beginning again drops it.

A room won't come back if you have seven in mind, another stands in its place, it clashes with a new
neighbor's door or kind, or what lay in it has turned up elsewhere. The screen says which. Nor will a
room come back that you forgot to enter an eighth.

## Saving
From your first step, each move is saved before it's shown, so you can stop at any time. Starting
that palace resumes the delivery, and so does reaching it with p after an ending. A win or a loss
removes the delivery, and so does giving it up.

Each palace keeps one unfinished delivery and your best, which is your fewest steps in a win. They're
in the folder that SEVEN_ROOMS_HOME names, or else in `.seven-rooms` in your home folder. A palace is
open in one terminal at a time, but different palaces can be played at once.

If a save fails, you can play on, and the screen says "NOT SAVED" until the game is saved. Each move
that changes the game tries again, and so do q, a yes to quitting, and r or p at an ending.

Before q asks whether to quit, it looks at the save, and tries to save if that isn't the game that you
have. Its question then says whether the game is saved. A save that's already right isn't rewritten.

## Limits and rare cases
**Keys and the screen**
- You can type ahead, but a y that would lose your parcel, your delivery or unsaved moves does nothing
  if it comes before its question is drawn, as in a paste. The question stays. A y typed blind that
  arrives later still counts.
- Capital W, A, S and D don't walk, since over a slow link an arrow key can look like one. An arrow
  that arrives in pieces is lost, and may count as Esc.
- rxvt ends an arrow with a small letter when Shift or Ctrl is held. If a slow link splits such a
  key, its a or d can't be told from a typed one, and walks. Use plain arrows there.
- In a door's odds, kinds that share a figure each have that chance. With seven rooms in mind, those
  are the odds before you forget one.

**Saves**
- After a failed save, Ctrl-C doesn't try again, and p leaves behind a best that it can't save.
- If the saved delivery isn't the one that you're playing, it's left as it is, and the screen says
  "NOT SAVED". A win's best is still saved, if the save is whole and the palace isn't open elsewhere.
- A save that's cut short, altered or unreadable is damaged, and is left as it is. Delete its file,
  such as `palace-9.save`, to begin that palace afresh. The `.lock` files beside the saves are empty.
- Only put a backup back while its palace is closed, or the game may save over it. A save mustn't be
  a link, though the whole folder can be.
- Asking for an open or damaged palace by its number exits with 1. Otherwise it's passed over. Giving
  more than one of a number, `--new` and `--list` exits with 2.

## What's proved
The compiler proves that these rules hold in every palace, for every order of moves. A move is what
one key asks for, such as "north" or "yes", and giving up counts as ending a game. The proofs cover
`App.handle`, which makes one move, and `Keeper.play`, which decides what to save. They stop short of
the keys, the screen and the files, which are in the next section.

**Rooms, items and water**
- A game begins at a Well, with the parcel in your hand and a full flask. Each later floor begins in
  a bare Hall, with no other room in mind.
- You remember at most seven rooms, each with a number of its own. During a game, one only leaves
  your memory when you name it or climb to the next floor.
- A remembered room keeps its kind, its number and its walls. What's in it, or in your hand, only
  changes when you ask to pick up or put down. A gate only opens when you use its room, and a door
  only unlocks when you walk into it, each with the right key in your hand.
- You only move through the door that you chose, or from a Mirror to the room that you named. You
  only climb or win when you ask to, with the parcel in your hand and the gate open.
- Remembered neighbors always have matching doors, and no door leads out of the palace.
- No room stands beside a kind that it's banned from. A newly built room is the forced kind if there
  is one, and is only a starred kind when forced. One that u brings back needn't be the forced kind.
- When you forget a room to enter an eighth, you get a kind from the game's list for that choice.
- The parcel and each key are in one place at most.
- During a game, the parcel is only lost when you name its room, are asked, and answer yes.
- On every floor, a lost parcel is in the next Vault that's built. A missing key is in the next room
  of its kind, on the floors that need it, unless that Vault has the parcel. Locks and gates are only
  on the floors where their key is handed out like that.
- A step through a door or a Mirror costs a sip, or two with the parcel. One that you can't pay for
  ends the game, unless it reaches a Well. Nothing else costs water, and only a Well or a new floor
  gives it. Once the game has ended, all that can change it is starting again.
- Every room has an open door. Walking, unlocking, forgetting, handling an item, using a Mirror,
  opening a gate, climbing and delivering all work whenever the rules allow them.

**Taking back a forgetting**
- Forgetting a room with f and pressing u at once always works. It leaves your rooms, your luck and
  the rest of the game as they were, except that there's then nothing to bring back.
- u only brings back the last room that you forgot with f, once, and on the same floor of the same
  game. The room is as it was, with its old number or else the lowest free one.
- u only refuses that room for the reasons under "Taking back a slip", and then the game doesn't
  change.
- u never moves you, costs a step or a sip, or changes your hand or a room that you remember. At a
  question, in the help and after an ending, it does what Space does.

**Help, quitting and giving up**
- Help and quitting work during any question, and after the end. Opening or closing the help never
  changes the game. After the end, you can begin again.
- From your first step until the game ends, r asks whether to give up, except in the help. Only a yes
  gives up, and that begins the same palace again.
- A capital W, A, S or D changes neither the game nor a question about a room.
- No move crashes or hangs the game, short of 2^56 steps. That doesn't cover saving or drawing it.

**Saving**
- From your first step, each move that changes your rooms, place, hand, steps, water or ending is
  either saved, or marked "NOT SAVED". The mark only goes when a save is written, or is found to have
  your game already.
- That save has the game just as you then have it, or no delivery after an ending or giving up. After
  a win, the best in it is no more than that win's steps.
- When q asks without that mark, your game has just been written, or the save has just been read and
  has your rooms, place, hand, steps, water and best.
- While the game is marked "NOT SAVED", each q and each yes to quitting tries once more to save,
  unless it finds the game in its save already.
- A save is only replaced or removed after it was read and found whole, and its best never gets worse.
- Saving leaves a delivery as it is, unless it takes that one for this terminal's own.
- A resumed game has no question open. Each time a save is read, its rooms, doors and items are
  checked against the rules above, and it's refused if it breaks one.

## What's only tested
These things are tested, and not proved.

- **The screen.** Tests read it back on all three floors, in games that are staged to have locks,
  gates, items and every recipe. The plan has to show exactly the rooms that you remember. The
  "forced" labels and the door lines have to follow from the rules on that same screen, and agree with
  the room that's then built. So does a full mind's list of choices, which has to have only kinds that
  could come, each by the right number. The thirst warning has to match what you can still do by
  playing on. The parcel's warning, the hints and the endings are tested too. Most colors aren't.
- **The keys.** Each key is one move, and the screen makes no move of its own. However an arrow's
  bytes are split, it takes you where it points or nowhere, but for the limit on rxvt above. In a
  terminal that's too small, no move is made but quitting.
- **That you see a question before you answer it.** The proofs only say that the game waits for a yes.
  At any size, q asks before it ends a game in progress, and a yes only answers a question that's on
  the screen. That goes for r's too. In a burst of keys, each works but a y that would lose something
  at a question that isn't drawn yet.
- **Taking back a forgetting.** Tests check u's messages, the reason that it gives and the hint that
  offers it. After f and u, the same moves have to give the same rooms and screen as if you'd never
  forgotten.
- **The files.** Saving works on a good disk. A save reads back as the same game, which goes on to
  build the same rooms, and one from before there was a u still opens. One that's cut short, or has
  any byte changed, is refused. On a simulated machine, kills, power cuts and disk faults during a
  save lose nothing that was shown without "NOT SAVED".
- **That saving does no more than its rules say.** For instance, quitting leaves your delivery in its
  save, and a saved best comes from a game that you won.
- **Several terminals, and choosing a palace.** Tests cover the locks, `--list` and which palace
  opens. A terminal tells its own delivery from another's and never saves over that one, and a win's
  best goes in beside it.
- **The odds.** Rooms come up about as often as a door's line says. Toward a gap, a Hall always has a
  door, a Closet never does, and other rooms do about two times in three. Upstairs, about one door in
  eight is locked.
- **That the game can be won.** A simple scripted player wins about half of its games, and can finish
  each floor after losing the parcel there. Nothing shows that every palace can be won. A script plays
  a recorded win in the built program, again with a kill after each step, and again with the folder
  of saves away at the end. It also types ahead of a question there.

In the code that draws the screen, indexes and arithmetic that the compiler can't prove safe are
checked at run time. If one failed, the program would end, with your last move saved.

## The code
To check a change, run `stet prove --thorough` and then `stet test --thorough --scripts`. NOTES.md has
the rules that must always hold, and the finer ones that aren't given here.

| In src/ | What it has |
|-|-|
| main.stet | The command line, and taking over the terminal |
| room.stet | Places, doors, kinds of room and items |
| rules.stet, builder.stet | The neighbor rules, and building a room by them |
| game.stet, bring_back.stet | The courier's state and actions, and taking back a forgetting |
| app.stet, keys.stet | Inputs, the questions that the game asks, and what each key means |
| game_claims.stet, app_claims.stet | The rules that game.stet and app.stet are proved to keep |
| typing.stet | The rule for a yes that's typed ahead of its question |
| save.stet, folder.stet | A save's bytes, and the files and locks in the folder |
| keeper.stet | Opening a palace, and deciding when and what to save |
| view.stet, plan.stet, guide.stet, help.stet, styles.stet | The screen |

The tests of one module are beside it, as rules.tests is beside rules.stet. The rest go by subject.

| Tests and their helpers | What they have |
|-|-|
| src/playing/ | Moves, questions, thirst, u, small terminals, the screen's truth and the scripted player |
| src/saving/ | Resuming, bad disks, quitting, bests, locks and choosing a palace |
| src/helpers/session.tests, screen.tests | Pressing keys with no terminal, and reading the screen back |
| src/helpers/machine.tests | Running the whole program on a simulated machine |
| src/helpers/gap.tests, the top of src/game.tests | Setting up rooms and games |
| test/presses.stet, wording.stet | The recorded win, and other keys and texts that tests share |
| test/run.stet | The script that plays the built program |
