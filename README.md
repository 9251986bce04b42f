# Seven Rooms Remembered
A terminal game about a palace where only the rooms that you remember stay fixed. You're a courier
with a parcel for the Queen, three floors up. You can hold seven rooms in mind, and a room that you
forget is built afresh the next time you open its door. The stairs and the throne room never turn up
by luck: you force them, by holding the right rooms around a gap.

    stet build -o tmp/seven-rooms
    tmp/seven-rooms       # a random palace
    tmp/seven-rooms 9     # palace 9, where the same keys always give the same game

It needs a terminal of at least 80 by 24.

## Playing
| Key | What it does |
|-|-|
| arrows, or w a s d | Walk. With the iron key in hand, this also unlocks a door |
| f, then 1 to 7 | Forget a room on purpose. An eighth room asks for a number too |
| Space | Pick up, put down or trade the parcel or a key |
| Enter | Climb the stairs, open a gate, use a Mirror or deliver the parcel |
| Esc, ?, q | Cancel, help, quit |

- The neighbor rules are beside the plan, and the odds behind each door are below it. Kinds that
  share a figure each have that chance.
- A step costs a sip of water, or two with the parcel. A Well refills the flask. A step that you have
  no water for ends the game, unless it reaches a Well.
- You carry one thing at a time. Leave the parcel at a Well, and one memory does for both.
- On floor 2 the stairs' gate needs the iron key, from a Closet. On floor 3 the throne's needs the
  gold key, from a Vault.
- A Mirror takes you to any room that you remember, in one step.

## What's proved
For every palace and every order of moves:
- You remember at most seven rooms. During a game, one only leaves your memory when you name it or
  climb to the next floor.
- A remembered room keeps its kind, its number and its walls. It only changes when you trade what's
  in your hand for what's in it, or open a lock with the right key.
- Remembered neighbors always have matching doors, and no door leads out of the palace.
- The room behind a door obeys the neighbor rules: it's the forced kind if there is one, it's never
  a banned neighbor, and it's only a starred kind when forced.
- The parcel and each key are in one place at most.
- During a game, the parcel is only lost when you answer yes to the warning about its room.
- Every room has an open door. You can go through one unless it leads to an eighth room, and you can
  forget any room but the one that you're in.

## What's only tested
The screen, including that it shows the warning and the same rules that are proved. Also the keys
that you press, the odds, water, where items and gates turn up, and that the game can be won: a
simple scripted player wins about half of its games, and test/run.stet plays one through in the built
program. It isn't proved that every palace can be won. Indexes and arithmetic that the compiler can't
prove safe are checked at run time.

## The code
| In src/ | What it has |
|-|-|
| room.stet | Places, doors, kinds of room and items |
| rules.stet, builder.stet | The neighbor rules, and building a room by them |
| game.stet | The courier's state and actions |
| app.stet, keys.stet | Inputs, and the questions that the game asks |
| view.stet, plan.stet, guide.stet, help.stet, styles.stet | The screen |
| courier.tests | The scripted player |
