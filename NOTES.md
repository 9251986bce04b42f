# Notes

## Open questions
SPEC.md is a brief, so these were decided here. The owner may want them otherwise.
- **What does forgetting the parcel cost?** It's lost, but the game goes on: it turns up in the next
  Vault that's built. The stairs can't be climbed without it.
- **Do memories go upstairs?** No. Stairs lead one way, and each floor starts with an empty mind.
- **Can she forget the room that she's standing in?** No, not even as she leaves it.
- **Who is a neighbor?** Any remembered room that shares a wall, with or without a door in it.

## Rules that must always hold
1. I never hold more than seven rooms in mind, and on a floor I only forget the ones that I choose.
2. A room that I remember never changes, except by something that I do.
3. A new room's doors match those of the rooms that I remember around it.
4. A new room obeys the neighbor rules on the screen, so the right rooms around a gap always give me
   the staircase or the throne room.
5. Nothing that I can carry is ever duplicated.
6. I'm warned before I forget the room that has my parcel.
7. I'm never walled in: every room has an open door.
