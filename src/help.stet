// The page that opens the game, and that ? brings back.
import extra/term_ui as ui
import extra/tui { Run }
import ./guide
import ./styles { bold, faint, notice }

const story = """
  You have a parcel for the Queen, three floors up, and a terrible memory. You
  can hold seven rooms in mind, and only those stay put. A room that you forget
  is built afresh the next time you open its door.
  """

const advice = """
  You won't stumble on the stairs. They only appear in a gap that shares walls
  with the right remembered rooms, doors or no doors. If another room is in that
  spot, step out, forget it on purpose and walk back in.
      ┌────────┐        ┌────────┐
      │Library │ Stairs │Kitchen │    Around a corner works too.
      └────────┘        └────────┘
  A step costs a sip of water, or two with the parcel. Wells refill the flask,
  and a step that you have no water for is your last, unless it reaches one.
  You carry one thing at a time, so put the parcel down while you explore.
  Upstairs, keys lie in Closets and Vaults. Mirrors lead to any room in mind.
  """

const saving = """
  Each move is saved, and so is your best. Run seven-rooms again to resume. Add
  a palace's number to pick one, --new for a fresh one, or --list for your saves.
  """

const controls: [(Str, Str); 6] = [
  ("arrows, wasd", "walk, or unlock a door with the iron key [i]"),
  ("f, then 1-7", "forget a room"),
  ("u", "bring back the last room that you forgot with f, if it still fits"),
  ("space", "pick up or put down the parcel [P] or a key"),
  ("enter", "climb, open a gate #, use a Mirror, deliver the parcel"),
  ("r", "give up this delivery and begin again"),
]

pub fn page(is_saved: Bool) {
  guide.heading("SEVEN ROOMS REMEMBERED", notice, is_saved)
  for line in story.lines() + advice.lines() + saving.lines() { ui.label(line) }
  ui.label("")
  for (key, action) in controls {
    ui.styled_text([Run { text: key.pad_end(14), style: bold }, Run { text: action }], wraps: false)
  }

  ui.spacer()
  ui.label("enter play   ? this page, at any time   q quit", style: faint)
}
