import random
import /test/presses {
  common_keys, drain_flask_in_199, fill_mind_in_39, first_floor, pace_until_parched,
  ways_into_modes,
}
import /test/wording {
  forget_question, mirror_question, parcel_warning, restart_question, saved_question,
  unsaved_question,
}
import ./app { playing }
import ./game { starting_in }
import ./helpers/screen { Screen }
import ./helpers/session { draw, press }

// Presses random direction keys until the game asks which room to forget.
fn wander_until_full(edit state: App) -> Screen {
  var dice = random.new(1)
  loop {
    screen = press(edit state, ["w", "a", "s", "d"][dice.below(4)])
    if state.mode is :forgetting(_) { return screen }
  }
}

test "arrows and letters both walk" {
  var state = App.new(1)
  expect press(edit state, "\x1b[A\x1b[Bws").contains("Steps 4")
  expect press(edit state, "s").contains("There's no door on that side.")
}

test "Enter and Space say so when there's nothing for them to do" {
  var state = App.new(3)
  expect press(edit state, "\r").contains("There's nothing here to use.")
  screen = press(edit state, " w ")
  expect screen.contains("There's nothing here to pick up.") and screen.contains("Steps 1 ")
}

test "a locked door and a gate say what they need" {
  var state = App.new(9)
  at_door = press(edit state, first_floor + " wadsaf3dwwsaw")
  expect at_door.contains("That door is locked. The iron key would open it.")
  expect at_door.contains("Steps 27 ")
  at_gate = press(edit state, "awf3f6f5f2sddwa7dss a f5f1df3wf2a\r")
  expect at_gate.contains("A gate bars the way, and its key isn't in your hand.")
  expect at_gate.contains("Steps 41 ")
}

test "a capital changes nothing, and says so wherever its small letter would try a door" {
  // The first three leave her exploring, picking a room, and asked about an eighth room.
  (palace, keys, tries_door) = each(
    (3, "", true),
    (3, "wf", true),
    (39, fill_mind_in_39 + "d", true),
    (3, " wf1", false),
    (3, "w" + pace_until_parched, false),
  )
  var state = App.new(palace)
  before = press(edit state, keys)
  after = press(edit state, each("W", "A", "S", "D"))
  expect after.contains("Capitals don't walk. Is Caps Lock on?") == tries_door
  expect after.text.lines()[..22] == before.text.lines()[..22]
}

test "a capital leaves her gazing into a Mirror" {
  var state = playing(starting_in(:ground, :mirror))
  screen = press(edit state, "\rW")
  expect screen.contains(mirror_question) and screen.contains("Capitals don't")
}

test "a capital closes the help or the question about quitting, as its small letter does" {
  var state = App.new(3)
  before = press(edit state, "w")
  expect press(edit state, each("?W", "qW")) == before
}

test "f and a number forget a room on purpose, and a number alone doesn't" {
  var state = App.new(1)
  expect press(edit state, "ws2f").contains(forget_question)
  expect press(edit state, "1").contains("can't forget the room that you're standing in")
  expect press(edit state, "3").contains("don't remember such a room")
  expect state.game.rooms.size == 2
  expect press(edit state, "2").contains("2 ·") and state.game.rooms.size == 1
}

test "an eighth room asks which to forget, and then she enters it" {
  var state = App.new(1)
  expect wander_until_full(edit state).contains("Your mind is full.")
  before = state.game
  number = if before.here().number == 3 { 4 } else { 3 }
  _ = press(edit state, "{number}")
  expect state.mode is :exploring and state.game.steps == before.steps + 1
  expect state.game.here().number == number and not before.rooms.has(state.game.place)
}

test "Esc keeps all seven" {
  var state = App.new(1)
  _ = wander_until_full(edit state)
  before = state.game
  _ = press(edit state, "\x1b34")
  expect state.game.rooms == before.rooms and state.game.place == before.place
}

test "a screen of any size can be drawn" (columns: u8, rows: u8) {
  var state = App.new(1)
  _ = press(edit state, "w", (Int(columns), Int(rows)))
}

test "a larger terminal has the same screen, in its middle" {
  var state = App.new(3)
  lines = press(edit state, "w").text.lines().map(line => (" ".repeat(20) + line).trim_end() + "\n")
  expect lines.size == 24
  expect press(edit state, "", (120, 40)).text.trim_end()
    == "\n".repeat(8) + lines.join("").trim_end()
}

test "the screen states the rules that are proved of new rooms" {
  var state = App.new(1)
  screen = press(edit state, "")
  lines = screen.text.lines()
    .map(line => line.char_list()[min(47, line.char_count())..].map(char => "{char}").join(""))
  expect lines[2..15].map(line => line.trim()) == [
    "Never side by side:",
    "two of a kind, except Halls",
    "Garden and Armory",
    "Library and Kitchen",
    "Forced in a gap that touches:",
    "Library+Kitchen → Stairs*",
    "Garden+Library → Chapel*",
    "Library+Armory → Gallery*",
    "Armory+Kitchen → Vault*",
    "Garden+Kitchen → Well",
    "Garden+Armory → Mirror",
    "The topmost that fits wins.",
    "* appears in no other way.",
  ]
}

test "each door shows its odds, or the room that she remembers there" {
  var state = App.new(1)
  expect press(edit state, "")
    .contains("↑ Garden/Library/Armory/Kitchen 19%  Hall/Closet 10%  Mirror 5%\n")
  expect press(edit state, "w").contains("↓ Well, as you remember it")
}

test "a forced room is named, even where she remembers another" {
  var state = App.new(3)
  expect press(edit state, "wsaddaw").contains("→ Vault, forced by its neighbors")
  expect press(edit state, "").contains("↓ Well, as you remember it. Forget it to get the Vault.")
}

test "thirst ends the game, and then only a new one can begin" {
  var state = App.new(3)
  expect press(edit state, " rwp").contains("█░ 29") and state.seed == 3
  expect press(edit state, "ws".repeat(20)).contains("Your flask is dry.")
  expect state.game.steps == 31

  var again = copy state
  expect press(edit again, "r").contains("Steps 0") and again.seed == 3
  expect press(edit state, "p").contains("Steps 0") and state.seed == 4
}

test "forgetting the parcel's room needs a yes, which no other key gives" {
  var state = App.new(3)
  expect press(edit state, " wf1").contains(parcel_warning)
  expect press(edit state, "11 \rwsf").contains(parcel_warning)
  expect press(edit state, "n").contains(forget_question)
  expect press(edit state, "y1\x1by").contains("[P]") and state.game.rooms.size == 2
  expect not press(edit state, "f1y").contains("[P]") and state.game.rooms.size == 1
}

test "she's warned as well when an eighth room would push the parcel out" {
  var state = App.new(1)
  _ = press(edit state, " ")
  _ = wander_until_full(edit state)
  steps = state.game.steps
  expect press(edit state, "1").contains(parcel_warning)
  expect state.game.steps == steps and state.game.is_within_reach(:parcel)
  _ = press(edit state, "y")
  expect state.game.steps == steps + 1 and state.game.has_ever_lost_parcel
}

test "Enter delivers the parcel in the throne room, and wins" {
  var state = playing(starting_in(:top, :throne))
  expect press(edit state, " \r").contains("You need to have the parcel in your hand.")
  expect press(edit state, " ").contains("Press Enter to deliver the parcel.")
  expect press(edit state, "\r").contains("The Queen unwraps her parcel.")
}

test "the upper floors show their own goals" {
  var state = playing(starting_in(:ground, :stairs))
  screen = press(edit state, "\r")
  expect screen.contains("Floor 2/3") and screen.contains(" Chapel+Armory → Stairs*")
  state = playing(starting_in(:top, :hall))
  expect press(edit state, "").contains(" Chapel+Gallery+Kitchen → Throne*")
}

test "a Mirror leads to any remembered room in one step, and no other room does" {
  var state = playing(starting_in(:ground, :mirror))
  _ = press(edit state, "w")
  north = state.game.place
  expect press(edit state, "\r1").contains("Steps 1") and state.game.place == north
  expect press(edit state, "s\r").contains(mirror_question)
  expect press(edit state, "1").contains("You're in that room already.")
  expect press(edit state, "5").contains("You don't remember such a room.")
  expect press(edit state, "2").contains("Steps 3") and state.game.place == north
  expect state.game.water == flask_size - 6 and state.mode is :exploring
}

test "the help fits the screen, and the key that closes it does nothing else" {
  var state = App.new(1)
  screen = press(edit state, "?")
  expect screen.contains("deliver the parcel") and screen.contains("enter play")
  expect ["is saved", "give up this delivery", "--new", "--list"].all(
    words => screen.contains(words)
  )
  expect screen.contains(
    "\nu             bring back the last room that you forgot with f, if it still fits\n"
  )
  expect not screen.contains("…")
  expect press(edit state, "w").contains("Steps 0")
}

test "? shows the help after a game has ended, and closing it doesn't begin another" {
  var state = App.new(3)
  expect press(edit state, "w" + pace_until_parched).contains("Your flask is dry.")
  expect press(edit state, "?").contains("? this page, at any time")
  expect press(edit state, each("\r", "\x1b", "p", "r")).contains("Your flask is dry.")
}

test "? shows the help when she's asked whether to quit" {
  var state = App.new(3)
  expect press(edit state, "wq?").contains("? this page, at any time")
}

test "q asks first, unless there's nothing to lose" {
  var state = App.new(3)
  expect press(edit state, "wq").contains(saved_question(3))
  expect press(edit state, "n").contains("Steps 1") and state.mode is :exploring
  _ = press(edit state, "qy")
  expect state.mode is :finished

  state = App.new(3)
  _ = press(edit state, "q")
  expect state.mode is :finished
}

test "r asks before giving up, in place of any other question, and y begins the palace again" {
  // These leave her exploring, picking a room, warned, asked to quit, and asked this already.
  earlier = each("w", "wf", " wf1", "wq", "wr")
  var state = App.new(3)
  beginning = press(edit state, "")
  exploring = press(edit state, earlier + "\x1b")
  state = App.new(3)
  asked = press(edit state, earlier + each("r", "R"))
  expect asked.contains(restart_question) and asked.contains("y begin again   n play on")

  var declined = copy state
  expect press(edit declined, "n") == exploring
  expect press(edit state, "y") == beginning and state.seed == 3
}

test "r doesn't ask before her first step, and only closes the help" {
  var state = App.new(3)
  before = press(edit state, " ")
  expect press(edit state, "ry") == before
  walked = press(edit state, "w")
  expect press(edit state, "?ry") == walked
}

test "at r's question, any key but y acts as it does at q's" {
  for key in common_keys.filter(key => key is not "y" | "Y") {
    var giving_up = App.new(3), quitting = App.new(3)
    (after_r, after_q) = (press(edit giving_up, "wr{key}"), press(edit quitting, "wq{key}"))
    if quitting.mode is :confirming_quit and key is not "q" | "Q" {
      expect giving_up.mode is :confirming_restart
    } else {
      expect after_r == after_q
    }
  }
}

test "a terminal that's too small says so, and plays no keys" {
  var state = App.new(1)
  expect press(edit state, "w", (79, 24)).contains("at least 80 by 24") and state.game.steps == 0
  expect press(edit state, "w", (80, 23)).contains("at least 80 by 24") and state.game.steps == 0
  expect press(edit state, "w", (131, 45)).contains("Steps 1")
}

test "in a small terminal, no key but q does anything, unless it answers the question about quitting" {
  earlier = each(ways_into_modes)
  var start = App.new(3)
  (large, small) = (press(edit start, earlier), press(edit start, "", (60, 20)))
  expect small.contains("at least 80 by 24") == (earlier != "wq")

  for key in common_keys.filter(key => key is not "q" | "Q") {
    if earlier == "wq" and key is "y" | "Y" | "n" | "N" | "\x1b" { continue }
    var state = copy start
    expect press(edit state, key, (60, 20)) == small and press(edit state, "") == large
  }
}

test "the question about quitting survives shrinking, and n or Esc takes it away" {
  var state = App.new(3)
  exploring = press(edit state, "w")
  _ = press(edit state, "q")
  expect press(edit state, "", (60, 20)).contains(saved_question(3))
  expect press(edit state, each("n", "N", "\x1b"), (60, 20)).contains("at least 80 by 24")
  expect press(edit state, "") == exploring
}

test "at every small size, y quits just if the whole question is on the screen" {
  (is_saved, words) = each((true, saved_question(3)), (false, unsaved_question))
  var asked = App.new(3)
  asked.is_saved = is_saved
  _ = press(edit asked, "wq")
  for columns in 0..80 {
    for rows in 0..24 {
      var state = copy asked
      is_shown = shows(press(edit state, "", (columns, rows)), words)
      _ = press(edit state, "y", (columns, rows))
      expect (state.mode is :finished) == is_shown
      expect is_shown or columns * rows < 50
    }
  }
}

test "in a terminal that's too small, q quits with Caps Lock on too" {
  var state = App.new(3), session = ui.Session.new((40, 10))
  session.send_keys("Q")
  _ = draw(edit session, edit state)
  expect session.has_quit()
}

// Reads past the ends of rows, since a narrow screen may break a question anywhere.
fn shows(screen: Screen, words: Str) -> Bool {
  screen.text.words().list().join("").contains(words.replace(" ", ""))
}

test "whatever the sizes, only her yes to a question on the screen ends a game or loses the parcel" {
  earlier = each(ways_into_modes + [""])
  (widths, heights) = ([0, 1, 7, 20, 31, 60, 79, 80, 80, 120], [0, 1, 2, 5, 20, 23, 24, 24, 24, 40])
  choices = "qqQrryyyn\x1bwf1?\r"
  var dice = random.new(1)
  for _ in 0..40 {
    var state = App.new(3), session = ui.Session.new((80, 24))
    _ = press(edit state, earlier)
    for step in 0..12 {
      if step % 3 == 0 {
        session.resize((widths[dice.below(10)], heights[dice.below(10)]))
      }

      seen = draw(edit session, edit state)
      (was, at) = (state.game, dice.below(choices.size))
      key = choices[at..at + 1]
      session.send_keys(key, uses_alt: false)
      _ = draw(edit session, edit state)

      has_nothing_to_lose = was.steps == 0 or was.ending is not none
      expect session.has_quit()
        == ((key is "q" | "Q" and has_nothing_to_lose)
          or (key == "y" and shows(seen, saved_question(3))))
      expect (was.is_within_reach(:parcel) and not state.game.is_within_reach(:parcel))
        == (key == "y" and shows(seen, "Forget it anyway?"))
      expect (not has_nothing_to_lose and state.game.steps < was.steps)
        == (key == "y" and shows(seen, restart_question))
      if session.has_quit() { break }
    }
  }
}

test "she's told when her next step could be her last" {
  var state = App.new(3)
  expect not press(edit state, "w" + "ws".repeat(6) + "w").contains("too thirsty")
  expect press(edit state, "s").contains("Your next step has to reach a Well.")
  expect press(edit state, "s").contains("You fill your flask.")
}

test "with a dry flask and the parcel lying at the stairs, she isn't sent to a Well" {
  var state = App.new(9)
  screen = press(edit state, first_floor.trim_suffix("\r") + " " + "sw".repeat(13))
  expect state.game.water == 0 and state.game.here().kind == :stairs
  expect press(edit state, " \r").contains("Floor 2/3")
  expect not screen.contains("has to reach a Well")
}

test "with one sip and the parcel in her hand, she isn't told that only a Well will do" {
  var state = App.new(3)
  screen = press(edit state, "w sw " + "ws".repeat(7))
  expect state.game.water == 1 and state.game.hand == :parcel
  _ = press(edit state, " w")
  expect state.game.here().kind == :library and state.game.ending is none
  expect not screen.contains("has to reach a Well")
}

test "any keys leave each room its own number, and every line whole" (floor: Floor, seed: Int) {
  var state = playing(starting_in(floor, :well)), dice = random.new(seed)
  choices = "wasdwasdwasd1234567fu \ryn"
  for _ in 0..20 {
    var presses = ""
    for _ in 0..12 { presses.push(choices[dice.below(choices.size)]) }
    screen = press(edit state, presses)
    expect not screen.contains("…")
    expect Set.of(state.game.rooms.values().map(room => room.number)).size == state.game.rooms.size
  }
}

test "NOT SAVED is on every game screen and the help, and hides nothing" {
  // These leave her exploring, picking a room, with a full mind, warned, gazing, in the help, asked
  // to give up, and parched.
  (palace, keys) = each(
    (3, "w"),
    (3, "wf"),
    (199, drain_flask_in_199 + "d"),
    (3, " wf1"),
    (10, "w\r"),
    (3, "w?"),
    (3, "wr"),
    (3, "w" + pace_until_parched),
  )
  var state = App.new(palace)
  saved = press(edit state, keys)
  state.is_saved = false
  marked = press(edit state, "")
  expect marked.text.count("NOT SAVED") == 1 and not saved.contains("NOT SAVED")
  expect marked.text.lines().map(line => Text(line.trim_suffix("NOT SAVED").trim_end()))
    == saved.text.lines().map(line => Text(line))
}

test "the longest ending fits, with its line about her best" {
  var state = playing(game.having_lost_parcel(starting_in(:top, :throne)))
  screen = press(edit state, "\r")
  for line in ["The Queen unwraps", "smells of the Vault", "That's your best here.", "q quit"] {
    expect screen.contains(line)
  }
}
