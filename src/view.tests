// What the screen shows, and that it fits. The tests in playing/ press keys on it.
import random
import /test/presses { drain_flask_in_199, pace_until_parched }
import ./app { playing }
import ./game { starting_in }
import ./helpers/session { press }

test "the example in README.md goes as it says" {
  var state = App.new(9)
  expect press(edit state, " waf2ddwwaf4f3f2dsas").text.trim_end() == """
    Floor 1/3  Steps 11  Water ███████████████████░░░░░░░░░░░ 19  Hand empty
    ·        ·        ·        ·        ·        · NEIGHBOR RULES
                                                   Never side by side:
                                                    two of a kind, except Halls
    ·        ·        ┌────────┬─╴    ╶─┐        ·  Garden and Armory
                      │ Closet   Armory             Library and Kitchen
                      │7        6                  Forced in a gap that touches:
    ·        ·        ├────────┼─╴    ╶─┤        ·  Library+Kitchen → Stairs*
                        Garden  Library             Garden+Library → Chapel*
                       2        5                   Library+Armory → Gallery*
    ·        ·        ├─╴    ╶─┼─╴    ╶─┘        ·  Armory+Kitchen → Vault*
                       Kitchen   Stairs             Garden+Kitchen → Well
                       3  @      forced             Garden+Armory → Mirror
    ·        ·        ├─╴    ╶─┤        ·        · The topmost that fits wins.
                         Well                      * appears in no other way.
                       1    [P]                    Else it's chance, which favors
    ·        ·        └────────┘        ·        · kinds that you don't remember.
     1 Well     2 Garden   3 Kitchen  4 ·        5 Library  6 Armory   7 Closet
     ↑ Garden, as you remember it. Forget it to get the Stairs.
     → Stairs, forced by its neighbors
     ↓ Well, as you remember it
     ← Hall 32%  Closet/Garden/Armory/Mirror 16%  Well 5%
    The soup has been nearly ready for a hundred years.
    arrows walk   f forget   space pick up, put down   enter use   ? help   q quit
    """
  expect press(edit state, "s wd\r").contains("Floor 2/3  Steps 15 ")
}

test "a screen of any size can be drawn" (columns: u8, rows: u8) {
  var state = App.new(1)
  _ = press(edit state, "w", (Int(columns), Int(rows)))
}

test "a larger terminal has the same screen, in its middle" {
  var state = App.new(3)
  lines = press(edit state, "w").text.lines().map(line => (" ".repeat(20) + line).trim_end() + "\n")
  expect lines.size == 24
  expect press(edit state, "", (120, 40)).text.trim_end()
    == "\n".repeat(8) + lines.join("").trim_end()
}

test "the screen states the rules that are proved of new rooms" {
  var state = App.new(1)
  screen = press(edit state, "")
  lines = screen.text.lines()
    .map(line => line.char_list()[min(47, line.char_count())..].map(char => "{char}").join(""))
  expect lines[2..15].map(line => line.trim()) == [
    "Never side by side:",
    "two of a kind, except Halls",
    "Garden and Armory",
    "Library and Kitchen",
    "Forced in a gap that touches:",
    "Library+Kitchen → Stairs*",
    "Garden+Library → Chapel*",
    "Library+Armory → Gallery*",
    "Armory+Kitchen → Vault*",
    "Garden+Kitchen → Well",
    "Garden+Armory → Mirror",
    "The topmost that fits wins.",
    "* appears in no other way.",
  ]
}

test "each door shows its odds, or the room that she remembers there" {
  var state = App.new(1)
  expect press(edit state, "")
    .contains("↑ Garden/Library/Armory/Kitchen 19%  Hall/Closet 10%  Mirror 5%\n")
  expect press(edit state, "w").contains("↓ Well, as you remember it")
}

test "a forced room is named, even where she remembers another" {
  var state = App.new(3)
  expect press(edit state, "wsaddaw").contains("→ Vault, forced by its neighbors")
  expect press(edit state, "").contains("↓ Well, as you remember it. Forget it to get the Vault.")
}

test "the upper floors show their own goals" {
  var state = playing(starting_in(:ground, :stairs))
  screen = press(edit state, "\r")
  expect screen.contains("Floor 2/3") and screen.contains(" Chapel+Armory → Stairs*")
  state = playing(starting_in(:top, :hall))
  expect press(edit state, "").contains(" Chapel+Gallery+Kitchen → Throne*")
}

test "the help fits the screen, and the key that closes it does nothing else" {
  var state = App.new(1)
  screen = press(edit state, "?")
  expect screen.contains("deliver the parcel") and screen.contains("enter play")
  expect ["is saved", "give up this delivery", "--new", "--list"].all(
    words => screen.contains(words)
  )
  expect screen.contains(
    "\nu             bring back the last room that you forgot with f, if it still fits\n"
  )
  expect not screen.contains("…")
  expect press(edit state, "w").contains("Steps 0")
}

test "any keys leave each room its own number, and every line whole" (floor: Floor, seed: Int) {
  var state = playing(starting_in(floor, :well)), dice = random.new(seed)
  choices = "wasdwasdwasd1234567fu \ryn"
  for _ in 0..20 {
    var presses = ""
    for _ in 0..12 { presses.push(choices[dice.below(choices.size)]) }
    screen = press(edit state, presses)
    expect not screen.contains("…")
    expect Set.of(state.game.rooms.values().map(room => room.number)).size == state.game.rooms.size
  }
}

test "NOT SAVED is on every game screen and the help, and hides nothing" {
  // These leave her exploring, picking a room, with a full mind, warned, gazing, in the help, asked
  // to give up, and parched.
  (palace, keys) = each(
    (3, "w"),
    (3, "wf"),
    (199, drain_flask_in_199 + "d"),
    (3, " wf1"),
    (10, "w\r"),
    (3, "w?"),
    (3, "wr"),
    (3, "w" + pace_until_parched),
  )
  var state = App.new(palace)
  saved = press(edit state, keys)
  state.is_saved = false
  marked = press(edit state, "")
  expect marked.text.count("NOT SAVED") == 1 and not saved.contains("NOT SAVED")
  expect marked.text.lines().map(line => Text(line.trim_suffix("NOT SAVED").trim_end()))
    == saved.text.lines().map(line => Text(line))
}

test "the longest ending fits, with its line about her best" {
  var state = playing(game.having_lost_parcel(starting_in(:top, :throne)))
  screen = press(edit state, "\r")
  for line in ["The Queen unwraps", "smells of the Vault", "That's your best here.", "q quit"] {
    expect screen.contains(line)
  }
}
