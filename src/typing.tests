// These tests type ahead of the screen, in the real main on a simulated machine.
import server/scenarios
import ./folder { listed, on_new_machine }
import ./keeper { burst, deny_folder, first_floor, press }
import ./link { resize, start_in_palace }

const warning = "Your parcel is in that Well! Forget it anyway?"
const giving_up = "Give up this delivery and begin again?"
const losing = "Quit, and lose what isn't saved?"

test "a y in one burst with r doesn't give up, and one after the question does" with scenarios {
  // The s walks, and the last burst takes the program several reads.
  (keys, steps) = each(("ry", 17), ("sorry", 18), ("r{"x".repeat(9000)}y", 17))
  on_new_machine(() => {
    program = start_in_palace(9)
    _ = press(program, first_floor)
    expect burst(program, keys).contains(giving_up)
    expect listed() == ["9: floor 2, step {steps}"]
    expect burst(program, "y").contains("Steps 0") and listed() == []
  })
}

test "a y in one burst with the parcel's room doesn't forget it" with scenarios {
  on_new_machine(() => {
    program = start_in_palace(3)
    _ = press(program, " w")
    warned = burst(program, "f1y")
    expect warned.contains(warning) and warned.contains("1 Well")
    expect burst(program, "y").contains("The parcel is lost.")
    expect burst(program, "u").contains("You remember the Well again.")
  })
}

test "a y in one burst with q only quits if the game is saved, at any size" with scenarios {
  (is_saved, columns) = (each(true, false), each(80, 60))
  on_new_machine(() => {
    program = start_in_palace(9)
    deny_folder(not is_saved)
    _ = press(program, first_floor)
    _ = resize(program, columns, 24)
    asked = burst(program, "qy")
    if is_saved {
      expect listed() == ["9: floor 2, step 17"]
    } else {
      expect asked.contains(losing) and program.exit_code() is none
      _ = burst(program, "y")
    }

    expect program.exit_code() == 0
  })
}
