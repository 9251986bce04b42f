import server/scenarios { CommandResult, run_command, write_file }
import ./game { staged }
import ./helpers/machine { deny_folder, disk_changes_tried, file_of, listed, on_new_machine }
import ./main
import ./save { holding }

test "--list prints nothing if there's no folder, and doesn't make one" with scenarios {
  on_new_machine(() => {
    expect run_command("--list") == CommandResult {}
    expect disk_changes_tried() == 0
  })
}

test "--list prints each palace with something saved, in rising order" with scenarios {
  on_new_machine(() => {
    write_file(file_of(10), Save { palace: 10, best: 204 }.encode())
    write_file(file_of(9), holding(9, staged(:middle, 1), 158).encode())
    write_file(file_of(-20), holding(-20, staged(:top, 1)).encode())
    write_file(file_of(11), "")
    write_file(file_of(100), Save { palace: 10, best: 204 }.encode())
    write_file("{file_of(101)}/a folder in its place", "")
    for other in ["notes", "9", "palace-09.save", "palace-+9.save", "palace-9.save.bak"] {
      write_file("saves/{other}", "")
    }

    changes = disk_changes_tried()
    expect listed() == [
      "-20: floor 3, step 1",
      "9: floor 2, step 1, best 158",
      "10: best 204",
      "11: damaged",
      "100: damaged",
      "101: damaged",
    ]
    expect disk_changes_tried() == changes
  })
}

test "the folder is .seven-rooms in her home, unless another is named" with scenarios {
  settings: [Str] = ["HOME=/home/ada", each("OTHER=", "SEVEN_ROOMS_HOME=")]
  scenarios.run(main.main, autostart: false, settings: settings, () => {
    write_file("/home/ada/.seven-rooms/palace-10.save", Save { palace: 10, best: 204 }.encode())
    expect listed() == ["10: best 204"]
  })
}

test "--list says so if it can't read the folder" with scenarios {
  on_new_machine(() => {
    write_file(file_of(10), "")
    deny_folder(true)
    outcome = run_command("--list")
    expect outcome.exit_code == 1 and outcome.stderr.contains("can't list the saves")
  })
}
