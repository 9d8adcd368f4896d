// Tests the command itself. The tests of the race's rules are in tests/, with a file for each.
import server/scenarios { CommandResult, run_command, write_file }
import ./invent { File }
import ./tests/helpers/commands { refused }
import ./tests/helpers/races { with_example }

// Runs the scene on a simulated machine that has the real main, and these files in race/.
pub fn with_event(files: [File], scene: fn()) {
  scenarios.run(main, autostart: false, () => {
    for file in files { write_file("race/{file.name}", file.text) }
    scene()
  })
}

test "results that can't be written are an error" with scenarios {
  with_example(() => {
    write_file("out", "a file is in the way")
    expect run_command("results race --out out").exit_code == 3
  })
}

test "an invented event has results, and never replaces a real one" with scenarios {
  with_example(() => {
    runners = each(0, 30)
    expect run_command("invent --out made-up --runners {runners}") == CommandResult {}
    expect run_command("results made-up --out out").stdout.starts_with("{runners} entered")
    expect run_command("invent --out race --runners 1") == refused("--out isn't empty")
  })
}
