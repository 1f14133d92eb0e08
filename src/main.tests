// These tests run the real main on a simulated machine.
import server/scenarios { CommandResult, run_command, write_file }

const morning = """
  service Gel: 45 min, $40, full turn
  technician Linh: Gel
  09:00 in Linh
  09:05 walk-in Ana: Gel

  """

fn with_tool(scene: fn()) {
  scenarios.run(main, autostart: false, files: [("morning", morning)], scene)
}

test "a day is read" with scenarios {
  with_tool(() => {
    expect run_command("morning") == CommandResult { stdout: "1 customer\n" }
  })
}

test "a mistake in the day exits with 1, and a missing file with 2" with scenarios {
  with_tool(() => {
    write_file("typo", morning + "09:10 in Lihn")
    expect run_command("typo") == CommandResult {
      exit_code: 1,
      stderr: "whose-turn: line 5: no technician above is named 'Lihn'\n",
    }

    expect run_command("x")
      == CommandResult { exit_code: 2, stderr: "whose-turn: \"x\": no such file or folder\n" }
  })
}
