import server/scenarios { CommandResult, run_command }

test "a size that no memory could have gets the usage" with scenarios {
  scenarios.run(main, autostart: false, () => {
    for megabytes in ["-1", "99999999999999"] {
      expect run_command(megabytes)
        == CommandResult { exit_code: 2, stderr: "usage: parts MEGABYTES\n" }
    }
  })
}
