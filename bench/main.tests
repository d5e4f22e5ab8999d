import server/scenarios { CommandResult, run_command }

test "a file that's empty or missing is named in one line of error" with scenarios {
  scenarios.run(main, autostart: false, files: [("blank", "")], () => {
    expect run_command("1 lost")
      == CommandResult { exit_code: 1, stderr: "error: \"lost\": no such file or folder\n" }
    expect run_command("1 blank")
      == CommandResult { exit_code: 1, stderr: "error: \"blank\": the file is empty\n" }
  })
}

test "a size that no memory could have gets the usage" with scenarios {
  scenarios.run(main, autostart: false, () => {
    for megabytes in ["-1", "99999999999999"] {
      expect run_command("{megabytes} logs") == CommandResult { exit_code: 2, stderr: "{usage}\n" }
    }
  })
}
