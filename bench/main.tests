import server/scenarios { CommandResult, run_command }

test "a file that's empty or missing is named in one line of error" with scenarios {
  scenarios.run(main, autostart: false, files: [("blank", "")], () => {
    expect run_command("1 lost")
      == CommandResult { exit_code: 1, stderr: "error: \"lost\": no such file or folder\n" }
    expect run_command("1 blank")
      == CommandResult { exit_code: 1, stderr: "error: \"blank\": the file is empty\n" }
  })
}
