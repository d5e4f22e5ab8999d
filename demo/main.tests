import server/scenarios { CommandResult, run_command }

test "the first line says how small the file is coded" with scenarios {
  scenarios.run(main, autostart: false, files: [("spell", "abracadabra"), ("empty", "")], () => {
    for (file, line) in [
      ("spell", "11 bytes are coded in 3."),
      ("empty", "0 bytes are coded in 0."),
    ] {
      ran = run_command(file)
      expect ran.exit_code == 0 and ran.stdout.starts_with("{line}\n")
    }
  })
}

test "two arguments get the usage" with scenarios {
  scenarios.run(main, autostart: false, () => {
    expect run_command("a b") == CommandResult { exit_code: 2, stderr: "usage: demo [FILE]\n" }
  })
}
