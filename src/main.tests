// These tests run the real main on a simulated machine.
import server/scenarios { CommandResult, run_command, write_file }
import ./made_up

fn with_tool(scene: fn()) {
  scenarios.run(main, autostart: false, () => {
    write_file("buoy.bin", made_up.text_header(37) + made_up.mooring(200))
    scene()
  })
}

test "the record length is found" with scenarios {
  with_tool(() => {
    expect run_command("buoy.bin").stdout.starts_with("10-byte records\n")
  })
}

test "a missing file is reported" with scenarios {
  with_tool(() => {
    expect run_command("x")
      == CommandResult { exit_code: 2, stderr: "buoy: \"x\": no such file or folder\n" }
  })
}
