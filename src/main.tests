// These tests run the real main on a simulated machine.
import server/scenarios { CommandResult, run_command, write_file }

fn with_tool(scene: fn()) {
  scenarios.run(main, autostart: false, files: [("one", "desks d\nstep a at d")], scene)
}

test "a diagram is read" with scenarios {
  with_tool(() => {
    expect run_command("one") == CommandResult { stdout: "1 step\n" }
  })
}

test "bad input exits with 2, and says where it is" with scenarios {
  with_tool(() => {
    write_file("bad", "desks d\nstep a at e")
    expect run_command("bad")
      == CommandResult { exit_code: 2, stderr: "papers: bad:2: there's no desk e\n" }
    expect run_command("x")
      == CommandResult { exit_code: 2, stderr: "papers: x: no such file or folder\n" }
  })
}
