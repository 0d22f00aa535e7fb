// These tests run the real main on a simulated machine.
import server/scenarios { CommandResult, run_command, write_file }

fn with_tool(scene: fn()) { scenarios.run(main, autostart: false, scene) }

fn refusal(message: Str) -> CommandResult {
  CommandResult { exit_code: 2, stderr: "threadcount: {message}\n" }
}

test "map reads an image" with scenarios {
  with_tool(() => {
    write_file("a.pgm", "P5 2 1 255\nab")
    expect run_command("map a.pgm") == CommandResult { stdout: "2 x 1 pixels\n" }
  })
}

test "an image that can't be read is named, with the reason" with scenarios {
  with_tool(() => {
    write_file("short.pgm", "P5 2 2 255\nab")
    expect run_command("map short.pgm") == refusal("short.pgm: it ends before its last pixel")
    expect run_command("map x") == refusal("\"x\": no such file or folder")
  })
}
