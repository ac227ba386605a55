// These tests run the real main on a simulated machine.
import server/scenarios { CommandResult, run_command, start_command, write_file }

const first_verse =
  "[G]Twinkle, twinkle, [C]little [G]star\n[C]How I [G]wonder [D]what you [G]are\n"

fn with_tool(scene: fn()) {
  scenarios.run(main, autostart: false, files: [("song", first_verse)], scene)
}

test "reads a file or standard input" with scenarios {
  with_tool(() => {
    expect run_command("song") == CommandResult { stdout: first_verse }
    expect run_command(each("", "-"), input: first_verse) == CommandResult { stdout: first_verse }
  })
}

test "input that can't be read" with scenarios {
  with_tool(() => {
    expect run_command("x")
      == CommandResult { exit_code: 2, stderr: "chords: \"x\": no such file or folder\n" }

    write_file("latin1", [u8(0x63), 0xe9])
    expect run_command("latin1")
      == CommandResult { exit_code: 2, stderr: "chords: the sheet isn't UTF-8 text\n" }
  })
}

test "a reader that goes away ends the tool with 141" with scenarios {
  with_tool(() => {
    process = start_command("song")
    process.close_output()
    expect process.wait_for_exit(1m) == 141
  })
}
