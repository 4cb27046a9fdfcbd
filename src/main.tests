// These tests run the real main on a simulated machine.
import server/scenarios { CommandResult, read_file, run_command }

const strip_table = """
  turns hare hounds
  pieces hare hound
  outcomes e=escape c=caught d=draw
  board
  *..
  positions
  ---
  --e
  -c-
  -ee
  --c
  -c-

  """

// Runs a test's commands on a machine that starts with these files.
fn with_tool(scene: fn()) {
  files = [("strip", "*..\n"), ("yard", "...*.\n.#...\n...#.\n.....\n"), ("ragged", "..\n.\n")]
  scenarios.run(main, autostart: false, files: files.map(x => (x.0, x.1.bytes)), scene)
}

fn refused(message: Str) -> CommandResult {
  CommandResult { exit_code: 2, stderr: "endrules: {message}\n" }
}

test "chase writes a table to standard output or a file" with scenarios {
  with_tool(() => {
    expect run_command("chase --board strip") == CommandResult { stdout: strip_table }
    expect run_command("chase --board strip -o table") == CommandResult {}
    expect read_file("table") == strip_table
  })
}

test "chase refuses what it can't solve or write" with scenarios {
  with_tool(() => {
    expect run_command("chase --board x") == refused("\"x\": no such file or folder")
    expect run_command("chase --board ragged")
      == refused("ragged: the board's rows aren't all the same length")
    expect run_command("chase --board strip -o strip")
      == refused("the output would overwrite strip")
    expect run_command("chase --hounds 9") == refused("there would be more than 2^48 positions")
    expect run_command("chase --hounds 0").exit_code == 2
    expect run_command("chase --board strip -o missing/table").exit_code == 3
  })
}
