// These tests run the real main on a simulated machine.
import server/scenarios { CommandResult, run_command }

fn with_tool(scene: fn()) {
  files = [("bar", "####\n"), ("block", "##\n##\n"), ("dot", "#\n"), ("typo", "##\n#o\n")]
  scenarios.run(main, autostart: false, files: files.map(x => (x.0, x.1.bytes)), scene)
}

fn refusal(message: Str) -> CommandResult {
  CommandResult { exit_code: 2, stderr: "dissect: {message}\n" }
}

test "it reads two silhouettes" with scenarios {
  with_tool(() => {
    expect run_command("bar block") == CommandResult { stdout: "Each silhouette has 4 squares.\n" }
  })
}

test "bad input is refused" with scenarios {
  with_tool(() => {
    expect run_command("bar nothing") == refusal("nothing: no such file or folder")
    expect run_command("typo bar")
      == refusal("typo: line 2, column 2: draw a square as #, and a gap as a period or a space")
    expect run_command("bar dot")
      == refusal("the silhouettes have 4 and 1 squares, and need the same number")
    expect run_command("bar").exit_code == 2
  })
}
