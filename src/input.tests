// What's read, and what's refused before any search.
import server/scenarios { CommandResult, run_command }
import ./main { File, bar, block, rectangle, refusal, with_files }

test "a byte order mark, CR LF and a margin make no difference" with scenarios {
  with_files([("s", "\u{feff}\r\n   ##\r\n  ##  \r\n"), ("z", "....\n.##.\n..##")], () => {
    stdout = """
      Cut 1: 1 piece
          ┌───────┐      ┌───────┐
          │ A   A │      │ A   A │
      ┌───┘   ┌───┘      └───┐   └───┐
      │ A   A │              │ A   A │
      └───────┘              └───────┘
       A  4 squares, flipped left to right

      Tried 72 overlays. The silhouettes are the same shape, so there's nothing to cut.

      """
    expect run_command("s z") == CommandResult { stdout }
  })
}

test "bad input is refused" with scenarios {
  files: List<File> = [bar, block, ("dot", "#\n"), ("longer", "#####\n"), ("typo", "##\n#.o\n")]
  with_files(files, () => {
    expect run_command("bar nothing") == refusal("nothing: no such file or folder")
    expect run_command("typo bar")
      == refusal("typo: line 2, column 3: draw a square as #, and a gap as a period or a space")
    expect run_command("bar dot")
      == refusal("the silhouettes have 4 and 1 squares, and need the same number")
    expect run_command("bar longer")
      == refusal("the silhouettes have 4 and 5 squares, and need the same number")
    expect run_command("bar block --effort {Int.max_value()}")
      == refusal("--effort is too large to count")
    for words in [
      "", "block --min-size 0", "block --effort 0", "block --show 0", "block --width 0",
      "block --width -1",
    ] {
      expect run_command("bar {words}").exit_code == 2
    }
  })
}

fn too_large(file: Str) -> CommandResult {
  refusal("{file}: too large: at most 1,000 squares, and 1,000 across or down")
}

test "a silhouette that's too large is refused before the areas are compared" with scenarios {
  files: List<File> = [
    bar,
    ("big", rectangle(77, 13)),
    ("also-big", rectangle(91, 11)),
    ("far", "#{".".repeat(999)}#\n"),
  ]
  with_files(files, () => {
    expect run_command("big bar") == too_large("big")
    expect run_command("big also-big") == too_large("big")
    expect run_command("bar far") == too_large("far")
  })
}

test default_effort {
  1       => 400
  60      => 400
  1000    => 24
  100_000 => 1
}
