// These tests run the real main on a simulated machine.
import file_details
import sim
import server/scenarios { CommandResult, read_file, run_command }

const house: [u8] = embed "../shapes/batch/house-100.txt"
const dog: [u8] = embed "../shapes/batch/dog-100.txt"
const fish: Str = embed "../shapes/batch/fish-120.txt"

const three_columns: Str = embed "golden/three_columns.txt"
const two_columns: Str = embed "golden/two_columns.txt"
const one_column: Str = embed "golden/one_column.txt"
const bar_beside_box: Str = embed "golden/bar_beside_box.txt"
const two_letter_names: Str = embed "golden/two_letter_names.txt"
const bar_and_block: Str = embed "golden/bar_and_block.svg"
const nested_bar_and_block: Str = embed "golden/nested_bar_and_block.svg"

fn rectangle(width: Int, height: Int) -> Text { "{"#".repeat(width)}\n".repeat(height) }

fn with_tool(scene: fn()) {
  files: List<(Str, Text)> = [
    ("bar", "####\n"),
    ("block", "##\n##\n"),
    ("s", ".##\n##"),
    ("z", "##\n.##"),
    ("dot", "#\n"),
    ("typo", "##\n#.o\n"),
    ("bar-9", "#########\n"),
    ("bar-10", "##########\n"),
    ("bar-12", "############\n"),
    ("bar-25", rectangle(25, 1)),
    ("bar-27", rectangle(27, 1)),
    ("wide", rectangle(9, 4)),
    ("square", rectangle(6, 6)),
    ("box", rectangle(5, 5)),
    ("dots", "#.#.#.#.#.#.#.#.#\n.#.#.#.#.#.#.#.#.#\n#.#.#.#.#.#.#.#.#\n"),
    ("fish", fish),
    ("big", rectangle(77, 13)),
    ("big-too", rectangle(91, 11)),
    ("ring", "###\n#.#\n###\n"),
    ("slab", rectangle(4, 2)),
    ("hook", "##.\n#.#\n###\n"),
    ("hook-too", ".##\n#.#\n###\n"),
    ("arch", "###\n###\n#.#\n"),
    ("blob", ".##.\n.###\n###.\n"),
    ("domino", "##\n"),
    ("upright", "#\n#\n"),
    ("pierced", "######\n######\n#.#.##\n######\n######\n"),
    ("frame-and-ring", "######.###\n##...#.#.#\n#....#.###\n##...#\n######\n"),
    ("moat", "#####\n#...#\n#.#.#\n#...#\n#####\n"),
    ("chipped", "######\n######\n#####.\n"),
    ("old.svg", "an old template"),
    ("bar.svg", "####\n"),
    ("art/bar.svg", "####\n"),
    ("art/block.svg", "##\n##\n"),
    ("far", "#{".".repeat(999)}#\n"),
  ]
  scenarios.run(main, autostart: false, files: files.map(x => (x.0, x.1.bytes)), scene)
}

fn refusal(message: Str) -> CommandResult {
  CommandResult { exit_code: 2, stderr: "dissect: {message}\n" }
}

fn warning(columns: Int) -> Text { "dissect: the pictures need {columns} columns\n" }

test "it draws the best cut in both arrangements" with scenarios {
  with_tool(() => {
    result = run_command("bar block")
    expect result.exit_code == 0 and result.stderr == ""
    expect result.stdout.starts_with("""
      Cut 1: 2 pieces
      ┌───────┬───────┐      ┌───────┐
      │ A   A │ B   B │      │ A   A │
      └───────┴───────┘      ├───────┤
                             │ B   B │
                             └───────┘
       A  2 squares, not turned
       B  2 squares, not turned

      Tried
      """)
    expect result.stdout.ends_with(" overlays. No cut has fewer than 2 pieces.\n")
  })
}

test "one-sided material needs another cut to make a mirror image" with scenarios {
  with_tool(() => {
    two_sided = run_command("s z").stdout
    expect two_sided.contains(" A  4 squares, flipped left to right")
    expect two_sided.ends_with("The silhouettes are the same shape, so there's nothing to cut.\n")
    one_sided = run_command("s z --one-sided").stdout
    expect one_sided.contains("No cut has fewer than 2 pieces.") and not one_sided.contains("flip")
  })
}

test "--show limits how many cuts are drawn" with scenarios {
  with_tool(() => {
    expect run_command("s z --one-sided").stdout.count("Cut ") == 2
    expect run_command("s z --one-sided --show 1").stdout.count("Cut ") == 1
  })
}

test "two pieces that could be one are drawn as one" with scenarios {
  set_time_limit(120s)
  scenarios.run(main, autostart: false, files: [("house", house), ("dog", dog)], () => {
    // The search ends with 12 pieces, of which those with 14 and 7 squares could be one.
    output = run_command("house dog -m 3 -e 1 --seed 11").stdout
    expect output.lines()[0] == "Cut 1: 11 pieces" and output.contains(" A  21 squares")
    expect output.ends_with(
      "at least 4 pieces, and more --effort may find one with fewer than 11.\n"
    )
  })
}

test "it exits with 1 if there's no cut" with scenarios {
  with_tool(() => {
    for size in [3, 5, Int.max_value()] {
      result = run_command("bar block --min-size {size}")
      expect result.exit_code == 1
      expect result.stdout.ends_with(
        "There is no cut whose pieces all have {size} squares or more.\n"
      )
    }
  })
}

test "bad input is refused" with scenarios {
  with_tool(() => {
    expect run_command("bar nothing") == refusal("nothing: no such file or folder")
    expect run_command("typo bar")
      == refusal("typo: line 2, column 3: draw a square as #, and a gap as a period or a space")
    expect run_command("bar dot")
      == refusal("the silhouettes have 4 and 1 squares, and need the same number")
    expect run_command("bar block --effort {Int.max_value()}")
      == refusal("--effort is too large to count")
    for words in [
      "", "block --min-size 0", "block --effort 0", "block --show 0", "block --width 0",
      "block --width -1",
    ] {
      expect run_command("bar {words}").exit_code == 2
    }
  })
}

fn too_large(file: Str) -> CommandResult {
  refusal("{file}: too large: at most 1,000 squares, and 1,000 across or down")
}

test "a silhouette that's too large is refused before the areas are compared" with scenarios {
  with_tool(() => {
    expect run_command("big bar") == too_large("big")
    expect run_command("big big-too") == too_large("big")
    expect run_command("bar far") == too_large("far")
  })
}

fn is_side_by_side(output: Str) -> Bool { output.lines()[1].count("┌") == 2 }

test "the pictures are laid out for the terminal, or for 100 columns in a pipe" with scenarios {
  with_tool(() => {
    // The terminal has 80 columns. These pairs take 80, 88, 88 and 104.
    expect is_side_by_side(run_command("bar-9 bar-9", has_terminal: true).stdout)
    expect not is_side_by_side(run_command("bar-10 bar-10", has_terminal: true).stdout)
    expect is_side_by_side(run_command("bar-10 bar-10").stdout)
    expect not is_side_by_side(run_command("bar-12 bar-12").stdout)
  })
}

test "a picture that would wrap on the terminal is drawn narrower" with scenarios {
  with_tool(() => {
    // The fish is 20 squares across.
    lines = run_command("fish fish", has_terminal: true).stdout.lines().map(line => "{line}")
    expect lines.filter(line => line.contains("│")).map(line => line.char_count()).max() == 61
  })
}

test "squares have 3 columns if the wider picture fits, or else 2, or else 1" with scenarios {
  with_tool(() => {
    expect run_command("wide square -n 1 --width 37") == CommandResult { stdout: three_columns }
    for width in [28, 36] {
      expect run_command("wide square -n 1 --width {width}")
        == CommandResult { stdout: two_columns }
    }

    for width in [19, 27] {
      expect run_command("wide square -n 1 --width {width}") == CommandResult { stdout: one_column }
    }
  })
}

test "narrower pictures still go side by side if they fit" with scenarios {
  with_tool(() => {
    expect run_command("bar-25 box -n 1 -e 5") == CommandResult { stdout: bar_beside_box }
  })
}

test "pictures that can't fit are drawn whole, with one warning" with scenarios {
  with_tool(() => {
    expect run_command("wide square -n 1 --width 18")
      == CommandResult { stdout: one_column, stderr: warning(19) }
    several = run_command("z s --one-sided --width 1")
    expect several.stdout.count("Cut ") == 2 and several.stderr == warning(7)
    expect run_command("block bar --width 8").stderr == warning(9)
    no_cut = run_command("bar block -m 3 --width 1")
    expect no_cut.exit_code == 1 and no_cut.stderr == ""
  })
}

test "a square is never narrower than the longest name" with scenarios {
  set_time_limit(120s)
  with_tool(() => {
    expect run_command("bar-27 dots -n 1 -e 1 --width 60")
      == CommandResult { stdout: two_letter_names, stderr: warning(82) }
  })
}

test "--width outranks the terminal's" with scenarios {
  with_tool(() => {
    expect is_side_by_side(run_command("bar-10 bar-10 --width 88", has_terminal: true).stdout)
    expect not is_side_by_side(run_command("bar-10 bar-10 --width 87").stdout)
  })
}

test "the pieces are colored on a terminal with 256 colors, unless NO_COLOR is set" with scenarios {
  with_tool(() => {
    for (variables, has_terminal, has_color) in [
      ("TERM=xterm-256color", true, true),
      ("TERM=xterm COLORTERM=truecolor", true, true),
      ("TERM=xterm-256color NO_COLOR=1", true, false),
      ("TERM=xterm", true, false),
      ("TERM=xterm-256color", false, false),
    ] {
      output = run_command("{variables} bar block", has_terminal: has_terminal).stdout
      expect output.contains(" A ") and output.contains("\u{1b}[") == has_color
    }
  })
}

const bar_pictures = """
  Cut 1: 2 pieces
  ┌───────┬───────┐      ┌───────┐
  │ A   A │ B   B │      │ A   A │
  └───────┴───────┘      ├───────┤
                         │ B   B │
                         └───────┘
   A  2 squares, not turned
   B  2 squares, not turned


  """

const bar_verdict = "Tried 256 overlays. No cut has fewer than 2 pieces.\n"

test "a template is written, or replaced, and a line above the last says so" with scenarios {
  with_tool(() => {
    for file in ["t.svg", "old.svg"] {
      wrote_line = "Wrote Cut 1 to {file}: 160 by 50 mm, with 633.2 mm to cut.\n"
      expect run_command("bar block -n 1 --template {file}")
        == CommandResult { stdout: bar_pictures + wrote_line + bar_verdict }
      expect read_file(file) == bar_and_block
    }
  })
}

test "--square and --play set the template's sizes" with scenarios {
  with_tool(() => {
    result = run_command("ring slab -n 1 --template ring.svg --square 12.5 --play 0.25")
    expect result.exit_code == 0 and result.stderr == ""
    expect result.stdout == """
      Cut 1: 2 pieces
      ┌───────────┐      ┌───────────┬───┐
      │ A   A   A │      │ A   A   A │ B │
      │   ┌───┬───┤      │   ┌───────┘   │
      │ A │   │ B │      │ A │ B   B   B │
      ├───┴───┘   │      └───┴───────────┘
      │ B   B   B │
      └───────────┘
       A  4 squares, not turned
       B  4 squares, not turned

      Wrote Cut 1 to ring.svg: 195 by 72.5 mm, with 1,077 mm to cut and 1 loose bit.
      Tried 266 overlays. No cut has fewer than 2 pieces.

      """
  })
}

test "a gap that's closed at a corner is a loose bit, at the largest square and play"
    with scenarios {
  with_tool(() => {
    result = run_command("hook hook-too --template t.svg --square 100 --play 49.99")
    expect result.exit_code == 0 and result.stderr == ""
    expect result.stdout == """
      Cut 1: 1 piece
      ┌───────┐              ┌───────┐
      │ A   A │              │ A   A │
      │   ┌───┼───┐      ┌───┼───┐   │
      │ A │   │ A │      │ A │   │ A │
      │   └───┘   │      │   └───┘   │
      │ A   A   A │      │ A   A   A │
      └───────────┘      └───────────┘
       A  7 squares, turned a quarter counterclockwise

      Wrote Cut 1 to t.svg: 1,320 by 510 mm, with 8,800 mm to cut and 2 loose bits.
      Tried 87 overlays. The silhouettes are the same shape, so there's nothing to cut.

      """
  })
}

test "--pick chooses the template's cut" with scenarios {
  with_tool(() => {
    result = run_command("arch blob --one-sided -n 2 --template t.svg --pick 2 --square 8 --play 0")
    expect result.exit_code == 0 and result.stderr == ""
    expect result.stdout == """
      Cut 1: 2 pieces
      ┌───────┬───┐          ┌───┬───┐
      │ A   A │ B │          │ A │ B │
      │   ┌───┘   │          │   │   └───┐
      │ A │ B   B │          │ A │ B   B │
      │   ├───┐   │      ┌───┘   │   ┌───┘
      │ A │   │ B │      │ A   A │ B │
      └───┘   └───┘      └───────┴───┘
       A  4 squares, turned halfway round
       B  4 squares, turned halfway round

      Cut 2: 2 pieces
      ┌───────┬───┐          ┌───────┐
      │ A   A │ B │          │ A   A │
      │       │   │          │       └───┐
      │ A   A │ B │          │ A   A   A │
      │   ┌───┤   │      ┌───┴───────┬───┘
      │ A │   │ B │      │ B   B   B │
      └───┘   └───┘      └───────────┘
       A  5 squares, turned a quarter counterclockwise
       B  3 squares, turned a quarter clockwise

      Wrote Cut 2 to t.svg: 132 by 50 mm, with 688 mm to cut.
      Tried 1,086 overlays. No cut has fewer than 2 pieces.

      """
  })
}

test "--nest cuts the pieces out of the first tray, on a shorter page" with scenarios {
  with_tool(() => {
    wrote_line = "Wrote Cut 1 to t.svg: 115 by 50 mm, with 633.2 mm to cut.\n"
    expect run_command("bar block -n 1 --template t.svg --nest")
      == CommandResult { stdout: bar_pictures + wrote_line + bar_verdict }
    expect read_file("t.svg") == nested_bar_and_block
  })
}

test "--nest keeps to --square and --play" with scenarios {
  with_tool(() => {
    result = run_command("block bar -n 1 --template t.svg --nest --square 7.5 --play 0.15")
    expect result.exit_code == 0 and result.stderr == ""
    expect result.stdout == """
      Cut 1: 2 pieces
      ┌───────┐      ┌───────┬───────┐
      │ A   A │      │ A   A │ B   B │
      ├───────┤      └───────┴───────┘
      │ B   B │
      └───────┘
       A  2 squares, not turned
       B  2 squares, not turned

      Wrote Cut 1 to t.svg: 90 by 40 mm, with 467.4 mm to cut.
      Tried 256 overlays. No cut has fewer than 2 pieces.

      """
  })
}

test "--nest leaves the same loose bit" with scenarios {
  with_tool(() => {
    result = run_command("ring slab -n 1 --nest --template ring.svg --square 12.5 --play 0.25")
    expect result.exit_code == 0 and result.stderr == ""
    expect result.stdout == """
      Cut 1: 2 pieces
      ┌───────────┐      ┌───────────┬───┐
      │ A   A   A │      │ A   A   A │ B │
      │   ┌───┬───┤      │   ┌───────┘   │
      │ A │   │ B │      │ A │ B   B   B │
      ├───┴───┘   │      └───┴───────────┘
      │ B   B   B │
      └───────────┘
       A  4 squares, not turned
       B  4 squares, not turned

      Wrote Cut 1 to ring.svg: 152.5 by 72.5 mm, with 1,077 mm to cut and 1 loose bit.
      Tried 266 overlays. No cut has fewer than 2 pieces.

      """
  })
}

test "--nest keeps to --pick, at the largest play" with scenarios {
  with_tool(() => {
    result = run_command(
      "arch blob --one-sided -n 2 --template t.svg --nest --pick 2 --square 8 --play 3.99"
    )
    expect result.exit_code == 0 and result.stderr == ""
    expect result.stdout == """
      Cut 1: 2 pieces
      ┌───────┬───┐          ┌───┬───┐
      │ A   A │ B │          │ A │ B │
      │   ┌───┘   │          │   │   └───┐
      │ A │ B   B │          │ A │ B   B │
      │   ├───┐   │      ┌───┘   │   ┌───┘
      │ A │   │ B │      │ A   A │ B │
      └───┘   └───┘      └───────┴───┘
       A  4 squares, turned halfway round
       B  4 squares, turned halfway round

      Cut 2: 2 pieces
      ┌───────┬───┐          ┌───────┐
      │ A   A │ B │          │ A   A │
      │       │   │          │       └───┐
      │ A   A │ B │          │ A   A   A │
      │   ┌───┤   │      ┌───┴───────┬───┘
      │ A │   │ B │      │ B   B   B │
      └───┘   └───┘      └───────────┘
       A  5 squares, turned a quarter counterclockwise
       B  3 squares, turned a quarter clockwise

      Wrote Cut 2 to t.svg: 103 by 50 mm, with 751.84 mm to cut.
      Tried 1,086 overlays. No cut has fewer than 2 pieces.

      """
  })
}

test "a piece with a hole may lie inside another" with scenarios {
  with_tool(() => {
    result = run_command("pierced frame-and-ring -n 1 --template t.svg")
    expect result.exit_code == 0 and result.stderr == ""
    expect result.stdout == """
      Cut 1: 2 pieces
      ┌───────────────────────┐      ┌───────────────────────┐   ┌───────────┐
      │ A   A   A   A   A   A │      │ A   A   A   A   A   A │   │ B   B   B │
      │       ┌───────────┐   │      │       ┌───────────┐   │   │   ┌───┐   │
      │ A   A │ B   B   B │ A │      │ A   A │           │ A │   │ B │   │ B │
      │   ┌───┤   ┌───┐   │   │      │   ┌───┘           │   │   │   └───┘   │
      │ A │   │ B │   │ B │ A │      │ A │               │ A │   │ B   B   B │
      │   └───┤   └───┘   │   │      │   └───┐           │   │   └───────────┘
      │ A   A │ B   B   B │ A │      │ A   A │           │ A │
      │       └───────────┘   │      │       └───────────┘   │
      │ A   A   A   A   A   A │      │ A   A   A   A   A   A │
      └───────────────────────┘      └───────────────────────┘
       A  20 squares, not turned
       B  8 squares, not turned

      Wrote Cut 1 to t.svg: 280 by 80 mm, with 1,908.4 mm to cut and 4 loose bits.
      Tried 888 overlays. No cut has fewer than 2 pieces.

      """
  })
}

test "--nest takes a silhouette with an island" with scenarios {
  with_tool(() => {
    result = run_command("moat chipped -n 1 --template t.svg --nest")
    expect result.exit_code == 0 and result.stderr == ""
    expect result.stdout == """
      Cut 1: 4 pieces
      ┌───────────────────┐      ┌───┬───────────────────┐
      │ A   A   A   A   A │      │ B │ A   A   A   A   A │
      │   ┌───────────┐   │      │   │   ┌───────────┐   │
      │ A │           │ A │      │ B │ A │ C   C   C │ A │
      ├───┤   ┌───┐   ├───┤      │   └───┴───┬───┐   ├───┘
      │ B │   │ D │   │ C │      │ B   B   B │ D │ C │
      │   │   └───┘   │   │      └───────────┴───┴───┘
      │ B │           │ C │
      │   └───────┬───┘   │
      │ B   B   B │ C   C │
      └───────────┴───────┘
       A  7 squares, not turned
       B  5 squares, not turned
       C  4 squares, turned a quarter counterclockwise
       D  1 square, not turned

      Wrote Cut 1 to t.svg: 165 by 80 mm, with 1,473.2 mm to cut and 1 loose bit.
      Tried 80,383 overlays. No cut has fewer than 4 pieces.

      """
  })
}

test "the help tells of --nest" with scenarios {
  with_tool(() => { expect run_command("--help").stdout.contains("\n  --nest  ") })
}

test "with no cut, there's no template, and the user is told so" with scenarios {
  with_tool(() => {
    no_cut = "Tried 0 overlays. There is no cut whose pieces all have 3 squares or more.\n"
    for words in ["t.svg", "old.svg", "old.svg --pick 2", "missing/t.svg", "t.svg --nest"] {
      stderr = "dissect: no cut was found, so {words.cut(' ').0} wasn't written\n"
      expect run_command("bar block -m 3 --template {words}")
        == CommandResult { exit_code: 1, stdout: no_cut, stderr }
    }

    expect read_file("t.svg") is none and read_file("old.svg") == "an old template"
  })
}

test "the user is also told if the search gave up, and the name is as it was given" with scenarios {
  set_time_limit(120s)
  scenarios.run(main, autostart: false, files: [("house", house), ("dog", dog)], () => {
    result = run_command("house dog -m 16 -e 1 --template './my puzzle.svg'")
    expect result.exit_code == 1 and result.stdout.contains("Found no cut, but more --effort may.")
    expect result.stderr == "dissect: no cut was found, so ./my puzzle.svg wasn't written\n"
  })
}

test "the cuts are still printed if the one that's picked isn't among them" with scenarios {
  with_tool(() => {
    for words in ["t.svg", "old.svg", "t.svg --nest"] {
      result = run_command("domino upright --template {words} --pick 2")
      expect result.exit_code == 3 and result.stderr == "dissect: there is no Cut 2\n"
      expect result.stdout == """
        Cut 1: 1 piece
        ┌───────┐      ┌───┐
        │ A   A │      │ A │
        └───────┘      │   │
                       │ A │
                       └───┘
         A  2 squares, turned a quarter clockwise

        Tried 58 overlays. The silhouettes are the same shape, so there's nothing to cut.

        """
    }

    expect read_file("t.svg") is none and read_file("old.svg") == "an old template"
  })
}

fn not_written(message: Str) -> CommandResult {
  CommandResult { exit_code: 3, stdout: bar_pictures + bar_verdict, stderr: "dissect: {message}\n" }
}

test "the cuts are still printed if the template can't be written" with scenarios {
  with_tool(() => {
    expect run_command("bar block -n 1 --template missing/t.svg")
      == not_written("missing/t.svg: no such file or folder")
    scenarios.main_host().edit_disk(disk => { disk.free_bytes = 100 })
    expect run_command("bar block -n 1 --template old.svg")
      == not_written("old.svg: the disk is full")
    expect read_file("old.svg") == "an old template"
  })
}

test "a kill, a power cut or a failing disk leaves a whole template or none" with scenarios {
  with_tool(() => {
    scenarios.check_all_or_nothing("bar block -n 1 --template {each("t.svg", "old.svg")}")
  })
}

test "two runs that write the same template leave one of them, whole" with scenarios {
  with_tool(() => {
    scenarios.check_concurrent("bar block --template old.svg", "ring slab --template old.svg")
  })
}

test "whichever write fails, the file is as it was unless the user is told" with scenarios {
  with_tool(() => {
    (file, failing) = (each("t.svg", "old.svg"), each(0..8))
    before = read_file(file)
    scenarios.main_host().edit_disk(disk => { disk.failing_changes = [failing] })
    result = run_command("bar block -n 1 --template {file}")
    if result.stdout.contains("Wrote") {
      expect result.exit_code == 0 and read_file(file) == bar_and_block
    } else {
      expect result.exit_code == 3 and result.stderr.starts_with("dissect: {file}: ")
      expect read_file(file) == before
    }
  })
}

fn drawing_kept(drawing: Str) -> CommandResult {
  refusal("the template would replace the drawing {drawing}")
}

test "a template is refused if it would replace a drawing" with scenarios {
  with_tool(() => {
    expect run_command("bar.svg block --template bar.svg") == drawing_kept("bar.svg")
    expect run_command("bar art/block.svg -m 3 --template ./art/../art/block.svg --nest")
      == drawing_kept("art/block.svg")
    expect read_file("bar.svg") == "####\n" and read_file("art/block.svg") == "##\n##\n"
  })
}

fn link(target: Path, at: Path) {
  scenarios.main_host().run_function(() => {
    file_details.make_symlink(target, at) catch _ { panic("the name is free") }
  })
}

test "a drawing is known by any path or link, and is named as it was given" with scenarios {
  with_tool(() => {
    link("art/bar.svg", "soft.svg")
    link("soft.svg", "softer.svg")
    link("art", "folder")
    scenarios.main_host().run_function(() => {
      file_details.make_hard_link("art/bar.svg", "hard.svg") catch _ { panic("the name is free") }
    })

    names = ["art/bar.svg", "/here/art//bar.svg", "softer.svg", "folder/bar.svg", "hard.svg"]
    for drawing in names {
      for file in names {
        expect run_command("{drawing} block --template {file}") == drawing_kept(drawing)
        expect run_command("block {drawing} --template {file}") == drawing_kept(drawing)
      }
    }

    // `read_file` follows no link, and the disk keeps a file under just one of its two hard names.
    expect ["art/bar.svg", "hard.svg"].filter_map(name => read_file(name)) == ["####\n"]
  })
}

test "whichever call to the disk fails, a drawing isn't replaced" with scenarios {
  with_tool(() => {
    failing = each(0..30)
    scenarios.main_host().edit_disk(disk => { disk.failing_calls = [failing] })
    result = run_command("{each("bar.svg block", "block bar.svg")} -n 1 --template bar.svg")
    scenarios.main_host().edit_disk(disk => { disk.failing_calls = [] })
    expect read_file("bar.svg") == "####\n" and not result.stdout.contains("Wrote")
    expect result.exit_code == if result.stdout == "" { 2 } else { 3 }
  })
}

test "a template may go beside a drawing, or replace a copy of one" with scenarios {
  with_tool(() => {
    for (drawing, file) in [("bar.svg", "t.svg"), ("art/bar.svg", "bar.svg")] {
      wrote_line = "Wrote Cut 1 to {file}: 160 by 50 mm, with 633.2 mm to cut.\n"
      expect run_command("{drawing} block -n 1 --template {file}")
        == CommandResult { stdout: bar_pictures + wrote_line + bar_verdict }
      expect read_file(file) == bar_and_block and read_file(drawing) == "####\n"
    }
  })
}

test "a template's options are refused if they're out of range, or there's no template"
    with scenarios {
  with_tool(() => {
    for (words, message) in [
      ("--pick 1", "--pick, --square and --play need --template"),
      ("--square 10", "--pick, --square and --play need --template"),
      ("--play 0.2", "--pick, --square and --play need --template"),
      ("--nest", "--nest needs --template"),
      ("--template t.txt", "--template has to end in .svg"),
      ("--template t.SVG", "--template has to end in .svg"),
      ("--template svg", "--template has to end in .svg"),
    ] {
      expect run_command("bar block {words}") == refusal(message)
    }

    for (words, message) in [
      ("--pick 4", "--pick can't be above --show, which is 3"),
      ("--pick 2 -n 1", "--pick can't be above --show, which is 1"),
      ("--square 1.99", "--square has to be from 2 to 100"),
      ("--square 100.01", "--square has to be from 2 to 100"),
      ("--square 1e1", "--square has to be millimetres, in digits with at most two decimals"),
      ("--play 0.125", "--play has to be millimetres, in digits with at most two decimals"),
      ("--play -0.1", "--play has to be millimetres, in digits with at most two decimals"),
      ("--play 5", "--play has to be from 0 to less than half a square"),
      ("--square 5 --play 2.5", "--play has to be from 0 to less than half a square"),
      ("--play 92233720368547758.07", "--play has to be from 0 to less than half a square"),
    ] {
      expect run_command("bar block --template old.svg {words}") == refusal(message)
    }

    expect run_command("bar block --template old.svg --pick 0").exit_code == 2
    expect read_file("old.svg") == "an old template"
    expect run_command("bar block --template t.svg --square 2 --play 0.99").exit_code == 0
    expect run_command("bar block --template t.svg --square 2.01 --play 1").exit_code == 0
  })
}
