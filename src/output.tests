// How the pictures are fitted to the page, and colored.
import server/scenarios { CommandResult, run_command }
import ./main { File, bar, block, rectangle, with_files }

const fish: Str = embed "../shapes/batch/fish-120.txt"
const three_columns: Str = embed "golden/three_columns.txt"
const two_columns: Str = embed "golden/two_columns.txt"
const one_column: Str = embed "golden/one_column.txt"
const bar_beside_box: Str = embed "golden/bar_beside_box.txt"
const two_letter_names: Str = embed "golden/two_letter_names.txt"

fn warning(columns: Int) -> Text { "dissect: the pictures need {columns} columns\n" }
fn is_side_by_side(output: Str) -> Bool { output.lines()[1].count("┌") == 2 }

test "the pictures are laid out for the terminal, or for 100 columns in a pipe" with scenarios {
  files: List<File> = [
    ("bar-9", rectangle(9, 1)),
    ("bar-10", rectangle(10, 1)),
    ("bar-12", rectangle(12, 1)),
  ]
  with_files(files, () => {
    // The terminal has 80 columns. These pairs take 80, 88, 88 and 104.
    expect is_side_by_side(run_command("bar-9 bar-9", has_terminal: true).stdout)
    expect not is_side_by_side(run_command("bar-10 bar-10", has_terminal: true).stdout)
    expect is_side_by_side(run_command("bar-10 bar-10").stdout)
    expect not is_side_by_side(run_command("bar-12 bar-12").stdout)
  })
}

test "--width outranks the terminal's" with scenarios {
  with_files([("bar-10", rectangle(10, 1))], () => {
    expect is_side_by_side(run_command("bar-10 bar-10 --width 88", has_terminal: true).stdout)
    expect not is_side_by_side(run_command("bar-10 bar-10 --width 87").stdout)
  })
}

test "a picture that would wrap on the terminal is drawn narrower" with scenarios {
  with_files([("fish", fish)], () => {
    // The fish is 20 squares across.
    lines = run_command("fish fish", has_terminal: true).stdout.lines().map(line => "{line}")
    expect lines.filter(line => line.contains("│")).map(line => line.char_count()).max() == 61
  })
}

test "squares have 3 columns if the wider picture fits, or else 2, or else 1" with scenarios {
  with_files([("wide", rectangle(9, 4)), ("square", rectangle(6, 6))], () => {
    expect run_command("wide square -n 1 --width 37") == CommandResult { stdout: three_columns }
    for width in [28, 36] {
      expect run_command("wide square -n 1 --width {width}")
        == CommandResult { stdout: two_columns }
    }

    for width in [19, 27] {
      expect run_command("wide square -n 1 --width {width}") == CommandResult { stdout: one_column }
    }
  })
}

test "narrower pictures still go side by side if they fit" with scenarios {
  with_files([("bar-25", rectangle(25, 1)), ("box", rectangle(5, 5))], () => {
    expect run_command("bar-25 box -n 1 -e 5") == CommandResult { stdout: bar_beside_box }
  })
}

test "pictures that can't fit are drawn whole, with one warning" with scenarios {
  files: List<File> = [
    bar,
    block,
    ("wide", rectangle(9, 4)),
    ("square", rectangle(6, 6)),
    ("s", ".##\n##"),
    ("z", "##\n.##"),
  ]
  with_files(files, () => {
    expect run_command("wide square -n 1 --width 18")
      == CommandResult { stdout: one_column, stderr: warning(19) }
    several = run_command("z s --one-sided --width 1")
    expect several.stdout.count("Cut ") == 2 and several.stderr == warning(7)
    expect run_command("block bar --width 8").stderr == warning(9)
    no_cut = run_command("bar block -m 3 --width 1")
    expect no_cut.exit_code == 1 and no_cut.stderr == ""
  })
}

test "a square is never narrower than the longest name" with scenarios {
  set_time_limit(120s)
  files: List<File> = [
    ("bar-27", rectangle(27, 1)),
    ("dots", "#.#.#.#.#.#.#.#.#\n.#.#.#.#.#.#.#.#.#\n#.#.#.#.#.#.#.#.#\n"),
  ]
  with_files(files, () => {
    expect run_command("bar-27 dots -n 1 -e 1 --width 60")
      == CommandResult { stdout: two_letter_names, stderr: warning(82) }
  })
}

test "the pieces are colored on a terminal with 256 colors, unless NO_COLOR is set" with scenarios {
  with_files([bar, block], () => {
    for (variables, has_terminal, has_color) in [
      ("TERM=xterm-256color", true, true),
      ("TERM=xterm COLORTERM=truecolor", true, true),
      ("TERM=xterm-256color NO_COLOR=1", true, false),
      ("TERM=xterm", true, false),
      ("TERM=xterm-256color", false, false),
    ] {
      output = run_command("{variables} bar block", has_terminal: has_terminal).stdout
      expect output.contains(" A ") and output.contains("\u{1b}[") == has_color
    }
  })
}
