// These tests run the real main on a simulated machine. So do those of its steps, with the helpers
// here: input.tests, output.tests, request.tests and saving.tests.
import server/scenarios { CommandResult, run_command }

// A file's name, and what's in it.
pub type File = (Text, Text)

pub const bar: File = ("bar", "####\n")
pub const block: File = ("block", "##\n##\n")
pub const old_template: File = ("old.svg", "an old template")

// These two are too large for the search to finish.
const house_drawing: Str = embed "../shapes/batch/house-100.txt"
const dog_drawing: Str = embed "../shapes/batch/dog-100.txt"
pub const house: File = ("house", house_drawing)
pub const dog: File = ("dog", dog_drawing)

pub fn rectangle(width: Int, height: Int) -> Text { "{"#".repeat(width)}\n".repeat(height) }

pub fn with_files(files: [File], scene: fn()) {
  scenarios.run(main, autostart: false, files: files.map(file => (file.0[..], file.1.bytes)), scene)
}

pub fn refusal(message: Str) -> CommandResult {
  CommandResult { exit_code: 2, stderr: "dissect: {message}\n" }
}

// What `bar block -n 1` prints, before and after any line about a template.
pub const bar_pictures = """
  Cut 1: 2 pieces
  ┌───────┬───────┐      ┌───────┐
  │ A   A │ B   B │      │ A   A │
  └───────┴───────┘      ├───────┤
                         │ B   B │
                         └───────┘
   A  2 squares, not turned
   B  2 squares, not turned


  """

pub const bar_verdict = "Tried 256 overlays. No cut has fewer than 2 pieces.\n"

test "it draws the best cut in both arrangements" with scenarios {
  with_files([bar, block], () => {
    result = run_command("bar block")
    expect result.exit_code == 0 and result.stderr == ""
    expect result.stdout.starts_with(bar_pictures + "Tried")
    expect result.stdout.ends_with(" overlays. No cut has fewer than 2 pieces.\n")
  })
}

test "one-sided material needs another cut to make a mirror image" with scenarios {
  with_files([("s", ".##\n##"), ("z", "##\n.##")], () => {
    two_sided = run_command("s z").stdout
    expect two_sided.contains(" A  4 squares, flipped left to right")
    expect two_sided.ends_with("The silhouettes are the same shape, so there's nothing to cut.\n")
    one_sided = run_command("s z --one-sided").stdout
    expect one_sided.contains("No cut has fewer than 2 pieces.") and not one_sided.contains("flip")
  })
}

test "the runners-up follow the best cut, and --show limits how many are drawn" with scenarios {
  with_files([("s", ".##\n##"), ("z", "##\n.##")], () => {
    stdout = """
      Cut 1: 2 pieces
          ┌───────┐      ┌───────┐
          │ A   A │      │ A   A │
      ┌───┴───┬───┘      └───┬───┴───┐
      │ B   B │              │ B   B │
      └───────┘              └───────┘
       A  2 squares, not turned
       B  2 squares, not turned

      Cut 2: 2 pieces
          ┌───────┐      ┌───────┐
          │ A   A │      │ A   A │
      ┌───┤   ┌───┘      └───┐   ├───┐
      │ B │ A │              │ A │ B │
      └───┴───┘              └───┴───┘
       A  3 squares, turned a quarter clockwise
       B  1 square, not turned

      Tried 1,351 overlays. No cut has fewer than 2 pieces.

      """
    expect run_command("s z --one-sided") == CommandResult { stdout }
    expect run_command("s z --one-sided --show 1").stdout.count("Cut ") == 1
  })
}

const house_and_dog: Str = embed "golden/house_and_dog.txt"
const staircase: Str = embed "golden/staircase.txt"

test "with too little effort, the last line says that there may be fewer pieces" with scenarios {
  set_time_limit(120s)
  with_files([house, dog], () => {
    expect run_command("house dog -m 3 -e 1 --seed 11 -n 1")
      == CommandResult { stdout: house_and_dog }
  })
}

test "a puzzle that's too large for the fast search is solved by the plain one" with scenarios {
  set_time_limit(120s)
  with_files([("wide", rectangle(24, 12)), ("tall", rectangle(18, 16))], () => {
    expect run_command("wide tall -n 1 -e 5") == CommandResult { stdout: staircase }
  })
}

test "two pieces that could be one are drawn as one" with scenarios {
  set_time_limit(120s)
  with_files([house, dog], () => {
    // The search ends with 12 pieces, of which those with 14 and 7 squares could be one.
    output = run_command("house dog -m 3 -e 1 --seed 11").stdout
    expect output.lines()[0] == "Cut 1: 11 pieces" and output.contains(" A  21 squares")
    expect output.ends_with(
      "at least 4 pieces, and more --effort may find one with fewer than 11.\n"
    )
  })
}

test "it exits with 1 if there's no cut" with scenarios {
  with_files([bar, block], () => {
    for size in [3, 5, Int.max_value()] {
      result = run_command("bar block --min-size {size}")
      expect result.exit_code == 1
      expect result.stdout.ends_with(
        "There is no cut whose pieces all have {size} squares or more.\n"
      )
    }
  })
}
