// A template's options, and what they put in it. saving.tests has what becomes of the file.
import server/scenarios { CommandResult, read_file, run_command }
import ./main { File, bar, bar_pictures, bar_verdict, block, old_template, refusal, with_files }

const nested_bar_and_block: Str = embed "golden/nested_bar_and_block.svg"

pub const ring_and_slab: List<File> = [("ring", "###\n#.#\n###\n"), ("slab", "####\n####\n")]

fn ring_and_slab_result(wrote_line: Str) -> CommandResult {
  stdout = """
    Cut 1: 2 pieces
    ┌───────────┐      ┌───────────┬───┐
    │ A   A   A │      │ A   A   A │ B │
    │   ┌───┬───┤      │   ┌───────┘   │
    │ A │   │ B │      │ A │ B   B   B │
    ├───┴───┘   │      └───┴───────────┘
    │ B   B   B │
    └───────────┘
     A  4 squares, not turned
     B  4 squares, not turned

    {wrote_line}
    Tried 266 overlays. No cut has fewer than 2 pieces.

    """
  CommandResult { stdout }
}

test "--square and --play set the template's sizes" with scenarios {
  with_files(ring_and_slab, () => {
    expect run_command("ring slab -n 1 --template ring.svg --square 12.5 --play 0.25")
      == ring_and_slab_result(
        "Wrote Cut 1 to ring.svg: 195 by 72.5 mm, with 1,077 mm to cut and 1 loose bit."
      )
  })
}

test "--nest leaves the same loose bit" with scenarios {
  with_files(ring_and_slab, () => {
    expect run_command("ring slab -n 1 --nest --template ring.svg --square 12.5 --play 0.25")
      == ring_and_slab_result(
        "Wrote Cut 1 to ring.svg: 152.5 by 72.5 mm, with 1,077 mm to cut and 1 loose bit."
      )
  })
}

test "--nest with no play cuts the lines that the pieces share with the tray once" with scenarios {
  with_files(ring_and_slab, () => {
    expect run_command("ring slab -n 1 --template t.svg --nest --play 0") == ring_and_slab_result(
      "Wrote Cut 1 to t.svg: 125 by 60 mm, with 700 mm to cut and 1 loose bit."
    )
  })
}

const arch_and_blob: List<File> = [("arch", "###\n###\n#.#\n"), ("blob", ".##.\n.###\n###.\n")]

fn arch_and_blob_result(wrote_line: Str) -> CommandResult {
  stdout = """
    Cut 1: 2 pieces
    ┌───────┬───┐          ┌───┬───┐
    │ A   A │ B │          │ A │ B │
    │   ┌───┘   │          │   │   └───┐
    │ A │ B   B │          │ A │ B   B │
    │   ├───┐   │      ┌───┘   │   ┌───┘
    │ A │   │ B │      │ A   A │ B │
    └───┘   └───┘      └───────┴───┘
     A  4 squares, turned halfway round
     B  4 squares, turned halfway round

    Cut 2: 2 pieces
    ┌───────┬───┐          ┌───────┐
    │ A   A │ B │          │ A   A │
    │       │   │          │       └───┐
    │ A   A │ B │          │ A   A   A │
    │   ┌───┤   │      ┌───┴───────┬───┘
    │ A │   │ B │      │ B   B   B │
    └───┘   └───┘      └───────────┘
     A  5 squares, turned a quarter counterclockwise
     B  3 squares, turned a quarter clockwise

    {wrote_line}
    Tried 1,086 overlays. No cut has fewer than 2 pieces.

    """
  CommandResult { stdout }
}

test "--pick chooses the template's cut" with scenarios {
  with_files(arch_and_blob, () => {
    expect run_command("arch blob --one-sided -n 2 --template t.svg --pick 2 --square 8 --play 0")
      == arch_and_blob_result("Wrote Cut 2 to t.svg: 132 by 50 mm, with 688 mm to cut.")
  })
}

test "--nest keeps to --pick, at the largest play" with scenarios {
  with_files(arch_and_blob, () => {
    expect run_command(
      "arch blob --one-sided -n 2 --template t.svg --nest --pick 2 --square 8 --play 3.99"
    ) == arch_and_blob_result("Wrote Cut 2 to t.svg: 103 by 50 mm, with 751.84 mm to cut.")
  })
}

test "--nest cuts the pieces out of the first tray, on a shorter page" with scenarios {
  with_files([bar, block], () => {
    wrote_line = "Wrote Cut 1 to t.svg: 115 by 50 mm, with 633.2 mm to cut.\n"
    expect run_command("bar block -n 1 --template t.svg --nest")
      == CommandResult { stdout: bar_pictures + wrote_line + bar_verdict }
    expect read_file("t.svg") == nested_bar_and_block
  })
}

test "--nest keeps to --square and --play" with scenarios {
  with_files([bar, block], () => {
    result = run_command("block bar -n 1 --template t.svg --nest --square 7.5 --play 0.15")
    expect result.exit_code == 0 and result.stderr == ""
    expect result.stdout == """
      Cut 1: 2 pieces
      ┌───────┐      ┌───────┬───────┐
      │ A   A │      │ A   A │ B   B │
      ├───────┤      └───────┴───────┘
      │ B   B │
      └───────┘
       A  2 squares, not turned
       B  2 squares, not turned

      Wrote Cut 1 to t.svg: 90 by 40 mm, with 467.4 mm to cut.
      Tried 256 overlays. No cut has fewer than 2 pieces.

      """
  })
}

test "a gap that's closed at a corner is a loose bit, at the largest square and play"
    with scenarios {
  with_files([("hook", "##.\n#.#\n###\n"), ("turned-hook", ".##\n#.#\n###\n")], () => {
    result = run_command("hook turned-hook --template t.svg --square 100 --play 49.99")
    expect result.exit_code == 0 and result.stderr == ""
    expect result.stdout == """
      Cut 1: 1 piece
      ┌───────┐              ┌───────┐
      │ A   A │              │ A   A │
      │   ┌───┼───┐      ┌───┼───┐   │
      │ A │   │ A │      │ A │   │ A │
      │   └───┘   │      │   └───┘   │
      │ A   A   A │      │ A   A   A │
      └───────────┘      └───────────┘
       A  7 squares, turned a quarter counterclockwise

      Wrote Cut 1 to t.svg: 1,320 by 510 mm, with 8,800 mm to cut and 2 loose bits.
      Tried 87 overlays. The silhouettes are the same shape, so there's nothing to cut.

      """
  })
}

test "a piece with a hole may lie inside another" with scenarios {
  files: List<File> = [
    ("pierced", "######\n######\n#.#.##\n######\n######\n"),
    ("frame-and-ring", "######.###\n##...#.#.#\n#....#.###\n##...#\n######\n"),
  ]
  with_files(files, () => {
    result = run_command("pierced frame-and-ring -n 1 --template t.svg")
    expect result.exit_code == 0 and result.stderr == ""
    expect result.stdout == """
      Cut 1: 2 pieces
      ┌───────────────────────┐      ┌───────────────────────┐   ┌───────────┐
      │ A   A   A   A   A   A │      │ A   A   A   A   A   A │   │ B   B   B │
      │       ┌───────────┐   │      │       ┌───────────┐   │   │   ┌───┐   │
      │ A   A │ B   B   B │ A │      │ A   A │           │ A │   │ B │   │ B │
      │   ┌───┤   ┌───┐   │   │      │   ┌───┘           │   │   │   └───┘   │
      │ A │   │ B │   │ B │ A │      │ A │               │ A │   │ B   B   B │
      │   └───┤   └───┘   │   │      │   └───┐           │   │   └───────────┘
      │ A   A │ B   B   B │ A │      │ A   A │           │ A │
      │       └───────────┘   │      │       └───────────┘   │
      │ A   A   A   A   A   A │      │ A   A   A   A   A   A │
      └───────────────────────┘      └───────────────────────┘
       A  20 squares, not turned
       B  8 squares, not turned

      Wrote Cut 1 to t.svg: 280 by 80 mm, with 1,908.4 mm to cut and 4 loose bits.
      Tried 888 overlays. No cut has fewer than 2 pieces.

      """
  })
}

test "--nest takes a silhouette with an island" with scenarios {
  files: List<File> = [
    ("moat", "#####\n#...#\n#.#.#\n#...#\n#####\n"),
    ("chipped", "######\n######\n#####.\n"),
  ]
  with_files(files, () => {
    result = run_command("moat chipped -n 1 --template t.svg --nest")
    expect result.exit_code == 0 and result.stderr == ""
    expect result.stdout == """
      Cut 1: 4 pieces
      ┌───────────────────┐      ┌───┬───────────────────┐
      │ A   A   A   A   A │      │ B │ A   A   A   A   A │
      │   ┌───────────┐   │      │   │   ┌───────────┐   │
      │ A │           │ A │      │ B │ A │ C   C   C │ A │
      ├───┤   ┌───┐   ├───┤      │   └───┴───┬───┐   ├───┘
      │ B │   │ D │   │ C │      │ B   B   B │ D │ C │
      │   │   └───┘   │   │      └───────────┴───┴───┘
      │ B │           │ C │
      │   └───────┬───┘   │
      │ B   B   B │ C   C │
      └───────────┴───────┘
       A  7 squares, not turned
       B  5 squares, not turned
       C  4 squares, turned a quarter counterclockwise
       D  1 square, not turned

      Wrote Cut 1 to t.svg: 165 by 80 mm, with 1,473.2 mm to cut and 1 loose bit.
      Tried 80,383 overlays. No cut has fewer than 4 pieces.

      """
  })
}

test "the help tells of --nest" with scenarios {
  with_files([], () => { expect run_command("--help").stdout.contains("\n  --nest  ") })
}

test "a template's options are refused if they're out of range, or there's no template"
    with scenarios {
  with_files([bar, block, old_template], () => {
    for (words, message) in [
      ("--pick 1", "--pick, --square and --play need --template"),
      ("--square 10", "--pick, --square and --play need --template"),
      ("--play 0.2", "--pick, --square and --play need --template"),
      ("--nest", "--nest needs --template"),
      ("--template t.txt", "--template has to end in .svg"),
      ("--template t.SVG", "--template has to end in .svg"),
      ("--template svg", "--template has to end in .svg"),
    ] {
      expect run_command("bar block {words}") == refusal(message)
    }

    for (words, message) in [
      ("--pick 4", "--pick can't be above --show, which is 3"),
      ("--pick 2 -n 1", "--pick can't be above --show, which is 1"),
      ("--square 1.99", "--square has to be from 2 to 100"),
      ("--square 100.01", "--square has to be from 2 to 100"),
      ("--square 1e1", "--square has to be millimetres, in digits with at most two decimals"),
      ("--play 0.125", "--play has to be millimetres, in digits with at most two decimals"),
      ("--play -0.1", "--play has to be millimetres, in digits with at most two decimals"),
      ("--play 5", "--play has to be from 0 to less than half a square"),
      ("--square 5 --play 2.5", "--play has to be from 0 to less than half a square"),
      ("--play 92233720368547758.07", "--play has to be from 0 to less than half a square"),
    ] {
      expect run_command("bar block --template old.svg {words}") == refusal(message)
    }

    expect run_command("bar block --template old.svg --pick 0").exit_code == 2
    expect read_file("old.svg") == "an old template"
    expect run_command("bar block --template t.svg --square 2 --play 0.99").exit_code == 0
    expect run_command("bar block --template t.svg --square 2.01 --play 1").exit_code == 0
  })
}
