// A template is saved whole or not at all, the user is told which, and no drawing is replaced.
import file_details
import server/scenarios { CommandResult, read_file, run_command }
import ./main {
  bar, bar_pictures, bar_verdict, block, dog, house, old_template, refusal, with_files,
}
import ./request { ring_and_slab }

const bar_and_block: Str = embed "golden/bar_and_block.svg"

fn written(file: Str) -> CommandResult {
  wrote_line = "Wrote Cut 1 to {file}: 160 by 50 mm, with 633.2 mm to cut.\n"
  CommandResult { stdout: bar_pictures + wrote_line + bar_verdict }
}

fn not_written(message: Str) -> CommandResult {
  CommandResult { exit_code: 3, stdout: bar_pictures + bar_verdict, stderr: "dissect: {message}\n" }
}

test "a template is written, or replaced, and a line above the last says so" with scenarios {
  with_files([bar, block, old_template], () => {
    for file in ["t.svg", "old.svg"] {
      expect run_command("bar block -n 1 --template {file}") == written(file)
      expect read_file(file) == bar_and_block
    }
  })
}

test "with no cut, there's no template, and the user is told so" with scenarios {
  with_files([bar, block, old_template], () => {
    no_cut = "Tried 0 overlays. There is no cut whose pieces all have 3 squares or more.\n"
    for words in ["t.svg", "old.svg", "old.svg --pick 2", "missing/t.svg", "t.svg --nest"] {
      stderr = "dissect: no cut was found, so {words.cut(' ').0} wasn't written\n"
      expect run_command("bar block -m 3 --template {words}")
        == CommandResult { exit_code: 1, stdout: no_cut, stderr }
    }

    expect read_file("t.svg") is none and read_file("old.svg") == "an old template"
  })
}

test "the user is also told if the search gave up, and the name is as it was given" with scenarios {
  set_time_limit(120s)
  with_files([house, dog], () => {
    result = run_command("house dog -m 16 -e 1 --template './my puzzle.svg'")
    expect result.exit_code == 1
    expect result.stdout
      == "Tried 1,001,092 overlays. Found no cut, but more --effort may. Any cut needs at least 4 pieces.\n"
    expect result.stderr == "dissect: no cut was found, so ./my puzzle.svg wasn't written\n"
  })
}

test "the cuts are still printed if the one that's picked isn't among them" with scenarios {
  with_files([("domino", "##\n"), ("upright", "#\n#\n"), old_template], () => {
    for words in ["t.svg", "old.svg", "t.svg --nest"] {
      result = run_command("domino upright --template {words} --pick 2")
      expect result.exit_code == 3 and result.stderr == "dissect: there is no Cut 2\n"
      expect result.stdout == """
        Cut 1: 1 piece
        ┌───────┐      ┌───┐
        │ A   A │      │ A │
        └───────┘      │   │
                       │ A │
                       └───┘
         A  2 squares, turned a quarter clockwise

        Tried 58 overlays. The silhouettes are the same shape, so there's nothing to cut.

        """
    }

    expect read_file("t.svg") is none and read_file("old.svg") == "an old template"
  })
}

test "the cuts are still printed if the template can't be written" with scenarios {
  with_files([bar, block, old_template], () => {
    expect run_command("bar block -n 1 --template missing/t.svg")
      == not_written("missing/t.svg: no such file or folder")
    scenarios.main_host().edit_disk(disk => { disk.free_bytes = 100 })
    expect run_command("bar block -n 1 --template old.svg")
      == not_written("old.svg: the disk is full")
    expect read_file("old.svg") == "an old template"
  })
}

test "a kill, a power cut or a failing disk leaves a whole template or none" with scenarios {
  with_files([bar, block, old_template], () => {
    scenarios.check_all_or_nothing("bar block -n 1 --template {each("t.svg", "old.svg")}")
  })
}

test "two runs that write the same template leave one of them, whole" with scenarios {
  with_files([bar, block, old_template] + ring_and_slab, () => {
    scenarios.check_concurrent("bar block --template old.svg", "ring slab --template old.svg")
  })
}

test "whichever write fails, the file is as it was unless the user is told" with scenarios {
  with_files([bar, block, old_template], () => {
    (file, failing) = (each("t.svg", "old.svg"), each(0..8))
    before = read_file(file)
    scenarios.main_host().edit_disk(disk => { disk.failing_changes = [failing] })
    result = run_command("bar block -n 1 --template {file}")
    if result.stdout.contains("Wrote") {
      expect result.exit_code == 0 and read_file(file) == bar_and_block
    } else {
      expect result.exit_code == 3 and result.stderr.starts_with("dissect: {file}: ")
      expect read_file(file) == before
    }
  })
}

fn drawing_kept(drawing: Str) -> CommandResult {
  refusal("the template would replace the drawing {drawing}")
}

test "a template is refused if it would replace a drawing" with scenarios {
  with_files([bar, block, ("bar.svg", "####\n"), ("art/block.svg", "##\n##\n")], () => {
    expect run_command("bar.svg block --template bar.svg") == drawing_kept("bar.svg")
    expect run_command("bar art/block.svg -m 3 --template ./art/../art/block.svg --nest")
      == drawing_kept("art/block.svg")
    expect read_file("bar.svg") == "####\n" and read_file("art/block.svg") == "##\n##\n"
  })
}

fn link(target: Path, at: Path) {
  scenarios.main_host().run_function(() => {
    file_details.make_symlink(target, at) catch _ { panic("the name is free") }
  })
}

test "a drawing is known by any path or link, and is named as it was given" with scenarios {
  with_files([block, ("art/bar.svg", "####\n")], () => {
    link("art/bar.svg", "soft.svg")
    link("soft.svg", "softer.svg")
    link("art", "folder")
    scenarios.main_host().run_function(() => {
      file_details.make_hard_link("art/bar.svg", "hard.svg") catch _ { panic("the name is free") }
    })

    names = ["art/bar.svg", "/here/art//bar.svg", "softer.svg", "folder/bar.svg", "hard.svg"]
    for drawing in names {
      for file in names {
        expect run_command("{drawing} block --template {file}") == drawing_kept(drawing)
        expect run_command("block {drawing} --template {file}") == drawing_kept(drawing)
      }
    }

    // `read_file` follows no link, and the disk keeps a file under just one of its two hard names.
    expect ["art/bar.svg", "hard.svg"].filter_map(name => read_file(name)) == ["####\n"]
  })
}

test "whichever call to the disk fails, a drawing isn't replaced" with scenarios {
  with_files([block, ("bar.svg", "####\n")], () => {
    failing = each(0..30)
    scenarios.main_host().edit_disk(disk => { disk.failing_calls = [failing] })
    result = run_command("{each("bar.svg block", "block bar.svg")} -n 1 --template bar.svg")
    scenarios.main_host().edit_disk(disk => { disk.failing_calls = [] })
    expect read_file("bar.svg") == "####\n" and not result.stdout.contains("Wrote")
    expect result.exit_code == if result.stdout == "" { 2 } else { 3 }
  })
}

test "a template may go beside a drawing, or replace a copy of one" with scenarios {
  with_files([block, ("bar.svg", "####\n"), ("art/bar.svg", "####\n")], () => {
    for (drawing, file) in [("bar.svg", "t.svg"), ("art/bar.svg", "bar.svg")] {
      expect run_command("{drawing} block -n 1 --template {file}") == written(file)
      expect read_file(file) == bar_and_block and read_file(drawing) == "####\n"
    }
  })
}
