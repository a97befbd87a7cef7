// Reads the puzzle from the user's drawings, and the search's settings from the options.
import cli
import io
import ./cut { Puzzle }
import ./failure { bad_input }
import ./options { Options }
import ./shape { Shape }
import ./solve { Positive, Settings }

const million = 1_000_000

pub fn read_puzzle(options: Options) -> Puzzle {
  // It's the puzzle that the user asked about.
  claim if succeeds {
    was_read_from(options.first, result.first)
      and was_read_from(options.second, result.second)
      and result.min_size == options.min_size
      and result.is_one_sided == options.one_sided
  }

  claim if succeeds {
    result.first.is_within_limits() and result.second.is_within_limits()
  }

  claim if fails failure {
    failure.exit_code == 2 and (read_shape failed or have_different_areas())
  }

  first = read_shape(options.first)
  second = read_shape(options.second)
  if first.area() != second.area() {
    fail bad_input(
      "the silhouettes have {first.area()} and {second.area()} squares, and need the same number"
    )
  }

  Puzzle { first, second, min_size: options.min_size, is_one_sided: options.one_sided }
}

fn read_shape(file: cli.File) -> Shape {
  claim if succeeds {
    any io.read(path, _) returned contents {
      path == file.path()
        and any Shape.parse(text) returned shape {
          text == contents.utf8_lossy() and shape == result
        }
    }
  }

  claim if fails { io.read failed or Shape.parse failed }

  drawing = io.read(file.path()) catch e { fail bad_input(e.unquoted()) }
  Shape.parse(drawing.utf8_lossy()) catch e { fail bad_input("{file.text()}: {e.message()}") }
}

pub fn read_settings(options: Options, area: Int) -> Settings {
  claim if fails failure { failure.exit_code == 2 and is_too_much(options.effort) }

  effort = options.effort else default_effort(area)
  overlays = effort.checked_mul(million) else fail bad_input("--effort is too large to count")
  Settings { overlays, cuts_to_keep: options.show, seed: options.seed }
}

// An overlay takes longer on a larger board, so this keeps a run to about the same time.
fn default_effort(area: Int) -> Positive { (24_000 / area).clamp(1, 400) }

spec fn was_read_from(file: cli.File, shape: Shape) -> Bool {
  any read_shape(given) returned read { given.path() == file.path() and read == shape }
}

spec fn have_different_areas() -> Bool {
  any read_shape(_) returned one {
    any read_shape(_) returned other { one.squares.size != other.squares.size }
  }
}

spec fn is_too_much(effort: Positive?) -> Bool {
  effort is some(millions) and millions * million > Int.max_value()
}
