// dissect FIRST SECOND
//
// Cuts one silhouette into a few pieces that rearrange into another.
import cli
import io
import system
import ./shape { Shape }

// Cuts the first silhouette into a few pieces that rearrange into the second. Each is a text file,
// with # for a square and a period or a space for a gap.
data Options { first: cli.File, second: cli.File }

Options is cli.Cli { first as "FIRST", second as "SECOND" }

data Failure { exit_code: u8, message: Text }

fn bad_input(take message: Text) -> Failure { Failure { exit_code: 2, message } }

fn read_shape(file: cli.File) -> Shape {
  drawing = io.read(file.path()) catch e { fail bad_input(e.unquoted()) }
  Shape.parse(drawing.utf8_lossy()) catch e { fail bad_input("{file.text()}: {e.message()}") }
}

fn run(options: Options) {
  first = read_shape(options.first)
  second = read_shape(options.second)
  if first.area() != second.area() {
    fail bad_input(
      "the silhouettes have {first.area()} and {second.area()} squares, and need the same number"
    )
  }

  Console.print("Each silhouette has {first.area().with_noun("square", "squares")}.")
}

fn main() -> u8 {
  options = cli.read<Options>("dissect") catch e { return cli.report(e) }
  run(options) catch failure {
    return io.report(failure.exit_code, "dissect: {system.unquoted_line(failure.message)}")
  }

  0
}
