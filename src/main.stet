// dissect FIRST SECOND
//
// Cuts one silhouette into a few pieces that rearrange into another.
import cli
import io
import system
import terminal
import ./cut { Cut, MinSize, Puzzle }
import ./draw { Style }
import ./join { has_needless_pair }
import ./page
import ./report { report, verdict }
import ./saving { save_or_leave }
import ./shape { Shape }
import ./sizes { Mm, Side, Sizes, read_length }
import ./solve { Positive, Settings, solve }
import ./template { Template }

const million = 1_000_000

// This is the width of the page when there's no terminal and no --width.
const default_columns = 100

const default_square: Side = 10
const default_play: Mm = 0.2

// Cuts the first silhouette into a few pieces that rearrange into the second. Each is a text file,
// with # for a square and a period or a space for a gap.
data Options {
  first: cli.File,
  second: cli.File,
  min_size: MinSize = 1,  // the fewest squares that a piece may have
  one_sided: Bool,        // never flip a piece over
  effort: Positive?,      // how many millions of overlays to try, if not a few seconds' worth
  show: Positive = 3,     // the most cuts to draw
  seed: Int = 0,          // another number gives another search
  width: Positive?,       // the columns on the page, if not the terminal's, or else 100
  template: cli.File?,    // also write an SVG of a cut and its trays, for a laser cutter
  pick: Positive?,        // the cut that the template is of, if not Cut 1
  square: Text?,          // a square's side in the template, from 2 to 100 mm, if not 10
  play: Text?,            // the slack in a tray, from 0 to less than half a square, if not 0.2 mm
  nest: Bool,             // cut the template's pieces out of the first tray, to save wood
}

Options is cli.Cli {
  first as "FIRST",
  second as "SECOND",
  min_size as "-m --min-size N",
  effort as "-e --effort N",
  show as "-n --show N",
  width as "--width N",
  template as "--template FILE",
  pick as "--pick N",
  square as "--square MM",
  play as "--play MM"
}

// The template that the user asked for.
data Request { file: cli.File, pick: Positive, sizes: Sizes, is_nested: Bool }

data Failure { exit_code: u8, message: Text }

fn bad_input(take message: Text) -> Failure { Failure { exit_code: 2, message } }
fn lost_answer(take message: Text) -> Failure { Failure { exit_code: 3, message } }

fn read_shape(file: cli.File) -> Shape {
  claim if succeeds {
    any io.read(path, _) returned contents {
      path == file.path()
        and any Shape.parse(text) returned shape {
          text == contents.utf8_lossy() and shape == result
        }
    }
  }

  claim if fails { io.read failed or Shape.parse failed }

  drawing = io.read(file.path()) catch e { fail bad_input(e.unquoted()) }
  Shape.parse(drawing.utf8_lossy()) catch e { fail bad_input("{file.text()}: {e.message()}") }
}

fn read_request(options: Options) -> Request? {
  claim if fails failure { failure.exit_code == 2 and has_template_option(options) }
  claim if succeeds { (result is none) == (options.template is none) }
  claim if options.nest and options.template is none { fails }
  claim if succeeds and result is some(request) {
    options.template is some(named)
      and request.file.path() == named.path()
      and request.pick == (options.pick else 1)
      and is_given(request.sizes.square, options.square, 10)
      and is_given(request.sizes.play, options.play, 0.2)
      and request.is_nested == options.nest
  }

  file = options.template else {
    if options.pick is not none or options.square is not none or options.play is not none {
      fail bad_input("--pick, --square and --play need --template")
    }

    if options.nest { fail bad_input("--nest needs --template") }
    return none
  }

  if not file.text().ends_with(".svg") { fail bad_input("--template has to end in .svg") }
  pick = options.pick else 1
  if pick > options.show {
    fail bad_input("--pick can't be above --show, which is {options.show}")
  }

  sizes = read_sizes(options)

  // If the disk won't say, the cuts are still wanted. It's asked again before anything is written.
  replaced = drawing_at(file, options) catch _ { none }
  if replaced is some(drawing) { fail bad_input(would_replace(drawing)) }
  Request { file, pick, sizes, is_nested: options.nest }
}

// Returns the drawing that this file is, by any path or link.
fn drawing_at(file: cli.File, options: Options) -> cli.File? {
  if io.is_same_file(file.path(), options.first.path()) { return options.first }
  if io.is_same_file(file.path(), options.second.path()) { return options.second }
  none
}

fn would_replace(drawing: cli.File) -> Text {
  "the template would replace the drawing {drawing.text()}"
}

fn read_sizes(options: Options) -> Sizes {
  square = Side.of(length_option("--square", options.square, default_square))
    else fail bad_input("--square has to be from 2 to 100")
  play = length_option("--play", options.play, default_play)
  if not (0 <= play < square - play) {
    fail bad_input("--play has to be from 0 to less than half a square")
  }

  Sizes { square, play }
}

fn length_option(name: Str, given: Str?, otherwise: Mm) -> Mm {
  text = given else return otherwise
  read_length(text)
    else fail bad_input("{name} has to be millimetres, in digits with at most two decimals")
}

// Returns the line that tells the user about it.
fn write_template(request: Request, cuts: [Cut], options: Options) -> Text {
  // What's saved is a template of the cut that was picked, with the sizes and layout asked for.
  claim before save_or_leave(path, contents) {
    path == request.file.path()
      and request.pick <= cuts.size
      and any Template.svg(drawn) returned text {
        text == contents
          and drawn.cuts_out(cuts[request.pick - 1], request.sizes, request.is_nested)
      }
  }

  claim before save_or_leave(path, _) {
    (last io.is_same_file(path, options.first.path()) returned false)
      and (last io.is_same_file(path, options.second.path()) returned false)
  }

  claim never uses files except [files.read, save_or_leave]
  claim save_or_leave.calls.size <= 1
  claim succeeds == (save_or_leave returned _)

  cut = cuts.get(request.pick - 1) else fail lost_answer("there is no Cut {request.pick}")
  template = Template.of(cut, request.sizes, request.is_nested)

  // A link may have changed during the search.
  replaced = drawing_at(request.file, options) catch e { fail lost_answer(e.unquoted()) }
  if replaced is some(drawing) { fail lost_answer(would_replace(drawing)) }
  save_or_leave(request.file.path(), template.svg()) catch e { fail lost_answer(e.unquoted()) }
  "Wrote Cut {request.pick} to {request.file.text()}: {template.summary()}.\n"
}

// An overlay takes longer on a larger board, so this keeps a run to about the same time.
fn default_effort(area: Int) -> Positive { (24_000 / area).clamp(1, 400) }

fn output_style(width: Positive?) -> Style {
  claim if width is some(asked) { result.columns == asked }

  columns = if width is some(asked) {
    asked
  } else if Terminal.is_terminal(:output) and Terminal.size(:output) is :ok(across, _) {
    across
  } else {
    default_columns
  }

  Style { columns, has_color: terminal.palette(:output) is :ansi256 | :true_color }
}

fn warn_if_too_wide(cuts: [Cut], style: Style) {
  widest = cuts.map(cut => draw.columns_needed(cut, style)).max()
  if widest is some(needed) and needed > style.columns {
    io.print_error("dissect: the pictures need {needed} columns")
  }
}

// An old file of that name could otherwise pass for this run's.
fn warn_of_no_template(file: cli.File) {
  io.print_error("dissect: no cut was found, so {system.unquoted_line(file.text())} wasn't written")
}

// Returns whether a cut was found.
fn run(options: Options) -> Bool {
  // The puzzle that's solved is the one that the user asked about.
  claim before solve(asked, _) {
    (any read_shape(file) returned shape {
      file.path() == options.first.path() and shape == asked.first
    })
      and (any read_shape(file) returned shape {
        file.path() == options.second.path() and shape == asked.second
      })
      and asked.min_size == options.min_size
      and asked.is_one_sided == options.one_sided
  }

  // Nothing that's too large gets as far as a search.
  claim before solve(asked, _) {
    asked.first.is_within_limits() and asked.second.is_within_limits()
  }

  // All that's printed is the report on it.
  claim if succeeds {
    any solve(asked, _) returned found {
      any output_style(_) returned style {
        any report(subject, findings, layout, _) returned whole {
          subject == asked and findings == found and layout == style and io.printed() == whole
        }
      }
    }
  }

  // No file is written until it's known to be neither of the drawings.
  claim before save_or_leave(path, _) {
    (last io.is_same_file(path, options.first.path()) returned false)
      and (last io.is_same_file(path, options.second.path()) returned false)
  }

  // A template is only written as it was asked for, and the user is only told of one that was.
  claim never uses files except [files.read, write_template]
  claim before read_request(given) { identical(given, options) }
  claim before write_template(wanted, cuts, _) {
    (any read_request(_) returned read { read is some(asked) and identical(asked, wanted) })
      and any solve(_, _) returned found { found.cuts == cuts and not cuts.is_empty() }
  }

  claim before report(_, _, _, line) {
    (line == "" or write_template returned _)
      and every write_template(_, _, _) returned told { told == line }
  }

  claim if succeeds and result and options.template is not none { write_template returned _ }

  // A template that was asked for is never left unwritten in silence. `main` reports each failure.
  claim if options.template is not none {
    write_template returned _ or io.print_error called or fails
  }

  claim every write_template(_, _, _) failed problem {
    fails failure and failure.message.starts_with(problem.message)
  }

  claim before output_style(width) { width == options.width }

  // The user is warned, once, just if a picture is wider than the page or a template has no cut.
  claim io.print_error.calls.size <= 1
  claim every solve(_, _) returned found {
    every output_style(_) returned style {
      (io.print_error called)
        == ((any cut in found.cuts { page.columns_needed(cut, style) > style.columns })
          or (found.cuts.is_empty() and options.template is not none))
    }
  }

  // What its last line says about the number of pieces is true, and fits the cuts above it.
  claim every solve(asked, _) returned found {
    verdict(asked, found).is_true_of(asked) and verdict(asked, found).agrees_with(found.cuts)
  }

  // No cut in it has two pieces that could be one.
  claim every solve(_, _) returned found {
    every cut in found.cuts { not has_needless_pair(cut) }
  }

  claim if succeeds {
    any solve(_, _) returned found { result != found.cuts.is_empty() }
  }

  // Input is only refused for one of these reasons, and a failure never passes for an answer.
  claim if fails failure {
    if solve called {
      failure.exit_code == 3
    } else {
      failure.exit_code == 2
        and (read_request failed
          or read_shape failed
          or have_different_areas()
          or is_too_much(options.effort))
    }
  }

  request = read_request(options)
  first = read_shape(options.first)
  second = read_shape(options.second)
  if first.area() != second.area() {
    fail bad_input(
      "the silhouettes have {first.area()} and {second.area()} squares, and need the same number"
    )
  }

  effort = options.effort else default_effort(first.area())
  overlays = effort.checked_mul(million) else fail bad_input("--effort is too large to count")
  puzzle = Puzzle { first, second, min_size: options.min_size, is_one_sided: options.one_sided }
  outcome = solve(puzzle, Settings { overlays, cuts_to_keep: options.show, seed: options.seed })

  // The cuts are printed even if there's no template, and the template is kept if they're lost.
  var wrote_line = "", problems = List<Text>()
  if request is some(wanted) {
    if outcome.cuts.is_empty() {
      warn_of_no_template(wanted.file)
    } else {
      wrote_line = write_template(wanted, outcome.cuts, options) catch failure {
        problems.push(failure.message)
        ""
      }
    }
  }

  // The warning goes first, so that it isn't lost if the reader stops early.
  style = output_style(options.width)
  warn_if_too_wide(outcome.cuts, style)
  text = report(puzzle, outcome, style, wrote_line)
  io.with_stdout(write => write(text)) catch e {
    problems.push("the output is incomplete: {e.text()}")
  }

  if not problems.is_empty() { fail lost_answer(problems.join(", and ")) }

  prove io.printed() == text
  not outcome.cuts.is_empty()
}

spec fn have_different_areas() -> Bool {
  any read_shape(_) returned one {
    any read_shape(_) returned other { one.squares.size != other.squares.size }
  }
}

spec fn has_template_option(options: Options) -> Bool {
  options.template is not none
    or options.pick is not none
    or options.square is not none
    or options.play is not none
    or options.nest
}

spec fn is_given(length: Mm, option: Text?, otherwise: Mm) -> Bool {
  if option is some(text) { Mm.read(text) == length } else { length == otherwise }
}

spec fn is_too_much(effort: Positive?) -> Bool {
  effort is some(millions) and millions * million > Int.max_value()
}

fn main() -> u8 {
  // `run` gets the user's options, nothing else prints but the help, and the exit code says how it
  // ended.
  claim never uses Stdout except [run, cli.read, cli.report]
  claim run.calls.size == 1 or cli.read failed
  claim before run(given) {
    any cli.read<Options>(_) returned parsed { identical(parsed, given) }
  }

  claim every run(_) returned is_found {
    result == if is_found { 0 } else { 1 }
  }

  claim every run(_) failed failure { result == failure.exit_code }
  claim after run(_) failed _ { io.report called }

  options = cli.read<Options>("dissect") catch e { return cli.report(e) }
  is_found = run(options) catch failure {
    return io.report(failure.exit_code, "dissect: {system.unquoted_line(failure.message)}")
  }

  if is_found { 0 } else { 1 }
}
