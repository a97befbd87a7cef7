// The template that the user asks for: checking its options, writing it, and saying how that went.
import cli
import io
import system
import ./cut { Cut }
import ./failure { Failure, bad_input, lost_answer }
import ./options { Options }
import ./saving { save_or_leave }
import ./sizes { Mm, SideLength, Sizes, read_length }
import ./solve { Positive }
import ./template { Template }

const default_square: SideLength = 10
const default_play: Mm = 0.2

// The file may not be either of the drawings.
pub data Request {
  file: cli.File,
  first_drawing: cli.File,
  second_drawing: cli.File,
  pick: Positive,
  sizes: Sizes,
  is_nested: Bool,
}

// What the user still has to be told. `wrote_line` is empty unless a template was written.
pub data Receipt { wrote_line: Text = "", failure: Failure? = none }

pub fn read_request(options: Options) -> Request? {
  claim if fails failure { failure.exit_code == 2 and has_template_option(options) }
  claim if succeeds { (result is none) == (options.template is none) }
  claim if options.nest and options.template is none { fails }
  claim if succeeds and result is some(request) {
    options.template is some(named)
      and request.file.path() == named.path()
      and request.first_drawing.path() == options.first.path()
      and request.second_drawing.path() == options.second.path()
      and request.pick == (options.pick else 1)
      and is_given(request.sizes.square, options.square, 10)
      and is_given(request.sizes.play, options.play, 0.2)
      and request.is_nested == options.nest
  }

  file = options.template else {
    if options.pick is not none or options.square is not none or options.play is not none {
      fail bad_input("--pick, --square and --play need --template")
    }

    if options.nest { fail bad_input("--nest needs --template") }
    return none
  }

  if not file.text().ends_with(".svg") { fail bad_input("--template has to end in .svg") }
  pick = options.pick else 1
  if pick > options.show {
    fail bad_input("--pick can't be above --show, which is {options.show}")
  }

  request = Request {
    file,
    first_drawing: options.first,
    second_drawing: options.second,
    pick,
    sizes: read_sizes(options),
    is_nested: options.nest,
  }

  // If the disk won't say, the cuts are still wanted. It's asked again before anything is written.
  replaced = request.drawing_in_the_way() catch _ { none }
  if replaced is some(drawing) { fail bad_input(would_replace(drawing)) }
  request
}

fn read_sizes(options: Options) -> Sizes {
  square = SideLength.of(length_option("--square", options.square, default_square))
    else fail bad_input("--square has to be from 2 to 100")
  play = length_option("--play", options.play, default_play)
  if not (0 <= play < square - play) {
    fail bad_input("--play has to be from 0 to less than half a square")
  }

  Sizes { square, play }
}

fn length_option(name: Str, given: Str?, otherwise: Mm) -> Mm {
  text = given else return otherwise
  read_length(text)
    else fail bad_input("{name} has to be millimetres, in digits with at most two decimals")
}

// Writes the template, if one was asked for. A failure is returned, so that the cuts can be printed
// before it's reported.
pub fn fulfill(request: Request?, cuts: [Cut]) -> Receipt {
  // A template is only written as it was asked for.
  claim never uses files except [files.read, write_template]
  claim before write_template(wanted, found) {
    request is some(asked) and identical(asked, wanted) and found == cuts and not cuts.is_empty()
  }

  // The user is only told of one that was written.
  claim result.wrote_line == "" or write_template returned _
  claim every write_template(_, _) returned line { result.wrote_line == line }

  // It's never left unwritten in silence: there's a warning if there's no cut, or else a failure.
  claim io.print_error.calls.size == Int(request is not none and cuts.is_empty())
  claim if request is not none and not cuts.is_empty() { write_template called }
  claim every write_template(_, _) failed failure { result.failure == failure }
  claim if result.failure is some(failure) { failure.exit_code == 3 }

  wanted = request else return Receipt {}
  if cuts.is_empty() {
    warn_of_no_template(wanted.file)
    return Receipt {}
  }

  wrote_line = write_template(wanted, cuts) catch failure { return Receipt { failure } }
  Receipt { wrote_line }
}

// Returns the line that tells the user about it.
fn write_template(request: Request, cuts: [Cut]) -> Text {
  // What's saved is a template of the cut that was picked, with the sizes and layout asked for.
  claim before save_or_leave(path, contents) {
    path == request.file.path()
      and request.pick <= cuts.size
      and any Template.svg(drawn) returned text {
        text == contents
          and drawn.cuts_out(cuts[request.pick - 1], request.sizes, request.is_nested)
      }
  }

  // No file is written until it's known to be neither of the drawings.
  claim before save_or_leave(path, _) {
    (last io.is_same_file(path, request.first_drawing.path()) returned false)
      and (last io.is_same_file(path, request.second_drawing.path()) returned false)
  }

  claim never uses files except [files.read, save_or_leave]
  claim save_or_leave.calls.size <= 1
  claim succeeds == (save_or_leave returned _)

  cut = cuts.get(request.pick - 1) else fail lost_answer("there is no Cut {request.pick}")
  template = Template.of(cut, request.sizes, request.is_nested)

  // A link may have changed during the search.
  replaced = request.drawing_in_the_way() catch e { fail lost_answer(e.unquoted()) }
  if replaced is some(drawing) { fail lost_answer(would_replace(drawing)) }
  save_or_leave(request.file.path(), template.svg()) catch e { fail lost_answer(e.unquoted()) }
  "Wrote Cut {request.pick} to {request.file.text()}: {template.summary()}.\n"
}

// An old file of that name could otherwise pass for this run's.
fn warn_of_no_template(file: cli.File) {
  io.print_error("dissect: no cut was found, so {system.unquoted_line(file.text())} wasn't written")
}

// Returns the drawing that the file is, by any path or link.
fn Request.drawing_in_the_way(self) -> cli.File? {
  if io.is_same_file(@file.path(), @first_drawing.path()) { return @first_drawing }
  if io.is_same_file(@file.path(), @second_drawing.path()) { return @second_drawing }
  none
}

fn would_replace(drawing: cli.File) -> Text {
  "the template would replace the drawing {drawing.text()}"
}

spec fn has_template_option(options: Options) -> Bool {
  options.template is not none
    or options.pick is not none
    or options.square is not none
    or options.play is not none
    or options.nest
}

spec fn is_given(length: Mm, option: Text?, otherwise: Mm) -> Bool {
  if option is some(text) { Mm.read(text) == length } else { length == otherwise }
}
