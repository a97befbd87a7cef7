// Prints the report, laid out for the user's page.
import io
import terminal
import ./cut { Cut, Puzzle }
import ./draw { Style }
import ./failure { lost_answer }
import ./page
import ./report { report }
import ./solve { Outcome, Positive }

// This is the width of the page when there's no terminal and no --width.
const default_columns = 100

pub fn print_report(puzzle: Puzzle, outcome: Outcome, width: Positive?, wrote_line: Str) {
  // All that's printed is the report, at the width that was asked for.
  claim before output_style(asked) { asked == width }
  claim before report(_, _, _, line) { line == wrote_line }
  claim if succeeds {
    any output_style(_) returned style {
      any report(subject, findings, layout, _) returned whole {
        subject == puzzle and findings == outcome and layout == style and io.printed() == whole
      }
    }
  }

  // The user is warned, once, just if a picture is wider than the page.
  claim every output_style(_) returned style {
    io.print_error.calls.size
      == Int(any cut in outcome.cuts { page.columns_needed(cut, style) > style.columns })
  }

  claim if fails failure { failure.exit_code == 3 }

  // The warning goes first, so that it isn't lost if the reader stops early.
  style = output_style(width)
  warn_if_too_wide(outcome.cuts, style)
  text = report(puzzle, outcome, style, wrote_line)
  io.with_stdout(write => write(text)) catch e {
    fail lost_answer("the output is incomplete: {e.text()}")
  }
}

fn output_style(width: Positive?) -> Style {
  claim if width is some(asked) { result.columns == asked }

  columns = if width is some(asked) {
    asked
  } else if Terminal.is_terminal(:output) and Terminal.size(:output) is :ok(across, _) {
    across
  } else {
    default_columns
  }

  Style { columns, has_color: terminal.palette(:output) is :ansi256 | :true_color }
}

fn warn_if_too_wide(cuts: [Cut], style: Style) {
  widest = cuts.map(cut => draw.columns_needed(cut, style)).max()
  if widest is some(needed) and needed > style.columns {
    io.print_error("dissect: the pictures need {needed} columns")
  }
}
