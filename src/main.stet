// dissect FIRST SECOND
//
// Cuts one silhouette into a few pieces that rearrange into another.
import cli
import io
import system
import ./input { read_puzzle, read_settings }
import ./join { has_needless_pair }
import ./options { Options }
import ./output { print_report }
import ./report { verdict }
import ./request { fulfill, read_request }
import ./solve { solve }

// Returns whether a cut was found. Each step claims what it does, and these claims tie them
// together.
fn run(options: Options) -> Bool {
  // What's read is the user's options, and what's solved is the puzzle that was read.
  claim before read_request(given) { identical(given, options) }
  claim before read_puzzle(given) { identical(given, options) }
  claim before read_settings(given, _) { identical(given, options) }
  claim before solve(asked, _) {
    any read_puzzle(_) returned puzzle { puzzle == asked }
  }

  // What the last line says about the number of pieces is true, and fits the cuts above it. None of
  // those has two pieces that could be one.
  claim every solve(asked, _) returned found {
    verdict(asked, found).is_true_of(asked)
      and verdict(asked, found).agrees_with(found.cuts)
      and every cut in found.cuts { not has_needless_pair(cut) }
  }

  // A search leads to the template that was asked for and to the report on it, and to nothing else.
  claim never uses files except [files.read, fulfill]
  claim never uses Stdout except [print_report]
  claim never uses io.print_error except [fulfill, print_report]
  claim fulfill.calls.size == print_report.calls.size == Int(solve called)
  claim before fulfill(wanted, cuts) {
    (any read_request(_) returned request { identical(request, wanted) })
      and any solve(_, _) returned found { found.cuts == cuts }
  }

  claim before print_report(puzzle, outcome, width, wrote_line) {
    (any solve(asked, _) returned found { asked == puzzle and found == outcome })
      and (any fulfill(_, _) returned receipt { receipt.wrote_line == wrote_line })
      and width == options.width
  }

  // No failure is lost or passes for an answer, and input is only refused by a step that reads it.
  claim every fulfill(_, _) returned receipt {
    if receipt.failure is some(problem) {
      fails failure and failure.message.starts_with(problem.message)
    }
  }

  claim if succeeds {
    print_report returned _ and any solve(_, _) returned found { result != found.cuts.is_empty() }
  }

  claim if fails failure {
    if solve called {
      failure.exit_code == 3
    } else {
      failure.exit_code == 2 and (read_request failed or read_puzzle failed or read_settings failed)
    }
  }

  request = read_request(options)
  puzzle = read_puzzle(options)
  outcome = solve(puzzle, read_settings(options, puzzle.first.area()))

  // The cuts are printed even if there's no template, and the template is kept if they're lost.
  receipt = fulfill(request, outcome.cuts)
  print_report(puzzle, outcome, options.width, receipt.wrote_line) catch failure {
    fail failure.following(receipt.failure)
  }

  if receipt.failure is some(failure) { fail failure }
  not outcome.cuts.is_empty()
}

fn main() -> u8 {
  // `run` gets the user's options, nothing else prints but the help, and the exit code says how it
  // ended.
  claim never uses Stdout except [run, cli.read, cli.report]
  claim run.calls.size == 1 or cli.read failed
  claim before run(given) {
    any cli.read<Options>(_) returned parsed { identical(parsed, given) }
  }

  claim every run(_) returned is_found {
    result == if is_found { 0 } else { 1 }
  }

  claim every run(_) failed failure { result == failure.exit_code }
  claim after run(_) failed _ { io.report called }

  options = cli.read<Options>("dissect") catch e { return cli.report(e) }
  is_found = run(options) catch failure {
    return io.report(failure.exit_code, "dissect: {system.unquoted_line(failure.message)}")
  }

  if is_found { 0 } else { 1 }
}
