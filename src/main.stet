// split-review [FILE]
//
// Exits with 1 if some file has no possible approver, 2 for bad input and 3 if output was lost.
import cli
import io
import json
import system
import ./change { Limit, Limits }
import ./display
import ./input
import ./plan { Plan }
import ./planner
import ./report { Report }

// Splits a large change into small, ordered reviews. FILE, or else standard input, is JSON such as:
//   {"author": "ann",
//    "files": [{"path": "api/a.go", "lines": 12},
//              {"path": "api/b.go", "lines": 30, "depends_on": ["api/a.go"]}],
//    "rules": [{"folder": "api", "owners": ["ann", "bo"]}],
//    "reviewers": [{"name": "ann", "capacity": 300}, {"name": "bo", "capacity": 500}]}
// A capacity is the changed lines that someone can review in one round. List authors as reviewers
// too. A file with "goes_with": "PATH" shares a review with that file, if they fit in one.
data Options {
  file: cli.FileOrDash?,
  max_lines: Limit = 400,    // the most changed lines in one review
  max_approvers: Limit = 2,  // the most approvers for one review
  max_files: Limit?,         // the most files in one review, even those with no changed lines
  by_folder: Bool,           // keep each folder's files in one review, if they fit
  json: Bool,                // print the plan as JSON
}

Options is cli.Cli { file as "FILE" }

fn read_source(options: Options) -> List<u8> {
  path = if options.file is some(file) { file.path() } else { none }
  io.reader_or_stdin(path).read_all()
}

fn report_error(exit_code: u8, message: Str) -> u8 {
  io.report(exit_code, "split-review: {system.unquoted_line(message)}")
}

fn output_for(plan: Plan, as_json: Bool) -> Text {
  report = Report.of(plan)
  if as_json { "{json.pretty(json.encode(report))}\n" } else { display.as_text(report) }
}

fn print(output: Str) { io.with_stdout(add => add(output)) }

fn main() -> u8 {
  // The plan is for the change that was read, with the options that were asked for.
  claim before planner.split(change, limits, by_folder) {
    (any input.read(_) returned read { read == change })
      and any cli.read<Options>(_, _, _, _, _) returned options {
        limits.max_lines == options.max_lines
          and limits.max_approvers == options.max_approvers
          and limits.max_files == options.max_files
          and by_folder == options.by_folder
      }
  }

  // What's printed is that plan's report.
  claim before print(output) {
    any planner.split(_, _, _) returned plan {
      output == output_for(plan, false) or output == output_for(plan, true)
    }
  }

  options = cli.read<Options>("split-review") catch e { return cli.report(e) }
  limits = Limits {
    max_lines: options.max_lines,
    max_approvers: options.max_approvers,
    max_files: options.max_files,
  }

  source = read_source(options) catch e { return report_error(2, "{e}") }
  change = input.read(source) catch e { return report_error(2, e.message) }
  plan = planner.split(change, limits, options.by_folder) catch e {
    reasons = display.why_unapprovable(e.files.map(file => change.files[file]))
    io.print_error("split-review: there's no plan, because nobody may approve:\n{reasons}")
    return 1
  }

  print(output_for(plan, options.json)) catch e {
    return report_error(3, "the output is incomplete: {e.text()}")
  }

  0
}
