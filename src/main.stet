// The command that drives the library. It reads a project's file, and never changes it.
import cli
import io
import system
import ./money { NonNegativeMoney }
import ./project { Change }
import ./project_file { History }
import ./report

// Reprices a fixed-price project. Reads its JSON from FILE, or from standard input.
data Options {
  file: cli.File?,
  drop: List<Text>,          // quote a change that drops this feature
  add: List<Text>,           // quote a change that adds this feature
  price: NonNegativeMoney?,  // quote a change with this agreed price for the whole project
  json: Bool,                // print JSON
}

Options is cli.Cli {
  file as "FILE", drop as "--drop FEATURE", add as "--add FEATURE", price as "--price AMOUNT"
}

fn statement_for(source: [u8], options: Options) -> Text {
  var history = History.read(source)
  change = Change { drop: options.drop, add: options.add, price: options.price }
  if change != Change {} { history.rescope(change) }
  if options.json { report.as_json(history) } else { report.as_text(history) }
}

// Prints the message on standard error, with any control characters escaped, and returns the code.
fn report_error(exit_code: u8, message: Str) -> u8 {
  io.report(exit_code, "rescope: {system.unquoted_line(message)}")
}

fn main() -> u8 {
  options = cli.read<Options>("rescope", reject_repeats: true) catch e { return cli.report(e) }
  source = io.reader_or_stdin(options.file?.path()).read_all() catch e {
    return report_error(2, "{e}")
  }

  output = statement_for(source, options) catch e { return report_error(1, "{e}") }
  io.with_stdout(add => add(output)) catch e {
    return report_error(3, "the output is incomplete: {e}")
  }

  0
}
