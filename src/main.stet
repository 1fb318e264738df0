// The command that drives the library in trueup/.
import cli
import io
import json
import system
import ./journal { BadLine, Journal, Results }
import ./report

// Settles mold costs. Reads a journal with one JSON event on each line, from FILE or standard
// input, and prints what to bill and refund, the new unit prices and a closing statement.
data Options {
  file: cli.File?,
  is_json: Bool,  // print JSON in place of tables
}

Options is cli.Cli { file as "FILE", is_json as "--json" }

fn play(file: cli.File?) -> Results {
  var played = Journal.new()
  io.reader_or_stdin(file?.path()).each_line(line => played.add_line(line))
  played.results()
}

// Nothing is printed until the whole journal is accepted, so nobody bills from half of one.
fn main() -> u8 {
  options = cli.read<Options>("trueup") catch e { return cli.report(e) }
  results = play(options.file) catch e {
    return match e {
      BadLine(bad) => io.report(1, "trueup: line {bad.line}: {system.unquoted_line(bad.problem)}")
      io.Error(reason) => io.report(2, "trueup: {reason}")
    }
  }

  output = if options.is_json { json.encode(results) + "\n" } else { report.text(results) }
  io.write_stdout(output) catch e { return io.report(3, "trueup: output was lost: {e}") }

  0
}
