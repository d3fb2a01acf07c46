// rackgrade [--json] [SITE]
import cli
import io
import json
import system
import /rackgrade { Site, Verdict, grade_racks }
import ./report

// Grades each rack of a site, which is read as JSON from a file or from standard input. Exits with
// 1 if a rack is below its promised grade.
data Options {
  file: cli.File?,
  json: Bool,  // print the verdicts as JSON
}

Options is cli.Cli { file as "SITE" }

fn grade_file(file: cli.File?) -> List<Verdict> {
  source = io.reader_or_stdin(file?.path()).read_all()
  site = Site.from_json(source) catch e { fail Unreadable { message: with_line(e, source) } }
  grade_racks(site)
}

type Unreadable { message: Text }

Unreadable is Shown {
  fn text(self) -> Text { @message }
}

fn with_line(error: json.Error, source: [u8]) -> Text {
  offset = error.offset else return "{error}"
  "line {source.first_items(offset).count(byte => byte == '\n') + 1}: {error}"
}

fn report_error(exit_code: u8, message: Str) -> u8 {
  io.report(exit_code, "rackgrade: {system.unquoted_line(message)}")
}

fn main() -> u8 {
  options = cli.read<Options>("rackgrade") catch e { return cli.report(e) }
  verdicts = grade_file(options.file) catch e { return report_error(2, "{e}") }
  output = if options.json { report.as_json(verdicts) } else { report.as_text(verdicts) }
  io.with_stdout(add => add(output)) catch e {
    return report_error(3, "the output is incomplete: {e}")
  }

  if verdicts.all(verdict => verdict.promise_kept) { 0 } else { 1 }
}
