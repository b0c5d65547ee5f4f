// The command, which reads two files and prints what the library in status/ makes of them.
import cli
import io
import json
import system
import status/status { Assessment }
import ./report
import ./status/records { Records }
import ./status/rules { Rules }

// Tests freelance engagements against employment status rules.
data Options {
  rules: cli.File,    // the lawyer's rules, as JSON
  records: cli.File,  // contracts, invoices, work logs and answers, as JSON
  json: Bool,         // print JSON in place of the report
  drift: Bool,        // print only the engagements whose band their recent stretch has raised
}

Options is cli.Cli { rules as "RULES", records as "RECORDS" }

type BadInput { message: Text }

fn assess_files(options: Options) -> List<Assessment> {
  supplied = Rules.from_json(io.read(options.rules.path())) catch e {
    fail BadInput { message: "rules: {e}" }
  }

  if options.drift and supplied.recent_days is none {
    fail BadInput { message: "rules: recent_days is needed for --drift" }
  }

  var found = status.assess(Records.from_json(io.read(options.records.path())), supplied) catch e {
    fail BadInput { message: "records: {e}" }
  }

  if options.drift { found.retain(one => one.verdict.has_drifted()) }
  found
}

fn main() -> u8 {
  options = cli.read<Options>("status") catch e { return cli.report(e) }
  assessments = assess_files(options) catch e {
    return io.report(1, "status: {system.unquoted_line(e.message)}")
  }

  output = if options.json {
    json.pretty(json.encode(assessments)) + "\n"
  } else if options.drift and assessments.is_empty() {
    "No engagement has drifted.\n"
  } else {
    report.text(assessments)
  }

  io.with_stdout(print => print(output)) catch e {
    return io.report(3, "status: the output is incomplete: {e}")
  }

  0
}
