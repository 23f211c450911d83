// expense-check [--json] POLICY REPORT...
import cli
import io
import json
import system
import ../expenses { judge }
import ./policy { Policy }
import ./report { Report }
import ./statement { statement }

const invalid_input: u8 = 1
const unreadable_input: u8 = 2
const lost_output: u8 = 3

type Files = List<cli.File> where it.size > 0

// Judges each line of the expense reports against the policy.
data Options {
  policy: cli.File,
  reports: Files,  // every report that covers the same days
  json: Bool,      // print JSON instead of a statement
}

Options is cli.Cli { policy as "POLICY", reports as "REPORT" }

data Failure { exit_code: u8, message: Text }

fn contents(file: cli.File) -> List<u8> {
  io.read(file.path()) catch e { fail Failure { exit_code: unreadable_input, message: "{e}" } }
}

fn invalid(file: cli.File, reason: Str) -> Failure {
  Failure { exit_code: invalid_input, message: "{file.path()}: {reason}" }
}

fn run(options: Options) {
  policy_json = contents(options.policy)
  policy = Policy.from_json(policy_json) catch e { fail invalid(options.policy, "{e}") }
  reports = options.reports.map(file => {
    report_json = contents(file)
    Report.from_json(report_json) catch e { fail invalid(file, "{e}") }
  })

  verdicts = judge(policy, reports) catch e { fail invalid(options.reports[e.report], "{e}") }
  output = if options.json {
    json.pretty(json.encode(verdicts)) + "\n"
  } else {
    statement(verdicts)
  }

  io.write_stdout(output) catch e {
    fail Failure { exit_code: lost_output, message: "the output is incomplete: {e}" }
  }
}

fn main() -> u8 {
  options = cli.read<Options>("expense-check") catch e { return cli.report(e) }
  run(options) catch failure {
    return io.report(failure.exit_code, "expense-check: {system.unquoted_line(failure.message)}")
  }

  0
}
