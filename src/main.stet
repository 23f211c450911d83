// expense-check [--json] [--books FILE [--new] [--pay NAME] [--rejudge]] POLICY REPORT...
import cli
import io
import json { Json }
import system
import ../expenses { judge }
import ./accounts { Payslip }
import ./books { RunName }
import ./books_file
import ./exits { Failure, failed_write, invalid, invalid_input, unusable_argument }
import ./policy { Policy }
import ./refusals { InvalidReport, RefusedRun }
import ./report { Report }
import ./statement { pay_statement, statement }

// Judges each line of the expense reports against the policy.
data Options {
  policy: cli.File,
  reports: List<cli.File>,  // every report that covers the same days, unless it's in the books
  json: Bool,               // print JSON instead of a statement
  books: cli.File?,         // preview a pay run, with the receipts and payments in these books
  pay: RunName?,            // record the run in the books, under this name
  new: Bool,                // start empty books
  // let the policy change what was allowed, and reports replace receipts that it makes invalid
  rejudge: Bool,
}
  where books is not none or not (new or rejudge or pay is not none),
    "--pay, --new and --rejudge need --books",
    books is not none or not reports.is_empty(), "without --books, there has to be a REPORT"

Options is cli.Cli {
  policy as "POLICY", reports as "REPORT", books as "--books FILE", pay as "--pay NAME"
}

fn contents(file: cli.File) -> List<u8> {
  io.read(file.path()) catch e {
    fail Failure { exit_code: unusable_argument, message: "{e}" }
  }
}

fn print(output: Str) {
  io.write_stdout(output) catch e {
    fail Failure { exit_code: failed_write, message: "the output is incomplete: {e}" }
  }
}

fn as_json<T: Json>(value: T) -> Text { json.pretty(json.encode(value)) + "\n" }

fn Options.format(self, payslips: List<Payslip>) -> Text {
  if @json { as_json(payslips) } else { pay_statement(payslips) }
}

fn check(options: Options, policy: Policy, reports: [Report]) {
  verdicts = judge(policy, reports)
  print(if options.json { as_json(verdicts) } else { statement(verdicts) })
}

fn preview(options: Options, path: Path, policy: Policy, reports: [Report]) {
  books = books_file.parse(path, books_file.read(path, options.new))
  print(options.format(books.preview(policy, reports, options.rejudge)))
}

fn record(options: Options, path: Path, name: RunName, policy: Policy, reports: [Report]) {
  locked = books_file.lock(path, options.new)
  var books = books_file.parse(path, locked.saved)
  output = options.format(books.pay(name, policy, reports, options.rejudge))
  locked.save(path, books.to_json(), () => print(output))
}

fn run(options: Options) fails Failure {
  policy_json = contents(options.policy)
  policy = Policy.from_json(policy_json) catch e { fail invalid(options.policy.path(), "{e}") }
  reports = options.reports.map(file => {
    report_json = contents(file)
    Report.from_json(report_json) catch e { fail invalid(file.path(), "{e}") }
  })

  {
    books = options.books else return check(options, policy, reports)
    name = options.pay else return preview(options, books.path(), policy, reports)
    record(options, books.path(), name, policy, reports)
  } catch e {
    fail match e {
      InvalidReport(report) => invalid(options.reports[report.report].path(), "{report}")
      RefusedRun(refusal) => Failure {
        exit_code: invalid_input,
        message: refusal.text_for_command(),
      }
      Failure(failure) => failure
    }
  }
}

fn main() -> u8 {
  options = cli.read<Options>("expense-check") catch e { return cli.report(e) }
  run(options) catch failure {
    return io.report(failure.exit_code, "expense-check: {system.unquoted_line(failure.message)}")
  }

  0
}
