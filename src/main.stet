// origin-check BILL RULES
import cli
import io
import system
import ./answer { Answer }
import ./bill_file { read_bill }
import ./judgment { judge }
import ./mistake { Mistake }
import ./report { report }
import ./rules_file { read_agreement }
import ./text_file { decode }

// Explains whether a product qualifies for a lower tariff. Exits with 0 if it does, 1 if it
// doesn't, 3 if that's undetermined, and 2 for an error.
data Options {
  bill: cli.File,  // the bill of materials, as CSV with the columns level, name, code, origin, cost
  rules: cli.File,  // lines such as "members: DE, FR" and "8712: shift 4 or foreign <= 40%"
}

Options is cli.Cli { bill as "BILL", rules as "RULES" }

type Failure { message: Text }

const failure_exit_code: u8 = 2

table exit_code(originates: Answer) -> u8 {
  :yes     => 0
  :no      => 1
  :unknown => 3
}

fn read_file<T: Owned>(file: cli.File, parse: fn(Str) -> T fails Mistake) -> T {
  contents = io.read(file.path()) catch e { fail Failure { message: "{e.unquoted()}" } }
  parse(decode(contents)) catch mistake {
    place = if mistake.line is some(line) { "{file.text()}:{line}" } else { "{file.text()}" }
    fail Failure { message: "{place}: {mistake.message}" }
  }
}

fn run(options: Options) -> Answer {
  product = read_file(options.bill, read_bill)
  agreement = read_file(options.rules, read_agreement)
  judgment = judge(product, agreement)
  io.with_stdout(printer => printer(report(judgment, agreement))) catch e {
    fail Failure { message: "the output is incomplete: {e.text()}" }
  }

  judgment.originates()
}

fn main() -> u8 {
  options = cli.read<Options>("origin-check") catch e { return cli.report(e) }
  verdict = run(options) catch failure {
    return io.report(failure_exit_code, "origin-check: {system.unquoted_line(failure.message)}")
  }

  exit_code(verdict)
}
