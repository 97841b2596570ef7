// The command: it reads the arguments and the files, and chooses the exit code.
import cli
import io
import system
import ./heap_file
import ./report { Report }
import ./snapshot { Snapshot }

// Shows which objects in a heap snapshot keep the most memory alive.
type Command =
  | report(snapshot: cli.File, ReportOptions)  // list the biggest holders, and a chain to each

data ReportOptions {
  top: Top = 10,       // how many holders to list
  whole_chains: Bool,  // don't leave out the middle of a long chain
}

type Top = Int where it >= 1

Command is cli.Cli
ReportOptions is cli.Cli { top as "-n --top" }

// Ends the run with this exit code and message.
type Failure { exit_code: u8, message: Text }

const exit_damaged = 1
const exit_unreadable = 2
const exit_unwritable = 3

fn load(file: cli.File) -> Snapshot {
  bytes = io.read(file.path()) catch e {
    fail Failure { exit_code: exit_unreadable, message: "{e}" }
  }

  heap_file.decode(bytes) catch damage {
    fail Failure { exit_code: exit_damaged, message: "\"{file.text()}\": {damage.message()}" }
  }
}

fn print_report(file: cli.File, options: ReportOptions) {
  findings = Report.of(load(file))
  io.with_stdout(add => findings.write(options.top, options.whole_chains, add)) catch e {
    fail Failure { exit_code: exit_unwritable, message: "the report is incomplete: {e.text()}" }
  }
}

fn run(command: Command) {
  match command {
    :report(file, options) => print_report(file, options)
  }
}

fn main() -> u8 {
  command = cli.read<Command>("holders") catch e { return cli.report(e) }
  run(command) catch failure {
    return io.report(failure.exit_code, "holders: {system.unquoted_line(failure.message)}")
  }

  0
}
