// The command: it reads the arguments and the files, and chooses the exit code.
import cli
import io
import system
import ./framing
import ./groups { Groups }
import ./growth { Census }
import ./growth_text
import ./heap_file { Damage }
import ./owners { Limits }
import ./owners_text
import ./plain
import ./quick/quick
import ./report { Layout, Report }
import ./shop
import ./snapshot { Snapshot }
import ./stored { Stored }

// Shows which objects in a heap snapshot keep the most memory alive.
type Command =
  | report(snapshot: cli.File, ReportOptions)  // list the biggest holders, and a chain to each
  | owners(snapshot: cli.File, OwnersOptions)  // show who owns the memory, as a tree of groups
  | simulate(SimulateOptions)  // run a web shop that leaks, and save a snapshot of its heap

data ReportOptions {
  since: cli.File?,    // an earlier snapshot, to show growth by type
  only_type: Text?,    // list only the holders of this type, and their total
  top: Top = 10,       // how many holders and types to list
  fold: Bool,          // list only the first link of a list or a tree
  whole_chains: Bool,  // don't leave out the middle of a long chain
}

data OwnersOptions {
  since: cli.File?,   // an earlier snapshot, to show whose part grew
  only_type: Text?,   // count only the objects of this type
  top: Top = 20,      // how many groups to list
  depth: Depth = 12,  // how many levels of groups to list
}

data SimulateOptions {
  out: cli.File,                  // where to save the snapshot
  visits: shop.Visits = 100_000,  // how many visitors to serve first
  seed: Int = 1,                  // the same seed gives the same visitors
}

type Top = Int where it >= 1
type Depth = Int where it >= 1

Command is cli.Cli
ReportOptions is cli.Cli { only_type as "--type NAME", top as "-n --top" }
OwnersOptions is cli.Cli { only_type as "--type NAME", top as "-n --top" }
SimulateOptions is cli.Cli { out as "-o --out" }

// Ends the run with this exit code and message.
type Failure { exit_code: u8, message: Text }

const exit_damaged = 1
const exit_unreadable = 2
const exit_unwritable = 3

// What isn't a sound snapshot may not fit in memory, so a file is checked before it's read whole.
// A pipe can be read only once, so just its first bytes are.
fn read_checked(path: Path) -> List<u8> {
  if io.stat(path)?.kind != :file {
    var input = io.reader(path)
    framing.check_magic(edit input)
    return input.read_all()
  }

  // `io.read` copes with a file that's being rewritten.
  Stored.of(io.open(path)).check() catch io.Error { reason: :changed, .. } {}
  io.read(path)
}

fn load(path: Path) -> Snapshot {
  heap_file.decode(read_checked(path)) catch e {
    fail match e {
      io.Error(error) => unreadable(error)
      Damage(damage) => Failure {
        exit_code: exit_damaged,
        message: "\"{path.display()}\": {damage.message()}",
      }
    }
  }
}

// `--since` is read first, which may take a while, so a mistyped snapshot is caught before that.
fn refuse_if_missing(path: Path) {
  {
    // A pipe mustn't be opened yet. Opening what isn't there gives the reason.
    if io.stat(path) is none { _ = io.open(path) }
  } catch error {
    fail unreadable(error)
  }
}

fn unreadable(error: io.Error) -> Failure {
  Failure { exit_code: exit_unreadable, message: "{error}" }
}

fn census(file: cli.File) -> Census {
  quick.census(Stored.open(file.path())) catch _ { growth.census(load(file.path())) }
}

// Also returns the census, unless that isn't wanted and would take extra work.
fn examine(file: cli.File, layout: Layout, wants_census: Bool) -> (Report, Census) {
  quick.examine(Stored.open(file.path()), layout) catch _ {
    heap = load(file.path())
    types = if wants_census { growth.census(heap) } else { Census() }
    (plain.examine(heap, layout), types)
  }
}

fn print_report(file: cli.File, options: ReportOptions) {
  refuse_if_missing(file.path())

  // The earlier snapshot is reduced to its census first, so only one heap is in memory at a time.
  earlier = options.since.map(since => census(since))
  layout = Layout {
    top: options.top,
    fold: options.fold,
    whole_chains: options.whole_chains,
    only_type: options.only_type,
  }

  (findings, later) = examine(file, layout, wants_census: earlier is not none)
  changes = earlier.map(before => growth.compare(before, later))

  io.with_stdout(add => {
    findings.write(add)
    if changes is some(by_type) { add(growth_text.of(by_type, options.top)) }
  }) catch e {
    fail lost_output(e)
  }
}

fn print_owners(file: cli.File, options: OwnersOptions) {
  refuse_if_missing(file.path())

  // Each snapshot is reduced to its groups' members, so only one heap is in memory at a time.
  var known = Groups.new()
  earlier = options.since.map(since => known.count(load(since.path()), options.only_type)) else []
  later = known.count(load(file.path()), options.only_type)
  rows = owners.rows(known, earlier, later, Limits { top: options.top, depth: options.depth })

  io.with_stdout(
    add => owners_text.write(known, rows, has_growth: options.since is not none, add)
  ) catch e {
    fail lost_output(e)
  }
}

fn lost_output(error: io.Error) -> Failure {
  Failure { exit_code: exit_unwritable, message: "the report is incomplete: {error.text()}" }
}

fn simulate_shop(options: SimulateOptions) {
  io.save(options.out.path(), heap_file.encode(shop.run(options.visits, options.seed))) catch e {
    fail Failure { exit_code: exit_unwritable, message: "{e}" }
  }
}

fn run(command: Command) {
  match command {
    :report(file, options) => print_report(file, options)
    :owners(file, options) => print_owners(file, options)
    :simulate(options) => simulate_shop(options)
  }
}

fn main() -> u8 {
  command = cli.read<Command>("holders") catch e { return cli.report(e) }
  run(command) catch failure {
    return io.report(failure.exit_code, "holders: {system.unquoted_line(failure.message)}")
  }

  0
}
