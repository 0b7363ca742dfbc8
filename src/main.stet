// stalefig: flags the figures in a report whose sources in the tally sheets have changed.
import cli
import io
import sockets
import system
import tasks
import ./alarm { Place }
import ./inputs { Inputs, Unusable }
import ./listing
import ./report { Position }
import ./store
import ./watch

// The only file that's ever written is a report's links.
claim never uses files except [files.read, io.update]
claim never uses io.update except [store.refresh]

// Links the figures in a report (text or Markdown) to the cells and totals of tally sheets
// (CSV files, or folders of them), and lists the sentences that have gone out of date.
type Command =
  // keep watching, and print what's new whenever a file is saved
  | watch(report: cli.File, sheets: Sheets)
  // look once, and exit with 1 if anything is outdated
  | check(report: cli.File, sheets: Sheets, Check)
  // drop one figure's link, and link it again by the sheets as they are now
  | relink(report: cli.File, sheets: Sheets, Relink)

type Sheets = List<cli.File> where it.size > 0

data Check {
  all: Bool,  // list every figure with its source
}

data Relink {
  at: Text,  // where the figure starts, as it's listed
}

Command is cli.Cli
Relink is cli.Cli { at as "--at LINE:COLUMN" }

fn inputs_of(report: cli.File, sheets: [cli.File]) -> Inputs {
  Inputs { report: report.path(), sheets: sheets.map(file => file.path()) }
}

fn check(files: Inputs, options: Check) -> u8 {
  // Every figure that's flagged or uncertain is printed, with the reading that it was given.
  claim if succeeds {
    any store.refresh(asked, relinked) returned refreshed {
      identical(asked, files)
        and relinked is none
        and io.printed() is some(out)
        and listing.lists_warnings(out, refreshed.ledger, files.report.display())
    }
  }

  // It gives 1 if a figure is flagged or a sheet can't be read, and otherwise 0.
  claim if succeeds {
    last store.refresh returned refreshed
      and result
        == if listing.has_outdated(refreshed.ledger) or refreshed.problems.size > 0 { 1 } else { 0 }
  }

  claim store.refresh.calls.size <= 1

  refreshed = store.refresh(files)
  inputs.name_passed_over(refreshed.passed_over)
  all = listing.findings(refreshed.ledger)
  shown = all.filter(finding => options.all or finding.needs_attention())
  io.write_stdout(
    listing.page(refreshed.ledger, files.report.display(), all, shown, refreshed.problems)
  )
  is_clean = refreshed.problems.is_empty() and not all.any(finding => finding.status.is_outdated)
  if is_clean { 0 } else { 1 }
}

fn parse_position(text: Str) -> Position? {
  (line, column) = text.cut(':')
  Position { line: try Size.of(try line.to_int()), column: try Size.of(try column?.to_int()) }
}

fn relink(files: Inputs, options: Relink) -> u8 {
  position = parse_position(options.at)
    else return cli.report(cli.invalid("stalefig", "--at takes LINE:COLUMN, such as 12:5"))
  refreshed = store.refresh(files, position)
  inputs.name_passed_over(refreshed.passed_over)
  shown = listing.findings(refreshed.ledger).filter(finding => finding.position == position)
  body = listing.write(refreshed.ledger, files.report.display(), shown)
  io.write_stdout(body + listing.problems(refreshed.problems))
  0
}

fn watch_until_stopped(report: cli.File, sheets: [cli.File]) -> u8 {
  places = ([report] + sheets).map(file => Place {
    path: file.path(),
    folder: "{file.setting().parent_folder()}",
  })

  (_, received) = sockets.until_signal([:int, :term, :hup], 5s, () => {
    // A signal also makes the file calls fail, which isn't worth reporting.
    watch.run(inputs_of(report, sheets), places) catch e {
      if not tasks.is_canceled() { fail e }
    }
  })

  if received is some(signal) { Signals.exit_with_signal(signal) }
  0
}

fn run(command: Command) -> u8 {
  claim if command is :check(_, _, _) { check called }

  match command {
    :watch(report, sheets) => watch_until_stopped(report, sheets)
    :check(report, sheets, options) => check(inputs_of(report, sheets), options)
    :relink(report, sheets, options) => relink(inputs_of(report, sheets), options)
  }
}

fn main() -> u8 {
  // The program exits with what `check` gave, or with 2 if it couldn't check.
  claim every check(_, _) returned code { result == code }
  claim if check failed _ { result == 2 }

  command = cli.read<Command>("stalefig") catch e { return cli.report(e) }
  run(command) catch e {
    message = match e {
      Unusable(cause) => cause.message
      io.Error(cause) => "{cause.unquoted()}"
    }

    io.report(2, "stalefig: {system.unquoted_line(message)}")
  }
}
