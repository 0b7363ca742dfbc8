// Keeps a report's ledger in the file REPORT.links. Nothing else is ever written.
import io
import json
import ./inputs { Inputs, Unusable }
import ./ledger { Ledger }
import ./report { Position }

// The ledger as it was saved, a message for each sheet that couldn't be read, and the paths of the
// spreadsheets that were passed over.
pub data Refreshed { ledger: Ledger, problems: List<Text>, passed_over: List<Text> }

fn links_path(report_path: Path) -> Path { "{report_path}.links" }

fn decode(saved: [u8], path: Path) -> Ledger {
  state = json.decode_saved<Ledger>(saved) catch e { fail damaged(path, "{e}") }
  if not state.is_sound() { fail damaged(path, "its parts don't fit together") }
  state
}

fn damaged(path: Path, cause: Str) -> Unusable {
  Unusable {
    message: "{path.display()} is damaged ({cause}). Remove it to link every figure afresh",
  }
}

// Brings the saved ledger up to date, and links the figure at `relinked` afresh. The files are read
// during this run's turn at the ledger, so that two runs can't take it back to an older version of
// them.
pub fn refresh(files: Inputs, relinked: Position? = none) -> Refreshed {
  claim before io.update(target, _, _, _) { identical(target, links_path(files.report)) }

  // The ledger that's returned, to be listed, is the one that was encoded for saving.
  claim if succeeds {
    last json.encode<Ledger>(saved) returned _ and identical(saved, result.ledger)
  }

  path = links_path(files.report)
  var refreshed = Refreshed { ledger: Ledger.new(), problems: [], passed_over: [] }
  io.update(path, saved => {
    var state = if saved is some(bytes) { decode(bytes, path) } else { Ledger.new() }
    report_text = files.read_report()
    tallies = files.read_sheets()

    // Later on, a sheet that can't be read has vanished. At first, its name was likely mistyped.
    if saved is none and tallies.problems is [problem, ..] { fail Unusable { message: problem } }
    state.update(report_text, tallies.sheets)
    if relinked is some(position) and not state.relink(position) {
      fail Unusable {
        message: "no figure starts at {files.report.display()}:{position.line}:{position.column}",
      }
    }

    encoded = json.encode(state)
    refreshed = Refreshed {
      ledger: state,
      problems: tallies.problems,
      passed_over: tallies.passed_over,
    }

    encoded.into_bytes()
  }) catch io.Error(e) {
    fail Unusable { message: "{e.unquoted()}" }
  }

  refreshed
}
