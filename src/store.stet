// Keeps a report's ledger in the file REPORT.links. Nothing else is ever written.
import io
import json
import ./inputs { Inputs, Unusable }
import ./ledger { Ledger }

// The ledger as it was saved, and a message for each sheet that couldn't be read.
pub data Refreshed { ledger: Ledger, problems: List<Text> }

fn links_path(report: Path) -> Path { "{report}.links" }

fn decode(saved: [u8], path: Path) -> Ledger {
  json.decode_saved<Ledger>(saved) catch e {
    fail Unusable {
      message: "{path.display()} is damaged ({e}). Remove it to link every figure afresh",
    }
  }
}

// Brings the saved ledger up to date. The files are read during this run's turn at the ledger, so
// that two runs can't take it back to an older version of them.
pub fn refresh(files: Inputs) -> Refreshed {
  claim before io.update(target, _, _, _) { identical(target, links_path(files.report)) }

  path = links_path(files.report)
  var refreshed = Refreshed { ledger: Ledger.new(), problems: [] }
  io.update(path, saved => {
    var state = if saved is some(bytes) { decode(bytes, path) } else { Ledger.new() }
    report_text = files.read_report()
    tallies = files.read_sheets()

    // Later on, a sheet that can't be read has vanished. At first, its name was likely mistyped.
    if saved is none and tallies.problems is [problem, ..] { fail Unusable { message: problem } }
    state.update(report_text, tallies.sheets)
    encoded = json.encode(state)
    refreshed = Refreshed { ledger: state, problems: tallies.problems }
    encoded.into_bytes()
  }) catch io.Error(e) {
    fail Unusable { message: "{e.unquoted()}" }
  }

  refreshed
}
