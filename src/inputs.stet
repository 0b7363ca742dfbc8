// Reads the report and the tally sheets.
import csv
import io
import system
import ./given { Given, Unreadable }
import ./sheet { Sheet }

// Each of `sheets` is a file, or a folder of them.
pub data Inputs { report: Path, sheets: List<Path> }

// The sheets, a message for each one that couldn't be read, and the paths of the
// spreadsheets that were passed over in a folder.
pub data Tallies {
  sheets: List<Given> = [],
  problems: List<Text> = [],
  passed_over: List<Text> = [],
}

// A file that stops the work, and why.
pub data Unusable { message: Text }

// Bytes that aren't UTF-8 are taken as Latin-1, which is near enough to what Excel writes.
fn read_text(path: Path) -> Text {
  if io.stat(path)?.kind is some(kind) and kind is not :file { fail io.error(path, :not_file) }
  bytes = io.read(path)
  if bytes.has(0) {
    fail Unusable { message: "{path.display()}: not plain text (save it as UTF-8 text or CSV)" }
  }

  if bytes.utf8() is some(text) { return text.trim_prefix("\u{feff}") }
  var text = ""
  for byte in bytes { text.push_char(Char(byte)) }
  text
}

pub fn Inputs.read_report(self) -> Text {
  read_text(@report) catch io.Error(e) { fail Unusable { message: "{e.unquoted()}" } }
}

// Editors keep their locks and drafts under hidden names, or names that begin with ~.
pub fn is_sheet_name(name: Str) -> Bool {
  not name.starts_with(".") and not name.starts_with("~") and is_csv_name(name)
}

fn is_csv_name(name: Str) -> Bool { name.lower_ascii().cut_last('.').1 is some("csv" | "tsv") }

pub fn is_workbook_name(name: Str) -> Bool {
  not name.starts_with(".")
    and not name.starts_with("~$")
    and name.lower_ascii().cut_last('.').1 is some("xlsx" | "xls" | "ods")
}

pub fn is_folder(path: Path) -> Bool { io.stat(path)?.kind == :folder }

// Returns the files that an argument stands for.
pub fn expand(path: Path) -> List<Path> {
  if not is_folder(path) { return [path] }
  io.list_names(path).filter(name => is_sheet_name(name)).map<Path>(name => "{path}/{name}")
}

// Returns a folder's Excel and OpenDocument files, apart from those that are there as CSV too.
pub fn workbooks_in(path: Path) -> List<Path> {
  if not is_folder(path) { return [] }
  names = io.list_names(path)
  exported = Set.of(names.filter(name => is_csv_name(name)).map(name => copy name.cut_last('.').0))
  var found = List<Path>()
  for name in names {
    if not is_workbook_name(name) or exported.has(name.cut_last('.').0) { continue }

    // One that can't be looked at isn't read either.
    file: Path = "{path}/{name}"
    if not (is_folder(file) catch _ { false }) { found.push(file) }
  }

  found
}

pub fn name_passed_over(paths: [Text]) {
  for path in paths {
    Log.line("stalefig: {system.unquoted_line(path)} isn't read (save it as CSV)")
  }
}

pub fn file_name(path: Path) -> Text { path.name()?.bytes.utf8_lossy() else path.display() }

// Says why a sheet is out of reach. A failing disk says nothing about the sheet, so that fails.
fn explain(e: io.Error) -> Text {
  if e.reason is not :missing | :denied | :not_file | :not_folder { fail e }
  "{e.unquoted()}"
}

fn Tallies.note_unreadable(edit self, path: Path, report_path: Str, problem: Text) {
  found = some(location(io.real_path(path), report_path)) catch e {
    _ = explain(e)
    none
  }

  @sheets.push(:unreadable(Unreadable { name: file_name(path), location: found }))
  @problems.push(problem)
}

// Returns the way to a file from the report's folder, which stays the same if the job is moved.
fn location(file_path: Str, report_path: Str) -> Text {
  (from, to) = (report_path.cut_last('/').0.split('/').list(), file_path.split('/').list())
  var shared = 0
  while shared < from.size and to.get(shared) == from[shared] { shared += 1 }
  "../".repeat(from.size - shared) + to[shared..].join("/")
}

expect location("/job/a.csv", "/job/r.md") == "a.csv"
expect location("/job/tally/a.csv", "/job/text/r.md") == "../tally/a.csv"

fn read_sheet(path: Path, name: Str, report_path: Str) -> Sheet {
  Sheet {
    ..sheet.parse(name, read_text(path)),
    location: location(io.real_path(path), report_path),
  }
}

// Returns the files that an argument stands for, and notes those that are passed over. `seen` has
// the devices and inodes of what has been looked at.
fn Tallies.look_in(edit self, argument: Path, edit seen: Set<(Int, Int)>) -> List<Path> {
  if io.stat(argument) is some(stat)
      and stat.kind is :folder
      and seen.add((stat.device, stat.inode)) {
    @passed_over += workbooks_in(argument).map(path => path.display())
  }

  expand(argument)
}

pub fn Inputs.read_sheets(self) -> Tallies {
  var tallies = Tallies {}, files = List<Path>(), seen = Set<(Int, Int)>()
  report_path = io.real_path(@report)
  for argument in @sheets {
    paths = tallies.look_in(argument, edit seen) catch e {
      tallies.note_unreadable(argument, report_path, explain(e))
      continue
    }

    for path in paths {
      stat = io.stat(path) catch e {
        tallies.note_unreadable(path, report_path, explain(e))
        continue
      }

      is_repeat = stat is some(file) and not seen.add((file.device, file.inode))
      if not is_repeat { files.push(path) }
    }
  }

  // A sheet is listed by its file's name, unless another has that too.
  names = files.map(path => file_name(path))
  for at, path in files {
    name = if names.count(other => other == names[at]) > 1 { path.display() } else { names[at] }
    tally = read_sheet(path, name, report_path) catch e {
      problem = match e {
        io.Error(cause) => explain(cause)
        Unusable(cause) => cause.message
        csv.ParseError(cause) => "{path.display()}: {cause}"
      }

      tallies.note_unreadable(path, report_path, problem)
      continue
    }

    tallies.sheets.push(:sheet(tally))
  }

  tallies
}
