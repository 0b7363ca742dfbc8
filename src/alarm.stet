// Waits until the report or a sheet has been saved.
//
// inotify watches each file's folder, since editors save by renaming a new file over the old one,
// and the file itself, which may be a link to somewhere else. It hears nothing of what other
// machines do to a network share, so the files' sizes and times are compared now and then as well.
import io
import system
import tasks
import unix { Change, Watch, Watcher }
import ./inputs

const poll_interval = 2s

// A save is over when its files have been quiet for this long, or longer if one is still open.
const quiet_time = 150ms
const quiet_time_while_open = 2s

// A file that's written without a pause is read anyway after this long.
const longest_save = 5s

// A file or a folder of sheets, and the folder that it's in.
pub data Place { path: Path, folder: Path }

pub unique type Alarm {
  places: List<Place>,
  stats: List<io.Stat?>,
  // It's none if the user has run out of inotify instances. That leaves the polling.
  watcher: Watcher?,
  // The entries that matter in the watched folders, by each watch's id.
  names: Set<(Int, Text)> = Set(),
  sheet_folders: Set<Int> = Set(),
}

// What can't be reached counts as missing here. Whoever reads it says why.
fn files_at(place: Place) -> List<Path> {
  (inputs.expand(place.path) + inputs.workbooks_in(place.path)) catch _ { [] }
}

fn stats_of(places: [Place]) -> List<io.Stat?> {
  places.flat_map(place => files_at(place).map(path => io.stat(path) catch _ { none }))
}

// Set it before the files are read, so that no save can come unnoticed between the two.
pub fn Alarm.set(places: [Place]) -> Alarm {
  stats = stats_of(places)
  :ok(watcher) = Watch.open() else return Alarm { places, stats, watcher: none }
  var names = Set<(Int, Text)>(), sheet_folders = Set<Int>()
  for place in places {
    if Watch.add(watcher, place.folder) is :ok(id) { names.add((id, inputs.file_name(place.path))) }
    if Watch.add(watcher, place.path) is :ok(id) { sheet_folders.add(id) }
  }

  Alarm { places, stats, watcher, names, sheet_folders }
}

fn Alarm.matters(self, change: Change) -> Bool {
  name = change.name.utf8_lossy()
  name == ""
    or @names.has((change.id, name))
    or @sheet_folders.has(change.id)
      and (inputs.is_sheet_name(name) or inputs.is_workbook_name(name))
}

// Returns the next changes that matter, or nothing if there are none in time.
fn Alarm.next_changes(self, limit: Duration) -> List<Change> {
  deadline = Clock.monotonic() + limit
  while @watcher is some(watcher) and Clock.monotonic() < deadline {
    :ok(changes) =
      tasks.limit_waits(deadline - Clock.monotonic(), () => Watch.read(watcher)) else break
    relevant = changes.filter(change => @matters(change))
    if not relevant.is_empty() { return relevant }
  }

  if Clock.monotonic() < deadline { _ = tasks.sleep(deadline - Clock.monotonic()) }
  []
}

// Waits out a save that has begun with these changes, so that half a file isn't read.
fn Alarm.settle(self, take changes: List<Change>) {
  deadline = Clock.monotonic() + longest_save
  var open_files = Set<(Int, List<u8>)>()
  while not changes.is_empty() and Clock.monotonic() < deadline {
    for change in changes {
      if change.kind is :written {
        open_files.add((change.id, change.name))
      } else if change.kind is not :metadata_changed {
        open_files.swap_remove((change.id, change.name))
      }
    }

    changes = @next_changes(if open_files.is_empty() { quiet_time } else { quiet_time_while_open })
  }
}

// Returns after a save, or when the task is canceled. With `is_retry`, it waits for only one poll.
pub fn Alarm.wait(self, is_retry: Bool) {
  while not tasks.is_canceled() {
    changes = @next_changes(poll_interval)
    if not changes.is_empty() { return @settle(changes) }
    if is_retry or stats_of(@places) != @stats { return }
  }
}
