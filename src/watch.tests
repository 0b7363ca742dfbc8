import server/scenarios {
  HostProcess, becomes_true, consistently, remove_file, run_command, start_command, write_file,
}
import ./inputs { not_read }
import ./main {
  all_well, check_all, corrected_tally, refusal, sample_report, sample_tally, stale_listing,
  with_files,
}

fn start_watching(sheets: Str) -> HostProcess {
  watcher = start_command("watch r.md {sheets}")
  expect becomes_true(1s, () => watcher.stdout() != "")
  watcher
}

// Waits for less than a poll takes, so it has to have been told of the save.
fn expect_news(watcher: HostProcess, text: Str) {
  expect becomes_true(1s, () => watcher.stdout().ends_with("-----\n{text}"))
}

test "the watcher reports each save that matters, and no other" with scenarios {
  with_files(() => {
    watcher = start_watching(each("tally", "tally/a.csv"))
    write_file("tally/a.csv", sample_tally.replace("12437", "12440"))
    write_file("r.md", "Survey\n\n{sample_report}")
    expect consistently(10s, () => watcher.stdout() == all_well.stdout)

    write_file("r.md", sample_report)
    write_file("tally/a.csv", corrected_tally)
    expect_news(watcher, stale_listing)
    write_file("r.md", sample_report.replace("12.4", "12.9"))
    expect_news(watcher, """
      Hold 1 gave 12.9 t.
        r.md:1:13: ok: 12.9 t
          a.csv B3 (Hold 1, Net (kg)) is 12870

      2 figures: 2 ok.

      """)
    watcher.signal(:term)
    expect watcher.wait_for_exit(1s) == 143 and watcher.stderr() == ""
  })
}

test "the watcher outlasts a missing report, and a kill loses no link" with scenarios {
  with_files(() => {
    watcher = start_watching("tally")
    remove_file("r.md")
    expect_news(watcher, "Still watching, but can't check: r.md: no such file or folder\n")
    expect consistently(10s, () => watcher.stdout().count("Still") == 1)
    write_file("r.md", sample_report)
    expect_news(watcher, all_well.stdout)

    watcher.signal(:kill)
    write_file("tally/a.csv", corrected_tally)
    expect start_watching("tally").stdout() == stale_listing
  })
}

test "two watchers and a check share the links" with scenarios {
  with_files(() => {
    watchers = [start_watching("tally"), start_watching("tally")]
    write_file("tally/a.csv", corrected_tally)
    expect run_command(check_all).stdout == stale_listing
    for watcher in watchers { expect_news(watcher, stale_listing) }
  })
}

test "the watcher doesn't start without its report" with scenarios {
  with_files(() => {
    expect run_command("watch x.md tally") == refusal("x.md: no such file or folder")
  })
}

test "the watcher names each spreadsheet once, even one that comes later" with scenarios {
  with_files(() => {
    write_file("tally/b.xlsx", "")
    watcher = start_watching("tally")
    write_file("tally/c.ods", "")
    both = not_read("tally/b.xlsx") + not_read("tally/c.ods")
    expect becomes_true(1s, () => watcher.stderr() == both)
    expect watcher.stdout() == all_well.stdout

    write_file("tally/b.xlsx", "PK")
    write_file("tally/a.csv", corrected_tally)
    expect_news(watcher, stale_listing)
    expect consistently(10s, () => watcher.stderr() == both)
  })
}
