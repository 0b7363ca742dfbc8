// Takes a sheet away and brings it back, and compares each answer with a job where it never left.
import server/scenarios { CommandResult, remove_file, run_command, write_file }
import ./given { Given, Unreadable }
import ./helpers { expect_steady, full_listing, see_statuses, sheet_of }
import ./ledger { Ledger }
import ./main { check_all, check_folder, corrected_tally, sample_tally, stale_listing, with_files }
import ./sheet { Sheet }

// A sheet's two versions, and a report on the first.
data Job { first: Text, corrected: Text, report: Text }

// Each of these is only read right by what's remembered of the version before.
const jobs: List<Job> = [
  Job {
    first: "Hold;Net (t) / 1;412,500 / 2;96,300",
    corrected: "Hold;Net (t) / 1;412,700 / 2;96,300",
    report: "Hold 1 gave 412.5 t. In all there were 508.8 t.",
  },
  Job {
    first: "Hold,Net / 1,12.5 t / 2,480",
    corrected: "Hold,Net / 1,12600 kg / 2,480",
    report: "Hold 2 gave 480 t. In all there were 492.5 t.",
  },
  Job {
    first: "Hold,Bags / 1,511 / 1,622 / 1,733 / 2,844",
    corrected: "Hold,Bags / 1,511 / 1,625 / 1,733 / 2,844",
    report: "Hold 1 had a lift of 622 bags. Hold 1 gave 1,866 bags.",
  },
  Job {
    first: "Hold,Bags,Wet / 1,511,12 / 2,622,7 / 3,733,9",
    corrected: "Hold,Bags,Soaked / 1,511,15 / 2,622,7 / 3,733,9",
    report: "Hold 1 had 12 wet bags. Hold 3 gave 733 bags.",
  },
  Job {
    first: "Hold,Bags / 1,511 / 2,622 / ,1133",
    corrected: "Hold,Bags / 1,515 / 2,622 / ,1133",
    report: "In all 1,133 bags were landed. Hold 2 gave 622 bags.",
  },
  Job {
    first: "Hold,Cargo,Bags / 1,Rice,511 / 2,Tea,622 / 3,Salt,733",
    corrected: "Hold,Cargo,Bags / 1,Oil,515 / 2,Tea,622",
    report: "Hold 1 gave 511 bags. Hold 3 gave 733 bags.",
  },
]

type Absence = emptied | header_only | title_only | missing | unreadable

// What else is in the folder meanwhile. It stays there when the sheet is back.
type Neighbour = old_copy | renamed_copy | some_rows

fn sheet_at(path: Str, lines: Str) -> Given {
  :sheet(Sheet { ..sheet_of(lines, path), location: path })
}

fn unreadable_at(path: Str) -> Given { :unreadable(Unreadable { name: path, location: path }) }

// Returns the sheet as it's read during an absence.
fn Absence.sheets(self, lines: Str) -> List<Given> {
  header = lines.cut_text(" / ").0
  match self {
    :emptied => [sheet_at("a.csv", "")]
    :header_only => [sheet_at("a.csv", header)]
    :title_only => [sheet_at("a.csv", "Vessel:,MV Star / {header}")]
    :missing => []
    :unreadable => [unreadable_at("a.csv")]
  }
}

fn Neighbour.sheet(self, lines: Str) -> Given {
  match self {
    :old_copy => sheet_at("old.csv", lines)
    :renamed_copy => sheet_at("older.csv", lines)
    :some_rows => {
      all = lines.split_text(" / ")
      sheet_at("b.csv", "{all[0]} / {all[all.size - 1]}")
    }
  }
}

// Returns the listing, after making sure that a restart and a second look would change nothing.
fn look(edit state: Ledger, text: Str, sheets: List<Given>) -> Text {
  state.update(text, sheets)
  expect_steady(edit state, text, sheets)
  expect state.book.is_sound()
  full_listing(state)
}

// The report may be edited while the sheet is away, and the sheet may be corrected before it's
// back.
data Trip { absences: [Absence?; 3], is_report_edited: Bool, is_corrected: Bool }

test "a sheet that's back gives the answers that it would have if it had never left" (
  trips: [Trip; 2],
) {
  job = each(jobs)
  var travelled = Ledger.new(), stayed = Ledger.new(), lines = job.first[..], text = copy job.report
  _ = look(edit travelled, text, [sheet_at("a.csv", lines)])
  expect not look(edit stayed, text, [sheet_at("a.csv", lines)]).contains("no source")
  for trip in trips {
    for absence in trip.absences.filter_map(absence => absence) {
      if trip.is_report_edited { text.add("\n\nIt rained for 41 hours.") }
      _ = look(edit travelled, text, absence.sheets(lines))
      _ = look(edit stayed, text, [sheet_at("a.csv", lines)])
    }

    if trip.is_corrected { lines = job.corrected }
    back = [sheet_at("a.csv", lines)]
    expect look(edit travelled, text, back) == look(edit stayed, text, back)
  }
}

test "and so it does whatever has taken its place meanwhile" (
  saves: [(Absence, Neighbour?); 3],
  is_seen: [Bool; 3],
  keeps_neighbour: Bool,
  is_corrected: Bool,
) {
  job = each(jobs)
  var travelled = Ledger.new(), stayed = Ledger.new(), others = List<Given>()
  _ = look(edit travelled, job.report, [sheet_at("a.csv", job.first)])
  _ = look(edit stayed, job.report, [sheet_at("a.csv", job.first)])
  for at, (absence, neighbour) in saves {
    if at > 0 and not is_seen[at] { continue }
    others = [neighbour].filter_map(kind => kind?.sheet(job.first))
    _ = look(edit travelled, job.report, absence.sheets(job.first) + others)
  }

  back = [sheet_at("a.csv", if is_corrected { job.corrected } else { job.first })]
  expected = look(edit stayed, job.report, back)
  expect look(edit travelled, job.report, if keeps_neighbour { others + back } else { back })
    == expected
}

const holds = "Hold,Bags / 1,511 / 2,622 / 3,733"

test "a row that only the stand-in has had stays with it, and goes along if it's renamed back" {
  text = "Hold 1 gave 511 bags. Hold 4 gave 844 bags."
  var state = Ledger.new()
  _ = look(edit state, text, [sheet_at("a.csv", holds)])
  _ = look(edit state, text, [sheet_at("b.csv", "{holds} / 4,844")])
  (sheets, source) = each<(List<Given>, Str)>(
    ([sheet_at("a.csv", holds), sheet_at("b.csv", "{holds} / 4,845")], "b.csv B5"),
    ([sheet_at("a.csv", "{holds} / 4,845")], "a.csv B5"),
  )
  listed = look(edit state, text, sheets)
  expect listed.contains("ok: 511\n    a.csv B2")
  expect listed.contains("844 should be 845\n    {source}")
}

test "a row that's deleted as a copy is made hasn't moved, but one that's cut out has" {
  text = "Hold 3 gave 733 bags."
  var state = Ledger.new()
  _ = look(edit state, text, [sheet_at("a.csv", holds)])
  (own, other, found) = each(
    ("Hold,Bags / 1,515 / 2,622", holds, "a.csv (Hold 3, Bags) is gone"),
    ("Hold,Bags / 1,511", "Hold,Bags / 2,622 / 3,733", "b.csv B3"),
    ("Hold,Bags / 4,844", holds, "b.csv B4"),
  )
  expect look(edit state, text, [sheet_at("a.csv", own), sheet_at("b.csv", other)]).contains(found)
}

test "a row that has moved twice goes back to the first sheet that has it" {
  (text, header) = ("Hold 1 gave 511 bags.", "Hold,Bags / 9,1")
  var state = Ledger.new()
  for (counts, found) in [
    (["511", "", ""], "a.csv"),
    (["", "511", ""], "b.csv"),
    (["", "", "511"], "c.csv"),
    (["", "512", "511"], "b.csv"),
    (["513", "512", "511"], "a.csv"),
    (["513", "", "511"], "a.csv"),
    (["513", "511", "511"], "a.csv"),
  ] {
    sheets = List.filled_by(3, at => {
      sheet_at(
        "{["a", "b", "c"][at]}.csv",
        if counts[at] == "" { header } else { "{header} / 1,{counts[at]}" },
      )
    })

    expect look(edit state, text, sheets).contains("{found} B3")
  }
}

// A file has some of these rows, or it isn't given or can't be read.
type File = rows([Bool; 4], has_wet: Bool) | absent | broken

test "however files come and go, ids stay unique and no linked source is lost" (
  saves: [([File; 3], Bool); 6],
) {
  lines = ["1,Day,511", "1,Night,622", "2,Day,733", ",,1866"]
  quotes = ["Hold 1 gave 1,133 bags.", "Hold 2 gave 733 bags.", "In all 1,866 bags were landed."]
  var state = Ledger.new(), quoted = 1
  for (files, quotes_more) in saves {
    if quotes_more and quoted < quotes.size { quoted += 1 }
    var sheets = List<Given>()
    for at, file in files {
      path = "{at}.csv"
      match file {
        :rows(kept, has_wet) => {
          body = [0, 1, 2, 3].filter(line => kept[line]).map(line => " / {lines[line]}").join("")
          sheets.push(sheet_at(path, "Hold,Shift,Bags{if has_wet { ",Wet" } else { "" }}{body}"))
        }
        :absent => {}
        :broken => sheets.push(unreadable_at(path))
      }
    }

    expect not look(edit state, quotes[..quoted].join(" "), sheets).contains("without its column")
    ids = state.book.sheets.flat_map(tally => [tally.id] + tally.rows.map(row => row.id))
    expect Set.of(ids).size == ids.size and not ids.has(0)
  }
}

test "a sheet that's emptied and comes back under another name is read as it was" {
  job = each(jobs[..2])
  var state = Ledger.new()
  for sheets in [[sheet_at("a.csv", job.first)], [sheet_at("a.csv", "")]] {
    _ = look(edit state, job.report, sheets)
  }

  expect look(edit state, job.report, [sheet_at("b.csv", job.first)]).count(": ok: ") == 2
}

test "a sheet with decimal commas reads the same after it has been seen empty" {
  (text, weights) = ("Hold 1 gave 412.5 t.", "Hold;Net (t)\n1;412,500\n2;96,300")
  var ledger = Ledger.new()
  expect see_statuses(edit ledger, text, weights) == "current"
  expect see_statuses(edit ledger, text, "") == "vanished"
  expect see_statuses(edit ledger, text, weights) == "current"
}

test "a sheet that's removed or broken has vanished, until it's back" with scenarios {
  with_files(() => {
    _ = run_command(check_all)
    if each(true, false) { remove_file("tally/a.csv") } else { write_file("tally/a.csv", "\"Hold") }
    result = run_command(check_all)
    expect result.exit_code == 1 and result.stdout.contains("Can't read tally/a.csv: ")
    expect result.stdout.ends_with("2 figures: 2 source vanished.\n")
    write_file("tally/a.csv", corrected_tally)
    expect run_command(check_all).stdout == stale_listing
  })
}

test "links go back to a sheet that was renamed or emptied" with scenarios {
  with_files(() => {
    write_file("r.md", "Hold 1 gave 4,210 bags.\n\nTank 1 gave 412.5 t.\n")
    write_file("tally.csv", "Hold,Bags\n1,4210\n2,5120\n3,870\n")
    write_file("w.csv", "Tank;Net (t)\n1;412,500\n2;96,300\n")
    expect run_command("check r.md tally.csv w.csv --all") == CommandResult {
      stdout: """
        Hold 1 gave 4,210 bags.
          r.md:1:13: ok: 4,210
            tally.csv B2 (Hold 1, Bags) is 4210

        Tank 1 gave 412.5 t.
          r.md:3:13: ok: 412.5 t
            w.csv B2 (Tank 1, Net (t)) is 412,500

        2 figures: 2 ok.

        """,
    }

    write_file("tally-old.csv", "Hold,Bags\n1,4210\n2,5120\n3,870\n")
    write_file("w.csv", "")
    expect run_command("check r.md tally-old.csv w.csv --all") == CommandResult {
      exit_code: 1,
      stdout: """
        Hold 1 gave 4,210 bags.
          r.md:1:13: ok: 4,210
            tally-old.csv B2 (Hold 1, Bags) is 4210

        Tank 1 gave 412.5 t.
          r.md:3:13: source vanished: 412.5 t
            w.csv (Tank 1, Net (t)) is gone

        2 figures: 1 ok, 1 source vanished.

        """,
    }

    write_file("tally.csv", "Hold,Bags\n1,4190\n2,5120\n3,870\n")
    write_file("w.csv", "Tank;Net (t)\n1;412,500\n2;96,300\n")
    expect run_command("check r.md tally.csv tally-old.csv w.csv --all") == CommandResult {
      exit_code: 1,
      stdout: """
        Hold 1 gave 4,210 bags.
          r.md:1:13: stale: 4,210 should be 4,190
            tally.csv B2 (Hold 1, Bags) is 4190

        Tank 1 gave 412.5 t.
          r.md:3:13: ok: 412.5 t
            w.csv B2 (Tank 1, Net (t)) is 412,500

        2 figures: 1 ok, 1 stale.

        """,
    }
  })
}

test "a sheet that's given but can't be read hasn't been renamed" with scenarios {
  with_files(() => {
    _ = run_command(check_all)
    write_file("other/b.csv", sample_tally)
    if each(true, false) { remove_file("tally/a.csv") } else { write_file("tally/a.csv", "\"Hold") }
    sheets = "{each("tally/a.csv", "./other/../tally/a.csv")} other"
    expect run_command("check r.md {sheets}").stdout.ends_with("2 figures: 2 source vanished.\n")
    write_file("tally/a.csv", corrected_tally)
    expect run_command("check r.md {sheets}").stdout == stale_listing
  })
}

test "a link goes back with its row to the sheet that it was cut from" with scenarios {
  with_files(() => {
    _ = check_folder([("r.md", "Hold 1 had 12 wet bags."), ("s/a.csv", "Hold,Wet\n1,12\n2,5")])
    moved = check_folder([("s/a.csv", "Hold,Wet\n2,5"), ("s/b.csv", "Hold,Wet\n1,12\n2,9")])
    expect moved.stdout.contains("b.csv B2 (Hold 1, Wet) is 12")
    back = check_folder([("s/a.csv", "Hold,Wet\n1,15\n2,5")])
    expect back.stdout.contains("12 should be 15\n    a.csv B2")
  })
}
