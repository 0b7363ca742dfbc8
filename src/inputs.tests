import server/scenarios { CommandResult, read_file, run_command, write_file }
import ./main { all_well, check_all, refusal, with_files }

test "Latin-1 is read, and other files are refused" with scenarios {
  with_files(() => {
    write_file("r.docx", "PK\u{3}\u{4}\u{0}")
    expect run_command("check r.docx tally")
      == refusal("r.docx: not plain text (save it as UTF-8 text or CSV)")
    expect run_command("check x.md tally") == refusal("x.md: no such file or folder")
    expect run_command("check r.md x.csv") == refusal("x.csv: no such file or folder")
    expect read_file("r.md.links") is none

    write_file("b.csv", concat(["Cargo,Wet\nCaf", [0xe9], ",7\nTea,1"]))
    expect run_command("check r.md b.csv --all").stdout.contains("(Café, Wet) is 7")
  })
}

pub fn not_read(path: Str) -> Text { "stalefig: {path} isn't read (save it as CSV)\n" }

test "an Excel file in a folder is named, and changes nothing else" with scenarios {
  with_files(() => {
    write_file("tally/damage.xlsx", "PK\u{3}\u{4}")
    expect run_command("check r.md tally")
      == CommandResult { ..all_well, stderr: not_read("tally/damage.xlsx") }
  })
}

test "each spreadsheet is read, has a twin that is, or is named once" with scenarios {
  with_files(() => {
    (stem, is_seen) =
      each(("b", true), ("b.old", true), ("~b", true), (".b", false), ("~$b", false))
    name = "{stem}.{each("xlsx", "XLS", "ods")}"
    (other, is_twin) = each(
      ("{stem}.csv", true),
      ("{stem}.TSV", true),
      ("{stem}2.csv", false),
      ("{stem}.xlsx.bak", false),
    )
    for file in [name, other, "folder.xlsx/c.txt"] { write_file("tally/{file}", "") }
    stderr = if is_seen and not is_twin { not_read("tally/{name}") } else { "" }
    expect run_command("check r.md tally ./tally") == CommandResult { ..all_well, stderr }
    expect run_command("relink r.md tally --at 1:13").stderr == stderr
    expect run_command(check_all) == all_well
  })
}
