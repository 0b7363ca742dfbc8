// Runs the real main on a simulated machine. Other modules' tests do so by the helpers here.
import server/scenarios { CommandResult, check_concurrent, read_file, run_command, write_file }

pub const sample_report = "Hold 1 gave 12.4 t. In all, 7 bags were wet.\n"
pub const sample_tally = "Hold,Net (kg),Wet\n1,12437,3\n2,8200,4\n"
pub const corrected_tally = "Hold,Net (kg),Wet\n2,8200,4\n1,12870,3\n"
pub const check_all = "check r.md tally/a.csv"
pub const all_well = CommandResult { stdout: "2 figures: 2 ok.\n" }

pub const stale_listing = """
  Hold 1 gave 12.4 t.
    r.md:1:13: stale: 12.4 t should be 12.9 t
      a.csv B3 (Hold 1, Net (kg)) is 12870

  2 figures: 1 ok, 1 stale.

  """

pub fn with_files(scene: fn()) {
  scenarios.run(
    main,
    autostart: false,
    files: [("r.md", sample_report), ("tally/a.csv", sample_tally)],
    scene,
  )
}

pub fn refusal(message: Str) -> CommandResult {
  CommandResult { exit_code: 2, stderr: "stalefig: {message}\n" }
}

pub const three_holds = """
  Hold,Cargo,Bags,Wet,Torn,Net weight (kg)
  1,Rice,24874,12,31,1243700
  2,Maize,16370,4,9,818500
  3,Coffee,1605,5,7,96300
  """

pub fn expect_listing(text: Str, sheet_text: Str, exit_code: u8, stdout: Text) {
  write_file("r.md", text)
  write_file("t.csv", sheet_text)
  expect run_command("check r.md t.csv --all") == CommandResult { exit_code, stdout }
}

// Checks a report against the folder s, after writing these files.
pub fn check_folder(files: [(Str, Str)]) -> CommandResult {
  for (name, text) in files { write_file(name, text) }
  run_command("check r.md s --all")
}

test "a stale figure is listed until it's corrected, and no input is edited" with scenarios {
  with_files(() => {
    expect run_command(check_all) == all_well
    write_file("tally/a.csv", corrected_tally)
    for _ in 0..2 {
      expect run_command(check_all) == CommandResult { exit_code: 1, stdout: stale_listing }
    }

    expect read_file("r.md") == sample_report and read_file("tally/a.csv") == corrected_tally
    write_file("r.md", sample_report.replace("12.4", "12.9"))
    expect run_command(check_all) == all_well
  })
}

test "a hedged figure is rounded its own way, wherever its sentence and its row move"
    with scenarios {
  with_files(() => {
    expect_listing(
      "Hold 1 weighed about 12,400 kg.\n\nHold 2 weighed over 8.2 t.\n\nHold 3 weighed nearly 5.5 t.\n",
      "Hold,Net (kg)\n1,12437\n2,8260\n3,5410\n",
      0,
      """
        Hold 1 weighed about 12,400 kg.
          r.md:1:22: ok: 12,400 kg
            t.csv B2 (Hold 1, Net (kg)) is 12437

        Hold 2 weighed over 8.2 t.
          r.md:3:21: ok: 8.2 t
            t.csv B3 (Hold 2, Net (kg)) is 8260

        Hold 3 weighed nearly 5.5 t.
          r.md:5:23: ok: 5.5 t
            t.csv B4 (Hold 3, Net (kg)) is 5410

        3 figures: 3 ok.

        """,
    )

    expect_listing(
      "For hold 3, the scale showed nearly 5.5 t.\n\nHold 1 weighed about 12,400 kg.\n\nHold 2 weighed over 8.2 t.\n",
      "Hold,Net (kg)\n3,5501\n2,8299\n1,12450\n",
      1,
      """
        For hold 3, the scale showed nearly 5.5 t.
          r.md:1:37: stale: 5.5 t should be 5.6 t
            t.csv B2 (Hold 3, Net (kg)) is 5501

        Hold 1 weighed about 12,400 kg.
          r.md:3:22: stale: 12,400 kg should be 12,500 kg
            t.csv B4 (Hold 1, Net (kg)) is 12450

        Hold 2 weighed over 8.2 t.
          r.md:5:21: ok: 8.2 t
            t.csv B3 (Hold 2, Net (kg)) is 8299

        3 figures: 1 ok, 2 stale.

        """,
    )
  })
}

test "an uncertain figure is always listed, and fails the check once it's outdated" with scenarios {
  with_files(() => {
    write_file("r.md", "7 bags were wet.")
    write_file("tally/a.csv", "Hold,Wet\n1,7\n2,7")
    _ = run_command(check_all)
    (rows, exit_code, headline) = each<(Str, u8, Str)>(
      ("1,7\n2,7", 0, "uncertain: 7"),
      ("1,7\n2,8", 1, "maybe stale, uncertain: 7"),
      ("1,9\n2,8", 1, "stale, uncertain: 7 should be 9 or 8"),
      ("1,7", 1, "source vanished, uncertain: 7"),
    )
    write_file("tally/a.csv", "Hold,Wet\n{rows}")
    result = run_command(check_all)
    expect result.exit_code == exit_code and result.stdout.contains("r.md:1:1: {headline} (2")
  })
}

test "--all shows every link, and a sheet that's named twice counts once" with scenarios {
  with_files(() => {
    write_file("tally/.~lock.a.csv", sample_tally)
    write_file("tally/a.csv.bak", sample_tally)
    expect run_command("check r.md tally tally/a.csv --all").stdout == """
      Hold 1 gave 12.4 t.
        r.md:1:13: ok: 12.4 t
          a.csv B2 (Hold 1, Net (kg)) is 12437

      In all, 7 bags were wet.
        r.md:1:29: ok: 7
          a.csv (total of Wet) is 7

      2 figures: 2 ok.

      """
  })
}

test "relinking ends one figure's warning, and no other's" with scenarios {
  with_files(() => {
    _ = run_command(check_all)
    write_file("tally/a.csv", "Hold,Net (kg),Wet\n2,8200,4\n")
    expect run_command("relink r.md tally --at 1:14") == refusal("no figure starts at r.md:1:14")
    expect run_command("relink r.md tally --at {each("1", "a:b", "1:")}").exit_code == 2
    expect run_command("relink r.md tally --at 1:13")
      == CommandResult { stdout: "Hold 1 gave 12.4 t.\n  r.md:1:13: no source: 12.4 t\n\n" }
    expect run_command(check_all).stdout.ends_with("2 figures: 1 no source, 1 stale.\n")
  })
}

test "relinking settles an uncertain figure by the sheet as it is now" with scenarios {
  with_files(() => {
    write_file("r.md", "A further 7 bags were torn.\n")
    write_file("t.csv", "Hold,Torn\n1,7\n2,7\n3,4\n")
    expect run_command("check r.md t.csv") == CommandResult {
      stdout: """
        A further 7 bags were torn.
          r.md:1:11: uncertain: 7 (2 equally likely sources)
            t.csv B2 (Hold 1, Torn) is 7
            t.csv B3 (Hold 2, Torn) is 7

        1 figure: 1 ok (1 uncertain).

        """,
    }

    write_file("t.csv", "Hold,Torn\n1,7\n2,9\n3,4\n")
    expect run_command("check r.md t.csv") == CommandResult {
      exit_code: 1,
      stdout: """
        A further 7 bags were torn.
          r.md:1:11: maybe stale, uncertain: 7 (2 equally likely sources)
            t.csv B2 (Hold 1, Torn) is 7
            t.csv B3 (Hold 2, Torn) is 9, which gives 9

        1 figure: 1 maybe stale (1 uncertain).

        """,
    }

    expect run_command("relink r.md t.csv --at 1:11") == CommandResult {
      stdout: """
        A further 7 bags were torn.
          r.md:1:11: ok: 7
            t.csv B2 (Hold 1, Torn) is 7


        """,
    }

    expect run_command("relink r.md t.csv --at 1:12") == refusal("no figure starts at r.md:1:12")
  })
}

test "a relink isn't lost to a check that runs at the same time" with scenarios {
  with_files(() => {
    _ = run_command(check_all)
    write_file("tally/a.csv", corrected_tally)
    check_concurrent(check_all, "relink r.md tally --at 1:13")
  })
}
