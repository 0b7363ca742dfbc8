// Runs the real main on a simulated machine. Other modules' tests do so by the helpers here.
import server/scenarios { CommandResult, check_concurrent, read_file, run_command, write_file }

pub const sample_report = "Hold 1 gave 12.4 t. In all, 7 bags were wet.\n"
pub const sample_tally = "Hold,Net (kg),Wet\n1,12437,3\n2,8200,4\n"
pub const corrected_tally = "Hold,Net (kg),Wet\n2,8200,4\n1,12870,3\n"
pub const check_all = "check r.md tally/a.csv"
pub const all_well = CommandResult { stdout: "2 figures: 2 ok.\n" }

pub const stale_listing = """
  Hold 1 gave 12.4 t.
    r.md:1:13: stale: 12.4 t should be 12.9 t
      a.csv B3 (Hold 1, Net (kg)) is 12870

  2 figures: 1 ok, 1 stale.

  """

pub fn with_files(scene: fn()) {
  scenarios.run(
    main,
    autostart: false,
    files: [("r.md", sample_report), ("tally/a.csv", sample_tally)],
    scene,
  )
}

pub fn refusal(message: Str) -> CommandResult {
  CommandResult { exit_code: 2, stderr: "stalefig: {message}\n" }
}

pub const three_holds = """
  Hold,Cargo,Bags,Wet,Torn,Net weight (kg)
  1,Rice,24874,12,31,1243700
  2,Maize,16370,4,9,818500
  3,Coffee,1605,5,7,96300
  """

pub fn expect_listing(text: Str, sheet_text: Str, exit_code: u8, stdout: Text) {
  write_file("r.md", text)
  write_file("t.csv", sheet_text)
  expect run_command("check r.md t.csv --all") == CommandResult { exit_code, stdout }
}

// Checks a report against the folder s, after writing these files.
pub fn check_folder(files: [(Str, Str)]) -> CommandResult {
  for (name, text) in files { write_file(name, text) }
  run_command("check r.md s --all")
}

test "a stale figure is listed until it's corrected, and no input is edited" with scenarios {
  with_files(() => {
    expect run_command(check_all) == all_well
    write_file("tally/a.csv", corrected_tally)
    for _ in 0..2 {
      expect run_command(check_all) == CommandResult { exit_code: 1, stdout: stale_listing }
    }

    expect read_file("r.md") == sample_report and read_file("tally/a.csv") == corrected_tally
    write_file("r.md", sample_report.replace("12.4", "12.9"))
    expect run_command(check_all) == all_well
  })
}

test "an uncertain figure is always listed, and fails the check once it's outdated" with scenarios {
  with_files(() => {
    write_file("r.md", "7 bags were wet.")
    write_file("tally/a.csv", "Hold,Wet\n1,7\n2,7")
    _ = run_command(check_all)
    (rows, exit_code, headline) = each<(Str, u8, Str)>(
      ("1,7\n2,7", 0, "uncertain: 7"),
      ("1,7\n2,8", 1, "maybe stale, uncertain: 7"),
      ("1,9\n2,8", 1, "stale, uncertain: 7 should be 9 or 8"),
      ("1,7", 1, "source vanished, uncertain: 7"),
    )
    write_file("tally/a.csv", "Hold,Wet\n{rows}")
    result = run_command(check_all)
    expect result.exit_code == exit_code and result.stdout.contains("r.md:1:1: {headline} (2")
  })
}

test "--all shows every link, and a sheet that's named twice counts once" with scenarios {
  with_files(() => {
    write_file("tally/.~lock.a.csv", sample_tally)
    write_file("tally/a.csv.bak", sample_tally)
    expect run_command("check r.md tally tally/a.csv --all").stdout == """
      Hold 1 gave 12.4 t.
        r.md:1:13: ok: 12.4 t
          a.csv B2 (Hold 1, Net (kg)) is 12437

      In all, 7 bags were wet.
        r.md:1:29: ok: 7
          a.csv (total of Wet) is 7

      2 figures: 2 ok.

      """
  })
}

test "relinking ends one figure's warning, and no other's" with scenarios {
  with_files(() => {
    _ = run_command(check_all)
    write_file("tally/a.csv", "Hold,Net (kg),Wet\n2,8200,4\n")
    expect run_command("relink r.md tally --at 1:14") == refusal("no figure starts at r.md:1:14")
    expect run_command("relink r.md tally --at {each("1", "a:b", "1:")}").exit_code == 2
    expect run_command("relink r.md tally --at 1:13")
      == CommandResult { stdout: "Hold 1 gave 12.4 t.\n  r.md:1:13: no source: 12.4 t\n\n" }
    expect run_command(check_all).stdout.ends_with("2 figures: 1 no source, 1 stale.\n")
  })
}

test "a relink isn't lost to a check that runs at the same time" with scenarios {
  with_files(() => {
    _ = run_command(check_all)
    write_file("tally/a.csv", corrected_tally)
    check_concurrent(check_all, "relink r.md tally --at 1:13")
  })
}

test "a figure isn't linked to another column than the one that it names" with scenarios {
  with_files(() => {
    expect_listing("Hold 2 had 9 wet bags.\n\nIn all 47 bags were wet.\n", three_holds, 0, """
      Hold 2 had 9 wet bags.
        r.md:1:12: no source: 9

      In all 47 bags were wet.
        r.md:3:8: no source: 47

      2 figures: 2 no source.

      """)

    expect_listing(
      "Hold 2 had 9 wet bags.\n\nIn all 47 bags were wet.\n",
      three_holds.replace("4,9,", "9,14,"),
      0,
      """
        Hold 2 had 9 wet bags.
          r.md:1:12: ok: 9
            t.csv D3 (Hold 2, Maize, Wet) is 9

        In all 47 bags were wet.
          r.md:3:8: no source: 47

        2 figures: 1 no source, 1 ok.

        """,
    )
  })
}

test "a word that two headers share names neither column" with scenarios {
  with_files(() => {
    expect_listing(
      "Hold 2 had 9 wet bags.\n\nHold 1 had 31 torn bags.\n",
      "Hold,Wet bags,Torn bags\n1,12,31\n2,4,9\n",
      0,
      """
        Hold 2 had 9 wet bags.
          r.md:1:12: no source: 9

        Hold 1 had 31 torn bags.
          r.md:3:12: ok: 31
            t.csv C2 (Hold 1, Torn bags) is 31

        2 figures: 1 no source, 1 ok.

        """,
    )
  })
}

test "a figure isn't linked to another row than the one that it names" with scenarios {
  with_files(() => {
    expect_listing("The maize had 12 wet bags.\n", three_holds, 0, """
      The maize had 12 wet bags.
        r.md:1:15: no source: 12

      1 figure: 1 no source.

      """)
  })
}

test "a container number is one name, however it's written" with scenarios {
  with_files(() => {
    expect_listing(
      "Container MSKU 123456-7 had 14 damaged cartons.\n\nContainer MSKU 123456/7 held 1,150 cartons.\n",
      "Container,Cartons,Damaged\nMSKU1234567,1200,14\nTGHU7654321,1150,14\n",
      0,
      """
        Container MSKU 123456-7 had 14 damaged cartons.
          r.md:1:29: ok: 14
            t.csv C2 (MSKU1234567, Damaged) is 14

        Container MSKU 123456/7 held 1,150 cartons.
          r.md:3:30: no source: 1,150

        2 figures: 1 no source, 1 ok.

        """,
    )
  })
}

test "a small number isn't linked to a cell that only happens to have it" with scenarios {
  with_files(() => {
    expect_listing(
      "Discharge took 4 days with 5 gangs.\n\nMoisture was 12%.\n\nThe stow in hold 2 was 9 tiers high.\n",
      three_holds,
      0,
      """
        Discharge took 4 days with 5 gangs.
          r.md:1:16: no source: 4
          r.md:1:28: no source: 5

        Moisture was 12%.
          r.md:3:14: no source: 12%

        The stow in hold 2 was 9 tiers high.
          r.md:5:24: no source: 9

        4 figures: 4 no source.

        """,
    )
  })
}

test "a small number is linked if its words say what it counts, and stays linked" with scenarios {
  with_files(() => {
    expect_listing(
      "Five bags of coffee showed water stains.\n\nHold 2 had 9 damaged bags.\n\nHold 3 gave 96 t.\n\nHold 1 gave 1,243.7 t of wet rice.\n",
      three_holds,
      0,
      """
        Five bags of coffee showed water stains.
          r.md:1:1: ok: Five
            t.csv D4 (Hold 3, Coffee, Wet) is 5

        Hold 2 had 9 damaged bags.
          r.md:3:12: ok: 9
            t.csv E3 (Hold 2, Maize, Torn) is 9

        Hold 3 gave 96 t.
          r.md:5:13: ok: 96 t
            t.csv F4 (Hold 3, Coffee, Net weight (kg)) is 96300

        Hold 1 gave 1,243.7 t of wet rice.
          r.md:7:13: ok: 1,243.7 t
            t.csv F2 (Hold 1, Rice, Net weight (kg)) is 1243700

        4 figures: 4 ok.

        """,
    )

    expect_listing(
      "Five bags of coffee showed water stains.\n\nThe count there came to 9 in the end.\n\nHold 3 gave 96 t.\n\nHold 1 gave 1,243.7 t of wet rice.\n",
      three_holds.replace("4,9,", "4,14,"),
      1,
      """
        Five bags of coffee showed water stains.
          r.md:1:1: ok: Five
            t.csv D4 (Hold 3, Coffee, Wet) is 5

        The count there came to 9 in the end.
          r.md:3:25: stale: 9 should be 14
            t.csv E3 (Hold 2, Maize, Torn) is 14

        Hold 3 gave 96 t.
          r.md:5:13: ok: 96 t
            t.csv F4 (Hold 3, Coffee, Net weight (kg)) is 96300

        Hold 1 gave 1,243.7 t of wet rice.
          r.md:7:13: ok: 1,243.7 t
            t.csv F2 (Hold 1, Rice, Net weight (kg)) is 1243700

        4 figures: 3 ok, 1 stale.

        """,
    )
  })
}

const first_section = "## Hold 1\n\nWe counted 24,874 bags, of which 12 were wet.\n"

test "a section that's copied under another hold doesn't keep the first one's cells"
    with scenarios {
  with_files(() => {
    expect_listing(first_section, three_holds, 0, """
      We counted 24,874 bags, of which 12 were wet.
        r.md:3:12: ok: 24,874
          t.csv C2 (Hold 1, Rice, Bags) is 24874
        r.md:3:34: ok: 12
          t.csv D2 (Hold 1, Rice, Wet) is 12

      2 figures: 2 ok.

      """)

    expect_listing(
      "{first_section}\n## Hold 2\n\nWe counted 16,370 bags, of which 12 were wet.\n",
      three_holds.replace(",12,", ",13,"),
      1,
      """
        We counted 24,874 bags, of which 12 were wet.
          r.md:3:12: ok: 24,874
            t.csv C2 (Hold 1, Rice, Bags) is 24874
          r.md:3:34: stale: 12 should be 13
            t.csv D2 (Hold 1, Rice, Wet) is 13

        We counted 16,370 bags, of which 12 were wet.
          r.md:7:12: ok: 16,370
            t.csv C3 (Hold 2, Maize, Bags) is 16370
          r.md:7:34: no source: 12

        4 figures: 1 no source, 2 ok, 1 stale.

        """,
    )
  })
}

test "a heading rules out other rows, but not a total or a row that's mentioned" with scenarios {
  with_files(() => {
    expect_listing(
      "## Hold 2\n\n### Damage\n\nThere were 31 torn bags. The coffee had 5 wet bags.\n\nHold 1 was opened next. It had 12 wet bags.\n\nIn all, 47 bags were torn.\n",
      three_holds,
      0,
      """
        There were 31 torn bags.
          r.md:5:12: no source: 31

        The coffee had 5 wet bags.
          r.md:5:41: ok: 5
            t.csv D4 (Hold 3, Coffee, Wet) is 5

        It had 12 wet bags.
          r.md:7:32: ok: 12
            t.csv D2 (Hold 1, Rice, Wet) is 12

        In all, 47 bags were torn.
          r.md:9:9: ok: 47
            t.csv (total of Torn) is 47

        4 figures: 1 no source, 3 ok.

        """,
    )
  })
}

test "a correction that's mistyped as its sentence is reworded is still stale" with scenarios {
  with_files(() => {
    (text, recounted) =
      ("Hold 1 discharged 1,243.7 t.\n", three_holds.replace("1243700", "1241950"))
    expect_listing(text, three_holds, 0, """
      Hold 1 discharged 1,243.7 t.
        r.md:1:19: ok: 1,243.7 t
          t.csv F2 (Hold 1, Rice, Net weight (kg)) is 1243700

      1 figure: 1 ok.

      """)

    expect_listing(text, recounted, 1, """
      Hold 1 discharged 1,243.7 t.
        r.md:1:19: stale: 1,243.7 t should be 1,242.0 t
          t.csv F2 (Hold 1, Rice, Net weight (kg)) is 1241950

      1 figure: 1 stale.

      """)

    expect_listing("Hold 1 finally discharged 1,224.0 t in 3 days.\n", recounted, 1, """
      Hold 1 finally discharged 1,224.0 t in 3 days.
        r.md:1:27: stale: 1,224.0 t should be 1,242.0 t
          t.csv F2 (Hold 1, Rice, Net weight (kg)) is 1241950
        r.md:1:40: no source: 3

      2 figures: 1 no source, 1 stale.

      """)

    expect run_command("relink r.md t.csv --at 1:27").stdout.contains("no source: 1,224.0 t")
    expect run_command("check r.md t.csv") == CommandResult { stdout: "2 figures: 2 no source.\n" }
  })
}

test "a figure is seen straight after a code or a slash, and joined to its packages"
    with scenarios {
  with_files(() => {
    write_file(
      "r.md",
      """
        From container MSKU1234567 400 bags were landed.

        Under BL-102 1926 bags were landed.

        Container MSKU 123456 7 held 400 bags.

        Hold 1 gave 4,210 bags/210.5 t on 07/01/2027.

        Hold 2 gave 5,120bags.
        """,
    )

    write_file("t.csv", "Container,B/L,Bags\nMSKU1234567,BL-101,400\nTGHU7654321,BL-102,1926\n")
    write_file("u.csv", "Hold,Bags,Net (t)\n1,4210,210.5\n2,5120,256.0\n")
    expect run_command("check r.md t.csv u.csv --all") == CommandResult {
      stdout: """
        From container MSKU1234567 400 bags were landed.
          r.md:1:28: ok: 400
            t.csv C2 (MSKU1234567, BL-101, Bags) is 400

        Under BL-102 1926 bags were landed.
          r.md:3:14: ok: 1926
            t.csv C3 (TGHU7654321, BL-102, Bags) is 1926

        Container MSKU 123456 7 held 400 bags.
          r.md:5:30: ok: 400
            t.csv C2 (MSKU1234567, BL-101, Bags) is 400

        Hold 1 gave 4,210 bags/210.5 t on 07/01/2027.
          r.md:7:13: ok: 4,210
            u.csv B2 (Hold 1, Bags) is 4210
          r.md:7:24: ok: 210.5 t
            u.csv C2 (Hold 1, Net (t)) is 210.5

        Hold 2 gave 5,120bags.
          r.md:9:13: ok: 5,120
            u.csv B3 (Hold 2, Bags) is 5120

        6 figures: 6 ok.

        """,
    }
  })
}

test "a lot is known by a name such as B5, and a row of weights by its unit" with scenarios {
  with_files(() => {
    write_file(
      "r.md",
      """
        Lot B5 gave 5,120 bags.

        Lot B6 gave 10,010 bags.

        Lot B5 gave 3,980 bags by night.

        Hold 1 had 12 wet bags and gave 1,243.7 t.
        """,
    )

    write_file("t.csv", "Lot,Shift,Bags\nB5,Day,4210\n,Night,3980\nB6,Day,5120\n,Night,4890\n")
    write_file("u.csv", "Item,Hold 1,Hold 2\nWet bags,12,4\nNet weight (kg),1243700,818500\n")
    expect run_command("check r.md t.csv u.csv --all") == CommandResult {
      stdout: """
        Lot B5 gave 5,120 bags.
          r.md:1:13: no source: 5,120

        Lot B6 gave 10,010 bags.
          r.md:3:13: ok: 10,010
            t.csv (total of Bags for B6) is 10,010

        Lot B5 gave 3,980 bags by night.
          r.md:5:13: ok: 3,980
            t.csv C3 (B5, Night, Bags) is 3980

        Hold 1 had 12 wet bags and gave 1,243.7 t.
          r.md:7:12: ok: 12
            u.csv B2 (Wet bags, Hold 1) is 12
          r.md:7:33: ok: 1,243.7 t
            u.csv B3 (Net weight (kg), Hold 1) is 1243700

        5 figures: 1 no source, 4 ok.

        """,
    }
  })
}
