// Runs the real main on a simulated machine. Other modules' tests do so by the helpers here.
import server/scenarios {
  CommandResult, check_concurrent, read_file, remove_file, run_command, write_file,
}
import ./helpers { shifts }

pub const sample_report = "Hold 1 gave 12.4 t. In all, 7 bags were wet.\n"
pub const sample_tally = "Hold,Net (kg),Wet\n1,12437,3\n2,8200,4\n"
pub const corrected_tally = "Hold,Net (kg),Wet\n2,8200,4\n1,12870,3\n"
pub const check_all = "check r.md tally/a.csv"
pub const all_well = CommandResult { stdout: "2 figures: 2 ok.\n" }

pub const stale_listing = """
  Hold 1 gave 12.4 t.
    r.md:1:13: stale: 12.4 t should be 12.9 t
      a.csv B3 (Hold 1, Net (kg)) is 12870

  2 figures: 1 ok, 1 stale.

  """

pub fn with_files(scene: fn()) {
  scenarios.run(
    main,
    autostart: false,
    files: [("r.md", sample_report), ("tally/a.csv", sample_tally)],
    scene,
  )
}

pub fn refusal(message: Str) -> CommandResult {
  CommandResult { exit_code: 2, stderr: "stalefig: {message}\n" }
}

pub const three_holds = """
  Hold,Cargo,Bags,Wet,Torn,Net weight (kg)
  1,Rice,24874,12,31,1243700
  2,Maize,16370,4,9,818500
  3,Coffee,1605,5,7,96300
  """

pub fn expect_listing(text: Str, sheet_text: Str, exit_code: u8, stdout: Text) {
  write_file("r.md", text)
  write_file("t.csv", sheet_text)
  expect run_command("check r.md t.csv --all") == CommandResult { exit_code, stdout }
}

// Checks a report against the folder s, after writing these files.
pub fn check_folder(files: [(Str, Str)]) -> CommandResult {
  for (name, text) in files { write_file(name, text) }
  run_command("check r.md s --all")
}

test "a stale figure is listed until it's corrected, and no input is edited" with scenarios {
  with_files(() => {
    expect run_command(check_all) == all_well
    write_file("tally/a.csv", corrected_tally)
    for _ in 0..2 {
      expect run_command(check_all) == CommandResult { exit_code: 1, stdout: stale_listing }
    }

    expect read_file("r.md") == sample_report and read_file("tally/a.csv") == corrected_tally
    write_file("r.md", sample_report.replace("12.4", "12.9"))
    expect run_command(check_all) == all_well
  })
}

test "an uncertain figure is always listed, and fails the check once it's outdated" with scenarios {
  with_files(() => {
    write_file("r.md", "7 bags were wet.")
    write_file("tally/a.csv", "Hold,Wet\n1,7\n2,7")
    _ = run_command(check_all)
    (rows, exit_code, headline) = each<(Str, u8, Str)>(
      ("1,7\n2,7", 0, "uncertain: 7"),
      ("1,7\n2,8", 1, "maybe stale, uncertain: 7"),
      ("1,9\n2,8", 1, "stale, uncertain: 7 should be 9 or 8"),
      ("1,7", 1, "source vanished, uncertain: 7"),
    )
    write_file("tally/a.csv", "Hold,Wet\n{rows}")
    result = run_command(check_all)
    expect result.exit_code == exit_code and result.stdout.contains("r.md:1:1: {headline} (2")
  })
}

test "--all shows every link, and a sheet that's named twice counts once" with scenarios {
  with_files(() => {
    write_file("tally/.~lock.a.csv", sample_tally)
    write_file("tally/a.csv.bak", sample_tally)
    expect run_command("check r.md tally tally/a.csv --all").stdout == """
      Hold 1 gave 12.4 t.
        r.md:1:13: ok: 12.4 t
          a.csv B2 (Hold 1, Net (kg)) is 12437

      In all, 7 bags were wet.
        r.md:1:29: ok: 7
          a.csv (total of Wet) is 7

      2 figures: 2 ok.

      """
  })
}

test "a sheet that's removed or broken has vanished, until it's back" with scenarios {
  with_files(() => {
    _ = run_command(check_all)
    if each(true, false) { remove_file("tally/a.csv") } else { write_file("tally/a.csv", "\"Hold") }
    result = run_command(check_all)
    expect result.exit_code == 1 and result.stdout.contains("Can't read tally/a.csv: ")
    expect result.stdout.ends_with("2 figures: 2 source vanished.\n")
    write_file("tally/a.csv", corrected_tally)
    expect run_command(check_all).stdout == stale_listing
  })
}

test "relinking ends one figure's warning, and no other's" with scenarios {
  with_files(() => {
    _ = run_command(check_all)
    write_file("tally/a.csv", "Hold,Net (kg),Wet\n2,8200,4\n")
    expect run_command("relink r.md tally --at 1:14") == refusal("no figure starts at r.md:1:14")
    expect run_command("relink r.md tally --at {each("1", "a:b", "1:")}").exit_code == 2
    expect run_command("relink r.md tally --at 1:13")
      == CommandResult { stdout: "Hold 1 gave 12.4 t.\n  r.md:1:13: no source: 12.4 t\n\n" }
    expect run_command(check_all).stdout.ends_with("2 figures: 1 no source, 1 stale.\n")
  })
}

test "a relink isn't lost to a check that runs at the same time" with scenarios {
  with_files(() => {
    _ = run_command(check_all)
    write_file("tally/a.csv", corrected_tally)
    check_concurrent(check_all, "relink r.md tally --at 1:13")
  })
}

test "a figure isn't linked to another column than the one that it names" with scenarios {
  with_files(() => {
    expect_listing("Hold 2 had 9 wet bags.\n\nIn all 47 bags were wet.\n", three_holds, 0, """
      Hold 2 had 9 wet bags.
        r.md:1:12: no source: 9

      In all 47 bags were wet.
        r.md:3:8: no source: 47

      2 figures: 2 no source.

      """)

    expect_listing(
      "Hold 2 had 9 wet bags.\n\nIn all 47 bags were wet.\n",
      three_holds.replace("4,9,", "9,14,"),
      0,
      """
        Hold 2 had 9 wet bags.
          r.md:1:12: ok: 9
            t.csv D3 (Hold 2, Maize, Wet) is 9

        In all 47 bags were wet.
          r.md:3:8: no source: 47

        2 figures: 1 no source, 1 ok.

        """,
    )
  })
}

test "a word that two headers share names neither column" with scenarios {
  with_files(() => {
    expect_listing(
      "Hold 2 had 9 wet bags.\n\nHold 1 had 31 torn bags.\n",
      "Hold,Wet bags,Torn bags\n1,12,31\n2,4,9\n",
      0,
      """
        Hold 2 had 9 wet bags.
          r.md:1:12: no source: 9

        Hold 1 had 31 torn bags.
          r.md:3:12: ok: 31
            t.csv C2 (Hold 1, Torn bags) is 31

        2 figures: 1 no source, 1 ok.

        """,
    )
  })
}

test "a figure isn't linked to another row than the one that it names" with scenarios {
  with_files(() => {
    expect_listing("The maize had 12 wet bags.\n", three_holds, 0, """
      The maize had 12 wet bags.
        r.md:1:15: no source: 12

      1 figure: 1 no source.

      """)
  })
}

test "a container number is one name, however it's written" with scenarios {
  with_files(() => {
    expect_listing(
      "Container MSKU 123456-7 had 14 damaged cartons.\n\nContainer MSKU 123456/7 held 1,150 cartons.\n",
      "Container,Cartons,Damaged\nMSKU1234567,1200,14\nTGHU7654321,1150,14\n",
      0,
      """
        Container MSKU 123456-7 had 14 damaged cartons.
          r.md:1:29: ok: 14
            t.csv C2 (MSKU1234567, Damaged) is 14

        Container MSKU 123456/7 held 1,150 cartons.
          r.md:3:30: no source: 1,150

        2 figures: 1 no source, 1 ok.

        """,
    )
  })
}

test "a small number isn't linked to a cell that only happens to have it" with scenarios {
  with_files(() => {
    expect_listing(
      "Discharge took 4 days with 5 gangs.\n\nMoisture was 12%.\n\nThe stow in hold 2 was 9 tiers high.\n",
      three_holds,
      0,
      """
        Discharge took 4 days with 5 gangs.
          r.md:1:16: no source: 4
          r.md:1:28: no source: 5

        Moisture was 12%.
          r.md:3:14: no source: 12%

        The stow in hold 2 was 9 tiers high.
          r.md:5:24: no source: 9

        4 figures: 4 no source.

        """,
    )
  })
}

test "a small number is linked if its words say what it counts, and stays linked" with scenarios {
  with_files(() => {
    expect_listing(
      "Five bags of coffee showed water stains.\n\nHold 2 had 9 damaged bags.\n\nHold 3 gave 96 t.\n\nHold 1 gave 1,243.7 t of wet rice.\n",
      three_holds,
      0,
      """
        Five bags of coffee showed water stains.
          r.md:1:1: ok: Five
            t.csv D4 (Hold 3, Coffee, Wet) is 5

        Hold 2 had 9 damaged bags.
          r.md:3:12: ok: 9
            t.csv E3 (Hold 2, Maize, Torn) is 9

        Hold 3 gave 96 t.
          r.md:5:13: ok: 96 t
            t.csv F4 (Hold 3, Coffee, Net weight (kg)) is 96300

        Hold 1 gave 1,243.7 t of wet rice.
          r.md:7:13: ok: 1,243.7 t
            t.csv F2 (Hold 1, Rice, Net weight (kg)) is 1243700

        4 figures: 4 ok.

        """,
    )

    expect_listing(
      "Five bags of coffee showed water stains.\n\nThe count there came to 9 in the end.\n\nHold 3 gave 96 t.\n\nHold 1 gave 1,243.7 t of wet rice.\n",
      three_holds.replace("4,9,", "4,14,"),
      1,
      """
        Five bags of coffee showed water stains.
          r.md:1:1: ok: Five
            t.csv D4 (Hold 3, Coffee, Wet) is 5

        The count there came to 9 in the end.
          r.md:3:25: stale: 9 should be 14
            t.csv E3 (Hold 2, Maize, Torn) is 14

        Hold 3 gave 96 t.
          r.md:5:13: ok: 96 t
            t.csv F4 (Hold 3, Coffee, Net weight (kg)) is 96300

        Hold 1 gave 1,243.7 t of wet rice.
          r.md:7:13: ok: 1,243.7 t
            t.csv F2 (Hold 1, Rice, Net weight (kg)) is 1243700

        4 figures: 3 ok, 1 stale.

        """,
    )
  })
}

test "a sheet keeps its links when a copy of it appears in another folder" with scenarios {
  with_files(() => {
    _ = run_command(check_all)
    write_file("backup/a.csv", sample_tally)
    write_file("tally/a.csv", corrected_tally)
    result = run_command("check r.md tally backup")
    expect result.exit_code == 1 and result.stdout.contains("12.4 t should be 12.9 t")
  })
}

test "links stay with their file, whatever else is named and however" with scenarios {
  with_files(() => {
    write_file("other/a.csv", "Hold,Net (kg),Wet\n1,500,1\n2,8200,4\n")
    expect run_command("check r.md {each("tally", "tally other", "./other ./tally/a.csv")}")
      == all_well

    write_file("other/a.csv", sample_tally)
    write_file("tally/a.csv", each(corrected_tally, "Hold,Net (kg),Wet\n1,12870,4\n2,8300,3\n"))
    sheets = each("tally/", "other tally", "./tally other/a.csv", "other/../tally other")
    result = run_command("check r.md {sheets}")
    expect result.stdout.contains("12.4 t should be 12.9 t")
      and result.stdout.ends_with("2 figures: 1 ok, 1 stale.\n")
  })
}

const first_section = "## Hold 1\n\nWe counted 24,874 bags, of which 12 were wet.\n"

test "a section that's copied under another hold doesn't keep the first one's cells"
    with scenarios {
  with_files(() => {
    expect_listing(first_section, three_holds, 0, """
      We counted 24,874 bags, of which 12 were wet.
        r.md:3:12: ok: 24,874
          t.csv C2 (Hold 1, Rice, Bags) is 24874
        r.md:3:34: ok: 12
          t.csv D2 (Hold 1, Rice, Wet) is 12

      2 figures: 2 ok.

      """)

    expect_listing(
      "{first_section}\n## Hold 2\n\nWe counted 16,370 bags, of which 12 were wet.\n",
      three_holds.replace(",12,", ",13,"),
      1,
      """
        We counted 24,874 bags, of which 12 were wet.
          r.md:3:12: ok: 24,874
            t.csv C2 (Hold 1, Rice, Bags) is 24874
          r.md:3:34: stale: 12 should be 13
            t.csv D2 (Hold 1, Rice, Wet) is 13

        We counted 16,370 bags, of which 12 were wet.
          r.md:7:12: ok: 16,370
            t.csv C3 (Hold 2, Maize, Bags) is 16370
          r.md:7:34: no source: 12

        4 figures: 1 no source, 2 ok, 1 stale.

        """,
    )
  })
}

test "a heading rules out other rows, but not a total or a row that's mentioned" with scenarios {
  with_files(() => {
    expect_listing(
      "## Hold 2\n\n### Damage\n\nThere were 31 torn bags. The coffee had 5 wet bags.\n\nHold 1 was opened next. It had 12 wet bags.\n\nIn all, 47 bags were torn.\n",
      three_holds,
      0,
      """
        There were 31 torn bags.
          r.md:5:12: no source: 31

        The coffee had 5 wet bags.
          r.md:5:41: ok: 5
            t.csv D4 (Hold 3, Coffee, Wet) is 5

        It had 12 wet bags.
          r.md:7:32: ok: 12
            t.csv D2 (Hold 1, Rice, Wet) is 12

        In all, 47 bags were torn.
          r.md:9:9: ok: 47
            t.csv (total of Torn) is 47

        4 figures: 1 no source, 3 ok.

        """,
    )
  })
}

test "a correction that's mistyped as its sentence is reworded is still stale" with scenarios {
  with_files(() => {
    (text, recounted) =
      ("Hold 1 discharged 1,243.7 t.\n", three_holds.replace("1243700", "1241950"))
    expect_listing(text, three_holds, 0, """
      Hold 1 discharged 1,243.7 t.
        r.md:1:19: ok: 1,243.7 t
          t.csv F2 (Hold 1, Rice, Net weight (kg)) is 1243700

      1 figure: 1 ok.

      """)

    expect_listing(text, recounted, 1, """
      Hold 1 discharged 1,243.7 t.
        r.md:1:19: stale: 1,243.7 t should be 1,242.0 t
          t.csv F2 (Hold 1, Rice, Net weight (kg)) is 1241950

      1 figure: 1 stale.

      """)

    expect_listing("Hold 1 finally discharged 1,224.0 t in 3 days.\n", recounted, 1, """
      Hold 1 finally discharged 1,224.0 t in 3 days.
        r.md:1:27: stale: 1,224.0 t should be 1,242.0 t
          t.csv F2 (Hold 1, Rice, Net weight (kg)) is 1241950
        r.md:1:40: no source: 3

      2 figures: 1 no source, 1 stale.

      """)

    expect run_command("relink r.md t.csv --at 1:27").stdout.contains("no source: 1,224.0 t")
    expect run_command("check r.md t.csv") == CommandResult { stdout: "2 figures: 2 no source.\n" }
  })
}

test "a hold's total is watched as its rows are added, corrected and deleted" with scenarios {
  with_files(() => {
    text = """
      Hold 1 turned out 12,665 sound bags, weighing 635.4 MT.

      Hold 2 had 111 wet bags, of which 58 were found on the day shift of 7 January.

      | Hold | Sound | Wet |
      |---|---|---|
      | 3 | 8,765 | 2 |
      """

    expect_listing(text, shifts, 0, """
      Hold 1 turned out 12,665 sound bags, weighing 635.4 MT.
        r.md:1:19: ok: 12,665
          t.csv (total of Sound for Hold 1) is 12,665
        r.md:1:47: ok: 635.4 MT
          t.csv (total of Net kg for Hold 1) is 635,400

      Hold 2 had 111 wet bags, of which 58 were found on the day shift of 7 January.
        r.md:3:12: ok: 111
          t.csv (total of Wet for Hold 2) is 111
        r.md:3:35: ok: 58
          t.csv G6 (Date 07/01/2027, Day, Hold 2, BL-102, Wet) is 58

      | 3 | 8,765 | 2 |
        r.md:7:7: ok: 8,765
          t.csv (total of Sound for Hold 3) is 8,765
        r.md:7:15: ok: 2
          t.csv (total of Wet for Hold 3) is 2

      6 figures: 6 ok.

      """)

    recounted = shifts
      .replace("Night,2,BL-102", "Night,3,BL-103")
      .replace("TOTAL", "09/01/2027,Day,1,BL-101,100,0,0,5000\nTOTAL")
    expect_listing(text, recounted, 1, """
      Hold 1 turned out 12,665 sound bags, weighing 635.4 MT.
        r.md:1:19: stale: 12,665 should be 12,765
          t.csv (total of Sound for Hold 1) is 12,765
        r.md:1:47: stale: 635.4 MT should be 640.4 MT
          t.csv (total of Net kg for Hold 1) is 640,400

      Hold 2 had 111 wet bags, of which 58 were found on the day shift of 7 January.
        r.md:3:12: stale: 111 should be 99
          t.csv (total of Wet for Hold 2) is 99
        r.md:3:35: ok: 58
          t.csv G6 (Date 07/01/2027, Day, Hold 2, BL-102, Wet) is 58

      | 3 | 8,765 | 2 |
        r.md:7:7: stale: 8,765 should be 12,075
          t.csv (total of Sound for Hold 3) is 12,075
        r.md:7:15: stale: 2 should be 14
          t.csv (total of Wet for Hold 3) is 14

      6 figures: 1 ok, 5 stale.

      """)

    lines = shifts.lines()
    write_file("t.csv", ([lines[0]] + lines[1..7].reversed() + [lines[9]]).join("\n"))
    expect run_command("check r.md t.csv") == CommandResult {
      exit_code: 1,
      stdout: """
        | 3 | 8,765 | 2 |
          r.md:7:7: source vanished: 8,765
            t.csv (total of Sound for Hold 3) is gone
          r.md:7:15: source vanished: 2
            t.csv (total of Wet for Hold 3) is gone

        6 figures: 4 ok, 2 source vanished.

        """,
    }
  })
}

test "totals by date and bill of lading are linked only where they're mentioned" with scenarios {
  with_files(() => {
    text = """
      On 7 January we landed 12,675 sound bags.

      Hold 2 gave 70 wet bags on January 7th.

      Under BL-103 there were 36 torn bags.

      A further 13,320 sound bags were landed.

      Hold 1 gave 8,765 sound bags.
      """

    expect_listing(text, shifts, 0, """
      On 7 January we landed 12,675 sound bags.
        r.md:1:24: ok: 12,675
          t.csv (total of Sound for Date 07/01/2027) is 12,675

      Hold 2 gave 70 wet bags on January 7th.
        r.md:3:13: ok: 70
          t.csv (total of Wet for Date 07/01/2027, Hold 2) is 70

      Under BL-103 there were 36 torn bags.
        r.md:5:25: ok: 36
          t.csv (total of Torn for BL-103) is 36

      A further 13,320 sound bags were landed.
        r.md:7:11: no source: 13,320

      Hold 1 gave 8,765 sound bags.
        r.md:9:13: no source: 8,765

      5 figures: 2 no source, 3 ok.

      """)
  })
}

test "a corrected row flags its group's figure, though the subtotal is forgotten" with scenarios {
  with_files(() => {
    text = """
      Hold 2 gave 10,010 bags.

      Hold 3 gave 1,605 bags.

      The rice came to 9,330 bags.
      """

    subtotalled = """
      Hold,Cargo,Bags,Wet
      1,Rice,4210,3
      1,Maize,3980,0
      Subtotal hold 1,,8190,3
      2,RICE,5120,41
      2,Sugar,4890,58
      Subtotal hold 2,,10010,99
      3,Coffee,1605,5
      """

    expect_listing(text, subtotalled, 0, """
      Hold 2 gave 10,010 bags.
        r.md:1:13: ok: 10,010
          t.csv (total of Bags for Hold 2) is 10,010

      Hold 3 gave 1,605 bags.
        r.md:3:13: ok: 1,605
          t.csv (total of Bags for Hold 3) is 1,605

      The rice came to 9,330 bags.
        r.md:5:18: ok: 9,330
          t.csv (total of Bags for Rice) is 9,330

      3 figures: 3 ok.

      """)

    expect_listing(text, subtotalled.replace("4890", "4880") + "\n3,Sugar,400,1", 1, """
      Hold 2 gave 10,010 bags.
        r.md:1:13: stale: 10,010 should be 10,000
          t.csv (total of Bags for Hold 2) is 10,000

      Hold 3 gave 1,605 bags.
        r.md:3:13: stale: 1,605 should be 2,005
          t.csv (total of Bags for Hold 3) is 2,005

      The rice came to 9,330 bags.
        r.md:5:18: ok: 9,330
          t.csv (total of Bags for Rice) is 9,330

      3 figures: 1 ok, 2 stale.

      """)
  })
}

test "a heading chooses a group over the column's total, and rules out other groups"
    with scenarios {
  with_files(() => {
    text = """
      ## Summary

      In all 99 bags were wet.

      ## Hold 2

      We counted 10,010 bags, and found 99 wet.

      We also counted 8,190 bags.
      """

    expect_listing(
      text,
      "Hold,Shift,Bags,Wet\n1,Day,4210,0\n1,Night,3980,0\n2,Day,5120,41\n2,Night,4890,58\n",
      0,
      """
        In all 99 bags were wet.
          r.md:3:8: ok: 99
            t.csv (total of Wet) is 99

        We counted 10,010 bags, and found 99 wet.
          r.md:7:12: ok: 10,010
            t.csv (total of Bags for Hold 2) is 10,010
          r.md:7:35: ok: 99
            t.csv (total of Wet for Hold 2) is 99

        We also counted 8,190 bags.
          r.md:9:17: no source: 8,190

        4 figures: 1 no source, 3 ok.

        """,
    )
  })
}

test "a group follows its sheet when that's renamed, and isn't added to another's" with scenarios {
  with_files(() => {
    write_file("r.md", "Hold 2 had 111 wet bags.")
    write_file("tally/b.csv", shifts)
    expect run_command("check r.md tally").stdout == "1 figure: 1 ok.\n"
    remove_file("tally/b.csv")
    write_file("tally/c.csv", shifts.replace(",58,", ",50,"))
    expect run_command("check r.md tally").stdout.contains("c.csv (total of Wet for Hold 2) is 103")
  })
}

test "lines such as Vessel and Port above the header are a title" with scenarios {
  with_files(() => {
    write_file(
      "r.md",
      """
        Hold 1 gave 703 bags.

        Hold 1 gave 1,157 bags.

        Hold 1 gave 642 bags by night.
        """,
    )

    write_file(
      "t.csv",
      """
        Vessel:,MV Star,Port:,Lagos,,
        Receiver,Delta Mills,Berth,North,,
        Hold,Shift,Bags,Wet,Torn,Net (t)
        1,Day,515,3,1,25.75
        1,Night,642,4,2,32.10
        2,Day,703,9,5,35.15
        """,
    )

    expect run_command("check r.md t.csv --all") == CommandResult {
      stdout: """
        Hold 1 gave 703 bags.
          r.md:1:13: no source: 703

        Hold 1 gave 1,157 bags.
          r.md:3:13: ok: 1,157
            t.csv (total of Bags for Hold 1) is 1,157

        Hold 1 gave 642 bags by night.
          r.md:5:13: ok: 642
            t.csv C5 (Hold 1, Night, Bags) is 642

        3 figures: 1 no source, 2 ok.

        """,
    }
  })
}

test "links go back to a sheet that was renamed or emptied" with scenarios {
  with_files(() => {
    write_file("r.md", "Hold 1 gave 4,210 bags.\n\nTank 1 gave 412.5 t.\n")
    write_file("tally.csv", "Hold,Bags\n1,4210\n2,5120\n3,870\n")
    write_file("w.csv", "Tank;Net (t)\n1;412,500\n2;96,300\n")
    expect run_command("check r.md tally.csv w.csv --all") == CommandResult {
      stdout: """
        Hold 1 gave 4,210 bags.
          r.md:1:13: ok: 4,210
            tally.csv B2 (Hold 1, Bags) is 4210

        Tank 1 gave 412.5 t.
          r.md:3:13: ok: 412.5 t
            w.csv B2 (Tank 1, Net (t)) is 412,500

        2 figures: 2 ok.

        """,
    }

    write_file("tally-old.csv", "Hold,Bags\n1,4210\n2,5120\n3,870\n")
    write_file("w.csv", "")
    expect run_command("check r.md tally-old.csv w.csv --all") == CommandResult {
      exit_code: 1,
      stdout: """
        Hold 1 gave 4,210 bags.
          r.md:1:13: ok: 4,210
            tally-old.csv B2 (Hold 1, Bags) is 4210

        Tank 1 gave 412.5 t.
          r.md:3:13: source vanished: 412.5 t
            w.csv (Tank 1, Net (t)) is gone

        2 figures: 1 ok, 1 source vanished.

        """,
    }

    write_file("tally.csv", "Hold,Bags\n1,4190\n2,5120\n3,870\n")
    write_file("w.csv", "Tank;Net (t)\n1;412,500\n2;96,300\n")
    expect run_command("check r.md tally.csv tally-old.csv w.csv --all") == CommandResult {
      exit_code: 1,
      stdout: """
        Hold 1 gave 4,210 bags.
          r.md:1:13: stale: 4,210 should be 4,190
            tally.csv B2 (Hold 1, Bags) is 4190

        Tank 1 gave 412.5 t.
          r.md:3:13: ok: 412.5 t
            w.csv B2 (Tank 1, Net (t)) is 412,500

        2 figures: 1 ok, 1 stale.

        """,
    }
  })
}

test "a sheet that's given but can't be read hasn't been renamed" with scenarios {
  with_files(() => {
    _ = run_command(check_all)
    write_file("other/b.csv", sample_tally)
    if each(true, false) { remove_file("tally/a.csv") } else { write_file("tally/a.csv", "\"Hold") }
    sheets = "{each("tally/a.csv", "./other/../tally/a.csv")} other"
    expect run_command("check r.md {sheets}").stdout.ends_with("2 figures: 2 source vanished.\n")
    write_file("tally/a.csv", corrected_tally)
    expect run_command("check r.md {sheets}").stdout == stale_listing
  })
}

test "a link goes back with its row to the sheet that it was cut from" with scenarios {
  with_files(() => {
    _ = check_folder([("r.md", "Hold 1 had 12 wet bags."), ("s/a.csv", "Hold,Wet\n1,12\n2,5")])
    moved = check_folder([("s/a.csv", "Hold,Wet\n2,5"), ("s/b.csv", "Hold,Wet\n1,12\n2,9")])
    expect moved.stdout.contains("b.csv B2 (Hold 1, Wet) is 12")
    back = check_folder([("s/a.csv", "Hold,Wet\n1,15\n2,5")])
    expect back.stdout.contains("12 should be 15\n    a.csv B2")
  })
}

test "a figure is seen straight after a code or a slash, and joined to its packages"
    with scenarios {
  with_files(() => {
    write_file(
      "r.md",
      """
        From container MSKU1234567 400 bags were landed.

        Under BL-102 1926 bags were landed.

        Container MSKU 123456 7 held 400 bags.

        Hold 1 gave 4,210 bags/210.5 t on 07/01/2027.

        Hold 2 gave 5,120bags.
        """,
    )

    write_file("t.csv", "Container,B/L,Bags\nMSKU1234567,BL-101,400\nTGHU7654321,BL-102,1926\n")
    write_file("u.csv", "Hold,Bags,Net (t)\n1,4210,210.5\n2,5120,256.0\n")
    expect run_command("check r.md t.csv u.csv --all") == CommandResult {
      stdout: """
        From container MSKU1234567 400 bags were landed.
          r.md:1:28: ok: 400
            t.csv C2 (MSKU1234567, BL-101, Bags) is 400

        Under BL-102 1926 bags were landed.
          r.md:3:14: ok: 1926
            t.csv C3 (TGHU7654321, BL-102, Bags) is 1926

        Container MSKU 123456 7 held 400 bags.
          r.md:5:30: ok: 400
            t.csv C2 (MSKU1234567, BL-101, Bags) is 400

        Hold 1 gave 4,210 bags/210.5 t on 07/01/2027.
          r.md:7:13: ok: 4,210
            u.csv B2 (Hold 1, Bags) is 4210
          r.md:7:24: ok: 210.5 t
            u.csv C2 (Hold 1, Net (t)) is 210.5

        Hold 2 gave 5,120bags.
          r.md:9:13: ok: 5,120
            u.csv B3 (Hold 2, Bags) is 5120

        6 figures: 6 ok.

        """,
    }
  })
}

test "a lot is known by a name such as B5, and a row of weights by its unit" with scenarios {
  with_files(() => {
    write_file(
      "r.md",
      """
        Lot B5 gave 5,120 bags.

        Lot B6 gave 10,010 bags.

        Lot B5 gave 3,980 bags by night.

        Hold 1 had 12 wet bags and gave 1,243.7 t.
        """,
    )

    write_file("t.csv", "Lot,Shift,Bags\nB5,Day,4210\n,Night,3980\nB6,Day,5120\n,Night,4890\n")
    write_file("u.csv", "Item,Hold 1,Hold 2\nWet bags,12,4\nNet weight (kg),1243700,818500\n")
    expect run_command("check r.md t.csv u.csv --all") == CommandResult {
      stdout: """
        Lot B5 gave 5,120 bags.
          r.md:1:13: no source: 5,120

        Lot B6 gave 10,010 bags.
          r.md:3:13: ok: 10,010
            t.csv (total of Bags for B6) is 10,010

        Lot B5 gave 3,980 bags by night.
          r.md:5:13: ok: 3,980
            t.csv C3 (B5, Night, Bags) is 3980

        Hold 1 had 12 wet bags and gave 1,243.7 t.
          r.md:7:12: ok: 12
            u.csv B2 (Wet bags, Hold 1) is 12
          r.md:7:33: ok: 1,243.7 t
            u.csv B3 (Net weight (kg), Hold 1) is 1243700

        5 figures: 1 no source, 4 ok.

        """,
    }
  })
}
