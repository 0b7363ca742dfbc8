import server/scenarios { CommandResult, remove_file, run_command, write_file }
import ./book { Book }
import ./helpers { load, shifts }
import ./main { expect_listing, with_files }

// Starts to follow the group of the first row's labels in these columns. Returns its total of Bags
// after each version of the sheet.
fn followed(columns: [Size], versions: [Str]) -> Text {
  var book = Book.new(), found = List<Text>()
  for at, text in versions {
    load(edit book, if text == "" { [] } else { [("a.csv", text)] })
    if at == 0 { book.add_groups(0, [book.sheets[0].labels_at(0, columns)]) }
    bags = book.sheets[0].columns.first_where(column => column.header.starts_with("Bags"))
    source: book.Source = :group(book.sheets[0].id, 1, bags?.id else panic("no bags"))
    found.push(book.values().get(source)?.amount.format() else "-")
    book.forget_gone([source])
  }

  found.join(" ")
}

const first = "Hold,Cargo,Bags / 1,Rice,10 / 1,Tea,20 / 2,Rice,40 / 1,Rice,80"

test "a group is whichever rows have its labels now" {
  versions = [
    first,
    "{first} / 1,Tea,5",
    first.replace("1,Tea", "2,Tea"),
    "Hold,Cargo,Bags / 1,Tea,7",
  ]
  expect followed([0], versions) == "110 115 90 7"
  expect followed([0, 1], versions) == "90 90 90 -"
}

test "case, spacing and the way that a date is written don't matter" {
  expect followed([0], ["Cargo,Bags / Café beans,1 / CAFÉ  BEANS,2 / cafébeans,4 / Café,8"]) == "7"
  expect followed([0], ["Date,Bags / 07/01/2027,1 / 2027-01-07,2 / 7/1/27,4 / 07/01/2026,8"]) == "7"
}

test "total rows, and blanks with no label above, are in no group" {
  rows = "1,Rice,10 / ,Tea,20 / 1,Subtotal,30 / 1,,40"
  expect followed([0], ["Hold,Cargo,Bags / {rows}", "Hold,Cargo,Bags / ,Salt,5 / {rows}"])
    == "70 70"
}

test "a group is gone without its rows, its columns or its sheet, until they're back" {
  without = each(
    "Hold,Cargo,Bags / 2,Rice,40",
    "Hold,Bags / 1,10 / 1,20 / 2,40 / 1,80",
    "Hold,Cargo / 1,Rice / 1,Tea / 2,Rice / 1,Rice",
    "Hold,Cargo,Bags / 1,Rice,10 kg / 1,Tea,20 / 2,Rice,40 / 1,Rice,80 m3",
    "",
  )
  expect followed([0, 1], [first, without, without, first]) == "90 - - 90"
}

test "a group follows its columns as they're moved and renamed" {
  moved = "Bags,Cargo,Hold / 10,Rice,1 / 20,Tea,1 / 40,Rice,2 / 81,Rice,1"
  renamed = moved.replace("Cargo", "Goods").replace("Bags", "Bags landed")
  expect followed([0, 1], [first, moved, renamed, renamed.replace("Hold", "Space")])
    == "90 91 91 91"
}

test "a hold's total is watched as its rows are added, corrected and deleted" with scenarios {
  with_files(() => {
    text = """
      Hold 1 turned out 12,665 sound bags, weighing 635.4 MT.

      Hold 2 had 111 wet bags, of which 58 were found on the day shift of 7 January.

      | Hold | Sound | Wet |
      |---|---|---|
      | 3 | 8,765 | 2 |
      """

    expect_listing(text, shifts, 0, """
      Hold 1 turned out 12,665 sound bags, weighing 635.4 MT.
        r.md:1:19: ok: 12,665
          t.csv (total of Sound for Hold 1) is 12,665
        r.md:1:47: ok: 635.4 MT
          t.csv (total of Net kg for Hold 1) is 635,400

      Hold 2 had 111 wet bags, of which 58 were found on the day shift of 7 January.
        r.md:3:12: ok: 111
          t.csv (total of Wet for Hold 2) is 111
        r.md:3:35: ok: 58
          t.csv G6 (Date 07/01/2027, Day, Hold 2, BL-102, Wet) is 58

      | 3 | 8,765 | 2 |
        r.md:7:7: ok: 8,765
          t.csv (total of Sound for Hold 3) is 8,765
        r.md:7:15: ok: 2
          t.csv (total of Wet for Hold 3) is 2

      6 figures: 6 ok.

      """)

    recounted = shifts
      .replace("Night,2,BL-102", "Night,3,BL-103")
      .replace("TOTAL", "09/01/2027,Day,1,BL-101,100,0,0,5000\nTOTAL")
    expect_listing(text, recounted, 1, """
      Hold 1 turned out 12,665 sound bags, weighing 635.4 MT.
        r.md:1:19: stale: 12,665 should be 12,765
          t.csv (total of Sound for Hold 1) is 12,765
        r.md:1:47: stale: 635.4 MT should be 640.4 MT
          t.csv (total of Net kg for Hold 1) is 640,400

      Hold 2 had 111 wet bags, of which 58 were found on the day shift of 7 January.
        r.md:3:12: stale: 111 should be 99
          t.csv (total of Wet for Hold 2) is 99
        r.md:3:35: ok: 58
          t.csv G6 (Date 07/01/2027, Day, Hold 2, BL-102, Wet) is 58

      | 3 | 8,765 | 2 |
        r.md:7:7: stale: 8,765 should be 12,075
          t.csv (total of Sound for Hold 3) is 12,075
        r.md:7:15: stale: 2 should be 14
          t.csv (total of Wet for Hold 3) is 14

      6 figures: 1 ok, 5 stale.

      """)

    lines = shifts.lines()
    write_file("t.csv", ([lines[0]] + lines[1..7].reversed() + [lines[9]]).join("\n"))
    expect run_command("check r.md t.csv") == CommandResult {
      exit_code: 1,
      stdout: """
        | 3 | 8,765 | 2 |
          r.md:7:7: source vanished: 8,765
            t.csv (total of Sound for Hold 3) is gone
          r.md:7:15: source vanished: 2
            t.csv (total of Wet for Hold 3) is gone

        6 figures: 4 ok, 2 source vanished.

        """,
    }
  })
}

test "totals by date and bill of lading are linked only where they're mentioned" with scenarios {
  with_files(() => {
    text = """
      On 7 January we landed 12,675 sound bags.

      Hold 2 gave 70 wet bags on January 7th.

      Under BL-103 there were 36 torn bags.

      A further 13,320 sound bags were landed.

      Hold 1 gave 8,765 sound bags.
      """

    expect_listing(text, shifts, 0, """
      On 7 January we landed 12,675 sound bags.
        r.md:1:24: ok: 12,675
          t.csv (total of Sound for Date 07/01/2027) is 12,675

      Hold 2 gave 70 wet bags on January 7th.
        r.md:3:13: ok: 70
          t.csv (total of Wet for Date 07/01/2027, Hold 2) is 70

      Under BL-103 there were 36 torn bags.
        r.md:5:25: ok: 36
          t.csv (total of Torn for BL-103) is 36

      A further 13,320 sound bags were landed.
        r.md:7:11: no source: 13,320

      Hold 1 gave 8,765 sound bags.
        r.md:9:13: no source: 8,765

      5 figures: 2 no source, 3 ok.

      """)
  })
}

test "a corrected row flags its group's figure, though the subtotal is forgotten" with scenarios {
  with_files(() => {
    text = """
      Hold 2 gave 10,010 bags.

      Hold 3 gave 1,605 bags.

      The rice came to 9,330 bags.
      """

    subtotalled = """
      Hold,Cargo,Bags,Wet
      1,Rice,4210,3
      1,Maize,3980,0
      Subtotal hold 1,,8190,3
      2,RICE,5120,41
      2,Sugar,4890,58
      Subtotal hold 2,,10010,99
      3,Coffee,1605,5
      """

    expect_listing(text, subtotalled, 0, """
      Hold 2 gave 10,010 bags.
        r.md:1:13: ok: 10,010
          t.csv (total of Bags for Hold 2) is 10,010

      Hold 3 gave 1,605 bags.
        r.md:3:13: ok: 1,605
          t.csv (total of Bags for Hold 3) is 1,605

      The rice came to 9,330 bags.
        r.md:5:18: ok: 9,330
          t.csv (total of Bags for Rice) is 9,330

      3 figures: 3 ok.

      """)

    expect_listing(text, subtotalled.replace("4890", "4880") + "\n3,Sugar,400,1", 1, """
      Hold 2 gave 10,010 bags.
        r.md:1:13: stale: 10,010 should be 10,000
          t.csv (total of Bags for Hold 2) is 10,000

      Hold 3 gave 1,605 bags.
        r.md:3:13: stale: 1,605 should be 2,005
          t.csv (total of Bags for Hold 3) is 2,005

      The rice came to 9,330 bags.
        r.md:5:18: ok: 9,330
          t.csv (total of Bags for Rice) is 9,330

      3 figures: 1 ok, 2 stale.

      """)
  })
}

test "a heading chooses a group over the column's total, and rules out other groups"
    with scenarios {
  with_files(() => {
    text = """
      ## Summary

      In all 99 bags were wet.

      ## Hold 2

      We counted 10,010 bags, and found 99 wet.

      We also counted 8,190 bags.
      """

    expect_listing(
      text,
      "Hold,Shift,Bags,Wet\n1,Day,4210,0\n1,Night,3980,0\n2,Day,5120,41\n2,Night,4890,58\n",
      0,
      """
        In all 99 bags were wet.
          r.md:3:8: ok: 99
            t.csv (total of Wet) is 99

        We counted 10,010 bags, and found 99 wet.
          r.md:7:12: ok: 10,010
            t.csv (total of Bags for Hold 2) is 10,010
          r.md:7:35: ok: 99
            t.csv (total of Wet for Hold 2) is 99

        We also counted 8,190 bags.
          r.md:9:17: no source: 8,190

        4 figures: 1 no source, 3 ok.

        """,
    )
  })
}

test "a group follows its sheet when that's renamed, and isn't added to another's" with scenarios {
  with_files(() => {
    write_file("r.md", "Hold 2 had 111 wet bags.")
    write_file("tally/b.csv", shifts)
    expect run_command("check r.md tally").stdout == "1 figure: 1 ok.\n"
    remove_file("tally/b.csv")
    write_file("tally/c.csv", shifts.replace(",58,", ",50,"))
    expect run_command("check r.md tally").stdout.contains("c.csv (total of Wet for Hold 2) is 103")
  })
}
