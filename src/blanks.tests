import server/scenarios { CommandResult, run_command, write_file }
import ./helpers { book_after, load }
import ./main { with_files }

// Returns the rows that the last version is taken to have, with a * before each total.
pub fn read_as(header: Str, versions: [Str]) -> Text {
  tally = book_after(header, versions).sheets[0]
  tally.rows
    .filter(row => not row.is_gone)
    .map(row => "{if tally.is_total_row(row) { "*" } else { "" }}{row.cells.join(",")}")
    .join(" / ")
}

// Returns the earlier position of each later row.
fn origins(header: Str, earlier: Str, later: Str) -> List<Int?> {
  before = book_after(header, [earlier]).sheets[0].rows
  book_after(header, [earlier, later]).sheets[0].rows
    .filter(row => not row.is_gone)
    .map(row => before.find_where(other => other.id == row.id))
}

test "labels are taken up to a row's first cell that isn't blank" {
  expect read_as("Hold,Cargo,Bags,Mark", ["1,Rice,5,A / 2,,6, / ,,7, / ,Tea,8,"])
    == "1,Rice,5,A / 2,,6, / 2,Rice,7, / 2,Tea,8,"
  expect read_as("No.,Hold,Bags", ["1,1,5 / 2,,6 / ,,7"]) == "1,1,5 / 2,,6 / ,1,7"
}

test "only labels are taken" {
  expect read_as("Remarks,Wet,Hold,Bags", ["torn,3,1,5 / ,,,6"]) == "torn,3,1,5 / ,,1,6"
  expect read_as("Hold,Shift,Bags", [",Day,4 / 1,Day,5 / Hold,Shift,Bags / ,,6"])
    == ",Day,4 / 1,Day,5 / Hold,Shift,Bags / 1,Day,6"
}

test "the sheet's own total takes no label" {
  foot = each(",,35", ",Sum,99", ",Total,99", ",Grand-total,35")
  expect read_as("Hold,Shift,Bags", ["1,Day,10 / ,,20 / 2,Day,5 / {foot}"])
    == "1,Day,10 / 1,Day,20 / 2,Day,5 / *{foot}"
  expect read_as("Hold,Bags", ["1,10 / ,20 / ,30", "1,11 / ,30 / ,20 / ,7"])
    == "1,11 / *,30 / 1,20 / 1,7"
}

test "a subtotal takes its hold, and the total after it doesn't" {
  word = each("Subtotal", "Sub-total", "Total")
  expect read_as("Hold,Shift,Bags", ["1,Day,10 / ,{word},10 / 2,Day,5 / ,{word},5 / ,Total,15"])
    == "1,Day,10 / *1,{word},10 / 2,Day,5 / *2,{word},5 / *,Total,15"
  expect read_as("Hold,Cargo,Shift,Bags", ["1,Tea,Day,10 / ,Tea,Total,10"])
    == "1,Tea,Day,10 / *1,Tea,Total,10"
}

test "no label makes an ordinary row of a total" {
  foot = each(",,9,Subtotal", ",,9,Total-rice", ",Sum,9,", ",,9,Sum")
  expect read_as("Hold,Shift,Bags,State", ["1,Day,5,good / {foot} / 2,Day,6,good / {foot}"])
    == "1,Day,5,good / *{foot} / 2,Day,6,good / *{foot}"
}

test "the word Total may be merged down rows of its own" {
  expect read_as("Hold,Shift,Bags", [
    "1,Day,1 / ,Night,2 / Total,Day,1 / ,Night,2 / ,Evening,0 / 2,Day,3 / ,,4",
  ]) == "1,Day,1 / 1,Night,2 / *Total,Day,1 / *Total,Night,2 / *Total,Evening,0 / 2,Day,3 / 2,Day,4"
  expect read_as("Hold,Shift,Bags", ["1,Day,1 / Total,Day,1 / ,,2"])
    == "1,Day,1 / *Total,Day,1 / 1,Day,2"
}

test "a row under a total isn't one, but may take its hold" {
  word = each("Subtotal", "Total", "Sum")
  expect read_as("Hold,Shift,Bags", ["1,Day,10 / {word},,10 / ,Night,5"])
    == "1,Day,10 / *{word},,10 / 1,Night,5"
  expect read_as("Hold,Shift,Bags", ["1,Day,9 / 2,Total,5 / ,,5"])
    == "1,Day,9 / *2,Total,5 / 2,Day,5"
}

test "a row is known by the labels that it takes" {
  header = "Hold,Shift,Bags"
  expect origins(
    header,
    "1,Day,1 / ,Night,2 / 2,Day,3 / ,Night,4",
    "2,Night,5 / ,Day,6 / 1,Day,7 / ,Night,8",
  ) == [3, 2, 0, 1]
  expect origins(header, "1,Day,1 / ,Night,2 / 2,Day,3", "1,Day,1 / 2,Day,3 / ,Night,2")
    == [0, 2, none]
}

test "a total isn't mistaken for a row of the last hold" {
  expect origins("Hold,Bags", "1,10 / 2,20 / ,30", "2,25 / 1,11 / ,36")[..2] == [1, 0]
  expect origins(
    "Hold,Cargo,Bags",
    "1,Rice,10 / 2,Tea,20 / ,Total,31",
    "1,Rice,10 / 3,Oil,4 / ,Total,31",
  ) == [0, none, 2]
}

test "a row that turns out to be a total is the same row" {
  expect origins("Hold,Bags", "1,10 / 2,20 / ,31", each("1,10 / 2,20 / ,30", "1,11 / 2,20 / ,31"))
    == [0, 1, 2]
}

test "a sheet and a column may be renamed as their labels are merged" {
  var book = book_after("Hold,Wet", ["1,3 / 1,4 / 1,5 / 1,6"])
  before = book.values()
  load(edit book, [("b.csv", "Hold,Soaked / 1,3 / ,4 / ,5 / ,6")])
  expect book.values() == before
}

test "merging doesn't make a total of a row that looks like one" {
  (typed, merged) = ("1,10,1 / 1,20,2 / 1,25,3", "1,10,1 / ,20,2 / ,25,3")
  expect read_as("Hold,Bags,Wet", [merged]) == "1,10,1 / 1,20,2 / *,25,3"
  expect read_as("Hold,Bags,Wet", [typed, merged, merged]) == typed
  expect read_as("Hold,Bags,Wet", [typed, merged, "", merged]) == typed
  expect read_as("Hold,Bags,Wet", [typed, merged, "1,10,1 / ,20,2 / ,26,3"])
    == "1,10,1 / 1,20,2 / 1,26,3"

  (typed_row, merged_row) = each(("1,Sum,5,", ",Sum,5,"), ("1,Tea,5,total-wet", ",,5,total-wet"))
  versions = ["1,Tea,9,good / {typed_row}", "1,Tea,9,good / {merged_row}"]
  expect read_as("Hold,Receiver,Bags,State", [versions[0], versions[1], versions[1]]) == versions[0]
}

test "a merged row isn't taken for a total that's deleted, nor a total for a deleted row" {
  expect read_as("Hold,Bags", ["1,10 / 1,20 / 2,5 / ,35", "1,10 / ,20 / 2,5"])
    == "1,10 / 1,20 / 2,5"
  expect read_as("Hold,Bags", ["1,500 / 1,500 / ,1000", "1,500 / ,500"]) == "1,500 / *,500"
}

test "a total's row keeps a hold that was typed in it and merged" {
  expect origins("Hold,Shift,Bags", "1,Day,5 / 1,Total,6", "1,Day,5 / ,Total,6") == [0, 1]
}

test "a blank hold or date is the one above, and typing it out or merging it changes nothing"
    with scenarios {
  with_files(() => {
    write_file(
      "r.md",
      """
        Hold 1 gave 12,665 bags.

        Hold 2 had 70 wet bags on 7 January.

        On 7 January hold 2 gave 3,310 bags by night.

        Hold 1 gave 4,890 bags by day.
        """,
    )

    listed = """
      Hold 1 gave 12,665 bags.
        r.md:1:13: ok: 12,665
          t.csv (total of Bags for Hold 1) is 12,665

      Hold 2 had 70 wet bags on 7 January.
        r.md:3:12: ok: 70
          t.csv (total of Wet for Hold 2, Date 07/01/2027) is 70

      On 7 January hold 2 gave 3,310 bags by night.
        r.md:5:26: ok: 3,310
          t.csv D7 (Hold 2, Date 07/01/2027, Night, Bags) is 3310

      Hold 1 gave 4,890 bags by day.
        r.md:7:13: no source: 4,890

      4 figures: 1 no source, 3 ok.

      """

    merged = """
      Hold,Date,Shift,Bags,Wet
      1,06/01/2027,Day,4210,3
      ,,Night,3980,0
      ,07/01/2027,Day,4475,6
      2,06/01/2027,Day,5120,41
      ,07/01/2027,Day,4890,58
      ,,Night,3310,12
      """

    typed = """
      Hold,Date,Shift,Bags,Wet
      1,06/01/2027,Day,4210,3
      1,06/01/2027,Night,3980,0
      1,07/01/2027,Day,4475,6
      2,06/01/2027,Day,5120,41
      2,07/01/2027,Day,4890,58
      2,07/01/2027,Night,3310,12
      """

    for text in [merged, typed] {
      write_file("t.csv", text)
      expect run_command("check r.md t.csv --all") == CommandResult { stdout: listed }
    }

    write_file("t.csv", merged.replace("3980", "3970") + "\n,,Evening,250,4\n")
    expect run_command("check r.md t.csv") == CommandResult {
      exit_code: 1,
      stdout: """
        Hold 1 gave 12,665 bags.
          r.md:1:13: stale: 12,665 should be 12,655
            t.csv (total of Bags for Hold 1) is 12,655

        Hold 2 had 70 wet bags on 7 January.
          r.md:3:12: stale: 70 should be 74
            t.csv (total of Wet for Hold 2, Date 07/01/2027) is 74

        4 figures: 1 no source, 1 ok, 2 stale.

        """,
    }
  })
}

test "blank rows change with the hold above them" with scenarios {
  with_files(() => {
    write_file(
      "r.md",
      """
        Hold 1 gave 8,190 bags.

        Hold 2 gave 10,325 bags.

        Hold 3 gave 4,350 bags.
        """,
    )

    write_file(
      "t.csv",
      """
        Hold,Shift,Bags
        1,Day,4210
        ,Night,3980
        2,Day,5120
        ,Night,4890
        ,Evening,315
        3,Day,1605
        ,Night,2745
        """,
    )

    expect run_command("check r.md t.csv --all") == CommandResult {
      stdout: """
        Hold 1 gave 8,190 bags.
          r.md:1:13: ok: 8,190
            t.csv (total of Bags for Hold 1) is 8,190

        Hold 2 gave 10,325 bags.
          r.md:3:13: ok: 10,325
            t.csv (total of Bags for Hold 2) is 10,325

        Hold 3 gave 4,350 bags.
          r.md:5:13: ok: 4,350
            t.csv (total of Bags for Hold 3) is 4,350

        3 figures: 3 ok.

        """,
    }

    write_file(
      "t.csv",
      """
        Hold,Shift,Bags
        1,Day,4210
        ,Night,3980
        ,Evening,315
        2,Day,5120
        ,Night,4890
        4,Day,1605
        ,Night,2745
        """,
    )

    expect run_command("check r.md t.csv --all") == CommandResult {
      exit_code: 1,
      stdout: """
        Hold 1 gave 8,190 bags.
          r.md:1:13: stale: 8,190 should be 8,505
            t.csv (total of Bags for Hold 1) is 8,505

        Hold 2 gave 10,325 bags.
          r.md:3:13: stale: 10,325 should be 10,010
            t.csv (total of Bags for Hold 2) is 10,010

        Hold 3 gave 4,350 bags.
          r.md:5:13: source vanished: 4,350
            t.csv (total of Bags for Hold 3) is gone

        3 figures: 2 stale, 1 source vanished.

        """,
    }
  })
}

test "a blank after a row's first cell stays blank, and a count isn't carried down" with scenarios {
  with_files(() => {
    write_file(
      "r.md",
      """
        The rice came to 5,815 bags.

        Hold 2 gave 5,585 bags.

        Hold 2 had 17 wet bags.
        """,
    )

    write_file(
      "t.csv",
      """
        Hold,Cargo,Bags,Wet
        1,Rice,4210,3
        2,,3980,17
        ,Rice,1605,
        """,
    )

    expect run_command("check r.md t.csv --all") == CommandResult {
      stdout: """
        The rice came to 5,815 bags.
          r.md:1:18: ok: 5,815
            t.csv (total of Bags for Rice) is 5,815

        Hold 2 gave 5,585 bags.
          r.md:3:13: ok: 5,585
            t.csv (total of Bags for Hold 2) is 5,585

        Hold 2 had 17 wet bags.
          r.md:5:12: ok: 17
            t.csv (total of Wet for Hold 2) is 17

        3 figures: 3 ok.

        """,
    }
  })
}

test "a header isn't a label, and an empty line makes no difference" with scenarios {
  with_files(() => {
    write_file(
      "r.md",
      """
        Hold 1 gave 8,695 bags.

        Hold 2 gave 10,010 bags.

        In all 18,828 bags were landed.
        """,
    )

    write_file(
      "t.csv",
      """
        Hold,Bags
        ,123
        1,4210
        ,3980

        ,505
        2,5120
        ,4890
        """,
    )

    expect run_command("check r.md t.csv --all") == CommandResult {
      stdout: """
        Hold 1 gave 8,695 bags.
          r.md:1:13: ok: 8,695
            t.csv (total of Bags for Hold 1) is 8,695

        Hold 2 gave 10,010 bags.
          r.md:3:13: ok: 10,010
            t.csv (total of Bags for Hold 2) is 10,010

        In all 18,828 bags were landed.
          r.md:5:8: ok: 18,828
            t.csv (total of Bags) is 18,828

        3 figures: 3 ok.

        """,
    }
  })
}
