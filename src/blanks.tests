import ./helpers { book_after, load }

// Returns the rows that the last version is taken to have, with a * before each total.
fn read_as(header: Str, versions: [Str]) -> Text {
  tally = book_after(header, versions).sheets[0]
  tally.rows
    .filter(row => not row.is_gone)
    .map(row => "{if tally.is_total_row(row) { "*" } else { "" }}{row.cells.join(",")}")
    .join(" / ")
}

// Returns the earlier position of each later row.
fn origins(header: Str, earlier: Str, later: Str) -> List<Int?> {
  before = book_after(header, [earlier]).sheets[0].rows
  book_after(header, [earlier, later]).sheets[0].rows
    .filter(row => not row.is_gone)
    .map(row => before.find_where(other => other.id == row.id))
}

test "labels are taken up to a row's first cell that isn't blank" {
  expect read_as("Hold,Cargo,Bags,Mark", ["1,Rice,5,A / 2,,6, / ,,7, / ,Tea,8,"])
    == "1,Rice,5,A / 2,,6, / 2,Rice,7, / 2,Tea,8,"
  expect read_as("No.,Hold,Bags", ["1,1,5 / 2,,6 / ,,7"]) == "1,1,5 / 2,,6 / ,1,7"
}

test "only labels are taken" {
  expect read_as("Remarks,Wet,Hold,Bags", ["torn,3,1,5 / ,,,6"]) == "torn,3,1,5 / ,,1,6"
  expect read_as("Hold,Shift,Bags", [",Day,4 / 1,Day,5 / Hold,Shift,Bags / ,,6"])
    == ",Day,4 / 1,Day,5 / Hold,Shift,Bags / 1,Day,6"
}

test "the sheet's own total takes no label" {
  foot = each(",,35", ",Sum,99", ",Total,99", ",Grand-total,35")
  expect read_as("Hold,Shift,Bags", ["1,Day,10 / ,,20 / 2,Day,5 / {foot}"])
    == "1,Day,10 / 1,Day,20 / 2,Day,5 / *{foot}"
  expect read_as("Hold,Bags", ["1,10 / ,20 / ,30", "1,11 / ,30 / ,20 / ,7"])
    == "1,11 / *,30 / 1,20 / 1,7"
}

test "a subtotal takes its hold, and the total after it doesn't" {
  word = each("Subtotal", "Sub-total", "Total")
  expect read_as("Hold,Shift,Bags", ["1,Day,10 / ,{word},10 / 2,Day,5 / ,{word},5 / ,Total,15"])
    == "1,Day,10 / *1,{word},10 / 2,Day,5 / *2,{word},5 / *,Total,15"
  expect read_as("Hold,Cargo,Shift,Bags", ["1,Tea,Day,10 / ,Tea,Total,10"])
    == "1,Tea,Day,10 / *1,Tea,Total,10"
}

test "no label makes an ordinary row of a total" {
  foot = each(",,9,Subtotal", ",,9,Total-rice", ",Sum,9,", ",,9,Sum")
  expect read_as("Hold,Shift,Bags,State", ["1,Day,5,good / {foot} / 2,Day,6,good / {foot}"])
    == "1,Day,5,good / *{foot} / 2,Day,6,good / *{foot}"
}

test "the word Total may be merged down rows of its own" {
  expect read_as("Hold,Shift,Bags", [
    "1,Day,1 / ,Night,2 / Total,Day,1 / ,Night,2 / ,Evening,0 / 2,Day,3 / ,,4",
  ]) == "1,Day,1 / 1,Night,2 / *Total,Day,1 / *Total,Night,2 / *Total,Evening,0 / 2,Day,3 / 2,Day,4"
  expect read_as("Hold,Shift,Bags", ["1,Day,1 / Total,Day,1 / ,,2"])
    == "1,Day,1 / *Total,Day,1 / 1,Day,2"
}

test "a row under a total isn't one, but may take its hold" {
  word = each("Subtotal", "Total", "Sum")
  expect read_as("Hold,Shift,Bags", ["1,Day,10 / {word},,10 / ,Night,5"])
    == "1,Day,10 / *{word},,10 / 1,Night,5"
  expect read_as("Hold,Shift,Bags", ["1,Day,9 / 2,Total,5 / ,,5"])
    == "1,Day,9 / *2,Total,5 / 2,Day,5"
}

test "a row is known by the labels that it takes" {
  header = "Hold,Shift,Bags"
  expect origins(
    header,
    "1,Day,1 / ,Night,2 / 2,Day,3 / ,Night,4",
    "2,Night,5 / ,Day,6 / 1,Day,7 / ,Night,8",
  ) == [3, 2, 0, 1]
  expect origins(header, "1,Day,1 / ,Night,2 / 2,Day,3", "1,Day,1 / 2,Day,3 / ,Night,2")
    == [0, 2, none]
}

test "a total isn't mistaken for a row of the last hold" {
  expect origins("Hold,Bags", "1,10 / 2,20 / ,30", "2,25 / 1,11 / ,36")[..2] == [1, 0]
  expect origins(
    "Hold,Cargo,Bags",
    "1,Rice,10 / 2,Tea,20 / ,Total,31",
    "1,Rice,10 / 3,Oil,4 / ,Total,31",
  ) == [0, none, 2]
}

test "a row that turns out to be a total is the same row" {
  expect origins("Hold,Bags", "1,10 / 2,20 / ,31", each("1,10 / 2,20 / ,30", "1,11 / 2,20 / ,31"))
    == [0, 1, 2]
}

test "a sheet and a column may be renamed as their labels are merged" {
  var book = book_after("Hold,Wet", ["1,3 / 1,4 / 1,5 / 1,6"])
  before = book.values()
  load(edit book, [("b.csv", "Hold,Soaked / 1,3 / ,4 / ,5 / ,6")])
  expect book.values() == before
}

test "merging doesn't make a total of a row that looks like one" {
  (typed, merged) = ("1,10,1 / 1,20,2 / 1,25,3", "1,10,1 / ,20,2 / ,25,3")
  expect read_as("Hold,Bags,Wet", [merged]) == "1,10,1 / 1,20,2 / *,25,3"
  expect read_as("Hold,Bags,Wet", [typed, merged, merged]) == typed
  expect read_as("Hold,Bags,Wet", [typed, merged, "", merged]) == typed
  expect read_as("Hold,Bags,Wet", [typed, merged, "1,10,1 / ,20,2 / ,26,3"])
    == "1,10,1 / 1,20,2 / 1,26,3"

  (typed_row, merged_row) = each(("1,Sum,5,", ",Sum,5,"), ("1,Tea,5,total-wet", ",,5,total-wet"))
  versions = ["1,Tea,9,good / {typed_row}", "1,Tea,9,good / {merged_row}"]
  expect read_as("Hold,Receiver,Bags,State", [versions[0], versions[1], versions[1]]) == versions[0]
}

test "a merged row isn't taken for a total that's deleted, nor a total for a deleted row" {
  expect read_as("Hold,Bags", ["1,10 / 1,20 / 2,5 / ,35", "1,10 / ,20 / 2,5"])
    == "1,10 / 1,20 / 2,5"
  expect read_as("Hold,Bags", ["1,500 / 1,500 / ,1000", "1,500 / ,500"]) == "1,500 / *,500"
}

test "a total's row keeps a hold that was typed in it and merged" {
  expect origins("Hold,Shift,Bags", "1,Day,5 / 1,Total,6", "1,Day,5 / ,Total,6") == [0, 1]
}

test "a row with no label is a subtotal if all its numbers add up the hold above" {
  (rows, expected) = each(
    ("1,10,1 / 1,20,2 / ,30,3", "1,10,1 / 1,20,2 / *,30,3"),
    ("1,10, / ,20, / ,30.0,0", "1,10, / 1,20, / *,30.0,0"),
    ("1,10,1 / 1,20,2 / ,30,", "1,10,1 / 1,20,2 / *,30,"),
    (
      "1,1,1 / 1,2,1 / ,3,2 / 1,4,1 / 1,5,1 / ,9,2",
      "1,1,1 / 1,2,1 / *,3,2 / 1,4,1 / 1,5,1 / *,9,2",
    ),
    ("1,9,9 / Total,9,9 / ,0,0 / ,1,0 / ,1,0", "1,9,9 / *Total,9,9 / 1,0,0 / 1,1,0 / *,1,0"),
    ("1,10,1 / 1,20,2 / ,30,4", "1,10,1 / 1,20,2 / 1,30,4"),
    ("1,0,0 / 1,0,0 / ,0,0", "1,0,0 / 1,0,0 / 1,0,0"),
    ("1,10,1 / ,10,1", "1,10,1 / 1,10,1"),
    ("1,10,1 / 3,20,2 / ,30,3", "1,10,1 / 3,20,2 / 3,30,3"),
  )
  expect read_as("Hold,Bags,Wet", ["{rows} / 2,7,7"]) == "{expected} / 2,7,7"
}

test "merging makes no subtotal, and typing a label ends one" {
  (typed, merged) = ("1,10 / 1,20 / 1,30 / 2,7", "1,10 / ,20 / ,30 / 2,7")
  expect read_as("Hold,Bags", [merged]) == "1,10 / 1,20 / *,30 / 2,7"
  expect read_as("Hold,Bags", each([typed, merged, merged], [merged, merged, typed])) == typed
}

test "a subtotal is told from rows that have its numbers" {
  expect read_as("Hold,Wet", ["1,0 / 1,5 / ,5 / 2,7", "1,0 / 1,6 / ,5 / 2,7"])
    == "1,0 / 1,6 / *,5 / 2,7"
  expect read_as("Hold,Wet", ["1,3 / 1,2 / ,5 / 2,7", "1,3 / 1,5 / ,9 / 2,7"])
    == "1,3 / 1,5 / *,9 / 2,7"
  expect read_as("Hold,Wet", [
    "1,3 / ,2 / ,5 / 2,4 / ,5 / ,9",
    "1,3 / ,3 / ,6 / 2,4 / ,5 / ,9 / 3,1",
  ]) == "1,3 / 1,3 / *,6 / 2,4 / 2,5 / *,9 / 3,1"
}

test "a subtotal that was left behind goes with its hold when that's corrected" {
  expect read_as("Hold,Bags", [
    "1,10 / ,20 / ,30 / 2,7",
    "1,11 / ,20 / ,30 / 2,7",
    "3,11 / ,20 / ,30 / 2,7",
  ]) == "3,11 / 3,20 / *,30 / 2,7"
}
