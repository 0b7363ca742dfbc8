// Plays a surveyor who adds up each hold in a row with no label, and compares the totals with a
// model that knows which rows those are.
import random
import server/scenarios { CommandResult, run_command, write_file }
import ./blanks { read_as }
import ./helpers { expect_steady, file_of, save, see_statuses, verdicts }
import ./ledger { Ledger }
import ./main { with_files }

// Each count is from 101 to 199, so no row is the sum of two others. `subtotal` is as it's written.
data Hold { number: Int, counts: List<Int>, subtotal: Int? = none }

type Step =
  | correct(hold: u8, row: u8, count: u8, is_added_up: Bool)
  | add_row(hold: u8, count: u8, is_added_up: Bool)
  | add_subtotal(hold: u8)
  | remove_subtotal(hold: u8)
  | add_total
  | shuffle(seed: u64)

// What's typed of each row's labels.
type Labels = all | merged_hold | hold_only | first_hold_only

data Tally { holds: List<Hold>, total: Int? = none, labels: Labels }

fn Tally.apply(edit self, step: Step) {
  match step {
    :correct(pick, row, count, is_added_up) => {
      edit hold = @holds[pick % 3]
      hold.counts[Int(row) % hold.counts.size] = 101 + count % 99
      if is_added_up and hold.subtotal is not none { hold.subtotal = hold.counts.sum() }
    }
    :add_row(pick, count, is_added_up) => {
      edit hold = @holds[pick % 3]
      hold.counts.push(101 + count % 99)
      if is_added_up and hold.subtotal is not none { hold.subtotal = hold.counts.sum() }
    }
    :add_subtotal(pick) => @holds[pick % 3].subtotal = @holds[pick % 3].counts.sum()
    :remove_subtotal(pick) => @holds[pick % 3].subtotal = none
    :add_total => @total = @holds.sum(hold => hold.counts.sum())
    :shuffle(seed) => {
      var rng = random.new(seed)
      rng.shuffle(edit @holds)
    }
  }
}

fn Tally.text(self) -> Text {
  var lines: List<Text> = ["Hold,Shift,Bags"]
  for hold in @holds {
    for at, count in hold.counts {
      has_hold = at == 0 or @labels is :all | :hold_only
      shift = if @labels is :all | :merged_hold { "{at + 1}" } else { "" }
      lines.push("{if has_hold { "{hold.number}" } else { "" }},{shift},{count}")
    }

    if hold.subtotal is some(sum) { lines.push(",,{sum}") }
  }

  if @total is some(sum) { lines.push(",,{sum}") }
  lines.join("\n")
}

test "whatever is done to a sheet, no subtotal is added to its hold or to the whole" (
  labels: Labels,
  has_subtotals: Bool,
  steps: [Step; 8],
) {
  holds = [(1, 120, 131), (2, 131, 157), (3, 178, 199)].map(((number, day, night)) => {
    Hold { number, counts: [day, night], subtotal: if has_subtotals { day + night } else { none } }
  })

  text = "Hold 1 gave 251 bags.\n\nHold 2 gave 288 bags.\n\nHold 3 gave 377 bags.\n\nIn all 916 bags came."
  var tally = Tally { holds, labels }, state = Ledger.new()
  save(edit state, text, tally.text())
  for step in steps {
    tally.apply(step)
    save(edit state, text, tally.text())
    sums = tally.holds.sorted_by(hold => hold.number).map(hold => hold.counts.sum())
    readings = verdicts(state).flat_map(found => found.readings)
    expect readings.map(reading => reading?.digits.to_int() else 0) == sums + [sums.sum()]
    expect_steady(edit state, text, [file_of(tally.text())])
  }
}

test "a row with no label is a subtotal if all its numbers add up the hold above" {
  (rows, expected) = each(
    ("1,10,1 / 1,20,2 / ,30,3", "1,10,1 / 1,20,2 / *,30,3"),
    ("1,10, / ,20, / ,30.0,0", "1,10, / 1,20, / *,30.0,0"),
    ("1,10,1 / 1,20,2 / ,30,", "1,10,1 / 1,20,2 / *,30,"),
    (
      "1,1,1 / 1,2,1 / ,3,2 / 1,4,1 / 1,5,1 / ,9,2",
      "1,1,1 / 1,2,1 / *,3,2 / 1,4,1 / 1,5,1 / *,9,2",
    ),
    ("1,9,9 / Total,9,9 / ,0,0 / ,1,0 / ,1,0", "1,9,9 / *Total,9,9 / 1,0,0 / 1,1,0 / *,1,0"),
    ("1,10,1 / 1,20,2 / ,30,4", "1,10,1 / 1,20,2 / 1,30,4"),
    ("1,0,0 / 1,0,0 / ,0,0", "1,0,0 / 1,0,0 / 1,0,0"),
    ("1,10,1 / ,10,1", "1,10,1 / 1,10,1"),
    ("1,10,1 / 3,20,2 / ,30,3", "1,10,1 / 3,20,2 / 3,30,3"),
  )
  expect read_as("Hold,Bags,Wet", ["{rows} / 2,7,7"]) == "{expected} / 2,7,7"
}

test "merging makes no subtotal, and typing a label ends one" {
  (typed, merged) = ("1,10 / 1,20 / 1,30 / 2,7", "1,10 / ,20 / ,30 / 2,7")
  expect read_as("Hold,Bags", [merged]) == "1,10 / 1,20 / *,30 / 2,7"
  expect read_as("Hold,Bags", each([typed, merged, merged], [merged, merged, typed])) == typed
}

test "a subtotal is told from rows that have its numbers" {
  expect read_as("Hold,Wet", ["1,0 / 1,5 / ,5 / 2,7", "1,0 / 1,6 / ,5 / 2,7"])
    == "1,0 / 1,6 / *,5 / 2,7"
  expect read_as("Hold,Wet", ["1,3 / 1,2 / ,5 / 2,7", "1,3 / 1,5 / ,9 / 2,7"])
    == "1,3 / 1,5 / *,9 / 2,7"
  expect read_as("Hold,Wet", [
    "1,3 / ,2 / ,5 / 2,4 / ,5 / ,9",
    "1,3 / ,3 / ,6 / 2,4 / ,5 / ,9 / 3,1",
  ]) == "1,3 / 1,3 / *,6 / 2,4 / 2,5 / *,9 / 3,1"
}

test "a subtotal that was left behind goes with its hold when that's corrected" {
  expect read_as("Hold,Bags", [
    "1,10 / ,20 / ,30 / 2,7",
    "1,11 / ,20 / ,30 / 2,7",
    "3,11 / ,20 / ,30 / 2,7",
  ]) == "3,11 / 3,20 / *,30 / 2,7"
}

test "subtotals with no label that are added later double nothing" {
  text = "Hold 2 gave 10,010 bags."
  (first, second) = ("Hold,Shift,Bags\n1,Day,4210\n1,Night,3980", "2,Day,5120\n2,Night,4890")
  var ledger = Ledger.new()
  expect see_statuses(edit ledger, text, "{first}\n{second}") == "current"
  expect see_statuses(edit ledger, text, "{first}\n,,8190\n{second}\n,,10010") == "current"
}

test "a subtotal with no label is its hold's, and no other's" {
  sheet_text = "Hold,Bags\n1,4210\n1,3980\n,8190\n2,5120"
  var ledger = Ledger.new()
  expect see_statuses(edit ledger, "Hold {each(2, 3)} gave 8,190 bags.", sheet_text) == "unlinked"
}

test "a subtotal with no label is left out of its hold, and stays one through a correction"
    with scenarios {
  with_files(() => {
    write_file(
      "r.md",
      """
        Hold 1 gave 8,190 bags.

        Hold 2 gave 10,010 bags.

        In all 18,200 bags were landed.
        """,
    )

    write_file(
      "t.csv",
      """
        Hold,Shift,Bags
        1,Day,4210
        1,Night,3980
        ,,8190
        2,Day,5120
        ,Night,4890
        ,,10010
        """,
    )

    expect run_command("check r.md t.csv --all") == CommandResult {
      stdout: """
        Hold 1 gave 8,190 bags.
          r.md:1:13: ok: 8,190
            t.csv (total of Bags for Hold 1) is 8,190

        Hold 2 gave 10,010 bags.
          r.md:3:13: ok: 10,010
            t.csv (total of Bags for Hold 2) is 10,010

        In all 18,200 bags were landed.
          r.md:5:8: ok: 18,200
            t.csv (total of Bags) is 18,200

        3 figures: 3 ok.

        """,
    }

    write_file(
      "t.csv",
      """
        Hold,Shift,Bags
        1,Day,4210
        1,Night,3980
        ,,8190
        2,Day,5120
        ,Night,4900
        ,,10010
        """,
    )

    expect run_command("check r.md t.csv --all") == CommandResult {
      exit_code: 1,
      stdout: """
        Hold 1 gave 8,190 bags.
          r.md:1:13: ok: 8,190
            t.csv (total of Bags for Hold 1) is 8,190

        Hold 2 gave 10,010 bags.
          r.md:3:13: stale: 10,010 should be 10,020
            t.csv (total of Bags for Hold 2) is 10,020

        In all 18,200 bags were landed.
          r.md:5:8: stale: 18,200 should be 18,210
            t.csv (total of Bags) is 18,210

        3 figures: 1 ok, 2 stale.

        """,
    }
  })
}
