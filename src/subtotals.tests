// Plays a surveyor who adds up each hold in a row with no label, and compares the totals with a
// model that knows which rows those are.
import random
import ./helpers { expect_steady, save, sheet_of, verdicts }
import ./ledger { Ledger }

// Each count is from 101 to 199, so no row is the sum of two others. `subtotal` is as it's written.
data Hold { number: Int, counts: List<Int>, subtotal: Int? = none }

type Step =
  | correct(hold: u8, row: u8, count: u8, is_added_up: Bool)
  | add_row(hold: u8, count: u8, is_added_up: Bool)
  | add_subtotal(hold: u8)
  | remove_subtotal(hold: u8)
  | add_total
  | shuffle(seed: u64)

// What's typed of each row's labels.
type Labels = all | merged_hold | hold_only | first_hold_only

data Tally { holds: List<Hold>, total: Int? = none, labels: Labels }

fn Tally.apply(edit self, step: Step) {
  match step {
    :correct(pick, row, count, is_added_up) => {
      edit hold = @holds[pick % 3]
      hold.counts[Int(row) % hold.counts.size] = 101 + count % 99
      if is_added_up and hold.subtotal is not none { hold.subtotal = hold.counts.sum() }
    }
    :add_row(pick, count, is_added_up) => {
      edit hold = @holds[pick % 3]
      hold.counts.push(101 + count % 99)
      if is_added_up and hold.subtotal is not none { hold.subtotal = hold.counts.sum() }
    }
    :add_subtotal(pick) => @holds[pick % 3].subtotal = @holds[pick % 3].counts.sum()
    :remove_subtotal(pick) => @holds[pick % 3].subtotal = none
    :add_total => @total = @holds.sum(hold => hold.counts.sum())
    :shuffle(seed) => {
      var rng = random.new(seed)
      rng.shuffle(edit @holds)
    }
  }
}

fn Tally.text(self) -> Text {
  var lines: List<Text> = ["Hold,Shift,Bags"]
  for hold in @holds {
    for at, count in hold.counts {
      has_hold = at == 0 or @labels is :all | :hold_only
      shift = if @labels is :all | :merged_hold { "{at + 1}" } else { "" }
      lines.push("{if has_hold { "{hold.number}" } else { "" }},{shift},{count}")
    }

    if hold.subtotal is some(sum) { lines.push(",,{sum}") }
  }

  if @total is some(sum) { lines.push(",,{sum}") }
  lines.join("\n")
}

test "whatever is done to a sheet, no subtotal is added to its hold or to the whole" (
  labels: Labels,
  has_subtotals: Bool,
  steps: [Step; 8],
) {
  holds = [(1, 120, 131), (2, 131, 157), (3, 178, 199)].map(((number, day, night)) => {
    Hold { number, counts: [day, night], subtotal: if has_subtotals { day + night } else { none } }
  })

  text = "Hold 1 gave 251 bags.\n\nHold 2 gave 288 bags.\n\nHold 3 gave 377 bags.\n\nIn all 916 bags came."
  var tally = Tally { holds, labels }, state = Ledger.new()
  save(edit state, text, tally.text())
  for step in steps {
    tally.apply(step)
    save(edit state, text, tally.text())
    sums = tally.holds.sorted_by(hold => hold.number).map(hold => hold.counts.sum())
    readings = verdicts(state).flat_map(found => found.readings)
    expect readings.map(reading => reading?.digits.to_int() else 0) == sums + [sums.sum()]
    expect_steady(edit state, text, [sheet_of(tally.text())])
  }
}
