// Plays a surveyor who edits the sheet and the report at random, and compares every verdict with a
// model that knows which cell each figure was read from.
import random
import ./given { Given }
import ./helpers { expect_steady, file_of, verdicts }
import ./ledger { Ledger }
import ./verdict

// A figure of a hold's weight in tenths of a tonne, or of its wet bags. Hold 0 is the total.
data Quote { hold: Int, is_weight: Bool, shown: Int, wording: Int }

data Job {
  // Kilograms and wet bags, by hold.
  rows: List<(Int, Int, Int)> = [(1, 12_437, 2), (2, 12_440, 2), (3, 12_460, 0)],
  are_columns_swapped: Bool = false,
  is_sheet_lost: Bool = false,
  // "Hold 2" is always a name, but "pier 2" only because the sheet has it.
  are_piers: Bool = false,
  // Piers that have a row but no numbers.
  idle_piers: List<Int> = [8, 9],
  quotes: List<Quote> = [],
  // The quotes that have been cut from the report, to be pasted back.
  clipboard: List<Quote> = [],
  slips: Int = 0,
}

type Step =
  | set_row(hold: u8, kilograms: u8, wet: u8)
  | remove_row(hold: u8)
  | shuffle(seed: u64)
  | swap_columns
  | quote(hold: u8, is_weight: Bool)
  | reword(which: u8)
  | correct(which: u8)
  // Rewords some of the flagged figures' sentences, and mistypes their corrections.
  | slip(are_picked: [Bool; 4], error: u8)
  | lose_or_find_sheet
  | remove_idle_pier
  | cut(which: u8)
  | paste

// What a figure should show, or none if its source is gone.
fn Job.truth(self, hold: Int, is_weight: Bool) -> Int? {
  rows = @rows.filter(row => hold == 0 or row.0 == hold)
  if rows.is_empty() or @is_sheet_lost { return none }
  if is_weight { (rows.sum(row => row.1) + 50) / 100 } else { rows.sum(row => row.2) }
}

fn Job.apply(edit self, step: Step) {
  match step {
    :set_row(pick, kilograms, wet) => {
      row = (1 + Int(pick) % 4, 12_300 + Int(kilograms), Int(wet) % 4)
      if @rows.find_where(other => other.0 == row.0) is some(at) {
        @rows[at] = row
      } else {
        @rows.push(row)
      }
    }
    :remove_row(pick) => @rows.retain(row => row.0 != 1 + Int(pick) % 4)
    :shuffle(seed) => {
      var rng = random.new(seed)
      rng.shuffle(edit @rows)
      rng.shuffle(edit @quotes)
    }
    :swap_columns => @are_columns_swapped = not @are_columns_swapped
    :quote(pick, is_weight) => {
      hold = Int(pick) % 5
      if (@quotes + @clipboard).any(other => other.hold == hold and other.is_weight == is_weight) {
        return
      }

      @quotes.push(Quote {
        hold,
        is_weight,
        shown: @truth(hold, is_weight) else return,
        wording: 0,
      })
    }
    :reword(which) => if edit @quotes.get(Int(which) % 4) is some(quote) { quote.wording += 1 }
    :correct(which) => {
      quote = @quotes.get(Int(which) % 4) else return
      shown = @truth(quote.hold, quote.is_weight) else return
      @quotes[Int(which) % 4].shown = shown
    }
    :slip(are_picked, error) => for at in 0..min(4, @quotes.size) {
      quote = @quotes[at]
      if not are_picked[at] or @truth(quote.hold, quote.is_weight) == quote.shown { continue }

      // No cell or total has ever given such a number, and no other figure has it.
      @slips += 1
      shown = 100_001 + 10_000 * @slips + 10 * Int(error)
      @quotes[at] = Quote { ..quote, shown, wording: quote.wording + 1 }
    }
    :lose_or_find_sheet => @is_sheet_lost = not @is_sheet_lost
    :remove_idle_pier => _ = @idle_piers.pop()
    :cut(which) => if Int(which) % 4 < @quotes.size {
      @clipboard.push(@quotes.remove(Int(which) % 4))
    }
    :paste => if @clipboard.pop() is some(quote) { @quotes.push(quote) }
  }
}

fn Quote.sentence(self, are_piers: Bool) -> Text {
  noun = if are_piers { "pier" } else { "hold" }
  place = if @hold > 0 {
    "{noun} {@hold}"
  } else if are_piers and @is_weight {
    "total without pier 8 or pier 9"
  } else {
    "total"
  }

  figure = if @is_weight { "{@shown / 10}.{@shown % 10} t" } else { "{@shown} bags" }
  what = if @is_weight { "weighed" } else { "were wet" }
  match @wording % 3 {
    0 => "In {place}, {figure} {what}."
    1 => "We saw that {figure} {what} in {place}."
    else => "The tally in {place} shows that {figure}\n{what}, as agreed."
  }
}

fn Job.report_text(self) -> Text {
  @quotes.map(quote => quote.sentence(@are_piers)).join("\n\n")
}

fn Job.sheets(self) -> List<Given> {
  if @is_sheet_lost { return [] }
  (header, prefix) = if @are_piers { ("Place", "Pier ") } else { ("Hold", "") }
  lines = if @are_columns_swapped {
    ["Wet,{header},Weight (kg)"] + @rows.map(row => "{row.2},{prefix}{row.0},{row.1}")
  } else {
    ["{header},Weight (kg),Wet"] + @rows.map(row => "{prefix}{row.0},{row.1},{row.2}")
  }

  idle = @idle_piers.map(pier => "{if @are_columns_swapped { "," } else { "" }}{prefix}{pier}")
  [file_of((lines + idle).join("\n"))]
}

fn expect_agreement(job: Job, state: Ledger) {
  all = verdicts(state)
  expect state.sentences.size == job.quotes.size and all.size == job.quotes.size
  for at, quote in job.quotes {
    found = all[at]
    truth = job.truth(quote.hold, quote.is_weight)
    expected: verdict.Status = if truth is none {
      :vanished
    } else if truth == quote.shown {
      :current
    } else {
      :stale
    }

    expect found.status == expected and not found.is_uncertain
    expect found.readings[0]?.digits.to_int() == truth
  }
}

fn expect_model(steps: [Step], are_piers: Bool) {
  var job = Job { are_piers }, state = Ledger.new()
  for step in [:quote(0, true), :quote(1, true), :quote(2, false)] + steps {
    job.apply(step)
    state.update(job.report_text(), job.sheets())
    expect_agreement(job, state)
    expect_steady(edit state, job.report_text(), job.sheets())
  }
}

test "every verdict is the model's, after each save and after a restart" (
  steps: List<Step>,
  are_piers: Bool,
) {
  expect_model(steps, are_piers)
}

test "and so it is when flagged figures are reworded and mistyped in one save" (
  seed: u64,
  are_picked: [Bool; 4],
  error: u8,
  steps: [Step; 4],
  are_piers: Bool,
) {
  recount: List<Step> = [:quote(2, true), :shuffle(seed), :set_row(0, 0, 1), :set_row(1, 250, 3)]
  expect_model(recount + [:slip(are_picked, error)] + steps, are_piers)
}
