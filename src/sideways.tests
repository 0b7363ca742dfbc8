// Lays a tally out with its kinds of quantity in rows, and expects each figure to follow its own
// cell.
import ./helpers { save, see_statuses, verdicts }
import ./ledger { Ledger }

type Layout = by_column | by_row

// Each hold's wet bags, kilograms and litres. No two are equal, however they're rounded.
fn numbers(hold: Int, wet: Int, gain: Int) -> List<Int> {
  [wet + hold, 1_243_700 * hold + gain, 731_000 * hold]
}

fn Layout.text(self, labels: [Str], wet: Int, gain: Int) -> Text {
  holds = [1, 2].map(hold => numbers(hold, wet, gain))
  lines = List.filled_by(labels.size, at => match self {
    :by_column => "{labels[at]},{holds[0][at]},{holds[1][at]}"
    :by_row => "1,{labels[at]},{holds[0][at]}\n2,{labels[at]},{holds[1][at]}"
  })

  "{if self is :by_column { "Item,Hold 1,Hold 2" } else { "Hold,Item,Value" }}\n{lines.join("\n")}"
}

test "a weight follows the row that's labelled with its kind, and no other" (
  layout: Layout,
  wet: u8,
  gain: u16,
  has_litres: Bool,
) {
  labels: List<Str> = [
    each("Wet bags", "Wet"),
    each("Net weight (kg)", "Net kg", "Kilos landed", "Weight"),
    "Oil (l)",
  ]

  opening = each("had 12 wet bags and gave", "had 12 wet bags in", "gave", "gave a total of")
  text = "Hold 1 {opening} 1,243.7 t."
  var state = Ledger.new()
  for (wet_now, gain_now) in [(11, 0), (Int(wet), Int(gain))] {
    lines = layout.text(labels[..if has_litres { 3 } else { 2 }], wet_now, gain_now)
    save(edit state, text, lines)
    found = verdicts(state).last() else panic("it has a weight")
    expect found.readings.map(reading => reading?.digits.to_int())
      == [some((1_243_750 + gain_now) / 100)]
  }
}

test "a weight isn't taken from a total of bags and kilograms" {
  text = "Hold 1 had 12 wet bags and gave 1,243.7 t."
  items = "Item,Hold 1,Hold 2\nWet bags,12,4\nNet weight (kg),1243700,818500"
  var ledger = Ledger.new()
  expect see_statuses(edit ledger, text, items) == "current; current"
  expect see_statuses(edit ledger, text, items.replace(",12,", ",60,")) == "stale 60; current"
}
