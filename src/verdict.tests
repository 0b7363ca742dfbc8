// Judges the figure 12 against sources that are given in tenths.
fn judged(tenths: [Int?]) -> Verdict {
  var values = Map<Source, Quantity>(), links = List<Link>()
  for row, value in tenths {
    links.push(Link { source: :cell(row, 0), style: Style {} })
    if value is some(digits) {
      values[:cell(row, 0)] = Quantity { amount: Amount.new(digits, 1) }
    }
  }

  judge(Amount.new(12), links, values)
}

test "a change that rounds away leaves the figure current" {
  expect judged([each(115, 120, 124)]).status is :current
  expect judged([125])
    == Verdict { status: :stale, is_uncertain: false, readings: [Amount.new(13)] }
  expect judged([114]).readings == [Amount.new(11)]
}

test "an uncertain figure is stale only if all of its sources say so" {
  expect judged([120, 121]).status is :current and judged([120, 121]).is_uncertain
  expect judged([120, 130]).status is :maybe_stale
  expect judged([140, 130]).status is :stale
}

test "one vanished source is enough to be reported" {
  expect judged([none]).status is :vanished and judged([120, none, 130]).status is :vanished
  expect judged([]).status is :unlinked
}
