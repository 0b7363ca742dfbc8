import ./helpers { save_all, sheet_of, statuses }
import ./ledger { Ledger }

// This was saved after a correction, so neither the subtotal nor the total with no label adds up.
const totals_as_flags: [u8] = embed "../test/old_links/totals_as_flags.links"

test "a total and a subtotal that were saved as flags are still left out" {
  var state = json.decode_saved<Ledger>(totals_as_flags)
  expect state.book.sheets[0].rows.map(row => row.bare_total)
    == [none, none, some(:of_hold), none, some(:of_sheet)]

  save_all(edit state, "Hold 1 gave 8,190 bags.\n\nIn all 13,310 bags were landed.", [
    sheet_of("Hold,Bags / 1,4200 / 1,3980 / ,8190 / 2,5120 / ,13310", "t.csv"),
  ])
  expect statuses(state) == "stale 8,180; stale 13,300"
}
