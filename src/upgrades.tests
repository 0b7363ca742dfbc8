import ./ledger { Ledger }
import ./listing
import ./sheet

// This was saved after a correction, so neither the subtotal nor the total with no label adds up.
const totals_as_flags: [u8] = embed "../test/old_links/totals_as_flags.links"

test "a total and a subtotal that were saved as flags are still left out" {
  var state = json.decode_saved<Ledger>(totals_as_flags)
  expect state.book.sheets[0].rows.map(row => row.bare_total)
    == [none, none, some(:of_hold), none, some(:of_sheet)]

  state.update("Hold 1 gave 8,190 bags.\n\nIn all 13,310 bags were landed.", [
    sheet.parse("t.csv", "Hold,Bags\n1,4200\n1,3980\n,8190\n2,5120\n,13310"),
  ])
  expect listing.findings(state).map(finding => finding.headline)
    == ["stale: 8,190 should be 8,180", "stale: 13,310 should be 13,300"]
}
