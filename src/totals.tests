import server/scenarios { CommandResult }
import ./helpers { book_after, save, see_statuses }
import ./ledger { Ledger }
import ./main { check_folder, expect_listing, with_files }

// Returns the total of the column Bags, after each of these versions of a sheet's rows.
fn totals_of(header: Str, versions: [Str]) -> Text {
  found = List.filled_by(versions.size, last => {
    tally = book_after(header, versions[..last + 1]).sheets[0]
    at = tally.columns.find_where(column => column.header == "Bags") else panic("no bags")
    tally.total(at)?.amount.format() else "-"
  })

  found.join(" ")
}

test "a last row with no label is a total if one column adds up" {
  expect totals_of("Hold,Bags,Wet", ["1,10,1 / 2,20,2 / ,99,3"]) == "30"
  expect totals_of("No.,Bags,Remarks", ["1,10, / 2,20, / ,30.0,checked"]) == "30"
  expect totals_of("Hold,Bags", ["1,10 / 2,20 / Subtotal,30 / 3,5 / ,35"]) == "35"
}

test "any other row with no label is added in" {
  expect totals_of("Hold,Bags,Wet", ["1,10,1 / 2,20,2 / ,31,4"]) == "61"
  expect totals_of("Hold,Bags,Wet", ["1,10, / 2,20, / ,31,"]) == "61"
  expect totals_of("Hold,Bags", ["1,10 / ,10"]) == "20"
  expect totals_of("Hold,Bags", [",10 / 2,20 / 3,5 / ,35"]) == "70"
  expect totals_of("Hold,Bags", ["1,10 / 2,20 / ,30 / 3,5"]) == "65"
  expect totals_of("Bags", ["10 / 20 / 30"]) == "60"
  expect totals_of(each("Hold,Bags", "No.,Bags"), ["1,10 / 2,20 / 3,30"]) == "60"
}

test "a sum of zero isn't enough to make a total" {
  wet = each(("0", "0", "0"), ("nil", "0.0", "0"), ("4", "-4", "0"))
  expect totals_of("Hold,Bags,Wet", ["1,10,{wet.0} / 2,20,{wet.1} / ,5,{wet.2}"]) == "35"
  expect totals_of("Hold,Bags,Wet", ["1,10,{wet.0} / 2,20,{wet.1} / ,30,{wet.2}"]) == "30"
}

test "a row is no longer a total once it has a label, nor is one that comes after it has gone" {
  expect totals_of("Hold,Bags", ["1,10 / 2,20 / ,30", "1,10 / 2,20 / 3,30"]) == "30 60"
  expect totals_of("Hold,Bags", ["1,10 / 2,20 / ,30", "1,10 / 2,20", "1,10 / 2,20 / ,7"])
    == "30 30 37"
}

test "a new sum below rows that were added after the old one is a total too" {
  expect totals_of("Hold,Bags", ["1,10 / 2,20 / ,30", "1,10 / 2,20 / ,30 / 3,5 / ,35"]) == "30 35"
}

test "Sum marks a row only if that's all that it's called" {
  expect totals_of("Hold,Receiver,Bags", ["1,Shell,10 / 2,Sum,20 / ,Dim-Sum,5 / ,Sum,99"]) == "35"
  expect totals_of("Receiver,Bags,Condition", ["Shell,10,good / Vitol,20,sum / Sum,99,checked"])
    == "30"
}

test "a total that's added up again is told from new rows with no label" {
  expect totals_of("Hold,Bags", ["1,10 / 2,20 / ,30", "1,10 / 2,20 / ,25 / ,81 / ,25"]) == "30 80"
  expect totals_of("Hold,Bags", ["1,10 / 2,20 / ,30", "1,11 / 2,20 / ,30 / ,90"]) == "30 121"
}

test "a total that was left behind is still one when it's cut and pasted back" {
  expect totals_of("Hold,Bags", ["1,10 / 2,20 / ,30", "1,11 / 2,20", ",30 / 1,11 / 2,20"])
    == "30 31 31"
}

test "a remark with the word total doesn't take its row out of the total" {
  (text, rice) = ("In all 1,100 bags were landed.", "Hold,Bags,Condition\n1,500,good")
  var ledger = Ledger.new()
  save(edit ledger, text, "{rice}\n2,600,good")
  expect see_statuses(edit ledger, text, "{rice}\n2,600,12 wet in total") == "current"
}

test "a sum that's put at the foot of a sheet doesn't double its total" {
  (text, tally) = ("In all 41,244 bags were landed.", "Hold,Bags\n1,24874\n2,16370")
  var ledger = Ledger.new()
  save(edit ledger, text, tally)
  expect see_statuses(edit ledger, text, "{tally}\n{each("", "Sum")},41244") == "current"
}

test "rewording doesn't move a stale total to the row that was left behind" {
  (tally, label) = ("Receiver,Drums\nShell,120\nVitol", each("", "Sum", "Total"))
  var ledger = Ledger.new()
  save(edit ledger, "We landed 325 drums.", "{tally},205\n{label},325")
  expect see_statuses(edit ledger, "The sum was 325 drums.", "{tally},207\n{label},325")
    == "stale 327"
}

test "a total row that's called Sum, or has no label, isn't added in" with scenarios {
  with_files(() => {
    first = check_folder([
      ("r.md", "In all 41,244 bags were landed, and 152 were wet. In all 325 drums were landed.\n"),
      ("s/t.csv", "Hold,Bags,Wet\n1,24874,112\n2,16370,40\n,41244,152\n"),
      ("s/u.csv", "Receiver,Drums\nShell,120\nVitol,205\nSum,325\n"),
    ])
    expect first == CommandResult {
      stdout: """
        In all 41,244 bags were landed, and 152 were wet.
          r.md:1:8: ok: 41,244
            t.csv (total of Bags) is 41,244
          r.md:1:37: ok: 152
            t.csv (total of Wet) is 152

        In all 325 drums were landed.
          r.md:1:58: ok: 325
            u.csv (total of Drums) is 325

        3 figures: 3 ok.

        """,
    }

    second = check_folder([
      ("s/t.csv", "Hold,Bags,Wet\n1,24870,115\n2,16370,40\n,41244,152\n"),
      ("s/u.csv", "Receiver,Drums\nShell,120\nVitol,207\nSum,325\n"),
    ])
    expect second == CommandResult {
      exit_code: 1,
      stdout: """
        In all 41,244 bags were landed, and 152 were wet.
          r.md:1:8: stale: 41,244 should be 41,240
            t.csv (total of Bags) is 41,240
          r.md:1:37: stale: 152 should be 155
            t.csv (total of Wet) is 155

        In all 325 drums were landed.
          r.md:1:58: stale: 325 should be 327
            u.csv (total of Drums) is 327

        3 figures: 3 stale.

        """,
    }
  })
}

test "a last row isn't left out because a column of zeros adds up" with scenarios {
  with_files(() => {
    expect_listing(
      "In all 42,849 bags were landed.\n",
      "Hold,Bags,Wet\n1,24874,0\n2,16370,0\n,1605,0\n",
      0,
      """
        In all 42,849 bags were landed.
          r.md:1:8: ok: 42,849
            t.csv (total of Bags) is 42,849

        1 figure: 1 ok.

        """,
    )
  })
}
