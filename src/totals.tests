import ./helpers { book_after }

// Returns the total of the column Bags, after each of these versions of a sheet's rows.
fn totals_of(header: Str, versions: [Str]) -> Text {
  found = List.filled_by(versions.size, last => {
    tally = book_after(header, versions[..last + 1]).sheets[0]
    at = tally.columns.find_where(column => column.header == "Bags") else panic("no bags")
    tally.total(at)?.amount.format() else "-"
  })

  found.join(" ")
}

test "a last row with no label is a total if one column adds up" {
  expect totals_of("Hold,Bags,Wet", ["1,10,1 / 2,20,2 / ,99,3"]) == "30"
  expect totals_of("No.,Bags,Remarks", ["1,10, / 2,20, / ,30.0,checked"]) == "30"
  expect totals_of("Hold,Bags", ["1,10 / 2,20 / Subtotal,30 / 3,5 / ,35"]) == "35"
}

test "any other row with no label is added in" {
  expect totals_of("Hold,Bags,Wet", ["1,10,1 / 2,20,2 / ,31,4"]) == "61"
  expect totals_of("Hold,Bags,Wet", ["1,10, / 2,20, / ,31,"]) == "61"
  expect totals_of("Hold,Bags", ["1,10 / ,10"]) == "20"
  expect totals_of("Hold,Bags", [",10 / 2,20 / 3,5 / ,35"]) == "70"
  expect totals_of("Hold,Bags", ["1,10 / 2,20 / ,30 / 3,5"]) == "65"
  expect totals_of("Bags", ["10 / 20 / 30"]) == "60"
  expect totals_of(each("Hold,Bags", "No.,Bags"), ["1,10 / 2,20 / 3,30"]) == "60"
}

test "a sum of zero isn't enough to make a total" {
  wet = each(("0", "0", "0"), ("nil", "0.0", "0"), ("4", "-4", "0"))
  expect totals_of("Hold,Bags,Wet", ["1,10,{wet.0} / 2,20,{wet.1} / ,5,{wet.2}"]) == "35"
  expect totals_of("Hold,Bags,Wet", ["1,10,{wet.0} / 2,20,{wet.1} / ,30,{wet.2}"]) == "30"
}

test "a row is no longer a total once it has a label, nor is one that comes after it has gone" {
  expect totals_of("Hold,Bags", ["1,10 / 2,20 / ,30", "1,10 / 2,20 / 3,30"]) == "30 60"
  expect totals_of("Hold,Bags", ["1,10 / 2,20 / ,30", "1,10 / 2,20", "1,10 / 2,20 / ,7"])
    == "30 30 37"
}

test "a new sum below rows that were added after the old one is a total too" {
  expect totals_of("Hold,Bags", ["1,10 / 2,20 / ,30", "1,10 / 2,20 / ,30 / 3,5 / ,35"]) == "30 35"
}

test "Sum marks a row only if that's all that it's called" {
  expect totals_of("Hold,Receiver,Bags", ["1,Shell,10 / 2,Sum,20 / ,Dim-Sum,5 / ,Sum,99"]) == "35"
  expect totals_of("Receiver,Bags,Condition", ["Shell,10,good / Vitol,20,sum / Sum,99,checked"])
    == "30"
}

test "a total that's added up again is told from new rows with no label" {
  expect totals_of("Hold,Bags", ["1,10 / 2,20 / ,30", "1,10 / 2,20 / ,25 / ,81 / ,25"]) == "30 80"
  expect totals_of("Hold,Bags", ["1,10 / 2,20 / ,30", "1,11 / 2,20 / ,30 / ,90"]) == "30 121"
}

test "a total that was left behind is still one when it's cut and pasted back" {
  expect totals_of("Hold,Bags", ["1,10 / 2,20 / ,30", "1,11 / 2,20", ",30 / 1,11 / 2,20"])
    == "30 31 31"
}
