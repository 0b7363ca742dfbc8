fn mentions(words: Str, label: Str, order: Order = :day_first) -> Bool {
  own = find(label, needs_year: false).flat_map(date => date.label_terms(order))
  find_in_prose(words).any(date => date.mentioning_terms().any(term => own.has(term)))
}

test "a date is the same however it's written" {
  words = each(
    "7 January",
    "January 7th",
    "7 Jan 2027",
    "on the 7th of January, 2027",
    "Jan. 7, 2027",
    "January the 7th",
    "07-JAN-27",
    "07/01/2027",
    "2027-01-07",
    "6 to 7\nJanuary",
  )
  label = each("07/01/2027", "2027-01-07", "7.1.27", "7 Jan", "07/01", "2027-01-07 08:00")
  expect mentions(words, label)
}

test "another day, month or year isn't" {
  words = each("17 January", "7 July", "1 July", "7 Jan 2026", "January 7th, 2026", "January 2027")
  expect not mentions(words, each("07/01/2027", "2027-01-07"))
}

test "a date in numbers is read as the label's column is, if it can be" {
  expect mentions(each("7 January", "01/07/2027", "2027-01-07"), "01/07/2027", :month_first)
  expect not mentions(each("1 July", "07/01/2027"), "01/07/2027", :month_first)
  expect mentions(each("13/01/2027", "01/13/2027"), "13 Jan", each(Order.all))
}

test "names, codes, times and fractions aren't dates" {
  text = each(
    "hold 2 January",
    "lot no. 10-12-27",
    "BL-07-01-27",
    "at 08:15 January",
    "1/2",
    "13/13/2027",
    "12 may be wet",
    "32 January",
    "in January, 12 were wet",
  )
  expect find_in_prose(text).is_empty()
  expect mentions("hold 2 January 7th", "07/01/2027")
}

const month_names: List<Text> = [
  "january", "february", "march", "april", "may", "june", "july", "august", "september", "october",
  "november", "december",
]

test "words mention a label just when they're of its day" (
  written: (u8, u8, Bool?),
  labelled: (u8, u8, Bool),
  order: Order,
) {
  (day, month) = (1 + Int(written.0) % 3 * 6, 1 + Int(written.1) % 2 * 6)
  (own_day, own_month) = (1 + Int(labelled.0) % 3 * 6, 1 + Int(labelled.1) % 2 * 6)
  year = written.2.map(is_later => if is_later { " 2028" } else { " 2027" }) else ""
  own_year = if labelled.2 { 2028 } else { 2027 }
  numbers = if order is :day_first { "{own_day}/{own_month}" } else { "{own_month}/{own_day}" }
  name = month_names[month - 1]
  words = each("{day} {name}{year}", "{name} {day}th{year}")
  label = each("{numbers}/{own_year}", "{own_year}-{own_month}-{own_day}")
  expect mentions(words, label, order)
    == (day == own_day and month == own_month and (written.2 else labelled.2) == labelled.2)
}

test "any text can be searched" (text: Text) {
  expect find(text, needs_year: false).all(date => date.start < date.end <= text.size)
}
