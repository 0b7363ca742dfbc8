// Plays a surveyor who puts a title above a table, and notes beside its rows.
import ./helpers { save, sheet_of, verdicts }
import ./ledger { Ledger }

// In each, the first row's name has 500 and the second's has 700.
table Layout | lines: Str                                       | first: Str        | second: Str {
  narrow     | "Hold,Bags / 1,500 / 2,700 / ,1200"              | "hold 1"          | "hold 2"
  wide       | "Hold,Shift,Bags,Wet / 1,Day,500, / 2,Day,700,4" | "hold 1"          | "hold 2"
  unfamiliar | "Cargo,Slack / Rice,500 / Tea,700"               | "the rice"        | "the tea"
  uncounted  | "Cargo,Slack / Salt,tbc / Oil, / Rice,500 / Tea,700" | "the rice"    | "the tea"
  in_words   | "Lot,Bags / AB4,none / AB5,500 / AB6,700"        | "lot AB5"         | "lot AB6"
  with_units | "Cargo,Slack,Swept / ,,kg / Rice,500,9 / Tea,700,8" | "the rice"     | "the tea"
  two_lines  | "Hold,Slack, / ,Top,Bottom / 1,500,9 / 2,700,8"  | "hold 1"          | "hold 2"
  paged      | "Cargo,Slack,A / Rice,500, / Cargo,Slack,A / Tea,700,8" | "the rice" | "the tea"
  cornerless | ",Bags,Torn / Rice,500,9 / Tea,700,8"            | "the rice"        | "the tea"
}

table Detail | key: Str      | value: Str {
  vessel     | "Vessel"      | "M.V. Star"
  port       | "Port"        | "Lagos"
  berth      | "Berth"       | "North"
  date       | "Date"        | "07/01/2027"
  clerk      | "Tally clerk" | "L. Smith"
  voyage     | "Voyage"      | "42"
}

data Title { first: Detail, more: [Detail?; 2], has_colons: Bool }

data Extras { titles: [Title?; 2], noted_row: u8?, has_third_note: Bool }

fn Title.line(self) -> Text {
  details = [@first] + @more.filter_map(detail => detail)
  details.map(detail => "{detail.key}{if @has_colons { ":" } else { "" }},{detail.value}").join(",")
}

fn Layout.text(self, extras: Extras) -> Text {
  var lines = @lines.split_text(" / ").map(line => copy line)
  if extras.noted_row is some(pick) {
    lines[lines.size - 1 - Int(pick) % 2].add(
      if extras.has_third_note { ",recounted,JS,see photo" } else { ",recounted,JS" }
    )
  }

  (extras.titles.filter_map(title => title?.line()) + lines).join("\n")
}

test "no title or note changes a verdict, whenever it comes or goes" (
  layout: Layout,
  versions: [Extras; 3],
) {
  separator = each(",", ";", "\t")
  text = """
    In {layout.first} we found 500. In {layout.second} we found 700.

    In {layout.first} we saw 700. After the recount, in all there were 1,200.
    """
  plain = Extras { titles: [none, none], noted_row: none, has_third_note: false }
  var with_extras = Ledger.new(), without = Ledger.new()
  for at, extras in versions {
    count = if at == 2 { "510" } else { "500" }
    (full, bare) = (layout.text(extras), layout.text(plain))
    save(edit with_extras, text, full.replace("500", count).replace(",", separator))
    save(edit without, text, bare.replace("500", count))
    expect verdicts(with_extras) == verdicts(without)
  }

  expect verdicts(without).map(found => found.status) == [:stale, :current, :unlinked, :stale]
}

fn header_of(lines: Str) -> Text {
  sheet_of(lines).columns.map(column => column.header).join(",")
}

test "a first row that has words for its numbers isn't the header" {
  row = each("Rice,none", "Rice,not yet counted", "Rice,300*", "BL-101,dry")
  expect header_of("Cargo,Slack / {row} / Tea,5") == "Cargo,Slack"
  header = each("Cargo,Bags", "Cargo,Loaded (t)")
  expect header_of("{header} / Rice,awaited / Tea,5") == header
}

test "a header may be of days, and a sheet may have none" {
  expect header_of("Vessel,MV Star,Port / Cargo,7 Jan,8 Jan / Rice,5,6") == "Cargo,7 Jan,8 Jan"
  expect header_of(each("Rice,20 / Tea,none / Oil,5", "MV Star / 1,500 / Signed,J Smith")) == ","
}

test "a line of packages or units under the header isn't the header" {
  (header, row) = each(("Hold,Loaded,Landed", "1,5,6"), ("Cargo,Loaded,Landed", "Rice,5,6"))
  expect header_of("{header} / {each(",bags,bags", ",bags,kg")} / {row}") == header
}
